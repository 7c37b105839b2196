// The pages that a signer sees.
import markup
import ./access { Visit }
import ./causes { Missed }
import ./letters
import ./packet { Document, Packet }
import ./trail { Entry, Revisions }
import ./views

const style: Html = embed "style.html"

// `problem` is why the signer's answer was just refused, if it was.
pub fn signing(token: Str, visit: Visit, entries: [Entry], problem: Str? = none) -> Html {
  packet = visit.packet
  alert: Html = if problem is some(text) {
    "<p class='problem' role='alert'>{text}</p>"
  } else {
    ""
  }

  layout(packet.title, """
    <p>From {packet.sender.email} to {packet.signers[visit.signer].person.name}</p>
    {alert}
    <p class="status">{status(visit, entries)}</p>
    {document_list(token, visit.documents)}
    <h2>Signers</h2>
    <table><tr><th>Group</th><th>Name</th><th>Status</th></tr>{signer_rows(packet)}</table>
    {next_step(token, visit)}
    """)
}

pub fn message(title: Str, text: Str) -> Html { layout(title, "<p>{text}</p>") }

pub fn link_stopped() -> Html {
  message(
    "Link ended",
    "This link no longer works. If you've been sent a newer one, please use that.",
  )
}

pub fn not_recorded() -> Html {
  layout(
    "Please try again later",
    """
      <p class="problem" role="alert">Your answer wasn't recorded, since the server can't take it just now.</p>
      <p>Nothing has changed. Please try again later, with the link in your email.</p>
      """,
  )
}

// A change can be saved even though saving it failed, as when the disk fails partway.
pub fn maybe_recorded() -> Html {
  layout(
    "Please check your answer",
    """
      <p class="problem" role="alert">Something went wrong, and your answer may or may not have been recorded.</p>
      <p>Please open the link in your email later. If it's still your turn, answer again.</p>
      """,
  )
}

fn layout(title: Str, body: Html) -> Html {
  """
    <!doctype html>
    <html lang="en">
    <head>
    <meta charset="utf-8">
    <meta name="viewport" content="width=device-width, initial-scale=1">
    <meta name="robots" content="noindex">
    <title>{title}</title>
    {style}
    </head>
    <body><h1>{title}</h1>{body}</body>
    </html>
    """
}

fn status(visit: Visit, entries: [Entry]) -> Text {
  match visit.packet.stage {
    :draft => panic("nobody has a link to a draft")
    :complete => "Everyone has signed."
    :voided(decline) => letters.why_void(visit.packet, decline)
    :withdrawn(reason) => letters.why_withdrawn(visit.packet, reason)
    :open => open_status(visit, trail.revisions_for(entries, visit.signer, visit.generation))
  }
}

fn open_status(visit: Visit, revisions: Revisions) -> Text {
  signer = visit.packet.signers[visit.signer]
  if signer.signature is not none { return "You have signed. The packet is waiting for others." }
  if visit.packet.is_turn_of(visit.signer) {
    return "{warning(revisions)}It's your turn. Please read the documents, and then sign or decline."
  }

  why_waiting: Text = match causes.cause_for(signer, revisions) {
    some(:change_of_signer) => "{warning(revisions)}A signer before you was changed, so signing has started again from there. "
    some(:documents(missed)) => "{describe(missed)}, so signing has started again. "
    none => ""
  }

  "{why_waiting}You'll get an email when it's your turn."
}

// Returns a sentence to go before another, or nothing.
fn warning(revisions: Revisions) -> Text {
  missed = causes.missed_in(revisions) else return ""
  since = if revisions.has_signed { "you last signed" } else { "you were first asked" }
  "{describe(missed)} after {since}. "
}

table describe(missed: Missed) -> Str {
  :replacement             => "A document was replaced"
  :removal                 => "A document was taken out"
  :replacement_and_removal => "A document was replaced and a document was taken out"
}

fn document_list(token: Str, documents: [Document]) -> Html {
  if documents.is_empty() { return "" }
  """
    <h2>Documents</h2>
    <ol>{document_items(token, documents)}</ol>
    """
}

// Each link names a digest, so it can't lead to a newer file than the one that the form signs.
// It has a word of its own, since a name may be invisible.
fn document_items(token: Str, documents: [Document]) -> List<Html> {
  documents.map(document => """
    <li><a href="/sign/{token}/files/{document.digest}?name={document.name}">Download {document.name}</a>
    <small>SHA-256 {document.digest}</small></li>
    """)
}

fn signer_rows(packet: Packet) -> List<Html> {
  var rows = List<Html>()
  for index, signer in packet.signers {
    standing = views.standing(packet, index).name
    rows.push("<tr><td>{signer.group}</td><td>{signer.person.name}</td><td>{standing}</td></tr>")
  }

  rows
}

fn next_step(token: Str, visit: Visit) -> Html {
  if visit.packet.is_turn_of(visit.signer) { return answer_forms(token, visit) }
  if visit.packet.stage is not :complete { return "" }
  """
    <h2>For your records</h2>
    <p>Save the documents above, and the
    <a href="/sign/{token}/certificate">certificate with the audit trail</a>.</p>
    """
}

fn answer_forms(token: Str, visit: Visit) -> Html {
  digests = visit.packet.documents.map(document => document.digest).join(",")
  """
    <h2>Your answer</h2>
    <form method="post" action="/sign/{token}/sign">
    <input type="hidden" name="digests" value="{digests}">
    <p>I am {visit.packet.signers[visit.signer].person.name}. I have read the documents above, and I agree to them.</p>
    <button>Sign</button>
    </form>
    <details>
    <summary>I don't want to sign</summary>
    <form method="post" action="/sign/{token}/decline">
    <input type="hidden" name="digests" value="{digests}">
    <p>Declining voids the packet for everyone, and can't be undone.</p>
    <label>Your reason, which the sender and the other signers will see (optional)
    <input name="reason" maxlength="1000"></label>
    <button>Decline</button>
    </form>
    </details>
    """
}
