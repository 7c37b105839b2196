// What signers are told about replacements and removals, in their mail and on their pages.
import server/scenarios { Behavior, Checkpoint, anonymous, checkpoint, wait }
import ./helpers {
  change_signer, link, mails_to, resend, send_lease, sign_all, sign_up, subjects, take_out, upload,
  with_server,
}

with scenarios

// Returns what a text says has happened to the documents, as in "replaced removed".
fn told(text: Str) -> Text {
  is_removed = text.contains("taken out") or text.contains("taken a document out")
  in_short(text.contains("replaced"), is_removed)
}

fn in_short(is_replaced: Bool, is_removed: Bool) -> Text {
  "{if is_replaced { "replaced" } else { "" }} {if is_removed { "removed" } else { "" }}".trim()
}

fn page(path: Str) -> Text { anonymous().get(path).body }

fn last_mail(since: Checkpoint, name: Str) -> Text {
  wait(2s)
  (mails_to(since, name).last() else panic("{name} has no mail")).body
}

fn defer_mail_to(name: Str) {
  scenarios.set_peer_behavior("smtp", Behavior {
    path: "{name}@example.com",
    response: :status(451),
  })
}

test "a removal after a change of signer is told to everyone who had been asked" {
  with_server(() => {
    ann = sign_up("ann")
    at_first = checkpoint()
    id = send_lease(ann, signed_by: "al bo")
    _ = change_signer(ann, id, 1, "di")
    (di, bo, ed) = (link(at_first, "di"), link(at_first, "bo"), link(at_first, "ed"))

    since = checkpoint()
    _ = take_out(ann, id, "schedule.pdf")
    wait(2s)
    expect since.outgoing_calls("MAIL").is_empty()
    for path in [di, bo, ed] { expect told(page(path)) == "removed" }

    expect sign_all(di, "lease.pdf").status() == 303
    updated = last_mail(since, "bo")
    _ = resend(ann, id, 2)
    for text in [updated, last_mail(since, "bo"), page(bo)] {
      expect told(text) == "removed" and not text.contains("schedule")
    }

    expect subjects(since, "bo") == ["Updated, please sign: Lease", "Reminder, please sign: Lease"]
    expect sign_all(bo, "lease.pdf").status() == 303 and told(page(bo)) == ""
  })
}

test "a signer is told of both a replacement and a removal, until they sign again" {
  is_deferred = each(false, true)
  with_server(() => {
    ann = sign_up("ann")
    since = checkpoint()
    id = send_lease(ann, signed_by: "al bo")
    (al, bo) = (link(since, "al"), link(since, "bo"))
    if is_deferred { defer_mail_to("bo") }
    _ = upload(ann, id, "new", name: "lease.pdf")
    expect sign_all(al, "new schedule.pdf").status() == 303
    wait(2s)
    _ = take_out(ann, id, "schedule.pdf")
    expect told(last_mail(since, "al")) == "removed"

    expect sign_all(al, "new").status() == 303
    helpers.accept_mail_to("bo")
    wait(10m, jumps: 10)
    for text in [last_mail(since, "bo"), page(bo)] { expect told(text) == "replaced removed" }

    expect sign_all(bo, "new").status() == 303
    _ = change_signer(ann, id, 1, "di")
    expect sign_all(link(since, "di"), "new").status() == 303
    mail = last_mail(since, "bo")
    expect mail.contains("has changed a signer") and told(mail) == ""
  })
}
