// What signers are told about replacements and removals, in their mail and on their pages.
import server/scenarios { Checkpoint, anonymous, checkpoint, wait }
import ./helpers {
  change_signer, lease_files, link, mails_to, resend, send_packet, sign, sign_up, status, subjects,
  take_out, upload, with_server,
}

with scenarios

// Returns what a text says has happened to the documents, as in "replaced removed".
fn told(text: Str) -> Text {
  is_removed = text.contains("taken out") or text.contains("taken a document out")
  in_short(text.contains("replaced"), is_removed)
}

fn in_short(is_replaced: Bool, is_removed: Bool) -> Text {
  "{if is_replaced { "replaced" } else { "" }} {if is_removed { "removed" } else { "" }}".trim()
}

fn page(path: Str) -> Text { anonymous().get(path).body }

fn last_mail(since: Checkpoint, name: Str) -> Text {
  wait(2s)
  (mails_to(since, name).last() else panic("{name} has no mail")).body
}

// Returns what a signer's page says of how things stand.
fn status_on(path: Str) -> Text {
  rest = page(path).cut_text(`<p class="status">`).1 else panic("every page has a status")
  rest.cut('<').0.replace("&#39;", "'")
}

test "a page says whether a replacement came after a signature, or after the first request" {
  with_server(() => {
    ann = sign_up("ann")
    since = checkpoint()
    id = send_packet(ann, "al cy, ed", lease_files)
    (al, cy) = (link(since, "al"), link(since, "cy"))
    expect sign(al, lease_files).status() == 303
    _ = upload(ann, id, "new", name: "lease.pdf")

    turn = "It's your turn. Please read the documents, and then sign or decline."
    expect status_on(al) == "A document was replaced after you last signed. {turn}"
    expect status_on(cy) == "A document was replaced after you were first asked. {turn}"
  })
}

test "a request says to read what's left after a removal, and to read again after a replacement" {
  with_server(() => {
    ann = sign_up("ann")
    since = checkpoint()
    id = send_packet(ann, "al, bo, ed", lease_files, signed_by: "al")
    _ = take_out(ann, id, "schedule.pdf")
    expect last_mail(since, "al").lines()[2]
      == `ann@example.com has taken a document out of "Lease", so no earlier signature counts. `
        + "Please read what's left, and then sign or decline."

    _ = upload(ann, id, "new", name: "lease.pdf")
    expect last_mail(since, "al").lines()[2]
      == `ann@example.com has replaced a document in "Lease", and has taken a document out of it, `
        + "so no earlier signature counts. Please read it again, and then sign or decline."
  })
}

test "a page blames a change of signer only if that ended its reader's turn after any replacement" {
  replaced = "A document was replaced, so signing has started again."
  changed = "A document was replaced after you last signed. "
    + "A signer before you was changed, so signing has started again from there."
  (steps, why) = each(
    ("change replace", replaced),
    ("replace change", replaced),
    ("replace sign change", changed),
  )

  with_server(() => {
    ann = sign_up("ann")
    since = checkpoint()
    id = send_packet(ann, "al, bo, ed", lease_files, signed_by: "al bo")
    (al, bo) = (link(since, "al"), link(since, "bo"))
    for step in steps.words() {
      reply = match step {
        "change" => change_signer(ann, id, 1, "di")
        "replace" => upload(ann, id, "new", name: "lease.pdf")
        else => sign(al, "new schedule.pdf")
      }

      expect reply.status() < 400
    }

    expect status_on(bo) == "{why} You'll get an email when it's your turn."
  })
}

test "someone who may have read a document, but hasn't signed, is told that it was replaced" {
  with_server(() => {
    ann = sign_up("ann")
    since = checkpoint()
    id = send_packet(ann, "bo")
    wait(2s)
    _ = upload(ann, id, "v2")
    expect subjects(since, "bo") == ["Please sign: Lease", "Updated, please sign: Lease"]
  })
}

test "someone is told of every replacement and removal, and of a change that last ended their turn" {
  (steps, causes) = each(
    ("remove replace", "replaced take"),
    ("replace remove", "replaced take"),
    ("replace sign remove", "replaced take"),
    ("remove change", "take"),
    ("change sign remove", "take"),
    ("change remove", "take changed"),
    ("remove sign change", "take changed"),
    ("replace change", "replaced"),
    ("change replace", "replaced"),
    ("change sign replace", "replaced"),
    ("replace sign change", "replaced changed"),
    ("change change", "changed"),
  )

  with_server(() => {
    ann = sign_up("ann")
    since = checkpoint()
    var first = "al", contents = "v1 payroll"
    id = send_packet(ann, "al, bo", contents, signed_by: first)
    bo = link(since, "bo")
    for number, step in steps.words().list() {
      if step == "change" { first = "new{number}" }
      if step == "replace" { contents = contents.replace("v1", "v2") }
      if step == "remove" { contents = contents.replace("payroll", "") }
      reply = match step {
        "change" => change_signer(ann, id, 1, first)
        "replace" => upload(ann, id, "v2", name: "v1")
        "remove" => take_out(ann, id, "payroll")
        else => sign(link(since, first), contents)
      }

      expect reply.status() < 400
      wait(2s)
    }

    (page, later) = (anonymous().get(bo), checkpoint())
    _ = sign(link(since, first), contents)
    expect subjects(later, "bo") == ["Updated, please sign: Lease"]
    for word in ["replaced", "take", "changed"] {
      expect page.body.contains(word) == causes.contains(word)
      expect mails_to(later, "bo")[0].body.contains(word) == causes.contains(word)
    }
  })
}

test "a removal after a change of signer is told to everyone who had been asked" {
  with_server(() => {
    ann = sign_up("ann")
    at_first = checkpoint()
    id = send_packet(ann, "al, bo, ed", lease_files, signed_by: "al bo")
    _ = change_signer(ann, id, 1, "di")
    (di, bo, ed) = (link(at_first, "di"), link(at_first, "bo"), link(at_first, "ed"))

    since = checkpoint()
    _ = take_out(ann, id, "schedule.pdf")
    wait(2s)
    expect since.outgoing_calls("MAIL").is_empty()
    for path in [di, bo, ed] { expect told(page(path)) == "removed" }

    expect sign(di, "lease.pdf").status() == 303
    updated = last_mail(since, "bo")
    _ = resend(ann, id, 2)
    for text in [updated, last_mail(since, "bo"), page(bo)] {
      expect told(text) == "removed" and not text.contains("schedule")
    }

    expect subjects(since, "bo") == ["Updated, please sign: Lease", "Reminder, please sign: Lease"]
    expect sign(bo, "lease.pdf").status() == 303 and told(page(bo)) == ""
  })
}

test "a signer is told of both a replacement and a removal, until they sign again" {
  is_deferred = each(false, true)
  with_server(() => {
    ann = sign_up("ann")
    since = checkpoint()
    id = send_packet(ann, "al, bo, ed", lease_files, signed_by: "al bo")
    (al, bo) = (link(since, "al"), link(since, "bo"))
    if is_deferred { helpers.answer_mail_to("bo", :status(451)) }
    _ = upload(ann, id, "new", name: "lease.pdf")
    expect sign(al, "new schedule.pdf").status() == 303
    wait(2s)
    _ = take_out(ann, id, "schedule.pdf")
    expect told(last_mail(since, "al")) == "removed"

    expect sign(al, "new").status() == 303
    helpers.answer_mail_to("bo", :ok)
    wait(10m, jumps: 10)
    for text in [last_mail(since, "bo"), page(bo)] { expect told(text) == "replaced removed" }

    expect sign(bo, "new").status() == 303
    _ = change_signer(ann, id, 1, "di")
    expect sign(link(since, "di"), "new").status() == 303
    mail = last_mail(since, "bo")
    expect mail.contains("has changed a signer") and told(mail) == ""
  })
}

test "a first request that was deferred until after a signature says what has happened since" {
  has_signed = each(false, true)
  with_server(() => {
    ann = sign_up("ann")
    since = checkpoint()
    helpers.answer_mail_to("al", :status(451))
    id = send_packet(ann, "al, bo, ed", lease_files)
    wait(2s)
    helpers.answer_mail_to("al", :ok)
    _ = resend(ann, id, 1)
    if has_signed { expect sign(link(since, "al"), lease_files).status() == 303 }

    _ = take_out(ann, id, "schedule.pdf")

    wait(10m, jumps: 10)
    expect subjects(since, "al").last() == "Please sign: Lease"
    expect told(last_mail(since, "al")) == if has_signed { "removed" } else { "" }
  })
}

// Al and Cy sign, then Bo, and then Ed, who never does, so that the packet stays open.
type Seat = Int where 0 <= it < 4
type Step = sign(Seat) | sign_in_turn | replace | remove | change(Seat) | resend(Seat)
type Steps = List<Step> where it.size <= 14

// The model keeps only what has happened since someone last signed, or if they never have, since
// they were first mailed.
data Reader { name: Text, path: Text? = none, is_replaced: Bool = false, is_removed: Bool = false }

test "after any steps, each request and each page tells of just what its reader has missed" (
  steps: Steps,
) {
  set_time_limit(5m)
  with_server(() => {
    ann = sign_up("ann")
    var since = checkpoint(), files = "a b c d".words().map(word => copy word)
    var readers = "al cy bo ed".words().map(name => Reader { name })
    id = send_packet(ann, "al cy, bo, ed", files.join(" "))
    readers[0].path = link(since, "al")
    readers[1].path = link(since, "cy")

    for number, step in steps {
      since = checkpoint()
      match step {
        :sign(_) | :sign_in_turn => for seat in 0..3 {
          if step is :sign(chosen) and chosen != seat { continue }
          path = readers[seat].path else continue
          if sign(path, files.join(" ")).status() == 303 {
            readers[seat] = Reader { name: readers[seat].name, path }
          }
        }
        :replace => {
          files[0] = "v{number}"
          expect upload(ann, id, files[0], name: "a").status() == 200
          for edit reader in readers { reader.is_replaced = reader.path is not none }
        }
        :remove => if files.size > 1 {
          expect take_out(ann, id, files.pop() else panic("it isn't empty")).status() == 200
          for edit reader in readers { reader.is_removed = reader.path is not none }
        }
        :change(seat) => {
          readers[seat] = Reader { name: "new{number}" }
          expect change_signer(ann, id, seat + 1, readers[seat].name).status() == 200
        }
        :resend(seat) => _ = resend(ann, id, seat + 1)
      }

      wait(2s)
      for edit reader in readers {
        missed = in_short(reader.is_replaced, reader.is_removed)
        for mail in mails_to(since, reader.name) {
          expect told(mail.body) == missed
          if missed == "" and mail.header("subject").starts_with("Updated") {
            expect mail.body.contains("has changed a signer")
          }

          reader.path = helpers.link_in(mail)
        }

        shown = page(reader.path else continue)
        expect told(shown) == missed
        if missed == "" and shown.contains("started again") {
          expect shown.contains("A signer before you was changed")
        }
      }
    }
  })
}
