import tasks
import server/scenarios { anonymous, checkpoint, kill, set_peer, start, stored_rows, wait }
import ./helpers {
  change_signer, draft, link, refusal_of, send_packet, sign, sign_up, standings, status, story,
  subjects, with_server,
}

with scenarios

test "a packet is saved once for each idempotency key, and survives a crash" {
  with_server(() => {
    ann = sign_up("ann").with_header("idempotency-key", "k")
    for _ in 0..2 { expect draft(ann, "bo cy, di").status() == 201 }

    kill()
    start([])
    expect stored_rows("packets").size == 1
  })
}

test "a packet needs a sender, a title and signers in every group" {
  with_server(() => {
    ann = sign_up("ann")
    expect draft(anonymous(), "bo").status() == 401
    expect draft(ann, "bo", title: "Lease\r\nbcc: eve").text_at("field") == "title"
    expect draft(ann, "b@o").text_at("field") == "groups[0][0].email"
    expect draft(ann, "bo, , di").text_at("error") == "empty_group"
    expect ann.post("/packets", `{"title":"Lease","groups":[]}`).text_at("error") == "empty_group"
    expect draft(ann, "bo ".repeat(101)).text_at("error") == "too_many_signers"
    expect draft(ann, "bo ".repeat(100)).status() == 201
  })
}

test "a sender sees their own packets, newest first" {
  with_server(() => {
    (ann, eve) = (sign_up("ann"), sign_up("eve"))
    id = draft(ann, "bo cy, di").text_at("id")
    _ = draft(ann, "bo", title: "Offer")

    packet = ann.get("/packets/{id}")
    expect packet.text_at("status") == "draft"
    expect packet.json_at("signers.2")
      == `{"name":"di","email":"di@example.com","group":2,"status":"waiting"}`

    first = ann.get("/packets?limit=1")
    expect first.int_at("packets.size") == 1 and first.text_at("packets.0.title") == "Offer"
    expect ann.get("/packets?from={first.text_at("next")}").text_at("packets.0.id") == id

    expect eve.get("/packets/{id}").status() == 404
    expect eve.get("/packets").int_at("packets.size") == 0
  })
}

test "a list has 50 packets to a page, unless its limit says 1 to 200" {
  with_server(() => {
    ann = sign_up("ann")
    for _ in 0..51 { expect draft(ann, "bo").status() == 201 }

    first = ann.get("/packets")
    last = ann.get("/packets?from={first.text_at("next")}")
    expect first.int_at("packets.size") == 50 and last.int_at("packets.size") == 1
    expect last.json_at("next") == "null"
    expect ann.get("/packets?limit=200").int_at("packets.size") == 51
    for limit in [0, 201] { expect ann.get("/packets?limit={limit}").status() == 400 }
  })
}

test "a resend reaches a signer whose request was refused, and ends no signature" {
  with_server(() => {
    ann = sign_up("ann")
    at_first = checkpoint()
    helpers.answer_mail_to("bo", :status(550))
    id = send_packet(ann, "al, bo")
    _ = sign(link(at_first, "al"))
    wait(2s)

    since = checkpoint()
    helpers.answer_mail_to("bo", :ok)
    reply = helpers.resend(ann, id, 2)
    expect reply.status() == 200 and standings(reply) == "signed asked"
    expect subjects(since, "bo") == ["Reminder, please sign: Lease"]
    expect since.outgoing_calls("MAIL").size == 1

    expect sign(link(since, "bo")).status() == 303 and status(ann, id) == "complete"
    expect story(ann, id).ends_with("undelivered bo, resent bo, signed bo, completed")
    expect ann.get("/packets/{id}/trail").text_at("entries.7.name") == "bo"
    expect ann.get("/packets/{id}/certificate").body
      .contains(`ann@example.com resent the request to "bo" <bo@example.com>`)
    expect helpers.resend(ann, id, 2).text_at("error") == "complete"
  })
}

fn refusal(sender: scenarios.TestClient, id: Str, number: Int) -> Text {
  refusal_of(() => helpers.resend(sender, id, number))
}

test "only the sender can resend, and only to a signer whose turn it is" {
  with_server(() => {
    (ann, eve) = (sign_up("ann"), sign_up("eve"))
    since = checkpoint()
    id = send_packet(ann, "al, bo")
    expect refusal(ann, id, 2) == "409 not_your_turn"
    for number in [0, 3, -1, Int.min_value(), Int.max_value()] {
      expect refusal(ann, id, number) == "404 not_found"
    }

    expect ann.post("/packets/{id}/signers/al/resend", "").status() == 404
    expect refusal(eve, id, 1) == "404 not_found"

    expect helpers.resend(ann, id, 1).status() == 200
    [first, second] = helpers.links(since, "al") else panic("Al has two mails")
    expect first != second and sign(first).status() == 303
    expect refusal(ann, id, 1) == "409 already_signed"

    _ = helpers.decline(link(since, "bo"))
    for number in [1, 2] { expect refusal(ann, id, number) == "409 voided" }
    expect refusal(ann, draft(ann, "al").text_at("id"), 1) == "409 not_sent"
  })
}

test "a reminder that's still queued isn't mailed once its signer has signed" {
  with_server(() => {
    ann = sign_up("ann")
    at_first = checkpoint()
    id = send_packet(ann, "al, bo")
    al = link(at_first, "al")

    since = checkpoint()
    set_peer("smtp", :down)
    expect helpers.resend(ann, id, 1).status() == 200 and sign(al).status() == 303
    wait(1m)
    set_peer("smtp", :ok)
    wait(15m, jumps: 10)
    expect subjects(since, "bo") == ["Please sign: Lease"] and subjects(since, "al") == []
  })
}

test "a resend is done once for each idempotency key" {
  with_server(() => {
    ann = sign_up("ann")
    id = send_packet(ann, "al")
    keyed = ann.with_header("idempotency-key", "k")
    expect helpers.resend(keyed, id, 1).status() == 200
    expect refusal(keyed, id, 1) == "409 already_done"
  })
}

test "a resend at the same time as a signature is recorded before it, or refused" {
  with_server(() => {
    ann = sign_up("ann")
    since = checkpoint()
    id = send_packet(ann, "al, bo")
    al = link(since, "al")
    (signed, resent) =
      simulate(only: [], () => tasks.all(() => sign(al), () => helpers.resend(ann, id, 1)))
    expect signed.status() == 303 and resent.status() is 200 | 409
    middle = if resent.status() == 200 { "resent al, " } else { "" }
    expect story(ann, id).ends_with("asked al, {middle}signed al, asked bo")
  })
}

test "a trail of 2,000 entries takes no more resends, changes or removals, but can be withdrawn" {
  set_time_limit(120s)
  with_server(() => {
    ann = sign_up("ann")
    set_peer("smtp", :down)
    id = send_packet(ann, "al ".repeat(100), "lease.txt payroll.pdf rules.pdf")
    for version in 0..18 { _ = helpers.upload(ann, id, "{version}") }
    for _ in 0..76 { _ = helpers.resend(ann, id, 1) }
    expect helpers.resend(ann, id, 1).status() == 200
    expect ann.get("/packets/{id}/trail").int_at("entries.size") == 2_000
    expect refusal(ann, id, 1) == "409 too_many_changes"
    expect refusal_of(() => change_signer(ann, id, 1, "di")) == "409 too_many_changes"
    expect refusal_of(() => helpers.take_out(ann, id, "payroll.pdf")) == "409 too_many_changes"
    expect helpers.withdraw(ann, id).status() == 200
  })
}

// ## Changing a signer

test "a new signer is asked at once, and the former one's link stops" {
  with_server(() => {
    ann = sign_up("ann")
    at_first = checkpoint()
    id = send_packet(ann, "al cy, bo, ed")
    al = link(at_first, "al")

    since = checkpoint()
    reply = change_signer(ann, id, 1, "di")
    expect reply.status() == 200 and standings(reply) == "asked asked waiting waiting"
    expect reply.json_at("signers.0")
      == `{"name":"di","email":"di@example.com","group":1,"status":"asked"}`
    expect subjects(since, "di") == ["Please sign: Lease"]
    expect subjects(since, "al") == ["No longer needed: Lease"]
    expect not helpers.mails_to(since, "al")[0].body.contains("/sign")
    expect since.outgoing_calls("MAIL").size == 2

    for _ in 0..2 {
      for stopped in [
        anonymous().get(al),
        anonymous().get("{al}/files/{helpers.digest("v1")}"),
        anonymous().get("{al}/certificate"),
        sign(al),
        helpers.decline(al),
      ] {
        expect stopped.status() == 410 and stopped.body.contains("This link no longer works.")
        expect not stopped.contains("Lease")
      }

      kill()
      start([])
    }

    trail = story(ann, id)
    expect trail.ends_with("sent ann, asked al, asked cy, signer_changed di, asked di")
    expect ann.get("/packets/{id}/trail")
      .json_at("entries.5")
      .ends_with(`"who":"di@example.com","name":"di","old_who":"al@example.com","old_name":"al"}`)

    later = checkpoint()
    expect change_signer(ann, id, 1, "di").status() == 200 and story(ann, id) == trail
    wait(2s)
    expect later.outgoing_calls("MAIL").is_empty()
  })
}

test "a new signer inherits no file, and neither does someone who's put back or renamed" {
  with_server(() => {
    ann = sign_up("ann")
    at_first = checkpoint()
    id = send_packet(ann, "al cy, bo, ed")
    _ = sign(link(at_first, "al"))
    _ = helpers.upload(ann, id, "v2")
    var stopped = helpers.links(at_first, "al")
    (old_file, new_file) = ("files/{helpers.digest("v1")}", "files/{helpers.digest("v2")}")

    for (name, mailbox) in [("di", "di"), ("al", "al"), ("Alan", "al")] {
      since = checkpoint()
      expect change_signer(ann, id, 1, name, "{mailbox}@example.com").status() == 200
      expect subjects(since, mailbox) == ["Please sign: Lease"]
      path = link(since, mailbox)
      expect anonymous().get("{path}/{new_file}").body == "v2"
      expect anonymous().get("{path}/{old_file}").status() == 404
      for earlier in stopped { expect anonymous().get(earlier).status() == 410 }
      stopped.push(path)
    }
  })
}

test "only the sender can change a signer, to a valid one, and a draft mails nobody" {
  with_server(() => {
    (ann, eve) = (sign_up("ann"), sign_up("eve"))
    id = send_packet(ann, "al cy, bo, ed")
    for number in [0, 5, -1, Int.min_value(), Int.max_value()] {
      expect refusal_of(() => change_signer(ann, id, number, "di")) == "404 not_found"
    }

    expect refusal_of(() => change_signer(eve, id, 1, "di")) == "404 not_found"
    expect refusal_of(() => change_signer(ann, id, 1, "al", "al")).starts_with("400 ")
    expect change_signer(ann, id, 1, "a\nb", "al@example.com").text_at("field") == "name"

    since = checkpoint()
    unsent = draft(ann, "al").text_at("id")
    keyed = ann.with_header("idempotency-key", "k")
    expect standings(change_signer(keyed, unsent, 1, "di")) == "waiting"
    expect refusal_of(() => change_signer(keyed, unsent, 1, "di")) == "409 already_done"
    expect since.outgoing_calls("MAIL").is_empty()

    _ = helpers.upload(ann, unsent, "v1")
    _ = helpers.send(ann, unsent)
    expect helpers.resend(ann, unsent, 1).status() == 200
    expect helpers.links(since, "di").size == 2 and since.outgoing_calls("MAIL").size == 2
    expect story(ann, unsent)
      == "created ann, signer_changed di, added ann, sent ann, asked di, resent di"
  })
}

test "of a last signature and a change of that signer at the same time, just one is taken" {
  with_server(() => {
    ann = sign_up("ann")
    since = checkpoint()
    id = send_packet(ann, "al")
    al = link(since, "al")
    (signed, changed) =
      simulate(only: [], () => tasks.all(() => sign(al), () => change_signer(ann, id, 1, "di")))
    outcome =
      "{signed.status()} {changed.status()} {story(ann, id).cut_text("asked al, ").1 else ""}"
    expect outcome == "303 409 signed al, completed"
      or outcome == "410 200 signer_changed di, asked di"
  })
}

// ## Withdrawing

test "a withdrawal ends the packet, and those who were asked are told why" {
  with_server(() => {
    ann = sign_up("ann")
    at_first = checkpoint()
    id = send_packet(ann, "al cy, bo, ed")
    (al, cy) = (link(at_first, "al"), link(at_first, "cy"))
    _ = sign(al)

    since = checkpoint()
    reply = helpers.withdraw(ann, id, "Wrong rent")
    expect reply.status() == 200 and reply.text_at("status") == "withdrawn"
    expect ann.get("/packets").text_at("packets.0.status") == "withdrawn"
    for name in ["al", "cy"] {
      expect subjects(since, name) == ["Withdrawn: Lease"]
      text = helpers.mails_to(since, name)[0].body
      expect text.contains("Wrong rent") and not text.contains("/sign")
    }

    expect since.outgoing_calls("MAIL").size == 2
    expect story(ann, id).ends_with("asked cy, signed al, withdrawn ann")
    expect ann.get("/packets/{id}/trail").text_at("entries.6.reason") == "Wrong rent"

    page = anonymous().get(cy).body
    expect page.contains("withdrew") and page.contains("Wrong rent") and not page.contains("<form")
    expect sign(cy).status() == 409 and helpers.decline(cy).status() == 409
    file = "files/{helpers.digest("v1")}"
    expect not page.contains("href") and anonymous().get("{cy}/{file}").status() == 404
    expect anonymous().get("{al}/{file}").body == "v1"
    expect ann.get("/packets/{id}/documents/lease.txt").body == "v1"

    expect refusal_of(() => helpers.upload(ann, id, "v2")) == "409 withdrawn"
    expect refusal(ann, id, 2) == "409 withdrawn"
    expect refusal_of(() => change_signer(ann, id, 2, "di")) == "409 withdrawn"
    expect refusal_of(() => helpers.withdraw(ann, id)) == "409 withdrawn"
    expect refusal_of(() => ann.get("/packets/{id}/certificate")) == "409 not_complete"
  })
}

test "only the sender can withdraw a packet, and only while it's open" {
  with_server(() => {
    (ann, eve) = (sign_up("ann"), sign_up("eve"))
    since = checkpoint()
    (id, other, unsent) = (send_packet(ann, "al"), send_packet(ann, "bo"), draft(ann, "cy"))
    expect refusal_of(() => helpers.withdraw(eve, id)) == "404 not_found"
    expect refusal_of(() => helpers.withdraw(ann, unsent.text_at("id"))) == "409 not_sent"

    _ = sign(link(since, "al"))
    _ = helpers.decline(link(since, "bo"))
    expect refusal_of(() => helpers.withdraw(ann, id)) == "409 complete"
    expect refusal_of(() => helpers.withdraw(ann, other)) == "409 voided"
  })
}

test "a withdrawal's reason is optional, has a limit, and is put on one line" {
  (body, reason) = each(
    ("", ""),
    ("\{}", ""),
    (`{"reason":null}`, ""),
    (`{"reason":" Wrong\r\nrent\t"}`, "Wrong rent"),
  )

  with_server(() => {
    ann = sign_up("ann")
    id = send_packet(ann, "al")
    path = "/packets/{id}/withdraw"
    expect helpers.withdraw(ann, id, "a".repeat(1_001)).text_at("field") == "reason"
    for bad in ["Wrong rent", `{"reason":1}`, `{"why":"rent"}`] {
      expect ann.post(path, bad).status() == 400
    }

    keyed = ann.with_header("idempotency-key", "k")
    for _ in 0..2 { expect keyed.post(path, body).status() == 200 }
    expect ann.get("/packets/{id}/trail").text_at("entries.4.reason") == reason
  })
}

test "a withdrawal drops the requests that are waiting, and its own mail may fail" {
  with_server(() => {
    ann = sign_up("ann")
    since = checkpoint()
    set_peer("smtp", :down)
    id = send_packet(ann, "al cy, bo")
    wait(1m)
    expect helpers.withdraw(ann, id).status() == 200
    set_peer("smtp", :ok)
    helpers.answer_mail_to("cy", :status(550))
    wait(15m, jumps: 10)
    expect subjects(since, "al") == ["Withdrawn: Lease"] and since.outgoing_calls("MAIL").size == 1
    expect story(ann, id).ends_with("withdrawn ann, undelivered cy")
    expect stored_rows("links").is_empty()
  })
}

test "of a last signature and a withdrawal at the same time, just one is taken" {
  with_server(() => {
    ann = sign_up("ann")
    since = checkpoint()
    id = send_packet(ann, "al")
    al = link(since, "al")
    (signed, withdrawn) =
      simulate(only: [], () => tasks.all(() => sign(al), () => helpers.withdraw(ann, id)))
    outcome = "{signed.status()} {withdrawn.status()} {status(ann, id)}"
    expect outcome == "303 409 complete" or outcome == "409 200 withdrawn"
  })
}
