import tasks
import server/scenarios {
  Checkpoint, PeerResponse, becomes_true, checkpoint, count_writes_containing, day, move_clock,
  power_loss, set_peer, start, wait,
}
import ./helpers {
  change_signer, draft, draft_with, link, mails_to, send, send_packet, sign_up, standings, status,
  story, subjects, with_server,
}

with scenarios

test "sending mails a link of their own to each signer in the first group, and to nobody else" {
  with_server(() => {
    ann = sign_up("ann")
    since = checkpoint()
    id = send_packet(ann, "bo cy, di")
    for name in ["bo", "cy"] { expect subjects(since, name) == ["Please sign: Lease"] }
    expect link(since, "bo") != link(since, "cy")
    expect since.outgoing_calls("MAIL").size == 2
    expect story(ann, id) == "created ann, added ann, sent ann, asked bo, asked cy"

    token = link(since, "bo").trim_prefix("/sign/")
    expect count_writes_containing(token) == 0 and not since.was_logged(token)
  })
}

test "a link isn't saved or logged when it's used, even by a client that sends an idempotency key" {
  with_server(() => {
    ann = sign_up("ann")
    since = checkpoint()
    _ = send_packet(ann, "bo cy")
    for (name, answer) in [("bo", "sign"), ("cy", "decline")] {
      path = link(since, name)
      client = scenarios.anonymous()
        .with_header("idempotency-key", "{name}-0123456789abcdef0123456789abcdef")
      expect client.get(path).status() == 200
      expect client.get("{path}/files/{helpers.digest("v1")}").status() == 200
      expect client.post("{path}/{answer}", "digests={helpers.digest("v1")}", :form).status() == 303

      token = path.trim_prefix("/sign/")
      expect count_writes_containing(token) == 0 and not since.was_logged(token)
    }
  })
}

test "a request that's overtaken by a replacement is dropped, or else has a link that works" {
  with_server(() => {
    ann = sign_up("ann")
    since = checkpoint()
    id = send_packet(ann, "bo, cy")
    bo = link(since, "bo")
    _ = simulate(
      only: [],
      () => tasks.all(() => helpers.sign(bo), () => helpers.upload(ann, id, "v2")),
    )

    wait(10s)
    for path in helpers.links(since, "cy") {
      expect scenarios.anonymous().get(path).status() == 200
    }

    expect subjects(since, "bo") == ["Please sign: Lease", "Updated, please sign: Lease"]
    expect story(ann, id).ends_with("replaced ann, asked bo")
  })
}

test "a packet is sent once, and only with documents" {
  with_server(() => {
    ann = sign_up("ann")
    empty = draft(ann, "bo").text_at("id")
    expect send(ann, empty).text_at("error") == "no_documents"

    id = send_packet(ann, "bo")
    expect send(ann, id).text_at("error") == "already_sent"
    expect helpers.upload(ann, id, "v1", name: "extra.txt").text_at("error") == "already_sent"
  })
}

test "a link arrives after an outage of the relay and a power failure" {
  with_server(() => {
    ann = sign_up("ann")
    set_peer("smtp", :down)
    _ = send_packet(ann, "bo")
    wait(1h, jumps: 10)
    power_loss()
    start([])

    since = checkpoint()
    set_peer("smtp", :ok)
    expect becomes_true(15m, () => mails_to(since, "bo").size == 1)
  })
}

test "the audit trail shows a mail that the relay refused" {
  with_server(() => {
    ann = sign_up("ann")
    set_peer("smtp", :status(550))
    id = send_packet(ann, "bo")
    expect becomes_true(
      1m,
      () => story(ann, id).ends_with("asked bo, undelivered bo, undelivered ann"),
    )
  })
}

test "when the relay refuses a request, the sender sees that and is mailed, and it's logged" {
  with_server(() => {
    ann = sign_up("ann")
    since = checkpoint()
    helpers.answer_mail_to("bo", :status(550))
    id = send_packet(ann, "al, bo")
    al = link(since, "al")
    _ = helpers.sign(al)

    expect subjects(since, "ann") == ["Couldn't deliver: Lease"]
    text = mails_to(since, "ann")[0].body
    expect text.contains(`"bo" <bo@example.com>`) and text.contains(id)
    expect not text.contains("/sign") and not text.contains("http")
    expect since.log_lines().count(line => line.contains(id) and line.contains("(550 ")) == 1
    expect story(ann, id).ends_with("signed al, asked bo, undelivered bo")
    expect scenarios.anonymous().get(al).body.contains("<td>bo</td><td>asked</td>")
    expect status(ann, id) == "open" and standings(ann.get("/packets/{id}")) == "signed undelivered"

    scenarios.kill()
    start([])
    expect standings(ann.get("/packets/{id}")) == "signed undelivered"
    expect subjects(since, "ann").size == 1
  })
}

test "a request that's refused is given up on, and the sender is told once the relay takes mail" {
  with_server(() => {
    ann = sign_up("ann")
    since = checkpoint()
    set_peer("smtp", :status(554))
    id = send_packet(ann, "al, bo, ed")
    wait(2s)
    expect standings(ann.get("/packets/{id}")) == "undelivered waiting waiting"

    set_peer("smtp", :ok)
    wait(15m, jumps: 10)
    expect subjects(since, "ann") == ["Couldn't deliver: Lease"] and subjects(since, "al") == []
    expect story(ann, id).ends_with("asked al, undelivered al")
  })
}

test "a request that's deferred, or needs a login, arrives once the relay takes mail" {
  with_server(() => {
    ann = sign_up("ann")
    since = checkpoint()
    set_peer("smtp", :status(each(451, 530)))
    id = send_packet(ann, "al, bo, ed")
    wait(15m, jumps: 10)
    expect standings(ann.get("/packets/{id}")) == "asked waiting waiting"

    set_peer("smtp", :ok)
    wait(15m, jumps: 10)
    expect subjects(since, "al") == ["Please sign: Lease"] and subjects(since, "ann") == []
    expect story(ann, id).ends_with("sent ann, asked al")
  })
}

fn times_logged(since: Checkpoint, id: Str) -> Int {
  since.log_lines().count(line => line.contains("gave up") and line.contains(id))
}

test "however any request to sign fails for good, its sender and the log are told once" {
  set_time_limit(5m)
  request = each("first", "next", "replaced", "reminder")
  fault: PeerResponse = each(:status(550), :status(554), :status(451), :down, :drop, :stall)
  with_server(() => {
    ann = sign_up("ann")
    at_first = checkpoint()
    id = draft_with(ann, if request == "next" { "al, bo" } else { "bo, al" }, "lease.txt=v1")
    if request != "first" { _ = send(ann, id) }
    wait(2s)

    since = checkpoint()
    if fault is :status(_) { helpers.answer_mail_to("bo", fault) } else { set_peer("smtp", fault) }

    _ = match request {
      "first" => send(ann, id)
      "next" => helpers.sign(link(at_first, "al"))
      "replaced" => helpers.upload(ann, id, "v2")
      else => helpers.resend(ann, id, 1)
    }

    // A refusal ends the tries at once, and anything else only after 30 days.
    wait(2s)
    expect (times_logged(since, id) > 0) == (fault is :status(550 | 554))
    wait(11m, jumps: 10)
    move_clock(day * 30)
    expect becomes_true(30m, () => times_logged(since, id) > 0)

    // A relay that doesn't answer has read the mail, so only what it takes from here on counts.
    later = if fault is :status(_) { since } else { checkpoint() }
    set_peer("smtp", :ok)
    wait(30m, jumps: 20)
    expect subjects(later, "ann") == ["Couldn't deliver: Lease"] and times_logged(since, id) == 1
    expect not since.log_lines().any(line => line.replace("/sign/:token", "").contains("/sign/"))
    expect standings(helpers.log_in("ann").get("/packets/{id}"))
      == if request == "next" { "signed undelivered" } else { "undelivered waiting" }
  })
}

test "when the sender's address is refused too, that's the end of it" {
  with_server(() => {
    ann = sign_up("ann")
    at_first = checkpoint()
    for name in ["ann", "bo"] { helpers.answer_mail_to(name, :status(550)) }
    id = send_packet(ann, "al, bo")
    al = link(at_first, "al")

    since = checkpoint()
    _ = helpers.sign(al)
    wait(day * 31, jumps: 20)
    expect story(helpers.log_in("ann"), id)
      .ends_with("signed al, asked bo, undelivered bo, undelivered ann")
    expect since.outgoing_calls("MAIL").is_empty() and scenarios.stored_rows("kit_jobs").is_empty()
  })
}

test "a signer shows as undelivered only in their turn, and until they're asked again" {
  with_server(() => {
    ann = sign_up("ann")
    since = checkpoint()
    helpers.answer_mail_to("bo", :status(550))
    id = send_packet(ann, "al, bo cy")
    al = link(since, "al")
    _ = helpers.sign(al)
    _ = helpers.sign(link(since, "cy"))
    expect standings(helpers.upload(ann, id, "v1")) == "signed undelivered signed"
    expect standings(helpers.upload(ann, id, "v2")) == "asked waiting waiting"

    helpers.answer_mail_to("bo", :ok)
    _ = helpers.sign(al, "v2")
    wait(2s)
    expect standings(ann.get("/packets/{id}")) == "signed asked asked"
  })
}

test "an older link still signs after a newer request is refused" {
  with_server(() => {
    ann = sign_up("ann")
    since = checkpoint()
    id = send_packet(ann, "bo")
    bo = link(since, "bo")
    helpers.answer_mail_to("bo", :status(550))
    _ = helpers.upload(ann, id, "v2")
    wait(2s)
    expect standings(ann.get("/packets/{id}")) == "undelivered"
    expect helpers.sign(bo, "v2").status() == 303 and status(ann, id) == "complete"
  })
}

test "any other mail that's refused is logged, and causes no mail" {
  (ending, refused) = (each("Signed by everyone", "Voided"), each("ann", "bo"))
  with_server(() => {
    ann = sign_up("ann")
    at_first = checkpoint()
    id = send_packet(ann, "bo")
    bo = link(at_first, "bo")

    since = checkpoint()
    helpers.answer_mail_to(refused, :status(550))
    _ = if ending == "Voided" { helpers.decline(bo) } else { helpers.sign(bo) }
    wait(1m)
    expect since.outgoing_calls("MAIL").map(mail => mail.header("subject")) == ["{ending}: Lease"]
    expect story(ann, id).ends_with("undelivered {refused}") and times_logged(since, id) == 1
    expect standings(ann.get("/packets/{id}"))
      == if ending == "Voided" { "declined" } else { "signed" }
  })
}

test "any other mail is tried again after a refusal that may not be about its address" {
  subject = each("Signed by everyone", "Voided", "Withdrawn", "No longer needed")
  with_server(() => {
    ann = sign_up("ann")
    at_first = checkpoint()
    id = send_packet(ann, "bo")
    bo = link(at_first, "bo")

    since = checkpoint()
    helpers.answer_mail_to("bo", :status(554))
    _ = match subject {
      "Signed by everyone" => helpers.sign(bo)
      "Voided" => helpers.decline(bo)
      "Withdrawn" => helpers.withdraw(ann, id)
      else => change_signer(ann, id, 1, "di")
    }

    wait(2s)
    helpers.answer_mail_to("bo", :ok)
    wait(15m, jumps: 10)
    expect subjects(since, "bo") == ["{subject}: Lease"] and times_logged(since, id) == 0
  })
}

test "the audit trail shows a mail that couldn't be sent for 30 days" {
  with_server(() => {
    ann = sign_up("ann")
    set_peer("smtp", :down)
    id = send_packet(ann, "bo")
    wait(day * 29)
    expect story(ann, id).ends_with("asked bo")
    wait(day * 2)
    expect story(helpers.log_in("ann"), id).ends_with("asked bo, undelivered bo")
  })
}

test "a mail that's tried again and again has just one link saved for it" {
  with_server(() => {
    ann = sign_up("ann")
    since = checkpoint()
    set_peer("smtp", :slow(11m))  // It reads the whole mail, but never confirms it in time.
    _ = send_packet(ann, "bo")
    wait(3h)
    expect mails_to(since, "bo").size > 5 and scenarios.stored_rows("links").size == 1
  })
}

test "however the relay fails, retries store nothing more, and each link that arrives works" {
  set_time_limit(120s)
  with_server(() => {
    ann = sign_up("ann")
    since = checkpoint()
    set_peer(
      "smtp",
      each(:slow(11m), :down, :drop, :stall, :status(421), :status(451), :status(530)),
    )
    _ = send_packet(ann, "bo cy")
    wait(1h, jumps: 20)
    rows = scenarios.stored_rows().size
    wait(3h, jumps: 20)
    expect scenarios.stored_rows().size <= rows

    set_peer("smtp", :ok)
    wait(30m, jumps: 20)
    for name in ["bo", "cy"] {
      expect not mails_to(since, name).is_empty()
      for path in helpers.links(since, name) {
        expect scenarios.anonymous().get(path).contains("I am {name}.")
      }
    }
  })
}

test "a link can't be worked out from what's saved, so a restart makes a new one" {
  with_server(() => {
    ann = sign_up("ann")
    since = checkpoint()
    set_peer("smtp", :slow(11m))
    _ = send_packet(ann, "bo")
    wait(12m, jumps: 20)
    before = link(since, "bo")
    scenarios.kill()
    set_peer("smtp", :ok)
    start([])

    wait(12m, jumps: 20)
    after = link(since, "bo")
    expect after != before
    for path in [before, after] { expect scenarios.anonymous().get(path).status() == 200 }
  })
}

test "the longest title and an awkward one reach the signer as they were written" {
  with_server(() => {
    ann = sign_up("ann")
    for title in ["𝒜".repeat(200), "=?utf-8?q?Lease?= \"A\" <b>"] {
      since = checkpoint()
      id = draft(ann, "bo", title: title).text_at("id")
      _ = helpers.upload(ann, id, "v1")
      _ = send(ann, id)
      expect subjects(since, "bo") == ["Please sign: {title}"]
    }
  })
}

test "mail goes through a relay that needs a login" {
  with_server(() => {
    scenarios.kill()
    start(["SMTP_LOGIN=office:secret@{scenarios.mail_relay_address("smtp").cut_last(':').0}"])
    expect not helpers.mailed_code("ann").is_empty()
  })
}

// Restarts the server, and the scene then plays its relay. It can go as far as STARTTLS.
fn play_relay(after: Duration = 0s) {
  scenarios.kill()
  move_clock(after)
  scenarios.listen_at("relay", 2525)
  start(["SMTP=127.0.0.1:2525"])
}

fn expect_answer_to_greeting() {
  expect scenarios.write("relay", "220 Hello\r\n", 200ms)[0].body.starts_with("EHLO")
}

test "the relay has a whole minute to answer, for any mail, and no longer" {
  (mail, pause) = (each("request", "notice", "code"), each(1s, 21s, 59s, 61s))
  with_server(() => {
    ann = sign_up("ann")
    id = send_packet(ann, "bo")
    wait(2s)
    play_relay()
    _ = match mail {
      "request" => helpers.resend(ann, id, 1)
      "notice" => helpers.withdraw(ann, id)
      else => scenarios.anonymous().post("/codes", `{"email":"cy@example.com"}`)
    }

    expect scenarios.write("relay", "", pause)[0].is_closed() == (pause > 1m)
    if pause < 1m { expect_answer_to_greeting() }
  })
}

test "a request is given up on even if the relay falls silent during its last try" {
  greets = each(false, true)
  with_server(() => {
    ann = sign_up("ann")
    set_peer("smtp", :down)
    id = send_packet(ann, "bo")
    wait(11m, jumps: 10)
    since = checkpoint()
    play_relay(after: day * 30)
    _ = scenarios.write("relay", "", 30s)
    if greets { expect_answer_to_greeting() }

    wait(1m)
    expect times_logged(since, id) == 1
    expect story(helpers.log_in("ann"), id).ends_with("asked bo, undelivered bo")
  })
}

// ## Mail about a signer who is changed

test "a former signer isn't told if the new address differs only in letter case" {
  (before, after) = each(("al", "AL"), ("Al", "al"))
  with_server(() => {
    ann = sign_up("ann")
    at_first = checkpoint()
    id = send_packet(ann, before)
    wait(2s)
    expect at_first.outgoing_calls("MAIL").size == 1

    since = checkpoint()
    expect change_signer(ann, id, 1, before, "{after}@Example.com").status() == 200
    wait(2s)
    expect since.outgoing_calls("MAIL").map(mail => mail.header("subject"))
      == ["Please sign: Lease"]
  })
}

test "a mail to a former signer that fails is put under their name, and causes no other" {
  with_server(() => {
    ann = sign_up("ann")
    since = checkpoint()
    helpers.answer_mail_to("al", :status(550))
    id = send_packet(ann, "al cy, bo, ed")
    expect subjects(since, "ann") == ["Couldn't deliver: Lease"]
    expect standings(ann.get("/packets/{id}")) == "undelivered asked waiting waiting"

    expect standings(change_signer(ann, id, 1, "al", "al@example.org")).starts_with("asked ")
    expect subjects(since, "ann").size == 1
    expect since.outgoing_calls("MAIL al@example.org").map(mail => mail.header("subject"))
      == ["Please sign: Lease"]
    expect story(ann, id).ends_with("undelivered al, signer_changed al, asked al, undelivered al")
    expect ann.get("/packets/{id}/trail").text_at("entries.8.who") == "al@example.com"
    expect standings(ann.get("/packets/{id}")) == "asked asked waiting waiting"
  })
}

test "a request that fails after its signer was changed is still about the former one" {
  with_server(() => {
    var ann = sign_up("ann")
    since = checkpoint()
    set_peer("smtp", :down)
    id = send_packet(ann, "al")
    wait(11m, jumps: 10)

    // The relay reads the last try, and hasn't answered by the time of the change.
    set_peer("smtp", :slow(11m))
    move_clock(day * 30)
    expect becomes_true(15m, () => not mails_to(since, "al").is_empty())
    set_peer("smtp", :ok)
    ann = helpers.log_in("ann")
    expect change_signer(ann, id, 1, "di").status() == 200

    wait(30m, jumps: 20)
    expect story(ann, id).ends_with("asked al, signer_changed di, asked di, undelivered al")
    expect standings(ann.get("/packets/{id}")) == "asked"
    expect subjects(since, "ann") == ["Couldn't deliver: Lease"]
    expect mails_to(since, "ann")[0].body.contains(`"al" <al@example.com>, who was signer 1`)
  })
}

test "a new signer inherits no waiting mail, and a former one hears no more" {
  with_server(() => {
    ann = sign_up("ann")
    at_first = checkpoint()
    set_peer("smtp", :down)
    id = send_packet(ann, "al cy, bo, ed")
    expect helpers.resend(ann, id, 1).status() == 200
    for (number, name) in [(1, "di"), (3, "flo")] {
      expect change_signer(ann, id, number, name).status() == 200
    }

    set_peer("smtp", :ok)
    wait(15m, jumps: 10)
    for name in ["di", "cy"] { expect subjects(at_first, name) == ["Please sign: Lease"] }
    expect subjects(at_first, "al") == ["No longer needed: Lease"]
    expect at_first.outgoing_calls("MAIL").size == 3

    since = checkpoint()
    expect helpers.decline(link(at_first, "cy")).status() == 303
    for name in ["ann", "di", "cy"] { expect subjects(since, name) == ["Voided: Lease"] }
    expect since.outgoing_calls("MAIL").size == 3
    expect helpers.refusal_of(() => change_signer(ann, id, 1, "al")) == "409 voided"
    expect helpers.refusal_of(() => helpers.withdraw(ann, id)) == "409 voided"
  })
}

test "a request that's overtaken by a change is dropped, or else has a link that's stopped" {
  with_server(() => {
    ann = sign_up("ann")
    since = checkpoint()
    id = send_packet(ann, "bo, al")
    bo = link(since, "bo")
    _ = simulate(
      only: [],
      () => tasks.all(() => helpers.sign(bo), () => change_signer(ann, id, 2, "di")),
    )

    expect subjects(since, "di") == ["Please sign: Lease"]
    for mail in mails_to(since, "al") {
      if mail.header("subject") == "No longer needed: Lease" { continue }
      expect helpers.sign(helpers.link_in(mail)).status() == 410
    }

    expect helpers.sign(link(since, "di")).status() == 303 and status(ann, id) == "complete"
  })
}
