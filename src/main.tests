// Tests of the whole server: who may call each route, and what survives a failure.
import json
import server/access_test { Customer }
import server/request_search
import server/scenarios { anonymous, checkpoint, wait }
import server/two_worlds
import ./helpers {
  decline, digest, draft, link, log_in, mails_to, send, send_packet, sign, sign_up, status, story,
  upload, with_server,
}

with scenarios

// The next two tests find each route by themselves, and copy the requests that work here.
fn set_up_customer(name: Str) -> Customer {
  (owner, spare) = (sign_up(name), log_in(name))
  (signer, terms) = ("{name}-signer", "{name}'s-terms")
  for ending in ["signed", "declined", "withdrawn", "open"] {
    since = checkpoint()
    id = draft(owner, "{name}-typo", title: "{name}'s lease").text_at("id")
    _ = upload(owner, id, terms)
    _ = upload(owner, id, "{name}'s payroll", name: "payroll.txt")
    expect helpers.take_out(owner, id, "payroll.txt").status() == 200
    expect helpers.change_signer(owner, id, 1, signer).status() == 200
    _ = send(owner, id)
    path = link(since, signer)
    _ = anonymous().get(path)
    if ending == "open" {
      expect helpers.resend(owner, id, 1).status() == 200
      wait(2s)  // for its mail
    }

    if ending == "declined" { _ = decline(path, terms) }
    if ending == "withdrawn" {
      expect helpers.withdraw(owner, id, "{name}'s reason").status() == 200
    }

    if ending != "signed" { continue }

    _ = sign(path, terms)
    for rest in ["", "/certificate", "/files/{digest(terms)}"] {
      expect anonymous().get("{path}{rest}").status() == 200
      expect owner.get("/packets/{id}{rest}").status() == 200
    }

    wait(2s)  // for the mail that says it's complete
  }

  Customer { people: [owner], leavers: [(spare, spare.new_request("POST", "/logout", ""))] }
}

test "each route keeps senders apart" {
  set_time_limit(5m)

  // A link works for whoever has it, and doesn't depend on the sender's session.
  access_test.run(with_server, set_up_customer, [
    :shared_input("/sign/*", "token"),
    :shared_input("POST /sign/*", "digests"),
    :outlives_removal("/sign/*"),
  ])
}

test "no sequence of requests breaks a rule" (seed: request_search.Seed) {
  set_time_limit(5m)
  request_search.run(with_server, seed, set_up_customer)
}

test "nobody else can tell that Ann has a packet" {
  two_worlds.run(with_server, worlds => {
    (ann, eve) = (sign_up("ann"), sign_up("eve"))
    _ = worlds.secretly(owner: ann, outsiders: [eve, anonymous()], () => draft(ann, "bo"))
  })
}

// The outsiders try every path in the scene, so it can't open Ann's link, which works for anyone.
test "Eve and her signer Bo can't tell that Ann has sent Bo the same file" {
  set_time_limit(5m)
  two_worlds.run(with_server, worlds => {
    (ann, eve) = (sign_up("ann"), sign_up("eve"))
    at_first = checkpoint()
    _ = send_packet(eve, "bo")
    expect helpers.take_out(eve, helpers.draft_with(eve, "bo", "lease.txt"), "lease.txt").status()
      == 200
    _ = anonymous().get(link(at_first, "bo"))
    _ = worlds.secretly(owner: ann, outsiders: [eve, anonymous()], () => {
      id = send_packet(ann, "bo")
      wait(2s)  // for its mail
      ann.get("/packets/{id}")
    })
  })
}

test "a signer can't tell which file was replaced before they signed" {
  set_time_limit(5m)
  two_worlds.run(with_server, worlds => {
    ann = sign_up("ann")
    since = checkpoint()
    id = draft(ann, "bo cy").text_at("id")
    _ = worlds.secretly_either(
      owner: ann,
      outsiders: [anonymous()],
      () => upload(ann, id, "Di's terms"),
      () => upload(ann, id, "Ed's terms"),
    )

    _ = upload(ann, id, "v1")
    _ = send(ann, id)
    bo = link(since, "bo")
    expect sign(bo).status() == 303
    worlds.also_get([bo, "{bo}/files/{digest("Di's terms")}"])
  })
}

test "the health check needs no token" {
  with_server(() => { expect anonymous().get("/healthz").status() == 200 })
}

// slow/quota.py fills the real quota.
expect max_bytes_per_sender == 10 * 1024 * 1024 * 1024

fn serve_with_small_quota() -> u8 {
  serve(10) catch _ { return 1 }
  0
}

test "a sender's quota counts every version in all their packets, and nobody else's" {
  helpers.with_main(serve_with_small_quota, () => {
    (ann, eve) = (sign_up("ann"), sign_up("eve"))
    since = checkpoint()
    (id, other_id) = (send_packet(ann, "bo"), draft(ann, "bo").text_at("id"))
    expect upload(ann, id, "v2").status() == 200
    expect upload(ann, other_id, "7 bytes").text_at("error") == "over_quota"
    expect upload(ann, other_id, "6bytes").status() == 201

    // A file that the packet has had before takes no more room.
    expect upload(ann, id, "v1").status() == 200

    scenarios.kill()
    scenarios.start([])
    trail = story(ann, id)
    expect upload(ann, id, "x").text_at("error") == "over_quota" and story(ann, id) == trail
    expect sign(link(since, "bo")).status() == 303 and status(ann, id) == "complete"
    expect upload(eve, draft(eve, "bo").text_at("id"), "just 10 B.").status() == 201
  })
}

fn counted_bytes() -> Int {
  scenarios.stored_rows("usage").sum(row => row.value.to_int() else panic("it's a count"))
}

// This measures rows as JSON. test/memory.py shows what they really take.
fn stored_bytes() -> Int {
  tables = ["packets", "entries", "files", "links", "kit_jobs"]
  stored = scenarios.stored_rows().filter(row => tables.has(row.table))
  stored.sum(row => row.key.size + row.value.size)
}

fn expect_rows_are_counted() { expect stored_bytes() <= counted_bytes() }

test "all that's stored for a packet counts against its sender, before anyone answers" {
  set_time_limit(5m)
  (signers, documents) = each((1, 1), (20, 1), (1, 50), (10, 20))
  (letter, ending) = (each("a", "𝒜"), each("signed", "declined", "withdrawn"))
  with_server(() => {
    ann = sign_up("ann")
    person = json.object().put("name", letter.repeat(100)).put("email", "bo@example.com").finish()
    group = List.filled(signers, person).join(",")
    new = "\{\"title\":\"{letter.repeat(200)}\",\"groups\":[[{group}]]}"
    id = ann.post("/packets", new).text_at("id")
    expect_rows_are_counted()

    names = List.filled_by(documents, i => "{i}{letter.repeat(198)}".percent_encode())
    for i, name in names { _ = upload(ann, id, "{i}", name: name) }
    for version in ["x", "y", "z", "0"] { _ = upload(ann, id, version, name: names[0]) }
    expect_rows_are_counted()

    since = checkpoint()
    _ = send(ann, id)
    paths = helpers.links(since, "bo")
    others = List.filled_by(documents - 1, i => ",{digest("{i + 1}")}").join("")
    scenarios.set_peer("smtp", :down)  // so that the mail stays queued
    for version in ["0", "1", "2", "3"] {
      _ = upload(ann, id, version, name: names[0])
      counted = counted_bytes()
      form = "digests={digest(version)}{others}"
      for path in paths[1..] {
        expect anonymous().post("{path}/sign", form, :form).status() == 303
      }

      if version == "3" and ending == "withdrawn" {
        expect helpers.withdraw(ann, id, "𝒜".repeat(1_000)).status() == 200
      } else if version == "3" {
        reason = "𝒜".repeat(1_000).percent_encode()
        (path, last_form) = if ending == "signed" {
          ("sign", form)
        } else {
          ("decline", "{form}&reason={reason}")
        }

        expect anonymous().post("{paths[0]}/{path}", last_form, :form).status() == 303
      }

      expect counted_bytes() == counted
      expect_rows_are_counted()
    }
  })
}

test "a resend takes room for all that it stores, whatever becomes of its mail" {
  with_server(() => {
    ann = sign_up("ann")
    id = send_packet(ann, "bo")
    scenarios.set_peer("smtp", each(:ok, :down, :slow(11m), :status(550)))
    for _ in 0..100 { expect helpers.resend(ann, id, 1).status() == 200 }
    wait(10s)
    expect_rows_are_counted()
  })
}

test "a change of signer takes room for all that it stores, and for signing again" {
  set_time_limit(120s)
  with_server(() => {
    ann = sign_up("ann")
    since = checkpoint()
    id = draft(ann, "al, {"bo ".repeat(10)}, ed").text_at("id")
    for i in 0..20 { _ = upload(ann, id, "v1", name: "{i}.txt") }
    for i in 0..20 {
      _ = helpers.change_signer(ann, id, 1, "{i}{"𝒜".repeat(98)}", "al@example.com")
    }

    expect_rows_are_counted()

    _ = send(ann, id)
    form = "digests={List.filled(20, digest("v1")).join(",")}"
    for i in 0..8 {
      expect helpers.change_signer(ann, id, 1, "𝒜".repeat(100), "{i}@example.com").status() == 200
      counted = counted_bytes()
      expect anonymous().post("{link(since, "{i}")}/sign", form, :form).status() == 303
      for path in helpers.links(since, "bo").last_items(10) {
        expect anonymous().post("{path}/sign", form, :form).status() == 303
      }

      expect counted_bytes() == counted
      expect_rows_are_counted()
    }
  })
}

test "a removal takes room for all that it stores, and for signing again" {
  set_time_limit(120s)
  is_signed = each(false, true)
  with_server(() => {
    ann = sign_up("ann")
    since = checkpoint()
    names = List.filled_by(20, i => "{i}{"𝒜".repeat(198)}".percent_encode())
    id = send_packet(ann, "{"bo ".repeat(10)}, ed", names.join(" "))
    paths = helpers.links(since, "bo")
    for gone in 1..20 {
      (stored, counted) = (stored_bytes(), counted_bytes())
      expect helpers.take_out(ann, id, names[gone - 1]).status() == 200
      expect stored_bytes() - stored <= counted_bytes() - counted
      if not is_signed { continue }

      for path in paths {
        expect helpers.sign(path, names[gone..].join(" ")).status() == 303
      }

      wait(2s)
      expect_rows_are_counted()
    }
  })
}

fn bytes_in_every_table() -> Int {
  scenarios.stored_rows().sum(row => row.key.size + row.value.size)
}

test "with an idempotency key, a write stores at most twice the room that it takes, and the key" {
  with_server(() => {
    ann = sign_up("ann")
    scenarios.set_peer("smtp", :down)
    var id = ""
    for key, step in ["draft", "v1", "v1", "v2", "send", "v2", "v3", "resend", "change", "change"] {
      (stored, counted) = (bytes_in_every_table(), counted_bytes())
      keyed = ann.with_header("idempotency-key", "{key}")
      match step {
        "draft" => id = draft(keyed, "bo ".repeat(100)).text_at("id")
        "send" => expect send(keyed, id).status() == 200
        "resend" => expect helpers.resend(keyed, id, 1).status() == 200
        "change" => expect helpers.change_signer(keyed, id, 1, "di").status() == 200
        else => expect upload(keyed, id, step).status() is 200 | 201
      }

      expect bytes_in_every_table() - stored <= 2 * (counted_bytes() - counted) + 1_000
    }
  })
}

// Each of these runs many times, with a crash, a power loss, a bad disk or a lost mail somewhere
// inside `simulate`. A caller whose request wasn't acknowledged then tries again.

test "whatever fails, a signature is kept, and the next signer gets a link that works" {
  set_time_limit(5m)
  with_server(() => {
    ann = sign_up("ann")
    since = checkpoint()
    id = send_packet(ann, "bo, cy")
    bo = link(since, "bo")
    reply = simulate(() => {
      signed = sign(bo)
      wait(1s)
      signed
    })

    if reply.end is not :status(303) { _ = sign(bo) }
    expect story(ann, id).ends_with("asked bo, signed bo, asked cy")
    expect scenarios.becomes_true(30m, () => not mails_to(since, "cy").is_empty())
    expect sign(link(since, "cy")).status() == 303 and status(ann, id) == "complete"
  })
}

test "whatever fails, a replacement changes the file and the signatures together" {
  set_time_limit(5m)
  with_server(() => {
    ann = sign_up("ann")
    since = checkpoint()
    id = send_packet(ann, "bo, cy")
    _ = sign(link(since, "bo"))
    wait(2s)
    reply = simulate(() => upload(ann, id, "v2"))

    contents = ann.get("/packets/{id}/documents/lease.txt").body
    outcome = "{contents} {ann.get("/packets/{id}").text_at("signers.0.status")}"
    expect outcome == "v2 asked" or (outcome == "v1 signed" and reply.end is not :status(200))
    expect ann.get("/packets/{id}/files/{digest("v1")}").body == "v1"
  })
}

test "whatever fails, a removal changes the documents and the signatures together" {
  set_time_limit(5m)
  with_server(() => {
    ann = sign_up("ann")
    since = checkpoint()
    id = send_packet(ann, "bo, cy", "a b", signed_by: "bo")
    reply = simulate(() => helpers.take_out(ann, id, "a"))

    packet = ann.get("/packets/{id}")
    outcome = "{helpers.names_in(packet)}: {helpers.standings(packet)}"
    expect outcome == "b: asked waiting"
      or (outcome == "a b: signed asked" and reply.end is not :status(200))
    expect ann.get("/packets/{id}/files/{digest("a")}").body == "a"
  })
}

test "whatever fails, everyone who was asked hears of a decline" {
  set_time_limit(5m)
  with_server(() => {
    ann = sign_up("ann")
    at_first = checkpoint()
    id = send_packet(ann, "bo cy")
    bo = link(at_first, "bo")
    since = checkpoint()
    reply = simulate(() => {
      declined = decline(bo)
      wait(1s)
      declined
    })

    if reply.end is not :status(303) { _ = decline(bo) }
    expect status(ann, id) == "voided"
    expect scenarios.becomes_true(30m, () => ["ann", "bo", "cy"].all(name => {
      mails_to(since, name).any(mail => mail.header("subject") == "Voided: Lease")
    }))
  })
}

test "whatever fails, a sender hears of a request that was refused" {
  set_time_limit(5m)
  with_server(() => {
    ann = sign_up("ann")
    since = checkpoint()
    helpers.answer_mail_to("cy", :status(550))
    id = send_packet(ann, "bo, cy")
    bo = link(since, "bo")
    reply = simulate(() => {
      signed = sign(bo)
      wait(1s)
      signed
    })

    if reply.end is not :status(303) { _ = sign(bo) }
    expect scenarios.becomes_true(30m, () => not mails_to(since, "ann").is_empty())
    expect story(ann, id).ends_with("signed bo, asked cy, undelivered cy")
  })
}

test "whatever fails, a change of signer stops the old link, and both people are mailed" {
  set_time_limit(5m)
  with_server(() => {
    ann = sign_up("ann")
    at_first = checkpoint()
    id = send_packet(ann, "al")
    al = link(at_first, "al")
    since = checkpoint()
    reply = simulate(() => {
      changed = helpers.change_signer(ann, id, 1, "di")
      wait(1s)
      changed
    })

    if reply.end is not :status(200) { _ = helpers.change_signer(ann, id, 1, "di") }
    expect story(ann, id).ends_with("asked al, signer_changed di, asked di")
    expect scenarios.becomes_true(
      30m,
      () => ["al", "di"].all(name => not mails_to(since, name).is_empty()),
    )
    expect sign(al).status() == 410 and sign(link(since, "di")).status() == 303
  })
}
