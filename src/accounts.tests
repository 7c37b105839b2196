import json
import server/scenarios { anonymous, checkpoint, set_peer, start, wait }
import ./helpers { draft, mailed_code, send, with_server }

with scenarios

test "only an address's owner can send as that address" {
  with_server(() => {
    (anns_code, eves_code) = (mailed_code("ann"), mailed_code("eve"))
    expect helpers.join("ann", eves_code).status() == 403
    expect helpers.join("ann", anns_code).status() == 201

    // Nor can Eve tell that Ann has joined.
    expect helpers.join("ann", eves_code).status() == 403

    ann = helpers.log_in("ann")
    expect draft(ann, "bo").status() == 201
    expect ann.post("/logout", "").status() == 204
    expect draft(ann, "bo").status() == 401
  })
}

fn ask_for_code(email: Str) -> Int {
  anonymous().post("/codes", json.object().put("email", email).finish()).status()
}

fn join_as(email: Str, code: Str) -> scenarios.Reply {
  form = json.object().put("email", email).put("password", "a long password").put("code", code)
  anonymous().post("/join", form.finish())
}

test "with SENDERS set, only a listed address gets a code and can join" {
  with_server(() => {
    start(["SENDERS=Ann@Example.com, @office.example, @MÜLLER.example"])
    for email in [
      "ann@example.com", "kim@office.example", "Lee@Office.Example", "jo@müller.example",
    ] {
      since = checkpoint()
      expect ask_for_code(email) == 202
      wait(20s)
      [mail] = since.outgoing_calls("MAIL") else panic("it has one mail")
      expect join_as(email, mail.body.words().last() else "").status() == 201
    }

    since = checkpoint()
    wrong_code = join_as("mo@office.example", "abcd-efgh-jkmn")
    for email in ["eve@example.com", "kim@mail.office.example", "kim@notoffice.example"] {
      expect ask_for_code(email) == 202
      refused = join_as(email, "abcd-efgh-jkmn")
      expect refused.status() == 403 and refused.body == wrong_code.body
    }

    wait(5m)
    expect since.outgoing_calls("MAIL").is_empty()
  })
}

test "a code that was asked for before SENDERS was set is no way in" {
  with_server(() => {
    code = mailed_code("eve")
    set_peer("smtp", :down)
    expect ask_for_code("mal@example.com") == 202
    wait(2s)

    since = checkpoint()
    start(["SENDERS=@office.example"])
    set_peer("smtp", :ok)
    refused = helpers.join("eve", code)
    expect refused.status() == 403 and refused.text_at("error") == "not_a_sender"
    wait(15m, jumps: 10)
    expect since.outgoing_calls("MAIL").is_empty()
  })
}

test "the server doesn't start if SENDERS has an empty or malformed item" {
  with_server(() => {
    scenarios.send_sigterm()
    since = checkpoint()
    start(["SENDERS={each("office.example", "ann@example.com,,", " ")}"])
    expect since.exit_codes() == [2] and since.was_logged("SENDERS")
  })
}

test "an account that's no longer listed can only read, and its open packets go on to their end" {
  with_server(() => {
    var ann = helpers.sign_up("ann")
    since = checkpoint()
    (id, unsent) = (helpers.send_packet(ann, "al, bo"), draft(ann, "al").text_at("id"))
    _ = helpers.upload(ann, unsent, "v1")
    al = helpers.link(since, "al")

    start(["SENDERS=@office.example"])
    ann = helpers.log_in("ann")
    for refused in [
      draft(ann, "bo"),
      helpers.upload(ann, id, "v2"),
      helpers.upload(ann, id, "v1"),
      helpers.upload(ann, unsent, "v1", name: "rules.txt"),
      send(ann, unsent),
      helpers.resend(ann, id, 1),
      helpers.resend(ann, id, 2),
      helpers.change_signer(ann, id, 1, "di"),
      helpers.change_signer(ann, unsent, 1, "di"),
      helpers.withdraw(ann, id),
    ] {
      expect refused.status() == 403 and refused.text_at("error") == "not_a_sender"
    }

    expect ann.get("/packets").int_at("packets.size") == 2 and helpers.status(ann, id) == "open"
    expect helpers.story(ann, id) == "created ann, added ann, sent ann, asked al"

    expect helpers.sign(al).status() == 303
    expect helpers.sign(helpers.link(since, "bo")).status() == 303
    for name in ["ann", "al", "bo"] {
      expect helpers.subjects(since, name).last() == "Signed by everyone: Lease"
    }

    expect ann.get("/packets/{id}/certificate").status() == 200
  })
}

test "a listed sender can send to signers who aren't listed" {
  with_server(() => {
    start(["SENDERS=Ann@Example.com"])
    ann = helpers.sign_up("ann")
    since = checkpoint()
    id = helpers.send_packet(ann, "bo")
    expect helpers.resend(ann, id, 1).status() == 200
    expect helpers.sign(helpers.link(since, "bo")).status() == 303
  })
}
