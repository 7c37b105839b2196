import server/scenarios { anonymous, kill, start, stored_rows }
import ./helpers { draft, sign_up, with_server }

with scenarios

test "a packet is saved once for each idempotency key, and survives a crash" {
  with_server(() => {
    ann = sign_up("ann").with_header("idempotency-key", "k")
    for _ in 0..2 { expect draft(ann, "bo cy, di").status() == 201 }

    kill()
    start([])
    expect stored_rows("packets").size == 1
  })
}

test "a packet needs a sender, a title and signers in every group" {
  with_server(() => {
    ann = sign_up("ann")
    expect draft(anonymous(), "bo").status() == 401
    expect draft(ann, "bo", title: "Lease\r\nbcc: eve").text_at("field") == "title"
    expect draft(ann, "b@o").text_at("field") == "groups[0][0].email"
    expect draft(ann, "bo, , di").text_at("error") == "empty_group"
    expect ann.post("/packets", `{"title":"Lease","groups":[]}`).text_at("error") == "empty_group"
    expect draft(ann, "bo ".repeat(101)).text_at("error") == "too_many_signers"
    expect draft(ann, "bo ".repeat(100)).status() == 201
  })
}

test "a sender sees their own packets, newest first" {
  with_server(() => {
    (ann, eve) = (sign_up("ann"), sign_up("eve"))
    id = draft(ann, "bo cy, di").text_at("id")
    _ = draft(ann, "bo", title: "Offer")

    packet = ann.get("/packets/{id}")
    expect packet.text_at("status") == "draft"
    expect packet.json_at("signers.2")
      == `{"name":"di","email":"di@example.com","group":2,"status":"waiting"}`

    first = ann.get("/packets?limit=1")
    expect first.int_at("packets.size") == 1 and first.text_at("packets.0.title") == "Offer"
    expect ann.get("/packets?from={first.text_at("next")}").text_at("packets.0.id") == id

    expect eve.get("/packets/{id}").status() == 404
    expect eve.get("/packets").int_at("packets.size") == 0
  })
}
