import server/scenarios { anonymous, kill, start, stored_rows }
import ./helpers { draft, sign_up, with_server }

with scenarios

test "a packet is saved once for each idempotency key, and survives a crash" {
  with_server(() => {
    ann = sign_up("ann").with_header("idempotency-key", "k")
    for _ in 0..2 { expect draft(ann, "bo cy, di").status() == 201 }

    kill()
    start([])
    expect stored_rows("packets").size == 1
  })
}

test "a packet needs a sender, a title and signers in every group" {
  with_server(() => {
    ann = sign_up("ann")
    expect draft(anonymous(), "bo").status() == 401
    expect draft(ann, "bo", title: "Lease\r\nbcc: eve").text_at("field") == "title"
    expect draft(ann, "b@o").text_at("field") == "groups[0][0].email"
    expect draft(ann, "bo, , di").text_at("error") == "empty_group"
    expect ann.post("/packets", `{"title":"Lease","groups":[]}`).text_at("error") == "empty_group"
    expect draft(ann, "bo ".repeat(101)).text_at("error") == "too_many_signers"
    expect draft(ann, "bo ".repeat(100)).status() == 201
  })
}
