import server/scenarios { power_loss, start }
import ./helpers { digest, draft, sign_up, story, with_server }

with scenarios

test "every version of a document is kept, and is in the audit trail" {
  with_server(() => {
    ann = sign_up("ann")
    id = draft(ann, "bo").text_at("id")
    statuses = ["v1", "v2", "v2", "v1", "v3"].map(text => helpers.upload(ann, id, text).status())
    expect statuses == [201, 200, 200, 200, 200]

    power_loss()
    start([])
    expect ann.get("/packets/{id}").text_at("documents.0.digest") == digest("v3")
    expect ann.get("/packets/{id}/documents/lease.txt").body == "v3"
    for text in ["v1", "v2", "v3"] {
      expect ann.get("/packets/{id}/files/{digest(text)}").body == text
    }

    expect story(ann, id) == "created ann, added ann, replaced ann, replaced ann, replaced ann"
    trail = ann.get("/packets/{id}/trail")
    expect trail.text_at("entries.2.old_digest") == digest("v1")
    expect trail.text_at("entries.2.document.digest") == digest("v2")
  })
}

test "a late repeat of an upload's idempotency key doesn't put its file back" {
  with_server(() => {
    ann = sign_up("ann")
    id = draft(ann, "bo").text_at("id")
    keyed = ann.with_header("idempotency-key", "k")
    expect helpers.upload(keyed, id, "v1").status() == 201
    _ = helpers.upload(ann, id, "v2")
    expect helpers.upload(keyed, id, "v1").text_at("error") == "already_done"
    expect ann.get("/packets/{id}/documents/lease.txt").body == "v2"
  })
}

test "an upload needs the sender, a file name and some bytes" {
  with_server(() => {
    (ann, eve) = (sign_up("ann"), sign_up("eve"))
    id = draft(ann, "bo").text_at("id")
    expect helpers.upload(eve, id, "v1").status() == 404
    expect helpers.upload(ann, id, "").text_at("error") == "empty_file"
    expect helpers.upload(ann, id, "v1", name: "a".repeat(201)).status() == 400
    expect story(ann, id) == "created ann"
  })
}

test "knowing a digest doesn't open someone else's file" {
  with_server(() => {
    (ann, eve) = (sign_up("ann"), sign_up("eve"))
    (anns, eves) = (draft(ann, "bo").text_at("id"), draft(eve, "bo").text_at("id"))
    _ = helpers.upload(ann, anns, "secret")
    for id in [anns, eves] {
      expect eve.get("/packets/{id}/files/{digest("secret")}").status() == 404
    }
  })
}
