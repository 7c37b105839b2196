import tasks
import server/scenarios { anonymous, checkpoint, kill, power_loss, start, wait }
import ./helpers {
  digest, draft, draft_with, link, names_in, refusal_of, send_packet, sign, sign_up, standings,
  story, subjects, take_out, three_files, with_server,
}

with scenarios

test "every version of a document is kept, and is in the audit trail" {
  with_server(() => {
    ann = sign_up("ann")
    id = draft(ann, "bo").text_at("id")
    statuses = ["v1", "v2", "v2", "v1", "v3"].map(text => helpers.upload(ann, id, text).status())
    expect statuses == [201, 200, 200, 200, 200]

    power_loss()
    start([])
    expect ann.get("/packets/{id}").text_at("documents.0.digest") == digest("v3")
    expect ann.get("/packets/{id}/documents/lease.txt").body == "v3"
    for text in ["v1", "v2", "v3"] {
      expect ann.get("/packets/{id}/files/{digest(text)}").body == text
    }

    expect story(ann, id) == "created ann, added ann, replaced ann, replaced ann, replaced ann"
    trail = ann.get("/packets/{id}/trail")
    expect trail.text_at("entries.2.old_digest") == digest("v1")
    expect trail.text_at("entries.2.document.digest") == digest("v2")
  })
}

test "a late repeat of an upload's idempotency key doesn't put its file back" {
  with_server(() => {
    ann = sign_up("ann")
    id = draft(ann, "bo").text_at("id")
    keyed = ann.with_header("idempotency-key", "k")
    expect helpers.upload(keyed, id, "v1").status() == 201
    _ = helpers.upload(ann, id, "v2")
    expect helpers.upload(keyed, id, "v1").text_at("error") == "already_done"
    expect ann.get("/packets/{id}/documents/lease.txt").body == "v2"
  })
}

test "an upload needs the sender, a file name and some bytes" {
  with_server(() => {
    (ann, eve) = (sign_up("ann"), sign_up("eve"))
    id = draft(ann, "bo").text_at("id")
    expect helpers.upload(eve, id, "v1").status() == 404
    expect helpers.upload(ann, id, "").text_at("error") == "empty_file"
    expect helpers.upload(ann, id, "v1", name: "a".repeat(201)).status() == 400
    expect story(ann, id) == "created ann"
  })
}

test "knowing a digest doesn't open someone else's file" {
  with_server(() => {
    (ann, eve) = (sign_up("ann"), sign_up("eve"))
    (anns, eves) = (draft(ann, "bo").text_at("id"), draft(eve, "bo").text_at("id"))
    _ = helpers.upload(ann, anns, "secret")
    for id in [anns, eves] {
      expect eve.get("/packets/{id}/files/{digest("secret")}").status() == 404
    }
  })
}

// ## Taking a document out

test "a document that's taken out is gone by its name, and kept by its digest" {
  with_server(() => {
    ann = sign_up("ann")
    id = draft_with(ann)
    reply = take_out(ann, id, "payroll.pdf")
    expect reply.status() == 200 and names_in(reply) == "lease.pdf rules.pdf"
    expect ann.get("/packets/{id}").body == reply.body
    expect ann.get("/packets/{id}/documents/payroll.pdf").status() == 404
    expect ann.get("/packets/{id}/files/{digest("payroll.pdf")}").body == "payroll.pdf"

    expect story(ann, id) == "created ann, added ann, added ann, added ann, removed ann"
    trail = ann.get("/packets/{id}/trail")
    expect trail.text_at("entries.4.document.digest") == digest("payroll.pdf")
    expect trail.json_at("entries.4.document") == trail.json_at("entries.2.document")
    for name in ["payroll.pdf", "LEASE.pdf", "a".repeat(201)] {
      expect refusal_of(() => take_out(ann, id, name)) == "404 not_found"
    }
  })
}

test "a draft can lose all of its documents, and a name that's uploaded again goes at the end" {
  with_server(() => {
    ann = sign_up("ann")
    id = draft_with(ann)
    for name in ["lease.pdf", "payroll.pdf", "rules.pdf"] {
      expect take_out(ann, id, name).status() == 200
    }

    expect refusal_of(() => helpers.send(ann, id)) == "409 no_documents"
    for name in ["rules.pdf", "lease.pdf"] {
      expect helpers.upload(ann, id, name, name: name).status() == 201
    }

    sent = helpers.send(ann, id)
    expect sent.status() == 200 and names_in(sent) == "rules.pdf lease.pdf"
  })
}

test "before anyone has signed, a removal mails nobody, and signing goes on with the same links" {
  with_server(() => {
    ann = sign_up("ann")
    at_first = checkpoint()
    id = send_packet(ann, "al, bo", three_files)
    al = link(at_first, "al")

    since = checkpoint()
    expect standings(take_out(ann, id, "payroll.pdf")) == "asked waiting"
    wait(2s)
    kill()
    start([])
    wait(2s)
    expect since.outgoing_calls("MAIL").is_empty()
    expect story(ann, id).ends_with("sent ann, asked al, removed ann")

    page = anonymous().get(al)
    expect page.contains("lease.pdf") and page.contains("rules.pdf")
    expect not page.contains("payroll.pdf") and not page.contains(digest("payroll.pdf"))
    expect anonymous().get("{al}/files/{digest("payroll.pdf")}").status() == 404
    expect sign(al, "lease.pdf rules.pdf").status() == 303
    expect subjects(since, "bo") == ["Please sign: Lease"]
    expect sign(link(since, "bo"), "lease.pdf rules.pdf").status() == 303

    certificate = ann.get("/packets/{id}/certificate").body
    expect certificate.lines().filter(line => line.cut(' ').0.size == 64)
      == ["{digest("lease.pdf")}  lease.pdf", "{digest("rules.pdf")}  rules.pdf"]
    payroll = "\"payroll.pdf\" ({digest("payroll.pdf")})"
    (earlier, later) = certificate.cut_text("ann@example.com removed {payroll}")
    expect earlier.contains("ann@example.com added {payroll}") and later is not none
    expect refusal_of(() => take_out(ann, id, "rules.pdf")) == "409 complete"
  })
}

test "an open packet keeps its last document, and takes none back" {
  with_server(() => {
    ann = sign_up("ann")
    since = checkpoint()
    id = send_packet(ann, "al, bo", three_files)
    for name in ["lease.pdf", "payroll.pdf"] { expect take_out(ann, id, name).status() == 200 }
    expect refusal_of(() => take_out(ann, id, "rules.pdf")) == "409 last_document"
    expect refusal_of(() => helpers.upload(ann, id, "v2", name: "payroll.pdf"))
      == "409 already_sent"
    expect helpers.upload(ann, id, "v2", name: "rules.pdf").status() == 200
    expect subjects(since, "al") == ["Please sign: Lease", "Updated, please sign: Lease"]
  })
}

test "of two documents with the same bytes, the one that's left keeps its own name" {
  with_server(() => {
    ann = sign_up("ann")
    since = checkpoint()
    id = draft(ann, "al, bo").text_at("id")
    for name in ["a.pdf", "b.pdf"] { _ = helpers.upload(ann, id, "v1", name: name) }
    _ = take_out(ann, id, "a.pdf")
    _ = helpers.send(ann, id)
    al = link(since, "al")
    expect anonymous().get(al).contains("b.pdf") and not anonymous().get(al).contains("a.pdf")

    // It has that name as an old version too.
    if each(false, true) {
      expect helpers.sign(al).status() == 303
      _ = helpers.upload(ann, id, "v2", name: "b.pdf")
    }

    for name in ["", "a.pdf", "b.pdf"] {
      file = anonymous().get("{al}/files/{digest("v1")}?name={name}")
      expect file.body == "v1" and file.header("content-disposition").contains(`"b.pdf"`)
    }
  })
}

test "a document that's taken out doesn't count towards the 50" {
  with_server(() => {
    ann = sign_up("ann")
    id = draft_with(ann, documents: List.filled_by(50, i => "{i}.pdf").join(" "))
    expect helpers.upload(ann, id, "v1").text_at("error") == "too_many_documents"
    expect take_out(ann, id, "7.pdf").status() == 200
    expect helpers.upload(ann, id, "v1").status() == 201
  })
}

test "only a listed sender can take a document out, and only until the packet ends" {
  with_server(() => {
    (ann, eve) = (sign_up("ann"), sign_up("eve"))
    since = checkpoint()
    (unsent, voided, withdrawn) = (draft_with(ann), draft_with(ann), draft_with(ann, "cy"))
    for id in [voided, withdrawn] { _ = helpers.send(ann, id) }
    _ = helpers.decline(link(since, "al"), three_files)
    _ = helpers.withdraw(ann, withdrawn)

    expect refusal_of(() => take_out(eve, unsent, "payroll.pdf")) == "404 not_found"
    expect refusal_of(() => take_out(anonymous(), unsent, "payroll.pdf")).starts_with("401 ")
    expect refusal_of(() => take_out(ann, voided, "payroll.pdf")) == "409 voided"
    expect refusal_of(() => take_out(ann, withdrawn, "payroll.pdf")) == "409 withdrawn"

    start(["SENDERS=@office.example"])
    expect refusal_of(() => take_out(ann, unsent, "payroll.pdf")) == "403 not_a_sender"
    for id in [unsent, voided, withdrawn] {
      expect names_in(ann.get("/packets/{id}")) == "lease.pdf payroll.pdf rules.pdf"
    }
  })
}

test "a late repeat of a removal's idempotency key doesn't take a new upload out" {
  with_server(() => {
    ann = sign_up("ann")
    id = draft_with(ann)
    keyed = ann.with_header("idempotency-key", "k")
    expect take_out(keyed, id, "payroll.pdf").status() == 200
    _ = helpers.upload(ann, id, "v2", name: "payroll.pdf")
    expect refusal_of(() => take_out(keyed, id, "payroll.pdf")) == "409 already_done"
  })
}

test "when every document is taken out of a sent packet at the same time, one is left" {
  with_server(() => {
    ann = sign_up("ann")
    id = send_packet(ann, "al, bo", three_files)
    wait(2s)
    names: List<Text> = ["lease.pdf", "payroll.pdf", "rules.pdf"]
    statuses = simulate(only: [], () => tasks.map(names, name => take_out(ann, id, name).status()))
    expect statuses.sorted() == [200, 200, 409]
    expect statuses.find(409) == names.find(names_in(ann.get("/packets/{id}")))
  })
}
