import json
import server/scenarios { anonymous, checkpoint, wait }
import ./fields { FileName, Name, Title }
import ./helpers { digest, link, send, send_packet, sign, sign_up, subjects, upload, with_server }
import ./packet { Decline, Document, Person, Sender }
import ./trail { Action }

with scenarios

test "a complete packet comes with a record of who did what and when" {
  with_server(() => {
    ann = sign_up("ann")
    since = checkpoint()
    id = send_packet(ann, "bo, cy")
    _ = sign(link(since, "bo"))
    wait(1h, jumps: 10)
    _ = upload(ann, id, "v2")
    _ = sign(link(since, "bo"), "v2")
    expect ann.get("/packets/{id}/certificate").text_at("error") == "not_complete"
    expect anonymous().get("{link(since, "bo")}/certificate").status() == 409

    wait(1h, jumps: 10)
    _ = sign(link(since, "cy"), "v2")
    certificate = ann.get("/packets/{id}/certificate").body
    (v1, v2) = (digest("v1"), digest("v2"))
    expect to_the_hour(certificate) == """
      "Lease"
      Packet {id}, sent by ann@example.com. Everyone has signed.

      DOCUMENTS (SHA-256)
      {v2}  lease.txt

      SIGNATURES
      Group 1: "bo" <bo@example.com> at 10h
      Group 2: "cy" <cy@example.com> at 11h

      AUDIT TRAIL (UTC)
      09h  ann@example.com created the packet
      09h  ann@example.com added "lease.txt" ({v1})
      09h  ann@example.com sent the packet
      09h  "bo" <bo@example.com> was asked to sign
      09h  "bo" <bo@example.com> signed {v1}
      09h  "cy" <cy@example.com> was asked to sign
      10h  ann@example.com replaced "lease.txt" ({v1}) with {v2}, ending any signatures
      10h  "bo" <bo@example.com> was asked to sign
      10h  "bo" <bo@example.com> signed {v2}
      10h  "cy" <cy@example.com> was asked to sign
      11h  "cy" <cy@example.com> signed {v2}
      11h  The packet was complete

      """

    // Everyone is told, and a signer's mail leads to the same record and to the documents.
    for name in ["ann", "bo", "cy"] {
      expect subjects(since, name).last() == "Signed by everyone: Lease"
    }

    bo = link(since, "bo")
    expect anonymous().get(bo).contains("{bo}/certificate")
    expect anonymous().get("{bo}/certificate").body == certificate
    expect anonymous().get("{bo}/files/{v2}").body == "v2"
  })
}

test "a file and a person that a draft had by mistake are only in the certificate's trail" {
  with_server(() => {
    ann = sign_up("ann")
    since = checkpoint()
    id = helpers.draft_with(ann, "jo", "lease.pdf wrong.pdf")
    _ = helpers.take_out(ann, id, "wrong.pdf")
    _ = helpers.change_signer(ann, id, 1, "al")
    _ = send(ann, id)
    al = link(since, "al")
    expect sign(al, "lease.pdf").status() == 303

    (signed, rest) = anonymous().get("{al}/certificate").body.cut_text("AUDIT TRAIL")
    expect signed.contains("lease.pdf") and signed.contains("al@example.com")
    for mistake in ["wrong.pdf", "jo@example.com"] {
      expect rest is some(story) and story.contains(mistake) and not signed.contains(mistake)
    }

    expect anonymous().get("{al}/files/{digest("wrong.pdf")}").status() == 404
    expect subjects(since, "jo") == []
  })
}

test "a title can't list a file in the certificate, and a name can't add an address" {
  with_server(() => {
    ann = sign_up("ann")
    since = checkpoint()
    title = json.quote("{digest("never signed")}  loan.txt")
    groups = `[[{"name":"Pat <pat@bank.example>","email":"eve@example.com"}]]`
    id = ann.post("/packets", "\{\"title\":{title},\"groups\":{groups}}").text_at("id")
    _ = upload(ann, id, "v1")
    _ = send(ann, id)
    _ = sign(link(since, "eve"))

    certificate = ann.get("/packets/{id}/certificate").body
    checked_by_sha256sum = certificate.lines().filter(line => line.cut(' ').0.size == 64)
    expect checked_by_sha256sum == ["{digest("v1")}  lease.txt"]
    expect not certificate.contains("Group 1: Pat <pat@bank.example>")
  })
}

test "whatever a sender types, the certificate says the same outside its quotes" (
  title: Title,
  name: Name,
  file_name: FileName,
) {
  expect outside_quotes(title, name, file_name) == outside_quotes("Lease", "Bo", "lease.txt")
}

// Returns a certificate that has every kind of entry, without the text that the sender typed.
fn outside_quotes(title: Title, name: Name, file_name: FileName) -> Text {
  (at, document) = (Moment.epoch(), Document { name: file_name, digest: digest("v2") })
  sender = Sender { id: "1", email: "ann@example.com" }
  var packet = Packet(sender, title, [[Person { name, email: "bo@example.com" }]])
  _ = packet.put_document(document)
  _ = packet.change_signer(0, Person { name, email: "di@example.com" })
  packet.send()
  packet.sign(0, [document.digest], at)
  actions: List<Action> = [
    :created,
    :added(document),
    :replaced(document, digest("v1")),
    :removed(document),
    :sent,
    :asked(0),
    :resent(0),
    :undelivered(:sender),
    :undelivered(:signer(0)),
    :signed(0, [document.digest]),
    :declined(Decline { signer: 0, reason: "" }),
    :signer_changed(0),
    :withdrawn(""),
    :completed,
  ]

  // sha256sum takes the rest of a document's line as its name, so that one needs no quotes.
  text = write("p", packet, actions.map(action => Entry { at, action, generation: 1 }))
    .replace("\n{document.digest}  {file_name}\n", "\n")
  pieces = text.replace(`\\`, "").replace(`\"`, "").split('"').list()
  pieces.chunks(2).map(pair => copy pair[0]).join("")
}

// Shortens each time on the scene's first day, such as 2027-03-01T09:00:02.5Z, to 09h.
fn to_the_hour(text: Str) -> Text {
  parts = text.split_text("2027-03-01T").list()
  parts[0] + parts[1..].map(part => "{part[..2]}h{part.cut('Z').1 else ""}").join("")
}
