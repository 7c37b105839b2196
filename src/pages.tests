import unicode
import server/scenarios { anonymous, checkpoint }
import ./fields { FileName }
import ./helpers {
  attributes, digest, draft, link, send, send_packet, sign_up, upload, with_server,
}
import ./packet { Person, Sender }

with scenarios

test "a signer reads the documents on the page, and signs with its form" {
  with_server(() => {
    ann = sign_up("ann")
    since = checkpoint()
    id = draft(ann, "bo", title: "<b>Lease</b>").text_at("id")
    _ = upload(ann, id, "terms")
    _ = upload(ann, id, "<script>rules</script>", name: "house%20rules.html")
    _ = send(ann, id)

    var browser = anonymous().with_cookies()
    shown = browser.get(link(since, "bo"))
    expect shown.body.contains("&lt;b&gt;Lease") and not shown.body.contains("<b>")
    expect shown.header("cache-control").contains("no-store")
    files = attributes(shown.body, `href="`).map(path => anonymous().get(path))
    expect files.map(file => file.body) == ["terms", "<script>rules</script>"]
    expect files[1].header("content-disposition").starts_with("attachment")

    action = attributes(shown.body, `action="`)[0]
    form = "digests={attributes(shown.body, `value="`)[0].percent_encode()}"
    expect browser.post_cross_site(action, form).status() == 403
    expect browser.post(action, form).contains("Everyone has signed.")
    digests = "[\"{digest("terms")}\",\"{digest("<script>rules</script>")}\"]"
    expect ann.get("/packets/{id}").json_at("signers.0.signature.digests") == digests
    expect ann.get("/packets/{id}/trail").json_at("entries.5.digests") == digests
  })
}

test "a document whose name is invisible still has a link to click" {
  with_server(() => {
    ann = sign_up("ann")
    since = checkpoint()
    name = each("\u{200b}", "\u{3164}", "\u{2800}")
    _ = send_packet(ann, "bo", name.percent_encode())

    page = anonymous().get(link(since, "bo")).body
    expect page.contains("{name}</a>") and not page.contains(">{name}</a>")
  })
}

test "whatever a document is called, its link has words that can be seen" (name: FileName) {
  bo = Person { name: "Bo", email: "bo@example.com" }
  var packet = Packet(Sender { id: "1", email: "ann@example.com" }, "Lease", [[bo]])
  _ = packet.put_document(Document { name, digest: "a" })

  (link, _) = document_items("token", packet.documents)[0].text().cut_text("</a>")
  label = link.cut_last('>').1 else panic("it has a tag")
  expect label.chars.any(char => unicode.is_letter(char) and not unicode.is_default_ignorable(char))
}
