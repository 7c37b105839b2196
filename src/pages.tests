import unicode
import ./fields { FileName }
import ./packet { Person, Sender }

test "whatever a document is called, its link has words that can be seen" (name: FileName) {
  bo = Person { name: "Bo", email: "bo@example.com" }
  var packet = Packet(Sender { id: "1", email: "ann@example.com" }, "Lease", [[bo]])
  _ = packet.put_document(Document { name, digest: "a" })

  (link, _) = document_items("token", packet.documents)[0].text().cut_text("</a>")
  label = link.cut_last('>').1 else panic("it has a tag")
  expect label.chars.any(char => unicode.is_letter(char) and not unicode.is_default_ignorable(char))
}
