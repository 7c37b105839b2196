const now = Moment.epoch()

// Returns a draft whose groups have these sizes, and whose documents have the digests "a" and "b".
fn drafted(group_sizes: [Size]) -> Packet {
  person = Person { name: "Bo", email: "bo@example.com" }
  var packet = Packet("Lease", group_sizes.map(size => List.filled(size, person)))
  packet.add_document(Document { name: "lease.pdf", digest: "a" })
  packet.add_document(Document { name: "rules.pdf", digest: "b" })
  packet
}

fn sent(group_sizes: [Size]) -> Packet {
  var packet = drafted(group_sizes)
  packet.send()
  packet
}

fn Packet.turns(self) -> List<Size> {
  List<Size>.filled_by(@signers.size, index => index).filter(index => @is_turn_of(index))
}

test "a group signs in any order, and the next one waits for all of it" {
  var packet = sent([2, 1])
  (first, second) = each((0, 1), (1, 0))
  expect packet.turns() == [0, 1]

  packet.sign(first, ["a", "b"], now)
  expect packet.turns() == [second]
  expect packet.sign(2, ["a", "b"], now) fails :not_your_turn
  expect packet.sign(first, ["a", "b"], now) fails :already_signed

  before = copy packet
  packet.sign(second, ["a", "b"], now)
  expect packet.newly_due(before) == [2] and packet.stage is :open

  packet.sign(2, ["a", "b"], now)
  expect packet.stage is :complete and packet.turns() == []
}

test "a signature needs the digest of every document, in order" {
  var packet = sent([1])
  shown: List<Text> = each("", "a", "b a", "a c", "a b b").words().map(word => copy word)
  expect packet.sign(0, shown, now) fails :documents_changed
}

test "a packet is sent once, with documents, and nobody signs before then" {
  var empty = Packet("Lease", [[Person { name: "Bo", email: "bo@example.com" }]])
  expect empty.send() fails :no_documents

  var packet = drafted([1])
  expect packet.sign(0, ["a", "b"], now) fails :not_your_turn
  packet.send()
  expect packet.send() fails :already_sent
  expect packet.add_document(Document { name: "extra.pdf", digest: "c" }) fails :already_sent
}

test "a packet has at most 50 documents" {
  var packet = drafted([1])
  for i in 3..=50 {
    packet.add_document(Document { name: "{i}.pdf", digest: "c" })
  }

  expect packet.add_document(Document { name: "51.pdf", digest: "c" }) fails :too_many_documents
}
