// These break each rule in `State.rules` on purpose. The routes never do, so nothing else would
// notice if a rule were weakened.
import ./packet { Document, Person, Sender }

fn fake_tx(user_id: Str) -> Tx { saved_state.fake_tx(user_id, Moment.epoch()) }

fn anns_draft() -> Packet {
  bo = Person { name: "Bo", email: "bo@example.com" }
  Packet(Sender { id: "ann", email: "ann@example.com" }, "Lease", [[bo], [bo]])
}

fn State.stored(self) -> Packet { @packets.get("p") else panic("the test has added it") }

fn State.put_recorded(edit self, take packet: Packet) {
  @packets.put("p", packet)
  @record(fake_tx(""), "p", :sent)
}

fn State.upload(edit self, contents: Str, keeps_file: Bool = true) {
  file = attachments.fake_file(contents)
  var packet = @stored()
  _ = packet.put_document(Document { name: "lease.txt", digest: file.sha256 })
  if keeps_file { @keep_file("p", file) }
  @put_recorded(packet)
}

// Ann has sent the packet "p", which has two groups of one.
fn with_open_packet() -> State {
  var state = State {}
  state.add_packet(fake_tx("ann"), "p", anns_draft())
  state.upload("v1")
  var packet = state.stored()
  packet.send()
  state.put_recorded(packet)
  state
}

fn declined(take packet: Packet) -> Packet {
  packet.decline(0, [packet.documents[0].digest], "")
  packet
}

// Returns the name or the message of the rule that the edit breaks, or "" if it's allowed.
fn broken_by(user_id: Str, before: State, make_edit: fn(edit State)) -> Text {
  var after = copy before, tx = fake_tx(user_id)
  make_edit(edit after)
  saved_state.run_rules(before, after, edit tx)
  if tx.broken_rule is some(rule) { "{rule}" } else { "" }
}

test "nothing is removed or rewritten" {
  before = with_open_packet()
  file_key = ("p", before.stored().documents[0].digest)
  rule = "no packet is removed, and no audit entry or file is changed"
  expect broken_by("ann", before, state => state.packets.remove("p")).contains(rule)
  expect broken_by("ann", before, state => state.files.remove(file_key)).contains(rule)
  rewritten = Entry { at: Moment.epoch(), action: :completed }
  expect broken_by("ann", before, state => state.entries.put(("p", 0), rewritten)).contains(rule)
}

test "a change to a packet has to be recorded, and a void one can't be put back" {
  var before = with_open_packet()
  open = before.stored()
  expect broken_by("", before, state => state.put_recorded(declined(open))) == ""
  expect broken_by("", before, state => state.packets.put("p", declined(open))).contains("trail")

  before.put_recorded(declined(open))
  expect broken_by("ann", before, state => state.put_recorded(open)).contains("never changes")
}

test "only its sender makes a packet or replaces a document, and the file has to be kept" {
  before = with_open_packet()
  other = each("eve", "")
  expect broken_by("ann", before, state => state.upload("v2")) == ""
  expect broken_by(other, before, state => state.upload("v2")).contains("only its sender")
  expect broken_by(other, before, state => state.add_packet(fake_tx(other), "q", anns_draft()))
    .contains("only its sender")
  expect broken_by("ann", before, state => state.upload("v2", keeps_file: false))
    .contains("has its file")
}

test "a later group gets no link" {
  before = with_open_packet()
  expect broken_by("", before, state => state.add_link("t", Link { packet_id: "p", signer: 0 }))
    == ""
  expect broken_by("", before, state => state.add_link("t", Link { packet_id: "p", signer: 1 }))
    .contains("signer's turn")
}

test "a sender has at most 10,000 packets" {
  var before = State {}
  (tx, packet) = (fake_tx("ann"), anns_draft())
  for i in 1..10_000 { before.add_packet(tx, "{i}", packet) }
  expect broken_by("ann", before, state => state.add_packet(tx, "a", packet)) == ""
  before.add_packet(tx, "a", packet)
  expect broken_by("ann", before, state => state.add_packet(tx, "b", packet)).contains("too many")
}
