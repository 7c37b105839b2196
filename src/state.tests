// These break each rule in `State.rules` on purpose. The routes never do, so nothing else would
// notice if a rule were weakened.
import settings
import ./fields { FileName, Name, Title }
import ./packet { Document, Person, Sender }
import ./senders { Senders }

fn fake_tx(user_id: Str) -> Tx { saved_state.fake_tx(user_id, Moment.epoch()) }

// `groups` has each signer's name, as in [["bo", "cy"], ["di"]].
fn anns_draft(groups: [List<Name>] = [["bo"], ["cy"]], title: Title = "Lease") -> Packet {
  people = groups.map(group => group.map(name => Person { name, email: "office@example.com" }))
  Packet(Sender { id: "ann", email: "ann@example.com" }, title, people)
}

fn State.stored(self) -> Packet { @packets.get("p") else panic("the test has added it") }

fn State.put_recorded(edit self, take packet: Packet, take action: Action, generation: Size = 0) {
  @packets.put("p", packet)
  @record(fake_tx(""), "p", action, generation)
}

fn lease(contents: Str) -> Document {
  Document { name: "lease.txt", digest: attachments.fake_file(contents).sha256 }
}

fn State.upload(edit self, contents: Str, keeps_file: Bool = true) {
  var packet = @stored()
  action: Action = match packet.put_document(lease(contents)) {
    :replaced(old_digest) => :replaced(lease(contents), old_digest)
    :added | :unchanged => :added(lease(contents))
  }

  if keeps_file { @keep_file("p", attachments.fake_file(contents)) }
  @put_recorded(packet, action)
}

// Ann has drafted the packet "p", whose one document says "v1".
fn with_draft(take packet: Packet = anns_draft()) -> State {
  var state = State {}
  state.add_packet(fake_tx("ann"), "p", packet)
  state.upload("v1")
  state
}

// She has also sent it.
fn with_open_packet(take packet: Packet = anns_draft()) -> State {
  var state = with_draft(packet)
  state.put_recorded(sent(state.stored()), :sent)
  state
}

fn sent(take packet: Packet) -> Packet {
  packet.send()
  packet
}

fn signed(take packet: Packet, signer: Size = 0, at: Moment = Moment.epoch()) -> Packet {
  packet.sign(signer, [packet.documents[0].digest], at)
  packet
}

fn declined(take packet: Packet) -> Packet {
  packet.decline(0, [packet.documents[0].digest], "")
  packet
}

fn signing(signer: Size, contents: Str = "v1") -> Action {
  :signed(signer, [lease(contents).digest])
}

fn declining(signer: Size, reason: Str = "") -> Action { :declined(Decline { signer, reason }) }

// Returns the name or the message of the rule that the edit breaks, or "" if it's allowed.
fn broken_by(user_id: Str, before: State, make_edit: fn(edit State)) -> Text {
  broken_under(:anyone, user_id, before, make_edit)
}

fn broken_under(allowed: Senders, user_id: Str, before: State, make_edit: fn(edit State)) -> Text {
  var after = copy before, tx = fake_tx(user_id)
  make_edit(edit after)
  with settings.Given = settings.give(allowed) { saved_state.run_rules(before, after, edit tx) }
  if tx.broken_rule is some(rule) { "{rule}" } else { "" }
}

test "nothing is removed or rewritten" {
  before = with_open_packet()
  file_key = ("p", before.stored().documents[0].digest)
  rule = "no packet is removed, and no audit entry or file is changed"
  expect broken_by("ann", before, state => state.packets.remove("p")).contains(rule)
  expect broken_by("ann", before, state => state.files.remove(file_key)).contains(rule)
  rewritten = Entry { at: Moment.epoch(), action: :completed }
  expect broken_by("ann", before, state => state.entries.put(("p", 0), rewritten)).contains(rule)
}

test "a change to a packet has to be recorded, and a void one can't be put back" {
  var before = with_open_packet()
  open = before.stored()
  expect broken_by("", before, state => state.put_recorded(declined(open), declining(0))) == ""
  expect broken_by("", before, state => state.packets.put("p", declined(open))).contains("trail")

  before.put_recorded(declined(open), declining(0))
  expect broken_by("ann", before, state => state.put_recorded(open, :sent))
    .contains("never changes")
}

test "a packet can't be swapped for one with another title, other signers or another order" {
  other = each(
    anns_draft(title: "Loan"),
    anns_draft([["bo"], ["eve"]]),
    anns_draft([["bo"]]),
    anns_draft([["bo"], ["cy"], ["eve"]]),
    anns_draft([["bo", "cy"]]),
  )

  swapped = with_open_packet(other).stored()
  expect broken_by("ann", with_draft(), state => state.put_recorded(swapped, :sent))
    .contains("keeps its title")
}

const misdescribed = "just as its audit entry says"

test "an earlier copy of a packet can't be put back, to revive a signature or to drop one" {
  var before = with_open_packet(anns_draft([["bo", "cy"]]))
  unsigned = before.stored()
  before.put_recorded(signed(unsigned), signing(0))
  with_signature = before.stored()
  action = each(:sent, signing(0), :replaced(lease("v1"), lease("v2").digest))
  expect broken_by("ann", before, state => state.put_recorded(unsigned, action))
    .contains(misdescribed)

  before.upload("v2")
  expect broken_by("ann", before, state => state.put_recorded(with_signature, action))
    .contains(misdescribed)
}

test "the entry for a signature has its signer, its digests and its time" {
  before = with_open_packet(anns_draft([["bo", "cy", "di"]]))
  by_bo = signed(before.stored())
  expect broken_by("", before, state => state.put_recorded(by_bo, signing(0))) == ""

  (packet, action) = each(
    (by_bo, signing(1)),
    (by_bo, signing(3)),
    (by_bo, signing(0, "v2")),
    (by_bo, declining(0)),
    (by_bo, Action.sent),
    (by_bo, Action.asked(0)),
    (signed(by_bo, 1), signing(0)),
    (signed(before.stored(), at: Moment.epoch() + 1h), signing(0)),
  )

  expect broken_by("", before, state => state.put_recorded(packet, action)).contains(misdescribed)
}

test "the entry for a decline has its signer and its reason" {
  before = with_open_packet(anns_draft([["bo", "cy"]]))
  action = each(declining(1), declining(0, "Too dear"), signing(0), :sent)
  expect broken_by("", before, state => state.put_recorded(declined(before.stored()), action))
    .contains(misdescribed)
}

test "the entry for a replacement has both digests" {
  before = with_open_packet()
  var packet = before.stored()
  _ = packet.put_document(lease("v2"))
  action: Action = each(
    :added(lease("v2")),
    :replaced(lease("v3"), lease("v1").digest),
    :replaced(lease("v2"), lease("v3").digest),
  )

  expect broken_by("ann", before, state => state.put_recorded(packet, action))
    .contains(misdescribed)
}

test "nothing is recorded that didn't happen, or at another time" {
  before = with_open_packet()
  rule = "says only what has happened"
  expect broken_by("", before, state => state.record(fake_tx(""), "p", :asked(0))) == ""

  later = saved_state.fake_tx("", Moment.epoch() + 1h)
  expect broken_by("", before, state => state.record(later, "p", :asked(0))).contains(rule)

  action: Action = each(
    :created,
    :added(lease("v1")),
    :replaced(lease("v1"), lease("v2").digest),
    :removed(lease("v1")),
    :sent,
    :asked(1),
    :asked(2),
    :resent(1),
    :resent(2),
    signing(0),
    declining(0),
    :signer_changed(0),
    :withdrawn(""),
    :completed,
  )

  expect broken_by("", before, state => state.record(fake_tx(""), "p", action)).contains(rule)

  // Nor can it follow a step that did happen.
  expect broken_by("", before, state => {
    state.put_recorded(declined(before.stored()), declining(0))
    state.record(fake_tx(""), "p", action)
  }).contains(rule)
}

test "a new packet is an empty draft" {
  packet = each(with_draft().stored(), signed(with_open_packet().stored()))
  expect broken_by("ann", State {}, state => state.add_packet(fake_tx("ann"), "p", packet))
    .contains(misdescribed)
}

test "only its sender makes a packet or replaces a document, and the file has to be kept" {
  before = with_open_packet()
  other = each("eve", "")
  expect broken_by("ann", before, state => state.upload("v2")) == ""
  expect broken_by(other, before, state => state.upload("v2")).contains("only its sender")
  expect broken_by(other, before, state => state.add_packet(fake_tx(other), "q", anns_draft()))
    .contains("only its sender")
  expect broken_by("ann", before, state => state.upload("v2", keeps_file: false))
    .contains("has its file")
}

fn State.take_out_lease(edit self) {
  var packet = @stored(), tx = fake_tx("ann")
  document = packet.remove_document("lease.txt")
  @save(edit tx, "p", packet, :removed(document))
}

test "only its sender takes a document out, and that needs room" {
  var before = with_draft()
  expect broken_by("ann", before, state => state.take_out_lease()) == ""
  expect broken_by(each("eve", ""), before, state => state.take_out_lease())
    .contains("only its sender")

  before.usage.put("ann", max_usage_per_sender)
  expect broken_by("ann", before, state => state.take_out_lease()).contains("room")
}

fn named(name: FileName) -> Document { Document { ..lease("v1"), name } }

fn draft_of(names: [FileName]) -> Packet {
  var packet = anns_draft()
  for name in names { _ = packet.put_document(named(name)) }
  packet
}

test "the entry for a removal has its document, and the others stay as they were" {
  var before = with_draft()
  before.packets.put("p", draft_of(["a", "b", "c"]))
  (rest, removed) = (draft_of(["a", "c"]), Action.removed(named("b")))
  expect broken_by("ann", before, state => state.put_recorded(rest, removed)) == ""

  (packet, action) = each(
    (rest, Action.removed(named("a"))),
    (rest, Action.removed(Document { ..lease("v2"), name: "b" })),
    (rest, Action.added(named("b"))),
    (sent(rest), removed),
    (draft_of(["c", "a"]), removed),
    (draft_of(["a", "b"]), removed),
    (draft_of(["a"]), removed),
  )

  expect broken_by("ann", before, state => state.put_recorded(packet, action))
    .contains(misdescribed)
}

test "a digest can't lead to another file" {
  key = ("p", lease("v2").digest)
  expect broken_by(
    "ann",
    with_draft(),
    state => state.files.insert(key, attachments.fake_file("v3")),
  ).contains("its own digest")
}

test "only its sender sends a packet" {
  before = with_draft()
  open = sent(before.stored())
  expect broken_by("ann", before, state => state.put_recorded(open, :sent)) == ""
  expect broken_by(each("eve", ""), before, state => state.put_recorded(open, :sent))
    .contains("only its sender")
}

fn State.resend_to(edit self, signer: Size) {
  var tx = fake_tx("ann")
  @resend(edit tx, "p", signer)
}

test "only its sender resends a link, in its signer's turn, and with no change to the packet" {
  before = with_open_packet(anns_draft([["bo", "cy"], ["di"]]))
  expect broken_by("ann", before, state => state.resend_to(0)) == ""
  expect broken_by(each("eve", ""), before, state => state.resend_to(0))
    .contains("only its sender resends")
  expect broken_by("ann", before, state => state.resend_to(2))
    .contains("says only what has happened")
  expect broken_by("ann", before, state => {
    state.upload("v2")
    state.resend_to(0)
  }).contains("changes nothing")
}

fn changed(take packet: Packet, signer: Size = 0) -> Packet {
  _ = packet.change_signer(signer, Person { name: "di", email: "di@example.com" })
  packet
}

fn State.change_signer(edit self) {
  var tx = fake_tx("ann")
  @save(edit tx, "p", changed(@stored()), :signer_changed(0))
}

test "only its sender changes a signer, and that needs room" {
  var before = each(with_draft(), with_open_packet())
  expect broken_by("ann", before, state => state.change_signer()) == ""
  expect broken_by(each("eve", ""), before, state => state.change_signer())
    .contains("only its sender changes")

  before.usage.put("ann", max_usage_per_sender)
  expect broken_by("ann", before, state => state.change_signer()).contains("room")
}

test "a signer is changed only under an entry that says so, and no other signature ends" {
  var before = with_open_packet(anns_draft([["bo", "cy"]]))
  unsigned = before.stored()
  before.put_recorded(signed(unsigned, 1), signing(1))
  open = before.stored()
  var replaced = changed(open)
  _ = replaced.put_document(lease("v2"))
  (packet, action) = each(
    (changed(open), Action.signer_changed(1)),
    (changed(changed(open), 1), Action.signer_changed(0)),
    (changed(unsigned), Action.signer_changed(0)),
    (replaced, Action.signer_changed(0)),
    (replaced, Action.replaced(lease("v2"), lease("v1").digest)),
  )

  expect broken_by("ann", before, state => state.put_recorded(packet, action, 1))
    .contains(misdescribed)
}

test "a former signer can't be forgotten, and no new entry is put under their name" {
  var before = with_open_packet()
  earlier = before.stored()
  before.change_signer()
  expect broken_by("ann", before, state => state.put_recorded(earlier, :signer_changed(0)))
    .contains("keeps its title")

  by_di = signed(before.stored())
  expect broken_by("", before, state => state.put_recorded(by_di, signing(0), 1)) == ""
  expect broken_by("", before, state => state.put_recorded(by_di, signing(0), each(0, 2)))
    .contains("names whoever")
}

fn State.withdraw(edit self, recorded: Action = :withdrawn("Wrong rent")) {
  var packet = @stored()
  packet.withdraw("Wrong rent")
  @put_recorded(packet, recorded)
}

test "only its sender withdraws a packet, with the reason in its entry, and for good" {
  var before = with_open_packet()
  open = before.stored()
  expect broken_by("ann", before, state => state.withdraw()) == ""
  expect broken_by(each("eve", ""), before, state => state.withdraw()).contains("only its sender")
  action = each(Action.withdrawn(""), declining(0, "Wrong rent"), :sent)
  expect broken_by("ann", before, state => state.withdraw(action)).contains(misdescribed)

  before.withdraw()
  expect broken_by("ann", before, state => state.put_recorded(open, :sent))
    .contains("never changes")
}

test "a withdrawal needs no room" {
  var before = with_open_packet(), tx = fake_tx("ann")
  before.usage.put("ann", max_usage_per_sender)
  var packet = before.stored()
  packet.withdraw("Wrong rent")
  expect broken_by(
    "ann",
    before,
    state => state.save(edit tx, "p", packet, :withdrawn("Wrong rent")),
  ) == ""
}

test "a sender who isn't listed can take no step, but their signers can" {
  others = Senders.only(Set.of(["@office.example"]))
  (draft, open) = (with_draft(), with_open_packet())
  var empty = State {}
  empty.add_packet(fake_tx("ann"), "p", anns_draft())
  for broken in [
    broken_under(
      others,
      "ann",
      State {},
      state => state.add_packet(fake_tx("ann"), "p", anns_draft()),
    ),
    broken_under(others, "ann", empty, state => state.upload("v1")),
    broken_under(others, "ann", draft, state => state.put_recorded(sent(draft.stored()), :sent)),
    broken_under(others, "ann", draft, state => state.take_out_lease()),
    broken_under(others, "ann", open, state => state.upload("v2")),
    broken_under(others, "ann", open, state => state.resend_to(0)),
    broken_under(others, "ann", open, state => state.change_signer()),
    broken_under(others, "ann", open, state => state.withdraw()),
  ] {
    expect broken.contains("only a listed sender")
  }

  expect broken_under(
    others,
    "",
    open,
    state => state.put_recorded(signed(open.stored()), signing(0)),
  ) == ""
}

test "a resend needs room" {
  var before = with_open_packet()
  before.usage.put("ann", max_usage_per_sender)
  expect broken_by("ann", before, state => state.resend_to(0)).contains("room")
}

test "a link is never given to another signer, or removed" {
  var before = with_open_packet(anns_draft([["bo", "cy"]]))
  before.add_link("t", Link { packet_id: "p", signer: 0 })
  key = sha256.sha256("t")
  expect broken_by("", before, state => state.links.put(key, Link { packet_id: "p", signer: 1 }))
    .contains("never changes")
  expect broken_by("", before, state => state.links.remove(key)).contains("never changes")
}

test "a later group gets no link" {
  before = with_open_packet()
  expect broken_by("", before, state => state.add_link("t", Link { packet_id: "p", signer: 0 }))
    == ""
  expect broken_by("", before, state => state.add_link("t", Link { packet_id: "p", signer: 1 }))
    .contains("signer's turn")
}

test "a link is made only for whoever has the position" {
  var before = with_open_packet()
  before.change_signer()
  link = Link { packet_id: "p", signer: 0, generation: 1 }
  expect broken_by("", before, state => state.add_link("t", link)) == ""
  expect broken_by("", before, state => state.add_link("t", Link {
    ..link,
    generation: each(0, 2),
  })).contains("signer's turn")
}

test "a sender has at most 10,000 packets" {
  var before = State {}
  (tx, packet) = (fake_tx("ann"), anns_draft())
  for i in 1..10_000 { before.add_packet(tx, "{i}", packet) }
  expect broken_by("ann", before, state => state.add_packet(tx, "a", packet)) == ""
  before.add_packet(tx, "a", packet)
  expect broken_by("ann", before, state => state.add_packet(tx, "b", packet)).contains("too many")
}

test "a sender's rows can take 256 MiB" {
  limit = 256 * 1024 * 1024
  expect broken_by("ann", State {}, state => state.usage.put("ann", limit)) == ""
  expect broken_by("ann", State {}, state => state.usage.put("ann", limit + 1)).contains("room")
}

test "a sender has room for 10,000 packets that each have five signers and five documents" {
  person = Person { name: "Bartholomew Featherstone", email: "b.featherstone@law.example.com" }
  sender = Sender { id: "ann", email: "ann.armstrong@lettings.example.com" }
  var packet = Packet(sender, "Lease of 12 Long Street, from March 2027", [List.filled(5, person)])
  var needed = room.needed_for(:created, packet)
  for i in 0..5 {
    document = Document { name: "Schedule {i} to the lease (final).pdf", digest: "a" }
    _ = packet.put_document(document)
    needed += room.needed_for(:added(document), packet)
  }

  needed += room.needed_for(:sent, sent(packet))
  expect needed * max_packets_per_sender <= max_usage_per_sender
}
