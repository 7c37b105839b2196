const now = Moment.epoch()
const ann: Sender = Sender { id: "1", email: "ann@example.com" }

// Returns a draft whose groups have these sizes, and whose documents have the digests "a" and "b".
fn drafted(group_sizes: [Size]) -> Packet {
  person = Person { name: "Bo", email: "bo@example.com" }
  var packet = Packet(ann, "Lease", group_sizes.map(size => List.filled(size, person)))
  _ = packet.put_document(Document { name: "lease.pdf", digest: "a" })
  _ = packet.put_document(Document { name: "rules.pdf", digest: "b" })
  packet
}

fn sent(group_sizes: [Size]) -> Packet {
  var packet = drafted(group_sizes)
  packet.send()
  packet
}

fn Packet.turns(self) -> List<Size> {
  List<Size>.filled_by(@signers.size, index => index).filter(index => @is_turn_of(index))
}

test "a group signs in any order, and the next one waits for all of it" {
  var packet = sent([2, 1])
  (first, second) = each((0, 1), (1, 0))
  expect packet.turns() == [0, 1]

  packet.sign(first, ["a", "b"], now)
  expect packet.turns() == [second]
  expect packet.sign(2, ["a", "b"], now) fails :not_your_turn
  expect packet.sign(first, ["a", "b"], now) fails :already_signed

  before = copy packet
  packet.sign(second, ["a", "b"], now)
  expect packet.newly_due(before) == [2] and packet.stage is :open

  packet.sign(2, ["a", "b"], now)
  expect packet.stage is :complete and packet.turns() == []
}

test "a signature needs the digest of every document, in order" {
  var packet = sent([1])
  shown: List<Text> = each("", "a", "b a", "a c", "a b b").words().map(word => copy word)
  expect packet.sign(0, shown, now) fails :documents_changed
}

test "a packet is sent once, with documents, and nobody signs before then" {
  var empty = Packet(ann, "Lease", [[Person { name: "Bo", email: "bo@example.com" }]])
  expect empty.send() fails :no_documents

  var packet = drafted([1])
  expect packet.sign(0, ["a", "b"], now) fails :not_your_turn
  packet.send()
  expect packet.send() fails :already_sent
  expect packet.put_document(Document { name: "extra.pdf", digest: "c" }) fails :already_sent
}

test "a packet has at most 50 documents" {
  var packet = drafted([1])
  for i in 3..=50 {
    _ = packet.put_document(Document { name: "{i}.pdf", digest: "c" })
  }

  expect packet.put_document(Document { name: "51.pdf", digest: "c" }) fails :too_many_documents
}

fn Packet.put_lease(edit self, digest: Str) -> Upload {
  @put_document(Document { name: "lease.pdf", digest })
}

test "a new digest starts the signing again from the first group" {
  var packet = sent([2, 1, 1])
  for signer in 0..3 { packet.sign(signer, ["a", "b"], now) }

  before = copy packet
  expect packet.put_lease("a") is :unchanged and packet == before
  expect packet.put_lease("c") == :replaced("a")
  expect packet.newly_due(before) == [0, 1] and packet.turns() == [0, 1]
  expect packet.sign(3, ["c", "b"], now) fails :not_your_turn
  expect packet.sign(0, ["a", "b"], now) fails :documents_changed
  expect packet.decline(0, ["a", "b"], "") fails :documents_changed
}

test "putting the old file back revives no signature" {
  var packet = sent([2])
  packet.sign(0, ["a", "b"], now)
  for digest in ["c", "a"] { _ = packet.put_lease(digest) }
  expect packet.turns() == [0, 1]
}

test "a packet that's void or complete takes no more steps" {
  var voided = sent([2]), complete = sent([1])
  voided.decline(0, ["a", "b"], "The rent is wrong.")
  expect voided.sign(1, ["a", "b"], now) fails :voided
  expect voided.decline(1, ["a", "b"], "") fails :voided
  expect voided.put_lease(each("a", "c")) fails :voided
  expect voided.remove_document("lease.pdf") fails :voided

  complete.sign(0, ["a", "b"], now)
  expect complete.decline(0, ["a", "b"], "") fails :finished
  expect complete.put_lease("c") fails :finished
  expect complete.remove_document("lease.pdf") fails :finished
}

test "a draft can lose every document, but a sent packet keeps one" {
  var unsent = drafted([1]), open = sent([1])
  expect unsent.remove_document("lease.pdf").digest == "a"
  expect unsent.remove_document("rules.pdf").digest == "b" and unsent.documents.is_empty()

  _ = open.remove_document("lease.pdf")
  expect open.remove_document("lease.pdf") fails :no_such_document
  expect open.remove_document("rules.pdf") fails :last_document
  expect open.put_lease("a") fails :already_sent
}

test "if nobody has signed, a removal asks nobody, and signing goes on" {
  var packet = sent([2, 1])
  before = copy packet
  _ = packet.remove_document("lease.pdf")
  expect packet.signers == before.signers and packet.newly_due(before) == []
  expect packet.sign(0, ["a", "b"], now) fails :documents_changed
  packet.sign(0, ["b"], now)
}

test "a removal ends every signature, and asks only those whose turn has come again" {
  var packet = sent([2, 1])
  packet.sign(0, ["a", "b"], now)
  before = copy packet
  _ = packet.remove_document(each("lease.pdf", "rules.pdf"))
  expect packet.turns() == [0, 1] and packet.newly_due(before) == [0]
}

test "a signature ends even if the document that's left has the same bytes" {
  var packet = sent([2])
  _ = packet.put_lease("b")
  packet.sign(0, ["b", "b"], now)
  _ = packet.remove_document("lease.pdf")
  expect packet.turns() == [0, 1]
}

const di: Person = Person { name: "Di", email: "di@example.com" }

test "a new signer takes over a turn, and nobody else is asked again" {
  var packet = sent([2, 1])
  before = copy packet
  expect not packet.change_signer(0, before.signers[0].person) and packet == before
  expect packet.change_signer(0, di)
  expect packet.turns() == [0, 1] and packet.newly_due(before) == [0]
}

test "changing someone who has signed ends their signature and those of later groups" {
  var packet = sent([1, 2, 1, 1])
  for signer in 0..4 { packet.sign(signer, ["a", "b"], now) }
  expect packet.change_signer(1, di)
  expect packet.signers.map(it => it.signature is not none) == [true, false, true, false, false]
  expect packet.turns() == [1]
}

test "someone who's put back is a new signer, and each generation keeps its person" {
  var packet = sent([2])
  bo = copy packet.signers[0].person
  packet.sign(0, ["a", "b"], now)
  for person in [di, bo] { expect packet.change_signer(0, person) }
  signer = packet.signers[0]
  expect signer.signature is none and signer.generation() == 2
  expect [signer.person_of(0), signer.person_of(1), signer.person_of(2)] == [bo, di, bo]
}

test "a signer whom an earlier release saved keeps all that they had, and their setback" {
  (is_set_back, is_reset_by_removal, setback) = each<(Bool, Bool, Setback?)>(
    (false, false, none),
    (true, false, :change_of_signer),
    (false, true, :removal),
  )

  (signature, former): (Signature, List<Person>) = (Signature { digests: ["a"], at: now }, [di, di])
  saved = SignerV1 {
    person: di,
    group: 2,
    was_asked: true,
    signature,
    former,
    is_set_back,
    is_reset_by_removal,
  }

  expect Signer.upgrade(saved)
    == Signer { person: di, group: 2, was_asked: true, signature, former, setback }
}

type Seat = Int where 0 <= it < 4

type Step =
  | sign(Seat)
  | decline(Seat)
  | replace(is_original: Bool)
  | remove_rules
  | change(Seat, is_di: Bool)
  | withdraw

// The model knows only the spec's words: who the signers are, who has signed which files, and
// whether anyone declined or withdrew.
test "any steps end as a plain model says" (steps: List<Step>) {
  groups = [1, 1, 2, 3]
  var packet = sent([2, 1, 1]), signed = Set<Int>(), lease: Text = "a", is_void = false
  var names: List<Text> = List.filled(4, "Bo"), is_withdrawn = false
  var has_rules = true
  for step in steps {
    shown: List<Text> = if has_rules { [lease, "b"] } else { [lease] }
    is_over = is_void or is_withdrawn or signed.size == 4
    match step {
      :sign(seat) | :decline(seat) => {
        is_allowed = not is_over
          and not signed.has(seat)
          and [0, 1, 2, 3].all(other => groups[other] >= groups[seat] or signed.has(other))
        if step is :sign(_) {
          packet.sign(seat, shown, now) catch _ {}
          if is_allowed { signed.add(seat) }
        } else {
          packet.decline(seat, shown, "") catch _ {}
          if is_allowed { is_void = true }
        }
      }
      :replace(is_original) => {
        digest = if is_original { "a" } else { "c" }
        _ = packet.put_lease(digest) catch _ {}
        if not is_over and digest != lease {
          lease = digest
          signed.clear()
        }
      }
      :remove_rules => {
        _ = packet.remove_document("rules.pdf") catch _ {}
        if not is_over and has_rules {
          has_rules = false
          signed.clear()
        }
      }
      :change(seat, is_di) => {
        name: Name = if is_di { "Di" } else { "Bo" }
        _ = packet.change_signer(seat, Person { name, email: "bo@example.com" }) catch _ {}
        if not is_over and name != names[seat] {
          names[seat] = name
          if signed.has(seat) {
            signed.retain(other => other != seat and groups[other] <= groups[seat])
          }
        }
      }
      :withdraw => {
        packet.withdraw("") catch _ {}
        if not is_over { is_withdrawn = true }
      }
    }

    for seat, signer in packet.signers { expect (signer.signature is not none) == signed.has(seat) }
    expect (packet.stage is :voided(_)) == is_void
    expect (packet.stage is :withdrawn(_)) == is_withdrawn
    for seat, signer in packet.signers { expect signer.person.name == names[seat] }
    expect (packet.stage is :complete) == (signed.size == 4)
    expect packet.documents[0].digest == lease
    expect packet.documents.size == if has_rules { 2 } else { 1 }
  }
}
