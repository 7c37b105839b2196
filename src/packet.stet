// A packet, and the rules of signing it. Nothing here uses a port. A signer is named by their
// position in `Packet.signers`, and by their generation if they may have been changed since.
import json { Json }
import server/store
import ./fields { Email, FileName, Name, Title }

pub const max_signers = 100
pub const max_documents = 50

pub data Sender { id: Text, email: Text }
pub data Person is Json { name: Name, email: Email }

// The digest is the file's SHA-256, in hex.
pub data Document { name: FileName, digest: Text }

// It has a digest for each document, in the packet's order.
pub data Signature { digests: List<Text>, at: Moment }

// A step that makes some signers wait for their turn again, or sign again.
pub type Setback = change_of_signer | removal

pub data Signer {
  person: Person,
  group: Int,               // Groups are numbered from 1, in the order that they sign.
  was_asked: Bool = false,  // It has been their turn at some time.
  signature: Signature? = none,
  former: List<Person> = [],  // those who had this position before, oldest first
  // What last ended their turn or their signature. A replacement starts everyone afresh, with none.
  setback: Setback? = none,
}

// Those who have had one position are numbered from 0.
pub fn Signer.generation(self) -> Size { @former.size }

pub fn Signer.person_of(self, generation: Size) -> Person {
  require generation <= @former.size
  claim result == (@former + [@person])[generation]

  if generation == @former.size { @person } else { @former[generation] }
}

pub data Decline { signer: Size, reason: Text }

pub type Stage = draft | open | complete | voided(Decline) | withdrawn(reason: Text)

pub type Packet {
  pub readonly sender: Sender,
  pub readonly title: Title,
  pub readonly signers: List<Signer>,
  pub readonly documents: List<Document> = [],
  pub readonly stage: Stage = :draft,
}
  claim 1 <= @signers.size <= max_signers
  claim if @stage is :voided(decline) { decline.signer < @signers.size }
  claim @stage is :draft or not @documents.is_empty()
  // Every signature that's held counts, since it covers exactly the current files.
  // allow(slow-guard): there are at most `max_signers` and `max_documents`.
  claim every signer in @signers {
    if signer.signature is some(signature) { signature.digests == digests_of(@documents) }
  }
  // A packet is complete exactly when everyone has signed.
  claim (@stage is :complete) == every signer in @signers { signer.signature is not none }
  // Nobody's signature comes before one from an earlier group.
  // allow(slow-guard): there are at most `max_signers`.
  claim every signer in @signers {
    if signer.signature is not none { earlier_have_signed(@signers, signer.group) }
  }
  // Nobody is asked in a draft, and nobody signs without being asked.
  claim every signer in @signers {
    if signer.was_asked { @stage is not :draft } else { signer.signature is none }
  }
  // Nobody is passed over when their turn comes.
  // allow(slow-guard): there are at most `max_signers`.
  claim every signer in @signers {
    if @stage is :open and earlier_have_signed(@signers, signer.group) { signer.was_asked }
  }
  // A packet that's complete, void or withdrawn never changes.
  claim every method {
    if old @stage is :complete | :voided(_) | :withdrawn(_) { self == old self }
  }
  claim every method { @sender == old @sender and @title == old @title }
  // Documents keep their names and positions, unless just one is taken out and the rest close up.
  claim every method {
    was = old @documents
    if @documents.size >= was.size {
      every i in 0..was.size { @documents[i].name == was[i].name }
    } else {
      any at in 0..was.size { @documents == was[..at] + was[at + 1..] }
    }
  }
  // The groups are fixed, and whoever has been asked stays asked. A position can only pass to the
  // next generation, who starts with no signature.
  claim every method {
    @signers.size == (old @signers).size and every i in 0..@signers.size {
      (was, now) = ((old @signers)[i], @signers[i])
      now.group == was.group
        and if now.former == was.former {
          now.person == was.person and (now.was_asked or not was.was_asked)
        } else {
          now.former == was.former + [was.person] and now.signature is none
        }
    }
  }

pub Packet is store.Row
pub Packet is Equal

// Why a step isn't allowed.
pub type Refusal =
  | empty_group
  | too_many_signers
  | no_documents
  | too_many_documents
  | no_such_document
  | last_document
  | already_sent
  | not_sent
  | finished
  | voided
  | withdrawn
  | not_your_turn
  | already_signed
  | documents_changed

// The code and the claims both call these two, so only their own claims would notice a mistake.
fn digests_of(documents: [Document]) -> List<Text> {
  claim result.size == documents.size
  claim every i in 0..documents.size { result[i] == documents[i].digest }

  documents.map(document => document.digest)
}

fn earlier_have_signed(signers: [Signer], group: Int) -> Bool {
  claim result == every other in signers {
    if other.group < group { other.signature is not none }
  }

  not signers.any(other => other.group < group and other.signature is none)
}

// ## Whose turn it is

pub fn Packet.is_turn_of(self, index: Size) -> Bool {
  require index < @signers.size
  claim result
    == (@stage is :open and @signers[index].signature is none and every other in @signers {
      if other.group < @signers[index].group {
        other.signature is some(signature) and signature.digests == digests_of(@documents)
      }
    })

  signer = @signers[index]
  @stage is :open and signer.signature is none and earlier_have_signed(@signers, signer.group)
}

// Returns the signers to ask. That's those whose turn has come since `before`, a new signer who has
// taken over a turn, and after a replacement everyone whose turn it is, since they may already have
// read the old file. A removal leaves them nothing new to read.
pub fn Packet.newly_due(self, before: Packet) -> List<Size> {
  require before.signers.size == @signers.size
  claim every index in result { index < @signers.size and @is_turn_of(index) }
  claim every i in 0..result.size {
    every j in 0..i { result[j] < result[i] }
  }

  claim every index in 0..@signers.size {
    result.has(index)
      == (@is_turn_of(index)
        and (not before.is_turn_of(index)
          or @signers[index].generation() != before.signers[index].generation()
          or (@documents != before.documents and @documents.size >= before.documents.size)))
  }

  is_replaced = @documents != before.documents and @documents.size >= before.documents.size
  var due = List<Size>()
  for index in 0..@signers.size {
    is_new = @signers[index].generation() != before.signers[index].generation()
    if @is_turn_of(index) and (is_replaced or is_new or not before.is_turn_of(index)) {
      due.push(index)
    }
  }

  due
}

fn mark_asked(signers: [Signer]) -> List<Signer> {
  signers.map(signer => Signer {
    ..signer,
    was_asked: signer.was_asked or earlier_have_signed(signers, signer.group),
  })
}

// Ends the turn or the signature of each signer whom a step reaches. Someone who was already
// waiting has neither to lose, so they stay as they are.
fn set_back(signers: [Signer], setback: Setback, reaches: fn(Signer) -> Bool) -> List<Signer> {
  signers.map(signer => if reaches(signer) and earlier_have_signed(signers, signer.group) {
    Signer { ..signer, signature: none, setback }
  } else {
    signer
  })
}

// ## The sender's steps

pub fn Packet.new(take sender: Sender, take title: Title, groups: [List<Person>]) -> Packet {
  // The signers are just those who were listed, each in the group that they were listed in.
  claim if succeeds {
    every signer in result.signers {
      1 <= signer.group <= groups.size and groups[signer.group - 1].has(signer.person)
    }
  }

  claim if succeeds {
    every index, group in groups {
      every person in group { result.signers.has(Signer { person, group: index + 1 }) }
    }
  }

  // They're in the order that they were listed, and someone who's listed twice is two signers.
  claim if succeeds { result.signers == listed(groups) }
  claim if succeeds { result.signers.size == groups.sum(group => group.size) }
  claim succeeds
    == (every group in groups { not group.is_empty() }
      and 1 <= groups.sum(group => group.size) <= 100)

  claim if succeeds {
    result.sender == old sender
      and result.title == old title
      and result.stage is :draft
      and result.documents.is_empty()
  }

  if groups.any(group => group.is_empty()) { fail Refusal.empty_group }

  var signers = List<Signer>()
  for index, group in groups {
    invariant signers == listed(groups[..index])

    for done, person in group {
      invariant signers == listed(groups[..index]) + in_group(group[..done], index + 1)

      signers.push(Signer { person, group: index + 1 })
    }
  }

  if signers.is_empty() { fail Refusal.empty_group }
  if signers.size > max_signers { fail Refusal.too_many_signers }
  Packet { sender, title, signers }
}

spec fn listed(groups: [List<Person>]) -> [Signer] {
  last = groups.last() else return []
  listed(groups[..groups.size - 1]) + in_group(last, groups.size)
}

spec fn in_group(people: [Person], group: Int) -> [Signer] {
  people.map(person => Signer { person, group })
}

pub type Upload = added | replaced(old_digest: Text) | unchanged

// Adds a document to a draft, or replaces the one that has its name.
pub fn Packet.put_document(edit self, take document: Document) -> Upload {
  claim if fails { self == old self } else { @documents.has(old document) }
  claim if succeeds { (result is :unchanged) == (@documents == old @documents) }
  claim if succeeds and result is :unchanged { self == old self }
  claim every other in old @documents {
    if other.name != (old document).name { @documents.has(other) }
  }

  // Only the first document with that name changes, and a new one goes at the end of a draft.
  claim if succeeds {
    match (old @documents).find_where(other => other.name == (old document).name) {
      none =>
        result is :added and @stage is :draft and @documents == old @documents + [old document]
      some(at) => @documents == (old @documents)[..at] + [old document] + (old @documents)[at + 1..]
        and (result is :unchanged or result == :replaced((old @documents)[at].digest))
    }
  }

  // Any new digest ends every signature, even if it's one that the packet has had before.
  claim if @documents != old @documents {
    every signer in @signers { signer.signature is none }
  }

  claim @stage == old @stage
  claim if old @stage is :complete | :voided(_) | :withdrawn(_) {
    fails
  } else if any other in old @documents { other.name == (old document).name } {
    succeeds
  } else {
    succeeds == (@stage is :draft and (old @documents).size < 50)
  }

  @check_may_upload(document.name)
  index = @documents.find_where(other => other.name == document.name) else {
    @documents.push(document)
    return :added
  }

  old_digest = copy @documents[index].digest
  if document.digest == old_digest { return :unchanged }
  @documents[index] = document
  @signers = @signers.map(signer => Signer { ..signer, signature: none, setback: none })
  :replaced(old_digest)
}

// A sent packet takes no new names, so that a typo can't add a file that was meant to replace one.
pub fn Packet.check_may_upload(self, name: Str) {
  @check_unfinished()
  if @documents.any(document => document.name == name) { return }
  if @stage is not :draft { fail Refusal.already_sent }
  if @documents.size >= max_documents { fail Refusal.too_many_documents }
}

// Takes out the document that has this name, and returns it.
pub fn Packet.remove_document(edit self, name: Str) -> Document {
  claim succeeds
    == (any document in old @documents { document.name == name }
      and (old @stage is :draft or (old @stage is :open and (old @documents).size > 1)))
  claim if fails { self == old self }
  claim @stage == old @stage

  // The others keep their names, their digests and their order.
  claim if succeeds {
    (old @documents).find_where(other => other.name == name) is some(at)
      and result == (old @documents)[at]
      and @documents == (old @documents)[..at] + (old @documents)[at + 1..]
  }

  // Nobody is held to a part of what they signed.
  claim if succeeds {
    every signer in @signers { signer.signature is none }
  }

  // If nobody has signed, signing goes on from where it was.
  claim if every signer in old @signers { signer.signature is none } { @signers == old @signers }

  // Just those who lose a turn or a signature are marked, so that there's room for their next turn.
  claim every index in 0..@signers.size {
    (was, now) = ((old @signers)[index], @signers[index])
    if succeeds
        and (was.signature is not none
          or ((old self).is_turn_of(index) and not @is_turn_of(index))) {
      now.setback is some(:removal)
    } else {
      now == was
    }
  }

  @check_unfinished()
  index = @documents.find_where(other => other.name == name) else fail Refusal.no_such_document
  if @stage is :open and @documents.size == 1 { fail Refusal.last_document }

  // Every signature covered the document, so they all end, and only the first group keeps its turn.
  @signers = set_back(@signers, :removal, signer => {
    signer.signature is not none or @signers.any(other => other.group < signer.group)
  })

  @documents.remove(index)
}

pub fn Packet.send(edit self) {
  claim succeeds == (old @stage is :draft and not @documents.is_empty())
  claim if succeeds { @stage is :open } else { self == old self }
  claim @documents == old @documents

  if @stage is not :draft { fail Refusal.already_sent }
  if @documents.is_empty() { fail Refusal.no_documents }
  @signers = mark_asked(@signers)
  @stage = :open
}

pub fn Packet.check_may_resend(self, index: Size) {
  require index < @signers.size
  claim succeeds == @is_turn_of(index)

  if @stage is :draft { fail Refusal.not_sent }
  @check_turn(index)
}

// Gives a signer's position to `person`. Returns false if they have it already.
pub fn Packet.change_signer(edit self, index: Size, take person: Person) -> Bool {
  require index < @signers.size
  claim succeeds == (old @stage is :draft | :open)
  claim if succeeds { result == (old person != (old @signers)[index].person) }
  claim if fails or not result { self == old self }
  claim @stage == old @stage and @documents == old @documents

  // The new signer starts afresh, and counts as asked only if it's their turn.
  claim if succeeds and result {
    (was, now) = ((old @signers)[index], @signers[index])
    now.person == old person
      and now.former == was.former + [was.person]
      and now.signature is none
      and now.was_asked == @is_turn_of(index)
  }

  // Another signature ends only if it's in a later group, and came after the former signer's.
  claim if succeeds and result {
    every other in 0..@signers.size {
      (was, now, changed) = ((old @signers)[other], @signers[other], (old @signers)[index])
      is_ended = changed.signature is not none and was.group > changed.group
      if other != index {
        now.person == was.person
          and now.former == was.former
          and now.was_asked == was.was_asked
          and now.signature == if is_ended { none } else { was.signature }
      }
    }
  }

  // Whoever loses a turn or a signature is marked, so that they're told of the change.
  claim every other in 0..@signers.size {
    had_turn = (old self).is_turn_of(other) or (old @signers)[other].signature is not none
    if other != index
        and had_turn
        and not @is_turn_of(other)
        and @signers[other].signature is none {
      @signers[other].setback is some(:change_of_signer)
    }
  }

  @check_unfinished()
  leaver = copy @signers[index]
  if person == leaver.person { return false }

  was_asked = @stage is :open and earlier_have_signed(@signers, leaver.group)
  @signers = set_back(@signers, :change_of_signer, signer => signer.group > leaver.group)
  @signers[index] = Signer {
    person,
    group: leaver.group,
    was_asked,
    former: leaver.former + [leaver.person],
  }

  true
}

pub fn Packet.withdraw(edit self, take reason: Text) {
  claim succeeds == (old @stage is :open)
  claim if succeeds { @stage == :withdrawn(old reason) } else { self == old self }
  claim @signers == old @signers and @documents == old @documents

  if @stage is :draft { fail Refusal.not_sent }
  @check_unfinished()
  @stage = :withdrawn(reason)
}

// ## A signer's steps

// `shown` is the digests of the documents that the signer had in front of them.
pub fn Packet.sign(edit self, index: Size, shown: [Text], now: Moment) {
  require index < @signers.size
  claim succeeds == ((old self).is_turn_of(index) and shown == digests_of(old @documents))
  claim if fails { self == old self }
  claim @documents == old @documents and @signers.size == (old @signers).size
  claim every other in 0..@signers.size {
    @signers[other].signature
      == if succeeds and other == index {
        some(Signature { digests: shown, at: now })
      } else {
        (old @signers)[other].signature
      }
  }

  @check_may_answer(index, shown)
  @signers[index].signature = Signature { digests: shown, at: now }
  @signers = mark_asked(@signers)
  if @signers.all(signer => signer.signature is not none) { @stage = :complete }
}

// Voids the packet. That can't be undone, so it's refused if the sender has since replaced a file.
pub fn Packet.decline(edit self, index: Size, shown: [Text], take reason: Text) {
  require index < @signers.size
  claim succeeds == ((old self).is_turn_of(index) and shown == digests_of(old @documents))
  claim if succeeds {
    @stage is :voided(decline) and decline.signer == index and decline.reason == old reason
  } else {
    self == old self
  }

  claim @signers == old @signers and @documents == old @documents

  @check_may_answer(index, shown)
  @stage = :voided(Decline { signer: index, reason })
}

fn Packet.check_may_answer(self, index: Size, shown: [Text]) {
  require index < @signers.size

  @check_turn(index)
  if shown != digests_of(@documents) { fail Refusal.documents_changed }
}

fn Packet.check_turn(self, index: Size) {
  require index < @signers.size

  @check_unfinished()
  if @signers[index].signature is not none { fail Refusal.already_signed }
  if not @is_turn_of(index) { fail Refusal.not_your_turn }
}

fn Packet.check_unfinished(self) {
  match @stage {
    :draft | :open => {}
    :complete => fail Refusal.finished
    :voided(_) => fail Refusal.voided
    :withdrawn(_) => fail Refusal.withdrawn
  }
}

// ## What earlier releases saved

pub Signer is store.Row {
  version = 2

  fn upgrade(take saved: SignerV1) -> Signer {
    SignerV1 { person, group, was_asked, signature, former, is_set_back, is_reset_by_removal } =
      take saved
    setback: Setback? = if is_set_back {
      :change_of_signer
    } else if is_reset_by_removal {
      :removal
    } else {
      none
    }

    Signer { person, group, was_asked, signature, former, setback }
  }
}

// No release set both of the last two.
data SignerV1 {
  person: Person,
  group: Int,
  was_asked: Bool = false,
  signature: Signature? = none,
  former: List<Person> = [],
  is_set_back: Bool = false,
  is_reset_by_removal: Bool = false,
}

pub SignerV1 is store.Row
