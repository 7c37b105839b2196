// How a stored packet may change. `State.rules` holds every route to this. It calls none of the
// packet's steps, so that a mistake in one of those isn't repeated here.
import ./packet { Packet, Signature, Signer }
import ./trail { Entry }

// What the sender drafted stays as it was, except that a position can pass to the next generation.
pub fn keeps_terms(was: Packet, now: Packet) -> Bool {
  now.sender == was.sender
    and now.title == was.title
    and now.signers.size == was.signers.size
    and every i in 0..was.signers.size {
      now.signers[i].group == was.signers[i].group
        and (is_same(was.signers[i], now.signers[i]) or is_next(was.signers[i], now.signers[i]))
    }
}

// A link or an audit entry has a generation. It can't come to mean someone else, and once it has
// ended it can't come back.
pub proof fn generations_are_final(was: Packet, now: Packet, index: Size, generation: Size) {
  require keeps_terms(was, now)
  require index < was.signers.size and generation <= was.signers[index].generation()
  claim now.signers[index].generation() >= was.signers[index].generation()
  claim now.signers[index].person_of(generation) == was.signers[index].person_of(generation)
}

// Whoever has been asked stays asked.
fn is_same(was: Signer, now: Signer) -> Bool {
  now.person == was.person and now.former == was.former and (now.was_asked or not was.was_asked)
}

fn is_next(was: Signer, now: Signer) -> Bool {
  now.person != was.person and now.former == was.former + [was.person] and now.signature is none
}

// Returns true if `entry` is a step that was allowed, and says all that it did to the packet's
// stage, documents, signers and signatures. `before` is none for a new packet.
pub fn is_described_by(entry: Entry, before: Packet?, now: Packet) -> Bool {
  was = before
    else return entry.action is :created and now.stage is :draft and now.documents.is_empty()
  if now.signers.size != was.signers.size { return false }

  keeps_others = every i in 0..was.signers.size {
    entry.action == :signer_changed(i) or is_same(was.signers[i], now.signers[i])
  }

  if not keeps_others { return false }

  match entry.action {
    :added(document) =>
      was.stage is :draft and now.stage is :draft and now.documents == was.documents + [document]
    :replaced(document, old_digest) => now.stage == was.stage
      and document.digest != old_digest
      and now.signers.all(signer => signer.signature is none)
      and was.documents.find_where(it => it.name == document.name) is some(at)
      and was.documents[at].digest == old_digest
      and now.documents == was.documents[..at] + [document] + was.documents[at + 1..]
    :removed(document) => now.stage == was.stage
      and now.signers.all(signer => signer.signature is none)
      and was.documents.find_where(it => it.name == document.name) is some(at)
      and was.documents[at] == document
      and now.documents == was.documents[..at] + was.documents[at + 1..]
    :sent => was.stage is :draft
      and now.stage is :open
      and now.documents == was.documents
      and now.signers.all(signer => signer.signature is none)
    :signed(signer, digests) => signer < was.signers.size
      and was.is_turn_of(signer)
      and now.stage is :open | :complete
      and now.documents == was.documents
      and now.signers[signer].signature == some(Signature { digests, at: entry.at })
      and every i in 0..was.signers.size {
        i == signer or now.signers[i].signature == was.signers[i].signature
      }
    :declined(decline) => decline.signer < was.signers.size
      and was.is_turn_of(decline.signer)
      and now.stage == :voided(decline)
      and now.documents == was.documents
      and now.signers == was.signers
    :signer_changed(signer) => signer < was.signers.size
      and is_next(was.signers[signer], now.signers[signer])
      and now.stage == was.stage
      and now.documents == was.documents
      and every i in 0..was.signers.size {
        if i == signer or was.signers[i].group > was.signers[signer].group {
          now.signers[i].signature is none
        } else {
          now.signers[i].signature == was.signers[i].signature
        }
      }
    :withdrawn(reason) => was.stage is :open
      and now.stage == :withdrawn(reason)
      and now.documents == was.documents
      and now.signers == was.signers
    :created | :asked(_) | :resent(_) | :undelivered(_) | :completed => false
  }
}

// If a packet's trail gives its documents' names, it still does after any step.
pub proof fn trail_gives_the_names(entries: [Entry], entry: Entry, was: Packet, now: Packet) {
  require trail.names_after(entries) == was.documents.map(it => it.name)
  require is_described_by(entry, was, now)
  claim trail.names_after(entries + [entry]) == now.documents.map(it => it.name)
}
