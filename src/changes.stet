// How a stored packet may change. `State.rules` holds every route to this. It calls none of the
// packet's steps, so that a mistake in one of those isn't repeated here.
import ./packet { Packet, Signature }
import ./trail { Entry }

// What the sender drafted stays as it was, and whoever has been asked stays asked.
pub fn keeps_terms(was: Packet, now: Packet) -> Bool {
  now.sender == was.sender
    and now.title == was.title
    and now.signers.size == was.signers.size
    and every i in 0..was.signers.size {
      now.signers[i].person == was.signers[i].person
        and now.signers[i].group == was.signers[i].group
        and (now.signers[i].was_asked or not was.signers[i].was_asked)
    }
}

// Returns true if `entry` is a step that was allowed, and says all that it did to the packet's
// stage, documents and signatures. `before` is none for a new packet.
pub fn is_described_by(entry: Entry, before: Packet?, now: Packet) -> Bool {
  was = before
    else return entry.action is :created and now.stage is :draft and now.documents.is_empty()
  if now.signers.size != was.signers.size { return false }

  match entry.action {
    :added(document) =>
      was.stage is :draft and now.stage is :draft and now.documents == was.documents + [document]
    :replaced(document, old_digest) => now.stage == was.stage
      and document.digest != old_digest
      and now.signers.all(signer => signer.signature is none)
      and was.documents.find_where(it => it.name == document.name) is some(at)
      and was.documents[at].digest == old_digest
      and now.documents == was.documents[..at] + [document] + was.documents[at + 1..]
    :sent => was.stage is :draft
      and now.stage is :open
      and now.documents == was.documents
      and now.signers.all(signer => signer.signature is none)
    :signed(signer, digests) => signer < was.signers.size
      and was.is_turn_of(signer)
      and now.stage is :open | :complete
      and now.documents == was.documents
      and now.signers[signer].signature == some(Signature { digests, at: entry.at })
      and every i in 0..was.signers.size {
        i == signer or now.signers[i].signature == was.signers[i].signature
      }
    :declined(decline) => decline.signer < was.signers.size
      and was.is_turn_of(decline.signer)
      and now.stage == :voided(decline)
      and now.documents == was.documents
      and now.signers == was.signers
    :withdrawn(reason) => was.stage is :open
      and now.stage == :withdrawn(reason)
      and now.documents == was.documents
      and now.signers == was.signers
    :created | :asked(_) | :resent(_) | :undelivered(_) | :completed => false
  }
}
