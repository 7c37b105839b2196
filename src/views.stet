// What the sender's routes reply. These have their own types, so that a field that's added to a
// stored row isn't sent by accident.
import json { Json }
import ./packet { Document, Packet, Signature }
import ./trail { Entry }

pub data Summary is Json { id: Text, title: Text, status: Text }

pub data PacketList { packets: List<Summary>, next: Text? }
pub PacketList is Json { writes_null = true }

pub data PacketView is Json {
  id: Text,
  title: Text,
  status: Text,
  documents: List<Document>,
  signers: List<SignerView>,
}

pub data SignerView { name: Text, email: Text, group: Int, status: Text, signature: Signature? }

pub type Standing = waiting | asked | signed | declined

pub fn summary(id: Str, packet: Packet) -> Summary {
  Summary { id, title: packet.title, status: status(packet) }
}

pub fn whole(id: Str, packet: Packet, entries: [Entry]) -> PacketView {
  var signers = List<SignerView>()
  for index, signer in packet.signers {
    signers.push(SignerView {
      name: signer.person.name,
      email: signer.person.email,
      group: signer.group,
      status: signer_status(packet, entries, index),
      signature: signer.signature,
    })
  }

  PacketView {
    id,
    title: packet.title,
    status: status(packet),
    documents: packet.documents,
    signers,
  }
}

// Only the sender is shown that a request didn't arrive. The signers' pages use `standing`.
fn signer_status(packet: Packet, entries: [Entry], index: Size) -> Str {
  generation = packet.signers[index].generation()
  if packet.is_turn_of(index)
      and entries.last_where(entry => entry.is_about(index, generation))?.action
        is some(:undelivered(_)) {
    return "undelivered"
  }

  standing(packet, index).name
}

pub fn standing(packet: Packet, index: Size) -> Standing {
  if packet.stage is :voided(decline) and decline.signer == index { return :declined }
  if packet.signers[index].signature is not none { return :signed }
  if packet.is_turn_of(index) { :asked } else { :waiting }
}

fn status(packet: Packet) -> Str {
  match packet.stage {
    :draft => "draft"
    :open => "open"
    :complete => "complete"
    :voided(_) => "voided"
    :withdrawn(_) => "withdrawn"
  }
}

pub data TrailView is Json { entries: List<EntryView> }

// `who` is the address of the person who acted, who was mailed, or who became a signer.
pub data EntryView {
  at: Moment,
  action: Text,
  who: Text? = none,
  name: Text? = none,
  old_who: Text? = none,
  old_name: Text? = none,
  document: Document? = none,
  old_digest: Text? = none,
  digests: List<Text>? = none,
  reason: Text? = none,
}

pub fn audit_trail(packet: Packet, entries: [Entry]) -> TrailView {
  TrailView { entries: entries.map(entry => entry_view(packet, entry)) }
}

fn entry_view(packet: Packet, entry: Entry) -> EntryView {
  (at, sender) = (entry.at, packet.sender.email)
  match entry.action {
    :created => EntryView { at, action: "created", who: sender }
    :added(document) => EntryView { at, action: "added", who: sender, document }
    :replaced(document, old_digest) => EntryView {
      at,
      action: "replaced",
      who: sender,
      document,
      old_digest,
    }
    :removed(document) => EntryView { at, action: "removed", who: sender, document }
    :sent => EntryView { at, action: "sent", who: sender }
    :asked(signer) => about_signer(packet, entry, "asked", signer)
    :resent(signer) => about_signer(packet, entry, "resent", signer)
    :undelivered(:sender) => EntryView { at, action: "undelivered", who: sender }
    :undelivered(:signer(signer)) => about_signer(packet, entry, "undelivered", signer)
    :signed(signer, digests) => EntryView {
      ..about_signer(packet, entry, "signed", signer),
      digests,
    }
    :declined(decline) => EntryView {
      ..about_signer(packet, entry, "declined", decline.signer),
      reason: decline.reason,
    }
    :signer_changed(signer) => {
      former = packet.signers[signer].person_of(entry.generation - 1)
      EntryView {
        ..about_signer(packet, entry, "signer_changed", signer),
        old_who: former.email,
        old_name: former.name,
      }
    }
    :withdrawn(reason) => EntryView { at, action: "withdrawn", who: sender, reason }
    :completed => EntryView { at, action: "completed" }
  }
}

fn about_signer(packet: Packet, entry: Entry, action: Str, signer: Size) -> EntryView {
  person = packet.signers[signer].person_of(entry.generation)
  EntryView { at: entry.at, action, who: person.email, name: person.name }
}
