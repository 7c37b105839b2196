// How much of a sender's room each step takes. These are generous estimates of the bytes that it
// stores, which main.tests compares with the real rows.
import error
import ./packet { Packet }
import ./trail { Action }

// `packet` is as `action` has left it.
pub fn needed_for(action: Action, packet: Packet) -> Int {
  match action {
    :created => 800
      + packet.title.size
      + packet.sender.email.size
      + packet.signers.sum(signer => 130 + signer.person.name.size + signer.person.email.size)
    :added(document) => upload(document.name)
    :replaced(document, _) => upload(document.name)
      + if packet.stage is :open { round(packet) } else { 0 }
    :removed(document) => removal(packet, document.name)
    :sent => round(packet) + ending
    :resent(_) => request
    :signer_changed(signer) => change(packet, signer)
    // The sender's steps have set room aside for these, so that no quota can stop a signer.
    :asked(_) | :undelivered(_) | :signed(_, _) | :declined(_) | :completed => 0
    :withdrawn(_) => 0  // It takes the room that was set aside for a decline.
  }
}

// Its name is in the packet and in the audit entry, and its file has a row.
fn upload(name: Str) -> Int { 800 + 2 * name.size }

// Its name is in the audit entry. Whoever has lost a turn or a signature has another turn.
fn removal(packet: Packet, name: Str) -> Int {
  turns = packet.signers.count(signer => signer.setback is some(:removal))
  400 + name.size + turns * turn(packet)
}

// The packet keeps one more person. If it has been sent, the former signer may be mailed, and the
// new one has a turn. So does everyone in a later group, again, if they have been asked.
fn change(packet: Packet, index: Size) -> Int {
  signer = packet.signers[index]
  kept = 400 + signer.person.name.size + signer.person.email.size
  if packet.stage is :draft { return kept }
  turns = 1 + packet.signers.count(other => other.group > signer.group and other.was_asked)
  kept + request + turns * turn(packet)
}

fn round(packet: Packet) -> Int { packet.signers.size * turn(packet) }

// A signer may be mailed, get links and sign. Their digests are in the packet and in the trail.
fn turn(packet: Packet) -> Int { request + 140 * packet.documents.size }

// A request to sign has its audit entry, its mail and its link, and more of those if it fails.
const request = 1_500

// The longest reason for declining or withdrawing, which is kept twice, and the mail to the sender.
const ending = 9_000

// Only uploads, removals, resends and changes of signer can keep a trail growing, so only they are
// refused at this size.
const max_trail_size = 2_000

pub fn check_trail(size: Int) {
  if size >= max_trail_size {
    fail error.conflict("This packet has been changed too often.", code: "too_many_changes")
  }
}
