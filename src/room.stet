// How much of a sender's room each step takes. These are generous estimates of the bytes that it
// stores, which main.tests compares with the real rows.
import ./packet { Packet }
import ./trail { Action }

// `packet` is as `action` has left it.
pub fn needed_for(action: Action, packet: Packet) -> Int {
  match action {
    :created => 800
      + packet.title.size
      + packet.sender.email.size
      + packet.signers.sum(signer => 100 + signer.person.name.size + signer.person.email.size)
    :added(document) => upload(document.name)
    :replaced(document, _) => upload(document.name)
      + if packet.stage is :open { round(packet) } else { 0 }
    :sent => round(packet) + ending
    // The sender's steps have set room aside for these, so that no quota can stop a signer.
    :asked(_) | :undelivered(_) | :signed(_, _) | :declined(_) | :completed => 0
  }
}

// Its name is in the packet and in the audit entry, and its file has a row.
fn upload(name: Str) -> Int { 800 + 2 * name.size }

// Every signer may be mailed, get links and sign. Their digests are in the packet and in the trail.
fn round(packet: Packet) -> Int { packet.signers.size * (1_500 + 140 * packet.documents.size) }

// The longest reason for declining, which is kept twice, and the mail to the sender.
const ending = 9_000
