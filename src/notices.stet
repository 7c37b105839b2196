// Who is mailed after each step. delivery.stet sends the mail.
import json { Json }
import server/jobs
import ./packet { Packet }

pub type Notice = ask(signer: Size) | ask_again(signer: Size)

pub fn Notice.signer(self) -> Size {
  match self {
    :ask(signer) | :ask_again(signer) => signer
  }
}

// Returns the notices for a step that took a packet from `before` to `after`.
pub fn for_step(before: Packet, after: Packet) -> List<Notice> {
  require before.signers.size == after.signers.size

  after.newly_due(before).map(signer => {
    if before.signers[signer].was_asked { Notice.ask_again(signer) } else { Notice.ask(signer) }
  })
}

// A request to sign can wait in the queue until after a replacement has taken the turn away.
pub fn Notice.is_current(self, packet: Packet) -> Bool { packet.is_turn_of(@signer()) }

pub data Queued { packet_id: Text, notice: Notice }
pub Queued is Json { is_saved = true }

pub data Outbox {}

pub Outbox is jobs.Queue {
  name = "notices"
  Value = Queued
}
