// The stored data, and the steps that change it. state_rules.stet has the rules that they follow.
import sha256
import server/attachments { File }
import server/jobs { Queue }
import server/saved_state { Tx }
import server/store
import ./changes
import ./notices { Outbox, Queued }
import ./packet { Decline, Packet }
import ./room
import ./senders
import ./trail { Action, Entry }

part state_rules

pub data PacketIndexes { sender: store.Index<Text> }

pub PacketIndexes is store.Indexes<Text, Packet> {
  fn add_keys(edit self, _id: Text, packet: Packet) { @sender.add(packet.sender.id) }
}

// Whom a mailed link is for.
pub data Link { packet_id: Text, signer: Size, generation: Size = 0 }

pub type State {
  pub readonly packets: store.Table<Text, Packet, store.InMemory, PacketIndexes> = store.Table(),
  entries: store.Table<(Text, Int), Entry> = store.Table(),  // by packet, and numbered from 0
  files: store.Table<(Text, Text), File> = store.Table(),    // every version, by packet and digest
  links: store.Table<[u8; 32], Link> = store.Table(),        // by the hash of the link's token
  usage: store.Table<Text, Int> = store.Table(),             // by sender, in bytes of rows
}

pub State is store.Tables

pub const database = saved_state.Database<State>.new()

// This is for an id that was stored, as in a link or a queued mail. access.stet finds a caller's.
pub fn State.packet(self, id: Str) -> Packet {
  claim @packets.row(id) is some(stored) and identical(stored, result)

  @packets.get(id) else panic("no packet is ever removed")
}

pub fn State.trail(self, packet_id: Str) -> List<Entry> {
  // It has all of this packet's entries, and no others.
  claim every entry in result {
    any row in @entries.entries() { row.0.0 == packet_id and row.1 == entry }
  }

  claim every number: Int {
    if @entries.row((packet_id, number)) is some(entry) { result.has(entry) }
  }

  @entries.all().under(packet_id).values()
}

pub fn State.trail_size(self, packet_id: Str) -> Int { @entries.count_under(packet_id) }
pub fn State.file(self, packet_id: Str, digest: Str) -> File? { @files.get((packet_id, digest)) }

pub fn State.link(self, token: Str) -> Link? {
  claim result == @links.row(sha256.sha256(token))

  @links.get(sha256.sha256(token))
}

pub fn State.add_link(edit self, token: Str, take link: Link) {
  @links.insert(sha256.sha256(token), link)
}

pub fn State.add_packet(edit self, tx: Tx, id: Str, take packet: Packet) {
  @count_usage(:created, packet)
  @packets.insert(id, packet)
  @record(tx, id, :created)
}

// Saves a packet as `action` has left it, with the audit entries and the mail that follow from
// that.
pub fn State.save(edit self, edit tx: Tx, id: Str, take packet: Packet, take action: Action) {
  // The step is recorded, and so are the requests to sign and the completion that follow from it.
  claim @entries.row((id, (old self).trail_size(id))) == some(Entry {
    at: old tx.now,
    action: old action,
    generation: (old action).generation_in(old packet),
  })

  claim (old self).packets.row(id) is some(was) and every signer in (old packet).newly_due(was) {
    any State.record(_, _, recorded_id, recorded, _) returned _ {
      recorded_id == id and recorded == :asked(signer)
    }
  }

  claim if (old packet).stage is :complete {
    any State.record(_, _, recorded_id, recorded, _) returned _ {
      recorded_id == id and recorded is :completed
    }
  }

  // Each of the step's notices is queued, and nothing else is.
  claim (old self).packets.row(id) is some(was)
    and every notice in notices.for_step(old self, id, was, old packet) {
      any queue_mail(_, _, queued) returned _ { queued == Queued { packet_id: id, notice } }
    }

  claim (old self).packets.row(id) is some(was)
    and queue_mail.calls.size == notices.for_step(old self, id, was, old packet).size

  before = @packet(id)
  mail = notices.for_step(self, id, before, packet)
  @count_usage(action, packet)
  @record(tx, id, action, action.generation_in(packet))
  for signer in packet.newly_due(before) {
    @record(tx, id, :asked(signer), packet.signers[signer].generation())
  }

  if packet.stage is :complete { @record(tx, id, :completed) }

  for notice in mail {
    queue_mail(edit tx, packet.sender.id, Queued { packet_id: id, notice })
  }

  @packets.put(id, packet)
}

// Mails a signer a new link. The packet stays as it is.
pub fn State.resend(edit self, edit tx: Tx, packet_id: Str, signer: Size) {
  claim (old self).packets.row(packet_id) is some(was)
    and @entries.row((packet_id, (old self).trail_size(packet_id))) == some(Entry {
      at: old tx.now,
      action: :resent(signer),
      generation: was.signers[signer].generation(),
    })

  claim queue_mail.calls.size == 1
    and (old self).packets.row(packet_id) is some(was)
    and any queue_mail(_, _, queued) returned _ {
      queued == Queued { packet_id, notice: notices.to_signer(was, signer, :remind) }
    }

  packet = @packet(packet_id)
  @count_usage(:resent(signer), packet)
  @record(tx, packet_id, :resent(signer), packet.signers[signer].generation())
  notice = notices.to_signer(packet, signer, :remind)
  queue_mail(edit tx, packet.sender.id, Queued { packet_id, notice })
}

// Records that a mail won't be tried again, and tells the sender if it was a request to sign.
pub fn State.give_up(edit self, edit tx: Tx, queued: Queued) {
  // The entry is about whoever the mail was for, even if they have since been changed.
  claim @entries.row((queued.packet_id, (old self).trail_size(queued.packet_id))) == some(Entry {
    at: old tx.now,
    action: :undelivered(queued.notice.to),
    generation: queued.notice.generation,
  })

  packet_id = queued.packet_id
  packet = @packet(packet_id)
  @record(tx, packet_id, :undelivered(queued.notice.to), queued.notice.generation)
  if queued.notice.if_given_up() is some(notice) {
    queue_mail(edit tx, packet.sender.id, Queued { packet_id, notice })
  }
}

fn State.count_usage(edit self, action: Action, packet: Packet) {
  used = @usage.get(packet.sender.id) else 0
  @usage.put(packet.sender.id, used + room.needed_for(action, packet))
}

// A claim can't read the value that's given to the library's `add`, so the claims name this.
fn queue_mail(edit tx: Tx, sender_id: Str, queued: Queued) {
  claim Queue.add<Outbox>.calls.size == 1

  Outbox {}.add(edit tx, sender_id, queued)
}

fn State.record(edit self, tx: Tx, packet_id: Str, take action: Action, generation: Size = 0) {
  @entries.insert((packet_id, @trail_size(packet_id)), Entry { at: tx.now, action, generation })
}

// If the packet has had these bytes before, the first copy is kept.
pub fn State.keep_file(edit self, packet_id: Str, file: File) {
  if not @files.has((packet_id, file.sha256)) { @files.insert((packet_id, file.sha256), file) }
}
