// The stored data, and the rules that every change to it follows.
import sha256
import server/attachments { File }
import server/jobs { Queue }
import server/saved_state { Tx }
import server/store
import ./changes
import ./notices { Outbox, Queued }
import ./packet { Decline, Packet }
import ./room
import ./senders
import ./trail { Action, Entry }

const max_packets_per_sender = 10_000

// Every row is kept in memory for good, and nobody can sign once that's full.
const max_usage_per_sender = 256 << 20

pub data PacketIndexes { sender: store.Index<Text> }

pub PacketIndexes is store.Indexes<Text, Packet> {
  fn add_keys(edit self, _id: Text, packet: Packet) { @sender.add(packet.sender.id) }
}

// Whom a mailed link is for.
pub data Link { packet_id: Text, signer: Size, generation: Size = 0 }

pub type State {
  pub readonly packets: store.Table<Text, Packet, store.InMemory, PacketIndexes> = store.Table(),
  entries: store.Table<(Text, Int), Entry> = store.Table(),  // by packet, and numbered from 0
  files: store.Table<(Text, Text), File> = store.Table(),    // every version, by packet and digest
  links: store.Table<[u8; 32], Link> = store.Table(),        // by the hash of the link's token
  usage: store.Table<Text, Int> = store.Table(),             // by sender, in bytes of rows
}

pub State is store.Tables

pub const database = saved_state.Database<State>.new()

// This is for an id that was stored, as in a link or a queued mail. access.stet finds a caller's.
pub fn State.packet(self, id: Str) -> Packet {
  claim @packets.row(id) is some(stored) and identical(stored, result)

  @packets.get(id) else panic("no packet is ever removed")
}

pub fn State.trail(self, packet_id: Str) -> List<Entry> {
  // It has all of this packet's entries, and no others.
  claim every entry in result {
    any row in @entries.entries() { row.0.0 == packet_id and row.1 == entry }
  }

  claim every number: Int {
    if @entries.row((packet_id, number)) is some(entry) { result.has(entry) }
  }

  @entries.all().under(packet_id).values()
}

pub fn State.trail_size(self, packet_id: Str) -> Int { @entries.count_under(packet_id) }
pub fn State.file(self, packet_id: Str, digest: Str) -> File? { @files.get((packet_id, digest)) }

pub fn State.link(self, token: Str) -> Link? {
  claim result == @links.row(sha256.sha256(token))

  @links.get(sha256.sha256(token))
}

pub fn State.add_link(edit self, token: Str, take link: Link) {
  @links.insert(sha256.sha256(token), link)
}

pub fn State.add_packet(edit self, tx: Tx, id: Str, take packet: Packet) {
  @count_usage(:created, packet)
  @packets.insert(id, packet)
  @record(tx, id, :created)
}

// Saves a packet as `action` has left it, with the audit entries and the mail that follow from
// that.
pub fn State.save(edit self, edit tx: Tx, id: Str, take packet: Packet, take action: Action) {
  // The step is recorded, and so are the requests to sign and the completion that follow from it.
  claim @entries.row((id, (old self).trail_size(id))) == some(Entry {
    at: old tx.now,
    action: old action,
    generation: (old action).generation_in(old packet),
  })

  claim (old self).packets.row(id) is some(was) and every signer in (old packet).newly_due(was) {
    any State.record(_, _, recorded_id, recorded, _) returned _ {
      recorded_id == id and recorded == :asked(signer)
    }
  }

  claim if (old packet).stage is :complete {
    any State.record(_, _, recorded_id, recorded, _) returned _ {
      recorded_id == id and recorded is :completed
    }
  }

  // Each of the step's notices is queued, and nothing else is.
  claim (old self).packets.row(id) is some(was)
    and every notice in notices.for_step(old self, id, was, old packet) {
      any queue_mail(_, _, queued) returned _ { queued == Queued { packet_id: id, notice } }
    }

  claim (old self).packets.row(id) is some(was)
    and queue_mail.calls.size == notices.for_step(old self, id, was, old packet).size

  before = @packet(id)
  mail = notices.for_step(self, id, before, packet)
  @count_usage(action, packet)
  @record(tx, id, action, action.generation_in(packet))
  for signer in packet.newly_due(before) {
    @record(tx, id, :asked(signer), packet.signers[signer].generation())
  }

  if packet.stage is :complete { @record(tx, id, :completed) }

  for notice in mail {
    queue_mail(edit tx, packet.sender.id, Queued { packet_id: id, notice })
  }

  @packets.put(id, packet)
}

// Mails a signer a new link. The packet stays as it is.
pub fn State.resend(edit self, edit tx: Tx, packet_id: Str, signer: Size) {
  claim (old self).packets.row(packet_id) is some(was)
    and @entries.row((packet_id, (old self).trail_size(packet_id))) == some(Entry {
      at: old tx.now,
      action: :resent(signer),
      generation: was.signers[signer].generation(),
    })

  claim queue_mail.calls.size == 1
    and (old self).packets.row(packet_id) is some(was)
    and any queue_mail(_, _, queued) returned _ {
      queued == Queued { packet_id, notice: notices.to_signer(was, signer, :remind) }
    }

  packet = @packet(packet_id)
  @count_usage(:resent(signer), packet)
  @record(tx, packet_id, :resent(signer), packet.signers[signer].generation())
  notice = notices.to_signer(packet, signer, :remind)
  queue_mail(edit tx, packet.sender.id, Queued { packet_id, notice })
}

// Records that a mail won't be tried again, and tells the sender if it was a request to sign.
pub fn State.give_up(edit self, edit tx: Tx, queued: Queued) {
  // The entry is about whoever the mail was for, even if they have since been changed.
  claim @entries.row((queued.packet_id, (old self).trail_size(queued.packet_id))) == some(Entry {
    at: old tx.now,
    action: :undelivered(queued.notice.to),
    generation: queued.notice.generation,
  })

  packet_id = queued.packet_id
  packet = @packet(packet_id)
  @record(tx, packet_id, :undelivered(queued.notice.to), queued.notice.generation)
  if queued.notice.if_given_up() is some(notice) {
    queue_mail(edit tx, packet.sender.id, Queued { packet_id, notice })
  }
}

fn State.count_usage(edit self, action: Action, packet: Packet) {
  used = @usage.get(packet.sender.id) else 0
  @usage.put(packet.sender.id, used + room.needed_for(action, packet))
}

// A claim can't read the value that's given to the library's `add`, so the claims name this.
fn queue_mail(edit tx: Tx, sender_id: Str, queued: Queued) {
  claim Queue.add<Outbox>.calls.size == 1

  Outbox {}.add(edit tx, sender_id, queued)
}

fn State.record(edit self, tx: Tx, packet_id: Str, take action: Action, generation: Size = 0) {
  @entries.insert((packet_id, @trail_size(packet_id)), Entry { at: tx.now, action, generation })
}

// If the packet has had these bytes before, the first copy is kept.
pub fn State.keep_file(edit self, packet_id: Str, file: File) {
  if not @files.has((packet_id, file.sha256)) { @files.insert((packet_id, file.sha256), file) }
}

fn is_draft(packet: Packet?) -> Bool { packet?.stage is some(:draft) }

pub State is saved_state.Stored {
  keeps_members = true
  keeps_jobs = true
  keeps_files = true

  fn rules(before: State, after: State, edit tx: Tx) {
    // A new table won't compile until it's listed here.
    State { packets, entries, files, links, usage } = after

    keeps_history = entries.all_old_rows(before.entries, _ => false)
      and files.all_old_rows(before.files, _ => false)
      and packets.all_changes(before.packets, (_, _, now) => now is not none)
    kept_history =
      tx.keeps_rule("no packet is removed, and no audit entry or file is changed", keeps_history)
    proved require kept_history

    is_final = packets.all_old_rows(before.packets, packet => packet.stage is :draft | :open)
    kept_final = tx.keeps_rule("a packet that has ended never changes", is_final)
    proved require kept_final

    keeps_terms = packets.all_changes(before.packets, (_, was, now) => {
      if was is some(earlier) and now is some(packet) {
        changes.keeps_terms(earlier, packet)
      } else {
        true
      }
    })

    kept_terms = tx.keeps_rule(
      "a packet keeps its title, its groups and everyone who has been in them",
      keeps_terms,
    )
    proved require kept_terms

    is_recorded = packets.all_changes(before.packets, (id, _, _) => {
      next = (id, before.trail_size(id))
      entries.has(next) and not before.entries.has(next)
    })

    kept_recorded = tx.keeps_rule("every change to a packet is in its audit trail", is_recorded)
    proved require kept_recorded

    is_described = packets.all_changes(before.packets, (id, was, now) => {
      now is some(packet)
        and entries.get((id, before.trail_size(id))) is some(entry)
        and changes.is_described_by(entry, was, packet)
    })

    kept_described = tx.keeps_rule("a packet changes just as its audit entry says", is_described)
    proved require kept_described

    is_true = entries.all_changes(before.entries, ((id, number), _, now) => {
      now is some(entry) and entry.at == tx.now and match entry.action {
        :undelivered(_) => true
        :asked(signer) | :resent(signer) => packets.get(id) is some(packet)
          and signer < packet.signers.size
          and packet.is_turn_of(signer)
        :completed => packets.get(id) is some(packet) and packet.stage is :complete
        else => number == before.trail_size(id)
          and packets.get(id) is some(packet)
          and changes.is_described_by(entry, before.packets.get(id), packet)
      }
    })

    kept_true = tx.keeps_rule("an audit entry says only what has happened, and when", is_true)
    proved require kept_true

    // Only a mail that fails can be about someone who has since been changed.
    is_attributed = entries.all_changes(before.entries, ((id, _), _, now) => {
      if now is some(entry)
          and entry.action is :asked(signer)
            | :resent(signer)
            | :signed(signer, _)
            | :declined(Decline { signer, .. })
            | :signer_changed(signer) {
        packets.get(id) is some(packet)
          and signer < packet.signers.size
          and entry.generation == packet.signers[signer].generation()
      } else {
        true
      }
    })

    kept_attributed = tx.keeps_rule("an audit entry names whoever has that position", is_attributed)
    proved require kept_attributed

    has_files = packets.all_changes(before.packets, (id, was, now) => {
      now is some(packet) and packet.documents.all(document => {
        files.has((id, document.digest))
          or (was is some(earlier) and earlier.documents.has(document))
      })
    })

    kept_files = tx.keeps_rule("every new document has its file", has_files)
    proved require kept_files

    is_named = files.all_changes(before.files, ((_, digest), _, now) => now?.sha256 == some(digest))
    kept_named = tx.keeps_rule("a file is kept under its own digest", is_named)
    proved require kept_named

    by_sender = packets.all_changes(before.packets, (_, was, now) => {
      (was?.documents == now?.documents
          and was?.sender == now?.sender
          and is_draft(was) == is_draft(now))
        or ((was else now)?.sender.id == tx.user_id and now?.sender.id == tx.user_id)
    })

    kept_by_sender =
      tx.keeps_rule("only its sender makes a packet, changes its documents or sends it", by_sender)
    proved require kept_by_sender

    resent_by_sender = entries.all_changes(before.entries, ((id, _), _, now) => {
      now?.action is not some(:resent(_))
        or (packets.get(id)?.sender.id == some(tx.user_id)
          and packets.get(id) == before.packets.get(id))
    })

    kept_resent = tx.keeps_rule(
      "only its sender resends a packet's link, and that changes nothing in it",
      resent_by_sender,
    )
    proved require kept_resent

    ended_by_sender = entries.all_changes(before.entries, ((id, _), _, now) => {
      now?.action is not some(:signer_changed(_) | :withdrawn(_))
        or packets.get(id)?.sender.id == some(tx.user_id)
    })

    kept_ended =
      tx.keeps_rule("only its sender changes a packet's signer or withdraws it", ended_by_sender)
    proved require kept_ended

    // Every change to a packet has its entry, so this covers all that a sender can do.
    by_listed = entries.all_changes(before.entries, ((id, _), _, now) => {
      now is some(entry) and match entry.action {
        :created
          | :added(_)
          | :replaced(_, _)
          | :removed(_)
          | :sent
          | :resent(_)
          | :signer_changed(_)
          | :withdrawn(_) =>
            packets.get(id) is some(packet) and senders.is_listed(packet.sender.email)
        :asked(_) | :undelivered(_) | :signed(_, _) | :declined(_) | :completed => true
      }
    })

    kept_listed = tx.keeps_rule("only a listed sender takes a sender's step", by_listed)
    proved require kept_listed

    is_in_turn = links.all_changes(before.links, (_, was, now) => {
      was is none
        and now is some(link)
        and packets.get(link.packet_id) is some(packet)
        and (packet.is_turn_of(link.signer) or packet.stage is :complete)
        and link.generation == packet.signers[link.signer].generation()
    })

    kept_in_turn = tx.keeps_rule(
      "a link is made only in its signer's turn or at the end, and never changes",
      is_in_turn,
    )
    proved require kept_in_turn

    tx.guard_rule(
      "a sender's packets are within the quota",
      packets.count_by(it => it.sender, tx.user_id) <= max_packets_per_sender,
      message: "You have too many packets.",
    )

    tx.guard_rule(
      "a sender's rows are within the quota",
      (usage.get(tx.user_id) else 0) <= max_usage_per_sender,
      message: "Your packets and their audit trails have used up your room.",
    )
  }
}
