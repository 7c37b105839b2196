// The rules that every change to the stored data follows. Each `keeps_rule` is tested on every
// change, and the `proved require` below it shows that no route or job can break it. The
// functions that state the rules are `inline`, since two of the proofs aren't found otherwise.
part of state

const max_packets_per_sender = 10_000

// Every row is kept in memory for good, and nobody can sign once that's full.
const max_usage_per_sender = 256 << 20

pub State is saved_state.Stored {
  keeps_members = true
  keeps_jobs = true
  keeps_files = true

  fn rules(before: State, after: State, edit tx: Tx) {
    // A new table won't compile until it's listed here, as a reminder to give it rules.
    State { packets: _, entries: _, files: _, links: _, usage: _ } = after

    // The history: what has happened is never lost or rewritten.
    kept_nothing_is_lost = tx.keeps_rule(
      "no packet is removed, and no audit entry or file is changed",
      nothing_is_lost(before, after),
    )
    proved require kept_nothing_is_lost

    kept_endings_are_final =
      tx.keeps_rule("a packet that has ended never changes", endings_are_final(before, after))
    proved require kept_endings_are_final

    kept_terms_are_fixed = tx.keeps_rule(
      "a packet keeps its title, its groups and everyone who has been in them",
      terms_are_fixed(before, after),
    )
    proved require kept_terms_are_fixed

    // The trail: it's complete and true, and its digests lead to their files.
    kept_changes_have_entries = tx.keeps_rule(
      "every change to a packet is in its audit trail",
      changes_have_entries(before, after),
    )
    proved require kept_changes_have_entries

    kept_changes_match_entries = tx.keeps_rule(
      "a packet changes just as its audit entry says",
      changes_match_entries(before, after),
    )
    proved require kept_changes_match_entries

    kept_entries_have_happened = tx.keeps_rule(
      "an audit entry says only what has happened, and when",
      entries_have_happened(before, after, tx.now),
    )
    proved require kept_entries_have_happened

    kept_entries_name_current_signers = tx.keeps_rule(
      "an audit entry names whoever has that position",
      entries_name_current_signers(before, after),
    )
    proved require kept_entries_name_current_signers

    kept_documents_have_files =
      tx.keeps_rule("every new document has its file", documents_have_files(before, after))
    proved require kept_documents_have_files

    kept_files_match_digests =
      tx.keeps_rule("a file is kept under its own digest", files_match_digests(before, after))
    proved require kept_files_match_digests

    // Who may act. That only a signer's link can answer for them is a claim in main.stet.
    kept_only_sender_drafts_or_sends = tx.keeps_rule(
      "only its sender makes a packet, changes its documents or sends it",
      only_sender_drafts_or_sends(before, after, tx.user_id),
    )
    proved require kept_only_sender_drafts_or_sends

    kept_only_sender_resends = tx.keeps_rule(
      "only its sender resends a packet's link, and that changes nothing in it",
      only_sender_resends(before, after, tx.user_id),
    )
    proved require kept_only_sender_resends

    kept_only_sender_changes_signer_or_withdraws = tx.keeps_rule(
      "only its sender changes a packet's signer or withdraws it",
      only_sender_changes_signer_or_withdraws(before, after, tx.user_id),
    )
    proved require kept_only_sender_changes_signer_or_withdraws

    kept_only_listed_senders_act = tx.keeps_rule(
      "only a listed sender takes a sender's step",
      only_listed_senders_act(before, after),
    )
    proved require kept_only_listed_senders_act

    kept_links_are_made_in_turn = tx.keeps_rule(
      "a link is made only in its signer's turn or at the end, and never changes",
      links_are_made_in_turn(before, after),
    )
    proved require kept_links_are_made_in_turn

    limit_each_sender(after, edit tx)
  }
}

// ## The history

inline fn nothing_is_lost(before: State, after: State) -> Bool {
  after.entries.all_old_rows(before.entries, _ => false)
    and after.files.all_old_rows(before.files, _ => false)
    and after.packets.all_changes(before.packets, (_, _, now) => now is not none)
}

inline fn endings_are_final(before: State, after: State) -> Bool {
  after.packets.all_old_rows(before.packets, packet => packet.stage is :draft | :open)
}

inline fn terms_are_fixed(before: State, after: State) -> Bool {
  after.packets.all_changes(before.packets, (_, was, now) => {
    if was is some(earlier) and now is some(packet) {
      changes.keeps_terms(earlier, packet)
    } else {
      true
    }
  })
}

// ## The trail

inline fn changes_have_entries(before: State, after: State) -> Bool {
  after.packets.all_changes(before.packets, (id, _, _) => {
    next = (id, before.trail_size(id))
    after.entries.has(next) and not before.entries.has(next)
  })
}

inline fn changes_match_entries(before: State, after: State) -> Bool {
  after.packets.all_changes(before.packets, (id, was, now) => {
    now is some(packet)
      and after.entries.get((id, before.trail_size(id))) is some(entry)
      and changes.is_described_by(entry, was, packet)
  })
}

inline fn entries_have_happened(before: State, after: State, time: Moment) -> Bool {
  after.entries.all_changes(before.entries, ((id, number), _, now) => {
    now is some(entry) and entry.at == time and match entry.action {
      :undelivered(_) => true
      :asked(signer) | :resent(signer) => after.packets.get(id) is some(packet)
        and signer < packet.signers.size
        and packet.is_turn_of(signer)
      :completed => after.packets.get(id) is some(packet) and packet.stage is :complete
      else => number == before.trail_size(id)
        and after.packets.get(id) is some(packet)
        and changes.is_described_by(entry, before.packets.get(id), packet)
    }
  })
}

// Only a mail that fails can be about someone who has since been changed.
inline fn entries_name_current_signers(before: State, after: State) -> Bool {
  after.entries.all_changes(before.entries, ((id, _), _, now) => {
    if now is some(entry)
        and entry.action is :asked(signer)
          | :resent(signer)
          | :signed(signer, _)
          | :declined(Decline { signer, .. })
          | :signer_changed(signer) {
      after.packets.get(id) is some(packet)
        and signer < packet.signers.size
        and entry.generation == packet.signers[signer].generation()
    } else {
      true
    }
  })
}

inline fn documents_have_files(before: State, after: State) -> Bool {
  after.packets.all_changes(before.packets, (id, was, now) => {
    now is some(packet) and packet.documents.all(document => {
      after.files.has((id, document.digest))
        or (was is some(earlier) and earlier.documents.has(document))
    })
  })
}

inline fn files_match_digests(before: State, after: State) -> Bool {
  after.files.all_changes(before.files, ((_, digest), _, now) => now?.sha256 == some(digest))
}

// ## Who may act

inline fn only_sender_drafts_or_sends(before: State, after: State, user_id: Str) -> Bool {
  after.packets.all_changes(before.packets, (_, was, now) => {
    (was?.documents == now?.documents
        and was?.sender == now?.sender
        and is_draft(was) == is_draft(now))
      or ((was else now)?.sender.id == user_id and now?.sender.id == user_id)
  })
}

inline fn only_sender_resends(before: State, after: State, user_id: Str) -> Bool {
  after.entries.all_changes(before.entries, ((id, _), _, now) => {
    now?.action is not some(:resent(_))
      or (after.packets.get(id)?.sender.id == some(user_id)
        and after.packets.get(id) == before.packets.get(id))
  })
}

inline fn only_sender_changes_signer_or_withdraws(
  before: State,
  after: State,
  user_id: Str,
) -> Bool {
  after.entries.all_changes(before.entries, ((id, _), _, now) => {
    now?.action is not some(:signer_changed(_) | :withdrawn(_))
      or after.packets.get(id)?.sender.id == some(user_id)
  })
}

// Every change to a packet has its entry, so this covers all that a sender can do.
inline fn only_listed_senders_act(before: State, after: State) -> Bool {
  after.entries.all_changes(before.entries, ((id, _), _, now) => {
    now is some(entry) and match entry.action {
      :created
        | :added(_)
        | :replaced(_, _)
        | :removed(_)
        | :sent
        | :resent(_)
        | :signer_changed(_)
        | :withdrawn(_) =>
          after.packets.get(id) is some(packet) and senders.is_listed(packet.sender.email)
      :asked(_) | :undelivered(_) | :signed(_, _) | :declined(_) | :completed => true
    }
  })
}

inline fn links_are_made_in_turn(before: State, after: State) -> Bool {
  after.links.all_changes(before.links, (_, was, now) => {
    was is none
      and now is some(link)
      and after.packets.get(link.packet_id) is some(packet)
      and (packet.is_turn_of(link.signer) or packet.stage is :complete)
      and link.generation == packet.signers[link.signer].generation()
  })
}

fn is_draft(packet: Packet?) -> Bool { packet?.stage is some(:draft) }

// ## Quotas

// A route can break these, and its caller then gets 409 with the message.
fn limit_each_sender(after: State, edit tx: Tx) {
  tx.guard_rule(
    "a sender's packets are within the quota",
    after.packets.count_by(it => it.sender, tx.user_id) <= max_packets_per_sender,
    message: "You have too many packets.",
  )

  tx.guard_rule(
    "a sender's rows are within the quota",
    (after.usage.get(tx.user_id) else 0) <= max_usage_per_sender,
    message: "Your packets and their audit trails have used up your room.",
  )
}
