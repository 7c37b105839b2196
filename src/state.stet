// The stored data, and the rules that every change to it follows.
import server/saved_state { Tx }
import server/store
import ./packet { Packet }

const max_packets_per_sender = 10_000

// The sender's member id, and the packet's id.
pub type PacketKey = (Text, Text)

pub type State { pub packets: store.Table<PacketKey, Packet> = store.Table() }
pub State is store.Tables

pub const database = saved_state.Database<State>.new()

pub State is saved_state.Stored {
  keeps_members = true
  keeps_jobs = true

  fn rules(before: State, after: State, edit tx: Tx) {
    // A new table won't compile until it's listed here.
    State { packets } = after

    by_sender = packets.all_changes(before.packets, ((sender, _), _, _) => sender == tx.user_id)
    tx.guard_rule("only its sender makes a packet", by_sender)

    tx.guard_rule(
      "a sender's packets are within the quota",
      packets.count_under(tx.user_id) <= max_packets_per_sender,
      message: "You have too many packets.",
    )
  }
}
