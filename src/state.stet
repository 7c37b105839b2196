// The stored data, and the rules that every change to it follows.
import server/saved_state { Tx }
import server/store
import ./packet { Packet }

const max_packets_per_sender = 10_000

pub data PacketIndexes { sender: store.Index<Text> }

pub PacketIndexes is store.Indexes<Text, Packet> {
  fn add_keys(edit self, _id: Text, packet: Packet) { @sender.add(packet.sender.id) }
}

pub type State {
  pub packets: store.Table<Text, Packet, store.InMemory, PacketIndexes> = store.Table(),
}

pub State is store.Tables

pub const database = saved_state.Database<State>.new()

pub State is saved_state.Stored {
  keeps_members = true
  keeps_jobs = true

  fn rules(before: State, after: State, edit tx: Tx) {
    // A new table won't compile until it's listed here.
    State { packets } = after

    by_sender = packets.all_new_values(before.packets, it => it.sender.id, id => id == tx.user_id)
    tx.guard_rule("only its sender makes a packet", by_sender)

    tx.guard_rule(
      "a sender's packets are within the quota",
      packets.count_by(it => it.sender, tx.user_id) <= max_packets_per_sender,
      message: "You have too many packets.",
    )
  }
}
