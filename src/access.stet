// Who may reach what. Handlers find packets only through these functions.
import error
import ./packet { Packet }
import ./state { State }

// Someone else's packet gets 404, as if it didn't exist.
pub fn own_packet(state: State, member_id: Str, packet_id: Str) -> Packet {
  claim succeeds == (state.packets.row(packet_id) is some(stored) and stored.sender.id == member_id)
  claim if succeeds { state.packets.row(packet_id) == some(result) }

  packet = error.found(state.packets.get(packet_id))
  if packet.sender.id != member_id { fail error.not_found() }
  packet
}
