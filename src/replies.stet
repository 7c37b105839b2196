// What each of a sender's GET routes finds. privacy.stet proves that these give away nothing of
// other people's packets, so put any new logic here and not in a handler.
import error
import server/http
import ./access
import ./certificate
import ./packet { Document }
import ./state { State }
import ./views { PacketList, PacketView, TrailView }

pub fn list(state: State, member_id: Str, cursor: Str, limit: Size) -> PacketList {
  claim if succeeds {
    every item in result.packets {
      state.packets.row(item.id) is some(packet)
        and packet.sender.id == member_id
        and item.title == packet.title
    }
  }

  newest_first = state.packets.all_with_key(it => it.sender, member_id).reversed()
  page = newest_first.page(cursor, limit, (id, packet) => views.summary(id, packet))
  PacketList { packets: page.items, next: page.next }
}

pub fn whole(state: State, member_id: Str, id: Str) -> PacketView {
  views.whole(id, access.own_packet(state, member_id, id), state.trail(id))
}

pub fn audit_trail(state: State, member_id: Str, id: Str) -> TrailView {
  views.audit_trail(access.own_packet(state, member_id, id), state.trail(id))
}

pub fn certificate_file(state: State, member_id: Str, id: Str) -> http.Response {
  certificate.download(id, access.own_packet(state, member_id, id), state.trail(id))
}

pub fn current_document(state: State, member_id: Str, id: Str, name: Str) -> Document {
  packet = access.own_packet(state, member_id, id)
  error.found(packet.documents.first_where(it => it.name == name))
}

// Finds any version that the audit trail cites.
pub fn version(state: State, member_id: Str, id: Str, digest: Str) -> Document {
  _ = access.own_packet(state, member_id, id)
  uploads = state.trail(id).filter_map(entry => entry.uploaded())
  error.found(uploads.first_where(it => it.digest == digest))
}
