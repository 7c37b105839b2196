// Who may reach what. Handlers find packets only through these functions.
import error
import ./packet { Document, Packet }
import ./senders
import ./state { State }
import ./trail { Entry }

// Someone else's packet gets 404, as if it didn't exist.
pub fn own_packet(state: State, member_id: Str, packet_id: Str) -> Packet {
  claim succeeds == (state.packets.row(packet_id) is some(stored) and stored.sender.id == member_id)
  claim if succeeds { state.packets.row(packet_id) == some(result) }

  packet = error.found(state.packets.get(packet_id))
  if packet.sender.id != member_id { fail error.not_found() }
  packet
}

// A sender who's no longer listed can still read their packets, but can't act on them.
pub fn packet_to_change(state: State, member_id: Str, packet_id: Str) -> Packet {
  packet = own_packet(state, member_id, packet_id)
  senders.check(packet.sender.email)
  packet
}

// What a link opens: one packet, as one of its signers.
pub type Visit {
  pub readonly packet_id: Text,
  pub readonly packet: Packet,
  pub readonly signer: Size,
  pub readonly generation: Size,
  pub readonly documents: List<Document>,  // the current ones that they may read
}

pub fn visit(state: State, token: Str) -> Visit {
  // A link works only while the signer whom it was made for has their position.
  claim succeeds
    == (state.link(token) is some(link)
      and state.packets.row(link.packet_id) is some(packet)
      and link.generation == packet.signers[link.signer].generation())
  claim if succeeds {
    state.link(token) is some(link)
      and result.packet_id == link.packet_id
      and result.signer == link.signer
      and result.generation == link.generation
      and state.packets.row(link.packet_id) == some(result.packet)
  }

  // However a packet ends short of completion, it may have had the wrong file or the wrong signer.
  claim if succeeds {
    if result.packet.stage is not :open | :complete {
      every document in result.documents { result.packet.documents.has(document) }
        and every document in result.packet.documents {
          result.documents.has(document) == has_signed(
            state.trail(result.packet_id),
            result.signer,
            result.generation,
            document.digest,
          )
        }
    } else {
      result.documents == result.packet.documents
    }
  }

  link = state.link(token)
    else fail error.not_found("This link isn't valid. Please use the whole link from your email.")
  packet = state.packet(link.packet_id)
  if is_stopped(state, token) { fail error.new(410, "This link no longer works.") }

  var documents = copy packet.documents
  if packet.stage is not :open | :complete {
    entries = state.trail(link.packet_id)
    documents = documents.filter(
      document => has_signed(entries, link.signer, link.generation, document.digest)
    )
  }

  Visit {
    packet_id: link.packet_id,
    packet,
    signer: link.signer,
    generation: link.generation,
    documents,
  }
}

// Returns true for a link whose signer has been changed.
pub fn is_stopped(state: State, token: Str) -> Bool {
  link = state.link(token) else return false
  packet = state.packet(link.packet_id)
  link.generation != packet.signers[link.signer].generation()
}

// The signature may have ended since.
fn has_signed(entries: [Entry], signer: Size, generation: Size, digest: Str) -> Bool {
  claim result == any entry in entries {
    entry.action is :signed(by, digests)
      and by == signer
      and entry.generation == generation
      and digests.has(digest)
  }

  entries.any(
    entry => entry.action is :signed(_, digests)
      and entry.is_about(signer, generation)
      and digests.has(digest)
  )
}

// A signer may read their visit's files, and any that they once signed. They can't read other old
// ones, since the sender may have replaced or removed a file that was meant for someone else.
// `name` only chooses among documents that have the same bytes.
pub fn readable_document(state: State, visit: Visit, digest: Str, name: Str) -> Document {
  claim succeeds
    == (any document in visit.documents { document.digest == digest }
      or any entry in state.trail(visit.packet_id) {
        entry.action is :signed(signer, digests)
          and signer == visit.signer
          and entry.generation == visit.generation
          and digests.has(digest)
      })

  claim if succeeds { result.digest == digest }
  claim every document in visit.documents {
    if document.digest == digest and document.name == name { succeeds and result == document }
  }

  // An old file has the name that it had when they signed it.
  claim if succeeds {
    entries = state.trail(visit.packet_id)
    visit.documents.has(result) or any number in 0..entries.size {
      entries[number].action is :signed(_, digests)
        and entries[number].is_about(visit.signer, visit.generation)
        and any position in 0..digests.size {
          digests[position] == digest
            and trail.document_names(entries[..number]).get(position) == some(result.name)
        }
    }
  }

  documents = visit.documents
  if documents.first_where(it => it.digest == digest and it.name == name) is some(named) {
    return named
  }

  if documents.first_where(it => it.digest == digest) is some(current) { return current }

  entries = state.trail(visit.packet_id)
  for number, entry in entries {
    :signed(_, digests) = entry.action else continue
    if entry.is_about(visit.signer, visit.generation) and digests.find(digest) is some(position) {
      return Document { name: trail.document_names(entries[..number])[position], digest }
    }
  }

  fail error.not_found(
    "That file isn't in the packet any more. Please go back and reload the page."
  )
}
