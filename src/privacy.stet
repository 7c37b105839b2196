// Proofs that compare two runs, to show that what someone is sent doesn't depend on a secret.
// Nothing calls this code.
import error
import server/http
import ./letters
import ./notices { News, Notice }
import ./packet { Document, Packet }
import ./replies
import ./state { State }
import ./trail { Revisions }
import ./views { PacketView, TrailView }

// Each of a sender's GET routes that names a packet. Add a case for each new one.
pub type Get =
  | whole
  | audit_trail
  | certificate
  | current_document(name: Text)
  | version(digest: Text)

type Outcome =
  | packet(PacketView)
  | trail(TrailView)
  | download(http.Response)
  | document(Document)
  | refused(error.Error)

fn outcome_of(state: State, viewer: Str, id: Str, get: Get) -> Outcome {
  match get {
    :whole => Outcome.packet(replies.whole(state, viewer, id))
    :audit_trail => :trail(replies.audit_trail(state, viewer, id))
    :certificate => :download(replies.certificate_file(state, viewer, id))
    :current_document(name) => :document(replies.current_document(state, viewer, id, name))
    :version(digest) => :document(replies.version(state, viewer, id, digest))
  } catch refusal {
    :refused(refusal)
  }
}

// This doesn't call `access.own_packet`, or a mistake there would change the rule too.
fn is_sender(state: State, viewer: Str, id: Str) -> Bool {
  state.packets.get(id) is some(packet) and packet.sender.id == viewer
}

// Asking for someone else's packet gets the same refusal whatever is stored, even nothing. Asking
// for your own gets an answer that depends only on that packet and its trail.
pub fn other_packets_change_no_reply(
  one: State,
  other: State,
  viewer: Str,
  id: Str,
  get: Get,
) -> ProofOnly<Bool> fails nothing {
  claim result

  if is_sender(one, viewer, id) or is_sender(other, viewer, id) {
    if one.packets.get(id) != other.packets.get(id) or one.trail(id) != other.trail(id) {
      return proof_only(true)
    }
  }

  (first, second) = (outcome_of(one, viewer, id, get), outcome_of(other, viewer, id, get))
  proof_only(identical(first, second))
}

// A letter to the sender never has a signer's link in it.
pub fn link_changes_no_letter_to_sender(
  packet: Packet,
  id: Str,
  news: News,
  generation: Size,
  revisions: Revisions,
  link: Str,
  other_link: Str,
) -> Bool {
  claim result

  notice = Notice { to: :sender, news, generation }
  first = letters.write(packet, id, notice, revisions, link)
  second = letters.write(packet, id, notice, revisions, other_link)
  first.subject == second.subject and first.text == second.text
}
