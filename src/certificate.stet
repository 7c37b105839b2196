// The record of a complete packet, as a text file to keep beside its documents. Whatever the
// sender typed is in quotes, so that it can't pass for a digest, an address or an entry.
import error
import json { quote }
import server/http
import ./packet { Packet }
import ./trail { Entry }

pub fn download(id: Str, packet: Packet, entries: [Entry]) -> http.Response {
  claim succeeds == (packet.stage is :complete)

  if packet.stage is not :complete {
    fail error.conflict("Not everyone has signed this packet.", code: "not_complete")
  }

  http.download("certificate-{id}.txt", write(id, packet, entries).into_bytes())
}

fn write(id: Str, packet: Packet, entries: [Entry]) -> Text {
  var text = "{quote(packet.title)}\n"
  text.add("Packet {id}, sent by {packet.sender.email}. Everyone has signed.\n")

  // These lines are in the format that sha256sum checks, which has no quotes.
  text.add("\nDOCUMENTS (SHA-256)\n")
  for document in packet.documents { text.add("{document.digest}  {document.name}\n") }

  text.add("\nSIGNATURES\n")
  for index, signer in packet.signers {
    signature = signer.signature else panic("everyone has signed a complete packet")
    name = signer_name(packet, index, signer.generation())
    text.add("Group {signer.group}: {name} at {signature.at}\n")
  }

  text.add("\nAUDIT TRAIL (UTC)\n")
  for entry in entries { text.add("{entry.at}  {describe(packet, entry)}\n") }
  text
}

fn describe(packet: Packet, entry: Entry) -> Text {
  (sender, generation) = (packet.sender.email, entry.generation)
  match entry.action {
    :created => "{sender} created the packet"
    :added(document) => "{sender} added {quote(document.name)} ({document.digest})"
    :replaced(document, old_digest) => "{sender} replaced {quote(document.name)} ({old_digest}) with {document.digest}, ending any signatures"
    :removed(document) =>
      "{sender} removed {quote(document.name)} ({document.digest}), ending any signatures"
    :sent => "{sender} sent the packet"
    :asked(signer) => "{signer_name(packet, signer, generation)} was asked to sign"
    :resent(signer) => "{sender} resent the request to {signer_name(packet, signer, generation)}"
    :undelivered(:sender) => "An email to {sender} couldn't be sent"
    :undelivered(:signer(signer)) =>
      "An email to {signer_name(packet, signer, generation)} couldn't be sent"
    :signed(signer, digests) =>
      "{signer_name(packet, signer, generation)} signed {digests.join(", ")}"
    :declined(decline) => "{signer_name(packet, decline.signer, generation)} declined"
    :signer_changed(signer) => {
      former = signer_name(packet, signer, generation - 1)
      "{sender} changed signer {signer + 1} from {former} to {signer_name(packet, signer, generation)}"
    }
    :withdrawn(_) => "{sender} withdrew the packet"
    :completed => "The packet was complete"
  }
}

fn signer_name(packet: Packet, index: Size, generation: Size) -> Text {
  person = packet.signers[index].person_of(generation)
  "{quote(person.name)} <{person.email}>"
}
