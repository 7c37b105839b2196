// The words of each email about a packet.
import smtp
import ./mailer { Letter }
import ./notices { Notice }
import ./packet { Packet }

pub fn write(packet: Packet, notice: Notice, link: Str) -> Letter {
  (title, sender) = (packet.title, packet.sender.email)
  person = packet.signers[notice.signer()].person
  (subject, news) = match notice {
    :ask(_) => ("Please sign: {title}", "{sender} asks you to sign \"{title}\".")
    :ask_again(_) => (
      "Please sign again: {title}",
      "{sender} has replaced a document in \"{title}\", so no earlier signature counts.",
    )
  }

  text = """
    Hello {person.name},

    {news}

    Read the documents, and then sign or decline, at this link. It's yours alone, so don't pass it on.

    {link}

    """

  Letter { to: address(person.email), reply_to: address(sender), subject, text }
}

fn address(email: Str) -> smtp.Address {
  smtp.Address.parse_international(email) else panic("an address is checked as it comes in")
}
