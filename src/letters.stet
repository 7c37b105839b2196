// The words of each email about a packet.
import json { quote }
import smtp
import ./causes { Cause }
import ./mailer { Letter }
import ./notices { Notice }
import ./packet { Decline, Packet }
import ./trail { Revisions }

pub fn write(packet: Packet, id: Str, notice: Notice, revisions: Revisions, link: Str) -> Letter {
  claim smtp.Address.parse_international(match notice.to {
    :sender => packet.sender.email
    :signer(index) => packet.signers[index].person_of(notice.generation).email
  }) == some(result.to)

  (title, sender) = (packet.title, packet.sender.email)
  revised = what_was_revised(packet, revisions)
  (subject, news) = match notice.news {
    :ask => (
      "Please sign: {title}",
      "{revised}{sender} asks you to read \"{title}\", and to sign or decline.",
    )
    :ask_again => {
      cause = if notice.to is :signer(index) {
        causes.cause_for(packet.signers[index], revisions)
      } else {
        none
      }

      ("Updated, please sign: {title}", "{revised}{request_again(packet, cause)}")
    }
    :remind => (
      "Reminder, please sign: {title}",
      "{revised}{sender} reminds you to read \"{title}\", and to sign or decline.",
    )
    :voided => {
      :voided(decline) = packet.stage else panic("a void packet stays void")
      ("Voided: {title}", why_void(packet, decline))
    }
    :withdrawn => {
      :withdrawn(reason) = packet.stage else panic("a withdrawn packet stays withdrawn")
      ("Withdrawn: {title}", why_withdrawn(packet, reason))
    }
    :dismissed => (
      "No longer needed: {title}",
      "{sender} has changed who signs \"{title}\". The request that you were sent has ended, and its "
        + "link no longer works. If you had signed, that signature no longer counts.",
    )
    :completed => (
      "Signed by everyone: {title}",
      "Everyone has signed \"{title}\". You can now download it with its audit trail.",
    )
    :undelivered(signer) => {
      person = packet.signers[signer].person_of(notice.generation)
      verb = if notice.generation == packet.signers[signer].generation() { "is" } else { "was" }
      (
        "Couldn't deliver: {title}",
        "The request to sign \"{title}\" couldn't be delivered to {quote(person.name)} <{person.email}>, "
          + "who {verb} signer {signer + 1} of packet {id}.",
      )
    }
  }

  (greeting, to) = match notice.to {
    :sender => ("Hello,", copy sender)
    :signer(index) => {
      person = packet.signers[index].person_of(notice.generation)
      ("Hello {person.name},", copy person.email)
    }
  }

  var text = "{greeting}\n\n{news}\n"
  if notice.link_holder() is not none {
    text.add("\nThis link is yours alone, so don't pass it on:\n\n{link}\n")
  }

  Letter { to: address(to), reply_to: address(sender), subject, text }
}

// Returns a sentence to go before another, or nothing. It names no document, since one may have
// been meant for someone else.
fn what_was_revised(packet: Packet, revisions: Revisions) -> Text {
  title = packet.title
  missed = causes.missed_in(revisions) else return ""
  step = match missed {
    :replacement_and_removal =>
      "replaced a document in \"{title}\", and has taken a document out of it"
    :replacement => "replaced a document in \"{title}\""
    :removal => "taken a document out of \"{title}\""
  }

  "{packet.sender.email} has {step}, so no earlier signature counts. "
}

fn request_again(packet: Packet, cause: Cause?) -> Text {
  match cause {
    some(:change_of_signer) => "{packet.sender.email} has changed a signer who comes before you in \"{packet.title}\", so your turn has come again. "
      + "If you had signed, that signature no longer counts. Please read it, and then sign or decline."
    some(:documents(:removal)) => "Please read what's left, and then sign or decline."
    // There's no cause only if they signed as this was being written, which puts it out of date.
    some(:documents(:replacement | :replacement_and_removal)) | none =>
      "Please read it again, and then sign or decline."
  }
}

pub fn why_void(packet: Packet, decline: Decline) -> Text {
  name = packet.signers[decline.signer].person.name
  news = "{name} declined to sign \"{packet.title}\", so it's void and nobody can sign it."
  with_reason(news, decline.reason)
}

pub fn why_withdrawn(packet: Packet, reason: Str) -> Text {
  news = "The sender, {packet.sender.email}, withdrew \"{packet.title}\", so nobody can sign it."
  with_reason(news, reason)
}

fn with_reason(take news: Text, reason: Str) -> Text {
  if reason.is_empty() { news } else { "{news} Their reason: {reason}" }
}

fn address(email: Str) -> smtp.Address {
  smtp.Address.parse_international(email) else panic("an address is checked as it comes in")
}
