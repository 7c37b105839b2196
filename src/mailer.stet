// Sends one email through the operator's relay.
import error
import settings
import smtp
import server/mail

// `site` is where links lead. It's a setting, since a request's Host is up to its client.
pub type Mailer { relay: mail.Relay, from: smtp.Address, pub readonly site: Text }

pub fn Mailer.from_settings(public_url: Url) -> Mailer {
  from = settings.parsed("MAIL_FROM", smtp.Address.parse, "an email address")
    else fail settings.invalid("MAIL_FROM", "it isn't set")
  site = copy Str(public_url.origin())
  if Str(public_url).trim_suffix("/") != site {
    fail settings.invalid("PUBLIC_URL", "it can't have a path, since the pages link from the root")
  }

  var relay = mail.relay("SMTP")
  if settings.has("SMTP_LOGIN") { relay = relay.with_login_from_env("SMTP_LOGIN") }
  Mailer { relay, from, site }
}

pub data Letter { to: smtp.Address, reply_to: smtp.Address? = none, subject: Text, text: Text }

// The relay has a minute to be ready for a mail, and any one step may take most of that.
const options: mail.Options = mail.Options { connect_timeout: 1m, command_timeout: 1m }

// Makes one attempt. There's no idempotency key, since another attempt may have a new code or link.
pub fn Mailer.send(self, letter: Letter) -> error.Verdict<Text> {
  mail.try_send_smtp(@relay, "", @message(letter), options)
}

// The same, but the relay discards the mail unless `confirm` returns true at the last moment.
pub fn Mailer.send_if(
  self,
  letter: Letter,
  confirm: fn() -> Bool fails error.Error,
) -> error.Verdict<Text> {
  mail.try_send_smtp_if(@relay, "", @message(letter), options, confirm: confirm)
}

// What the relay said to a mail's recipient, or to the mail itself. DATA is sent along with the
// recipient, so the code is `lost` if the relay hangs up as it answers.
pub type Answer = code(Int) | lost

// Returns none if the try failed at another step, such as the greeting, or with no answer.
//
// `send_if` has the code and the step only in its failure's words, as in "… (550 5.4.1 at
// recipients)". None of those are the relay's. test/relay.py would notice if they changed.
pub fn answer_in(failure: error.Error) -> Answer? uses nothing {
  words = failure.operator_message()
  (codes, rest) = (try words.cut('(').1).cut_text("at ")
  step = try rest
  if codes.is_empty() and step.starts_with("data") { return :lost }

  is_about_mail = ["recipients", "data", "body", "end_of_data"].any(name => step.starts_with(name))
  if is_about_mail { Answer.code(try codes.cut(' ').0.to_int()) } else { none }
}

// Connects again and begins the mail, to hear the code for its recipient, but never completes it.
pub fn Mailer.probe_recipient(self, letter: Letter) -> Int? {
  sent = mail.send_with(
    @relay,
    @message(letter),
    options,
    _ => fail error.other("unsent"),
  ) catch _ {
    return none
  }

  :rejected(receipt) | :retry(receipt) = sent else return none
  if receipt.stage is :recipients | :data { receipt.recipients[0].code } else { none }
}

fn Mailer.message(self, letter: Letter) -> smtp.Mail {
  smtp.Mail {
    sender: smtp.Mailbox { name: "", address: @from },
    to: [smtp.Mailbox { name: "", address: letter.to }],
    reply_to: if letter.reply_to is some(address) {
      [smtp.Mailbox { name: "", address }]
    } else {
      []
    },
    subject: letter.subject,
    text: letter.text,
  }
}
