// Sends one email through the operator's relay.
import error
import settings
import smtp
import server/mail

pub type Mailer { relay: mail.Relay, from: smtp.Address }

pub fn from_settings() -> Mailer {
  from = settings.parsed("MAIL_FROM", smtp.Address.parse, "an email address")
    else fail settings.invalid("MAIL_FROM", "it isn't set")
  relay = mail.relay("SMTP")
  if not settings.has("SMTP_LOGIN") { return Mailer { relay, from } }
  Mailer { relay: relay.with_login_from_env("SMTP_LOGIN"), from }
}

pub data Letter { to: smtp.Address, subject: Text, text: Text }

// Makes one attempt. There's no idempotency key, since each attempt has a new code.
pub fn Mailer.send(self, letter: Letter) -> error.Verdict<Text> {
  message = smtp.Mail {
    sender: smtp.Mailbox { name: "", address: @from },
    to: [smtp.Mailbox { name: "", address: letter.to }],
    subject: letter.subject,
    text: letter.text,
  }

  mail.try_send_smtp(@relay, "", message)
}
