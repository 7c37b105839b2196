// Who may join and send packets, as the setting SENDERS says.
import error
import settings
import system
import unicode
import ./fields { Email, lower }

// Each item is in lower case, and is an address or "@" and a domain.
pub type Senders = anyone | only(items: Set<Text>)

pub fn from_settings() -> Senders {
  // `settings` takes an empty variable as unset, which here would let anyone in.
  text = Env.get("SENDERS") else return :anyone
  parse(text) else fail settings.invalid(
    "SENDERS",
    "it has to be addresses or @domains, with commas between them",
  )
}

pub fn parse(text: Str) -> Senders? {
  var items = Set<Text>()
  for part in text.split(',') {
    item = unicode.trim(part)
    _ = try Email.of(if item.starts_with("@") { "a{item}" } else { copy item })
    items.add(lower(item))
  }

  Senders.only(items)
}

pub fn Senders.has(self, email: Str) -> Bool {
  :only(items) = self else return true
  address = lower(email)
  items.has(address) or (address.cut_last('@').1 is some(domain) and items.has("@{domain}"))
}

pub fn is_listed(email: Str) -> Bool { settings.Given<Senders>.get().has(email) }

pub fn check(email: Str) {
  claim if succeeds { is_listed(email) returned true }

  if not is_listed(email) {
    fail error.forbidden("Your address isn't one that may send packets.", code: "not_a_sender")
  }
}
