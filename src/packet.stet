// A packet, and the rules of signing it. Nothing here uses a port.
import server/store
import ./fields { Email, Name, Title }

pub const max_signers = 100

pub data Person { name: Name, email: Email }

// Groups are numbered from 1, in the order that they sign.
pub data Signer { person: Person, group: Int }

pub type Packet { pub readonly title: Title, pub readonly signers: List<Signer> }
pub Packet is store.Row
pub Packet is Equal

// Why a step isn't allowed.
pub type Refusal = empty_group | too_many_signers

pub fn Packet.new(take title: Title, groups: [List<Person>]) -> Packet {
  if groups.any(group => group.is_empty()) { fail Refusal.empty_group }

  var signers = List<Signer>()
  for index, group in groups {
    for person in group { signers.push(Signer { person, group: index + 1 }) }
  }

  if signers.is_empty() { fail Refusal.empty_group }
  if signers.size > max_signers { fail Refusal.too_many_signers }
  Packet { title, signers }
}
