// The audit trail's entries. A signer is named by their position in the packet and their
// generation, which always lead to the same person.
import ./fields { FileName }
import ./notices { Recipient }
import ./packet { Decline, Document, Packet }

pub type Action =
  | created
  | added(Document)
  | replaced(document: Document, old_digest: Text)
  | sent
  | asked(signer: Size)
  | undelivered(Recipient)
  | signed(signer: Size, digests: List<Text>)
  | declined(Decline)
  | completed
  | resent(signer: Size)
  | withdrawn(reason: Text)
  | signer_changed(signer: Size)
  | removed(Document)

// `generation` is that of the signer whom it's about. For a change, that's the new one.
pub data Entry { at: Moment, action: Action, generation: Size = 0 }

// Returns the position of the signer whom the action is about, if it's about one.
pub fn Action.signer(self) -> Size? {
  match self {
    :asked(signer) | :resent(signer) | :undelivered(:signer(signer)) | :signed(signer, _) => signer
    :signer_changed(signer) => signer
    :declined(decline) => decline.signer
    :created | :added(_) | :replaced(_, _) | :sent | :undelivered(:sender) | :completed => none
    :withdrawn(_) | :removed(_) => none
  }
}

// Returns the generation for the entry of a step that has left the packet like this.
pub fn Action.generation_in(self, packet: Packet) -> Size {
  if @signer() is some(index) { packet.signers[index].generation() } else { 0 }
}

// This is false for an entry about anyone who had that position before or since.
pub fn Entry.is_about(self, signer: Size, generation: Size) -> Bool {
  @action.signer() == some(signer) and @generation == generation
}

pub fn Entry.uploaded(self) -> Document? {
  if @action is :added(document) | :replaced(document, _) { document } else { none }
}

// What has happened to the documents since a signer last signed, or if they never have, since they
// were first asked.
pub data Revisions { is_replaced: Bool = false, is_removed: Bool = false, has_signed: Bool = false }

pub fn revisions_for(entries: [Entry], signer: Size, generation: Size) -> Revisions {
  claim result.is_replaced == any at in 0..entries.size {
    entries[at].action is :replaced(_, _) and is_missed(entries, at, signer, generation)
  }

  claim result.is_removed == any at in 0..entries.size {
    entries[at].action is :removed(_) and is_missed(entries, at, signer, generation)
  }

  last_signed =
    entries.find_last_where(it => it.action is :signed(_, _) and it.is_about(signer, generation))
  start = last_signed
    else entries.find_where(it => it.action is :asked(_) and it.is_about(signer, generation))
    else return Revisions {}
  Revisions {
    is_replaced: entries[start..].any(it => it.action is :replaced(_, _)),
    is_removed: entries[start..].any(it => it.action is :removed(_)),
    has_signed: last_signed is not none,
  }
}

// They had been asked or had signed before the entry at `at`, and they haven't signed since.
spec fn is_missed(entries: [Entry], at: Int, signer: Size, generation: Size) -> Bool {
  any i in 0..entries.size {
    i < at
      and entries[i].action is :asked(who) | :signed(who, _)
      and who == signer
      and entries[i].generation == generation
  }
    and not any i in 0..entries.size {
      i > at
        and entries[i].action is :signed(who, _)
        and who == signer
        and entries[i].generation == generation
    }
}

// Returns the names of the documents that a packet had when this was its whole trail. A signature
// that comes next has its digests in the same order.
pub fn document_names(entries: [Entry]) -> List<FileName> {
  claim result == names_after(entries)

  var names = List<FileName>()
  for entry in entries {
    if entry.action is :added(document) { names.push(document.name) }
    if entry.action is :removed(document) and names.find(document.name) is some(at) {
      _ = names.remove(at)
    }
  }

  names
}

// `changes.trail_gives_the_names` shows that these are the packet's own.
pub spec fn names_after(entries: [Entry]) -> [FileName] {
  last = entries.last() else return []
  names = names_after(entries[..entries.size - 1])
  match last.action {
    :added(document) => names + [document.name]
    :removed(document) if names.find(document.name) is some(at) => names[..at] + names[at + 1..]
    else => names
  }
}
