// The audit trail's entries. A signer is named by their position in the packet.
import ./notices { Recipient }
import ./packet { Decline, Document }

pub type Action =
  | created
  | added(Document)
  | replaced(document: Document, old_digest: Text)
  | sent
  | asked(signer: Size)
  | undelivered(Recipient)
  | signed(signer: Size, digests: List<Text>)
  | declined(Decline)
  | completed
  | resent(signer: Size)
  | withdrawn(reason: Text)

pub data Entry { at: Moment, action: Action }

// Returns the signer whom the entry is about, if it's about one.
pub fn Entry.signer(self) -> Size? {
  match @action {
    :asked(signer) | :resent(signer) | :undelivered(:signer(signer)) | :signed(signer, _) => signer
    :declined(decline) => decline.signer
    :created | :added(_) | :replaced(_, _) | :sent | :undelivered(:sender) | :completed => none
    :withdrawn(_) => none
  }
}

pub fn Entry.uploaded(self) -> Document? {
  if @action is :added(document) | :replaced(document, _) { document } else { none }
}
