// What a caller is told when a packet refuses a step.
import error
import ./packet { Refusal, max_documents, max_signers }

// Runs a packet's step, and turns its refusal into an HTTP error.
pub fn as_http<T: Owned>(step: fn() -> T fails Refusal) -> T {
  step() catch refusal { fail to_error(refusal) }
}

// The same for a step that a sender takes about a signer, who then isn't "you".
pub fn about_signer(refusal: Refusal) -> error.Error {
  match refusal {
    :not_your_turn => error.conflict("Others have to sign before them.", code: "not_your_turn")
    :already_signed => error.conflict("They have already signed.", code: "already_signed")
    else => to_error(refusal)
  }
}

pub fn to_error(refusal: Refusal) -> error.Error {
  match refusal {
    :empty_group =>
      error.bad_request("A packet needs a group, and each group a signer.", code: "empty_group")
    :too_many_signers =>
      error.bad_request("A packet can have {max_signers} signers.", code: "too_many_signers")
    :no_documents => error.conflict("Upload a document first.", code: "no_documents")
    :too_many_documents =>
      error.conflict("A packet can have {max_documents} documents.", code: "too_many_documents")
    :no_such_document => error.not_found()
    :last_document =>
      error.conflict("A packet that has been sent needs a document.", code: "last_document")
    :already_sent => error.conflict("The packet has already been sent.", code: "already_sent")
    :not_sent => error.conflict("The packet hasn't been sent yet.", code: "not_sent")
    :finished => error.conflict("Everyone has signed, so the packet is final.", code: "complete")
    :voided => error.conflict("A signer declined, so the packet is void.", code: "voided")
    :withdrawn => error.conflict("The sender has withdrawn the packet.", code: "withdrawn")
    :not_your_turn => error.conflict("Others have to sign before you.", code: "not_your_turn")
    :already_signed => error.conflict("You have already signed.", code: "already_signed")
    :documents_changed => error.conflict(
      "A document was replaced after you opened this page, or one was taken out. Please read the documents before you answer.",
      code: "documents_changed",
    )
  }
}
