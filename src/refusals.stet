// What a caller is told when a packet refuses a step.
import error
import ./packet { Refusal, max_signers }

pub fn to_error(refusal: Refusal) -> error.Error {
  match refusal {
    :empty_group =>
      error.bad_request("A packet needs a group, and each group a signer.", code: "empty_group")
    :too_many_signers =>
      error.bad_request("A packet can have {max_signers} signers.", code: "too_many_signers")
  }
}
