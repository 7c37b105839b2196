// Why someone has to sign again, or wait for their turn again. Their mail and their page both take
// it from here, and only choose the words.
import ./packet { Signer }
import ./trail { Revisions }

// What has happened to the documents since they last signed, or were first asked.
pub type Missed = replacement | removal | replacement_and_removal

pub type Cause = change_of_signer | documents(Missed)

pub fn missed_in(revisions: Revisions) -> Missed? {
  match (revisions.is_replaced, revisions.is_removed) {
    (true, true) => :replacement_and_removal
    (true, false) => :replacement
    (false, true) => :removal
    (false, false) => none
  }
}

// Returns none if nothing has sent them back. Where the cause is a change of signer, they may have
// missed something in the documents as well.
pub fn cause_for(signer: Signer, revisions: Revisions) -> Cause? {
  if signer.setback is some(:change_of_signer) { return :change_of_signer }
  Cause.documents(try missed_in(revisions))
}
