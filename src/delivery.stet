// Mails the notices that have been queued, and makes the links in them.
import codec
import error
import sha256
import server/http
import server/jobs { Queue }
import server/rules
import server/saved_state { Tx }
import ./letters
import ./mailer { Letter, Mailer, answer_in }
import ./notices { Notice, Outbox, Queued }
import ./state as stored { database, Link, State }
import ./trail { Revisions }

// A signer can do nothing without their mail, so this outlasts a long outage of the relay.
const options: jobs.Options = jobs.Options { give_up: :after(720h) }

pub fn add_worker(edit router: http.Router<Text>, mailer: Mailer) {
  from mailer

  router.background(() => {
    secret = Random.bytes(32)
    Outbox {}.run(database, :one_peer, job => deliver(mailer, secret, job), save_outcome, options)
  })
}

// An Error shows the relay's code but not its words, which might quote the link.
type Outcome = sent | outdated | undelivered(reason: error.Error)

fn deliver(mailer: Mailer, secret: [u8], job: jobs.Job<Queued>) -> Outcome {
  // A link is made only for the signer whom the letter is written to.
  claim before State.add_link(_, _, link) {
    link.packet_id == job.value.packet_id
      and job.value.notice.to == :signer(link.signer)
      and link.generation == job.value.notice.generation
  }

  claim before letters.write(packet, id, notice, _, _) {
    id == job.value.packet_id
      and notice == job.value.notice
      and last State.packet(_, wanted) returned found
      and wanted == job.value.packet_id
      and identical(found, packet)
  }

  claim before Mailer.send_if(_, letter, _) {
    last letters.write returned written and identical(written, letter)
  }

  // A mail that fails can't pass for one that was sent or dropped. The queue tells nobody when it
  // gives up, so a last try always has an outcome to save.
  claim if succeeds and result is :sent { last Mailer.send_if returned :done(_) }
  claim if succeeds and result is :outdated { Mailer.send_if never called }
  claim if job.is_last_try { succeeds }

  queued = job.value
  packet = database.state().packet(queued.packet_id)
  if not queued.notice.is_current(packet) { return :outdated }

  (token, revisions) = (token_for(secret, job), revisions_to_tell(database.state(), queued))
  link = "{mailer.site}/sign/{token}"
  letter = letters.write(packet, queued.packet_id, queued.notice, revisions, link)
  verdict = mailer.send_if(letter, () => confirm(queued, revisions, token))
  jobs.require_sent(verdict) catch failure {
    reason = reason_to_give_up(mailer, job, letter, verdict, failure) else fail failure
    return :undelivered(reason)
  }

  :sent
}

// A first request has nothing to tell, unless it was held up until after they had signed with
// another mail's link.
fn revisions_to_tell(state: State, queued: Queued) -> Revisions {
  notice = queued.notice
  if notice.news.is_request() and notice.to is :signer(index) {
    revisions = trail.revisions_for(state.trail(queued.packet_id), index, notice.generation)
    if notice.news is not :ask or revisions.has_signed { return revisions }
  }

  Revisions {}
}

// Each try at a mail has the same token, since a link is kept for good and there can be thousands
// of tries. Neither the secret nor the token is saved, so that the store's files can't sign.
fn token_for(secret: [u8], job: jobs.Job<Queued>) -> Text {
  mail = "{job.value.packet_id} {job.value.notice.to} {job.idempotency_key}"
  codec.hex(sha256.hmac(secret, mail).to_send())
}

// This runs just before the relay takes the mail, so a link works by the time that it's read, and
// an attempt that ends earlier saves nothing. If it returns false, the relay discards the mail, and
// the next try drops it or writes it again.
fn confirm(queued: Queued, told: Revisions, token: Str) -> Bool {
  signer = queued.notice.link_holder() else return true
  link = Link { packet_id: queued.packet_id, signer, generation: queued.notice.generation }
  database.change(rules.no_caller(), (state, _) => {
    if not is_up_to_date(state, queued, told) { return false }
    if state.link(token) is none { state.add_link(token, link) }
    true
  })
}

// Returns true if a letter is still wanted, and there's no more to tell than it has `told`.
fn is_up_to_date(state: State, queued: Queued, told: Revisions) -> Bool {
  queued.notice.is_current(state.packet(queued.packet_id))
    and revisions_to_tell(state, queued) == told
}

// ## Giving up

// Returns the reason to log if a mail whose try has failed isn't to be tried again.
fn reason_to_give_up(
  mailer: Mailer,
  job: jobs.Job<Queued>,
  letter: Letter,
  verdict: error.Verdict<Text>,
  failure: error.Error,
) -> error.Error? {
  // The relay's codes say that the address or the message is bad.
  if verdict is :give_up(reason, _) { return reason }

  // The library retries a refusal that may only be a sending limit. That suits mail that can't be
  // resent, but a packet would stall meanwhile, and its sender can resend a request.
  if job.value.notice.news.is_request() and find_refusal(mailer, letter, failure) is some(reason) {
    return reason
  }

  // The time that `options` allows has run out.
  if job.is_last_try { failure } else { none }
}

// Returns the reason to log if the relay refused the recipient or the mail itself. If its answer
// was lost, this connects to it again.
fn find_refusal(mailer: Mailer, letter: Letter, failure: error.Error) -> error.Error? {
  match try answer_in(failure) {
    :code(code) => if is_refusal(code) { failure } else { none }
    :lost => {
      code = try mailer.probe_recipient(letter)
      if is_refusal(code) {
        error.other("the mail was refused ({code} at recipients)")
      } else {
        none
      }
    }
  }
}

// A 530 asks for a login.
fn is_refusal(code: Int) -> Bool { 500 <= code <= 599 and code != 530 }

fn save_outcome(edit state: State, edit tx: Tx, queued: Queued, outcome: Outcome) {
  // The sender is mailed, once, about each request to sign that's given up on, and about no other.
  claim if outcome is :undelivered(_)
      and queued.notice.to is :signer(index)
      and queued.notice.news is not :voided
        | :completed
        | :undelivered(_)
        | :withdrawn
        | :dismissed {
    stored.queue_mail.calls.size == 1 and any stored.queue_mail(_, _, mail) returned _ {
      mail == Queued {
        packet_id: queued.packet_id,
        notice: Notice {
          to: :sender,
          news: :undelivered(index),
          generation: queued.notice.generation,
        },
      }
    }
  } else {
    stored.queue_mail never called
  }

  if outcome is :undelivered(reason) {
    state.give_up(edit tx, queued)
    tx.log_after_commit("gave up on a mail for packet {queued.packet_id}: {reason}")
  }
}
