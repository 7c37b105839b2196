// Senders' accounts. Mail and audit trails name a sender by their address, so they have to show
// that it's theirs, with a mailed code. Signers have no accounts.
import error
import json { Json }
import smtp
import server/account
import server/email_codes
import server/http { Anyone, NoLimit, Request, Response, SignedIn }
import server/jobs
import server/members
import server/saved_state
import server/verbs { Verbs }
import ./fields { Email }
import ./mailer { Letter, Mailer }
import ./senders
import ./state { database }

pub fn add_routes(edit router: http.Router<Text>, mailer: Mailer) {
  from mailer

  router.write("POST /codes", request_code)
  router.write("POST /logout", log_out)

  // These hash a password, so they get a longer time limit.
  router.with(members.slow, group => {
    group.write("POST /join", join)
    group.write("POST /login", log_in)
  })

  router.background(() => {
    email_codes.send_codes(database, (address, code) => mail_code(mailer, address, code))
  })
}

data CodeRequest is Json { email: Email }

// The library limits the rate of these public routes itself.
fn request_code(_: Anyone<NoLimit>, request: Request, form: CodeRequest) -> Response {
  email_codes.request(request, form.email, database)
  http.empty(202)
}

// The list is tested here and not in the route, so that no reply shows who's on it, and so that it
// covers a request that was queued before it was set.
fn mail_code(mailer: Mailer, to: smtp.Address, code: Str) {
  if not senders.is_listed(to.as_str()) { return }

  text = "To make an account for sending documents, use this code within an hour:\n\n{code}\n"
  jobs.require_sent(mailer.send(Letter { to, subject: "Your sign-up code", text }))
}

data Join is Json { email: Email, code: Text, password: account.Password }

fn join(_: Anyone<NoLimit>, request: Request, form: Join) -> Response {
  claim before members.sign_up_and_log_in(_, _, _, _) { senders.check(form.email) returned _ }

  // This comes first, so that only an address's owner can learn whether it's listed or has an
  // account.
  if not email_codes.is_valid(form.email, form.code, database) {
    fail error.forbidden("That code is wrong or has expired.", code: "bad_code")
  }

  senders.check(form.email)
  login = members.Login(form.email, form.password)
  members.sign_up_and_log_in(request, login, database, (saved_state.Draft { tx, .. }, member) => {
    email_codes.confirm(edit tx, member.owner(), form.code, database)
    http.json(201, json.object().put("id", member.id).finish())
  })
}

fn log_in(_: Anyone<NoLimit>, request: Request) -> Response {
  login = members.login_in(request, "email")
  members.log_in(request, login, database, (_, member) => member.to_response())
}

fn log_out(caller: SignedIn<Text>, request: Request) -> Response {
  members.log_out(request, caller, database)
}
