// A server that routes documents through groups of signers. NOTES.md lists what must always hold.
import cores
import error
import settings
import system
import server/attachments
import server/auth
import server/config
import server/http
import server/members
import server/saved_state
import ./access
import ./accounts
import ./delivery
import ./documents
import ./mailer { Mailer }
import ./packet { Decline, Packet }
import ./privacy
import ./senders
import ./sending
import ./signing
import ./state { database, State }

// Only a signer's link can sign or decline for them. `State.rules` lets neither happen without its
// audit entry, and that's never written until a link has led to the same packet and signer.
claim before State.record(_, _, id, action, generation) {
  if action is :signed(signer, _) | :declined(Decline { signer, .. }) {
    any access.visit returned visit {
      visit.packet_id == id and visit.signer == signer and visit.generation == generation
    }
  }
}

// Only these two steps can make a signature or a decline, so this also covers code in state.stet
// that writes an entry without `record`.
claim before Packet.sign(packet, signer, _, _) {
  any access.visit returned visit { visit.packet == packet and visit.signer == signer }
}

claim before Packet.decline(packet, signer, _, _) {
  any access.visit returned visit { visit.packet == packet and visit.signer == signer }
}

// No route can make itself a link.
claim never uses State.add_link except [delivery.deliver]

// Each of these says what mail it queues, so a reminder never comes without its `resent` entry.
claim never uses state.queue_mail except [State.save, State.resend, State.give_up]

const max_bytes_per_sender = 10 << 30

fn add_routes(edit router: http.Router<Text>, mailer: Mailer) {
  from mailer

  accounts.add_routes(edit router, mailer)
  sending.add_routes(edit router)
  documents.add_routes(edit router)
  signing.add_routes(edit router)
  delivery.add_worker(edit router, mailer)
  router.health("/healthz", () => true)
}

fn sign_in(request: http.SignInRequest) -> auth.SignIn<Text> {
  members.identify_caller(request, database.members())
}

// A signer is in a browser, so they always get a page. `with_errors` would miss a 5xx, a stream's
// failure and the library's own refusals.
fn errors(request: http.Request, failure: error.Error) -> http.Response {
  if request.path.starts_with("/sign/") { return signing.error_page(request, failure) }
  http.coded_errors(request, failure)
}

fn main() { serve(max_bytes_per_sender) }

// The quota is a parameter so that a test can reach it.
fn serve(max_bytes_per_owner: Size) {
  system.private_file_modes()  // so that this machine's other users can't read what it saves
  host = settings.host("HOST") else "127.0.0.1"
  port = settings.port("PORT") else 8080
  public_url = settings.url("PUBLIC_URL") else fail settings.invalid("PUBLIC_URL", "it isn't set")
  http_config = http.Config { public_url, max_body: 256 << 10, logged_params: ["id"] }
  store_options = saved_state.Options {
    members: members.Options { names: :confirmed_emails },
    files: attachments.Options { max_bytes_per_owner },
  }

  // Check the settings first, since opening the data may upgrade it, and that can't be undone.
  http_config.validate(host)
  _ = Mailer.from_settings(public_url)
  allowed = senders.from_settings()
  with settings.Given = settings.give(allowed), saved_state.Store = database.open(store_options) {
    cores.each(config.core_count(port), _ => {
      mailer = Mailer.from_settings(public_url)  // Each core needs its own.
      http.serve(
        host,
        port,
        http_config,
        sign_in,
        errors,
        router => add_routes(edit router, mailer),
        store: database.upkeep(),
      )
    })
  }
}
