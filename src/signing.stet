// The routes behind a signer's link. The token in the path is their only credential.
import error
import markup
import server/http { Anyone, Request, Response }
import server/page
import server/rate
import server/rules
import server/verbs { Verbs }
import ./access { Visit }
import ./certificate
import ./documents
import ./fields { Reason }
import ./packet { Decline, Packet, Refusal }
import ./pages
import ./refusals
import ./state { database, State }

pub fn add_routes(edit router: http.Router<Text>) {
  router.with(http.Options { sensitive: true }, group => {
    group.read("GET /sign/:token", show)
    group.stream("GET /sign/:token/files/:digest", download)
    group.read("GET /sign/:token/certificate", download_certificate)
    group.write("POST /sign/:token/sign", sign)
    group.write("POST /sign/:token/decline", decline)
  })
}

// This is for each address, which a whole office may share.
type Answers {}
Answers is http.Limit { rate = rate.Rate { name: "answers", n: 2_000, per: 1h } }

fn show(_: Anyone, request: Request, token: Str) -> Response {
  database.read(request, state => {
    visit = access.visit(state, token)
    private_page(200, pages.signing(token, visit, state.trail(visit.packet_id)))
  })
}

data Wanted is http.Query { name: Text = "" }

fn download(
  _: Anyone,
  edit out: http.Stream,
  request: Request,
  token: Str,
  digest: Str,
  wanted: Wanted,
) {
  (id, document) = database.read(request, state => {
    visit = access.visit(state, token)
    (copy visit.packet_id, access.readable_document(state, visit, digest, wanted.name))
  })

  documents.send(request, id, document, edit out)
}

fn download_certificate(_: Anyone, request: Request, token: Str) -> Response {
  database.read(request, state => {
    visit = access.visit(state, token)
    certificate.download(visit.packet_id, visit.packet, state.trail(visit.packet_id))
      .header("cache-control", "no-store")
  })
}

data SignForm is http.Form { digests: Text }

fn sign(_: Anyone<Answers>, request: Request, token: Str, form: SignForm) -> Response {
  claim before access.visit(_, used) { used == token }

  // What's signed is what the page showed, and not whatever the packet has by now.
  claim before Packet.sign(_, _, digests, _) { digests == split_digests(form.digests) }

  shown = split_digests(form.digests)
  database.write(request, rules.no_caller(), (state, tx) => {
    visit = access.visit(state, token)
    var packet = copy visit.packet
    packet.sign(visit.signer, shown, tx.now) catch refusal {
      return refused(state, token, visit, refusal)
    }

    state.save(edit tx, visit.packet_id, packet, :signed(visit.signer, shown))
    http.redirect("/sign/{token}")
  })
}

data DeclineForm is http.Form { digests: Text, reason: Reason = "" }

fn decline(_: Anyone<Answers>, request: Request, token: Str, form: DeclineForm) -> Response {
  claim before access.visit(_, used) { used == token }
  claim before Packet.decline(_, _, digests, _) { digests == split_digests(form.digests) }

  (shown, reason) = (split_digests(form.digests), fields.on_one_line(form.reason))
  database.write(request, rules.no_caller(), (state, tx) => {
    visit = access.visit(state, token)
    var packet = copy visit.packet
    packet.decline(visit.signer, shown, reason) catch refusal {
      return refused(state, token, visit, refusal)
    }

    state.save(edit tx, visit.packet_id, packet, :declined(Decline {
      signer: visit.signer,
      reason,
    }))

    http.redirect("/sign/{token}")
  })
}

// Each form has the digests of the documents on its page, with commas between them.
fn split_digests(field: Str) -> List<Text> { field.split(',').map(digest => copy digest) }

// Shows the packet as it is now, under the reason.
fn refused(state: State, token: Str, visit: Visit, refusal: Refusal) -> Response {
  failure = refusals.to_error(refusal)
  entries = state.trail(visit.packet_id)
  private_page(failure.status, pages.signing(token, visit, entries, failure.public_message()))
}

pub fn error_page(request: Request, failure: error.Error) -> Response {
  // A request can fail before its link is looked at, as when its form is bad or the store is full.
  token = request.path.trim_prefix("/sign/").cut('/').0
  if access.is_stopped(database.state(), token) { return private_page(410, pages.link_stopped()) }

  is_put_off = request.method == "POST" and (failure.status == 429 or failure.status >= 500)
  html = if not is_put_off {
    pages.message("That didn't work", failure.public_message())
  } else if failure.had_no_effect() {
    pages.not_recorded()
  } else {
    pages.maybe_recorded()
  }

  private_page(failure.status, html)
}

// A page's address has the token in it, so no cache or other site may be given it.
fn private_page(status: u16, take html: Html) -> Response {
  page.html(status, html)
    .header("cache-control", "no-store")
    .header("referrer-policy", "same-origin")
}
