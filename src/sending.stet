// The sender's JSON routes.
import error
import json { Json }
import server/http { Created, Reply, Request, Response, SignedIn }
import server/verbs { Verbs }
import ./access
import ./fields { Reason, Title }
import ./packet { Packet, Person, Sender }
import ./refusals
import ./replies
import ./room
import ./senders
import ./state { database }
import ./views { PacketList, PacketView, TrailView }

pub fn add_routes(edit router: http.Router<Text>) {
  router.write("POST /packets", create)
  router.write("POST /packets/:id/send", send)
  router.write("POST /packets/:id/signers/:number/resend", resend)
  router.write("PUT /packets/:id/signers/:number", put_signer)
  router.write("POST /packets/:id/withdraw", withdraw)
  router.read("GET /packets", list)
  router.read("GET /packets/:id", show)
  router.read("GET /packets/:id/trail", show_trail)
  router.read("GET /packets/:id/certificate", download_certificate)
}

data NewPacket is Json { title: Title, groups: List<List<Person>> }

fn create(caller: SignedIn<Text>, request: Request, new: NewPacket) -> Response {
  database.write(request, caller, (state, tx) => {
    member = tx.members.get(tx.user_id) else panic("the caller is a member")
    senders.check(member.name)
    sender = Sender { id: tx.user_id, email: member.name }
    packet = refusals.as_http(() => Packet(sender, new.title, new.groups))
    id = tx.new_id()
    state.add_packet(tx, id, packet)
    Created(views.whole(id, packet, state.trail(id))).respond()
  })
}

fn send(caller: SignedIn<Text>, request: Request, id: Str) -> Response {
  database.write(request, caller, (state, tx) => {
    var packet = access.packet_to_change(state, tx.user_id, id)
    refusals.as_http(() => packet.send())
    state.save(edit tx, id, packet, :sent)
    http.json_of(200, views.whole(id, packet, state.trail(id)))
  })
}

// `number` counts the packet's signers from 1.
fn position_of(packet: Packet, number: Int) -> Size {
  claim if succeeds { result == number - 1 and result < packet.signers.size }

  if number < 1 or number > packet.signers.size { fail error.not_found() }
  number - 1
}

fn resend(caller: SignedIn<Text>, request: Request, id: Str, number: Int) -> Response {
  database.write(request, caller, (state, tx) => {
    packet = access.packet_to_change(state, tx.user_id, id)
    signer = position_of(packet, number)
    packet.check_may_resend(signer) catch refusal { fail refusals.about_signer(refusal) }
    room.check_trail(state.trail_size(id))
    state.resend(edit tx, id, signer)

    // As with an upload, the reply is too large to keep for a repeat of its idempotency key.
    tx.mark_response_secret()
    http.json_of(200, views.whole(id, packet, state.trail(id)))
  })
}

fn put_signer(
  caller: SignedIn<Text>,
  request: Request,
  id: Str,
  number: Int,
  person: Person,
) -> Response {
  database.write(request, caller, (state, tx) => {
    var packet = access.packet_to_change(state, tx.user_id, id)
    signer = position_of(packet, number)
    is_new = refusals.as_http(() => packet.change_signer(signer, person))
    room.check_trail(state.trail_size(id))
    if is_new { state.save(edit tx, id, packet, :signer_changed(signer)) }

    tx.mark_response_secret()  // as for a resend
    http.json_of(200, views.whole(id, packet, state.trail(id)))
  })
}

data Withdrawal is Json { reason: Reason? = none }

fn withdraw(
  caller: SignedIn<Text>,
  request: Request,
  id: Str,
  body: http.Body,
  given: http.Later<Withdrawal>,
) -> Response {
  reason = if body.bytes.is_empty() { "" } else { fields.on_one_line(given.read().reason else "") }
  database.write(request, caller, (state, tx) => {
    var packet = access.packet_to_change(state, tx.user_id, id)
    refusals.as_http(() => packet.withdraw(reason))
    state.save(edit tx, id, packet, :withdrawn(reason))
    http.json_of(200, views.whole(id, packet, state.trail(id)))
  })
}

type PageSize = Int where 1 <= it <= 200
data Wanted is http.Query { from: Text = "", limit: PageSize = 50 }

fn list(caller: SignedIn<Text>, request: Request, wanted: Wanted) -> PacketList {
  database.read(request, state => replies.list(state, caller.id, wanted.from, wanted.limit))
}

fn show(caller: SignedIn<Text>, request: Request, id: Str) -> PacketView {
  database.read(request, state => replies.whole(state, caller.id, id))
}

fn show_trail(caller: SignedIn<Text>, request: Request, id: Str) -> TrailView {
  database.read(request, state => replies.audit_trail(state, caller.id, id))
}

fn download_certificate(caller: SignedIn<Text>, request: Request, id: Str) -> Response {
  database.read(request, state => replies.certificate_file(state, caller.id, id))
}
