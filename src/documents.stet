// A sender's uploads, removals and downloads.
import error
import server/attachments
import server/http { Request, Response, SignedIn }
import server/rules
import server/verbs { Verbs }
import ./access
import ./changes
import ./fields { FileName }
import ./packet { Document }
import ./refusals
import ./replies
import ./room
import ./state { database, State }
import ./trail { Entry }
import ./views

const max_file_bytes = 100 << 20

pub fn add_routes(edit router: http.Router<Text>) {
  router.with(http.Options { max_body: max_file_bytes, stream_body: true }, group => {
    group.write_stream("PUT /packets/:id/documents/:name", upload)
  })

  router.write("DELETE /packets/:id/documents/:name", remove)
  router.stream("GET /packets/:id/documents/:name", download_current)
  router.stream("GET /packets/:id/files/:digest", download_version)
}

fn upload(caller: SignedIn<Text>, edit out: http.Stream, request: Request, id: Str, name: Str) {
  file_name =
    error.check_field("name", FileName.of(name), "isn't a file name of 1 to 200 characters")
  attachments.receive(
    request,
    rules.caller(caller),
    database.upload_folder(),
    max_file_bytes,
    edit out,
    database,
    (state, tx) => {
      check_upload(state, tx.user_id, id, name)
      copy tx.user_id  // whose quota the file counts against
    },
    (state, tx, file) => {
      error.check(file.blob.size > 0, "The file is empty.", code: "empty_file")
      var packet = access.packet_to_change(state, tx.user_id, id)
      document = Document { name: file_name, digest: file.sha256 }
      outcome = refusals.as_http(() => packet.put_document(document))
      state.keep_file(id, file)
      match outcome {
        :added => state.save(edit tx, id, packet, :added(document))
        :replaced(old_digest) => state.save(edit tx, id, packet, :replaced(document, old_digest))
        :unchanged => {}
      }

      // The reply can be far larger than the room that an upload takes, so it isn't kept for a
      // repeat of its idempotency key.
      tx.mark_response_secret()
      http.json_of(
        if outcome is :added { 201 } else { 200 },
        views.whole(id, packet, state.trail(id)),
      )
    },
  )
}

// This runs before the body is read, and again in the change that saves it.
fn check_upload(state: State, member_id: Str, id: Str, name: Str) {
  packet = access.packet_to_change(state, member_id, id)
  refusals.as_http(() => packet.check_may_upload(name))
  room.check_trail(state.trail_size(id))
}

// The file is kept, since the audit trail cites it.
fn remove(caller: SignedIn<Text>, request: Request, id: Str, name: Str) -> Response {
  database.write(request, caller, (state, tx) => {
    var packet = access.packet_to_change(state, tx.user_id, id)
    spec was = packet
    document = refusals.as_http(() => packet.remove_document(name))

    // The proof of `State.rules` doesn't find this by itself.
    prove changes.is_described_by(Entry { at: tx.now, action: :removed(document) }, was, packet)

    room.check_trail(state.trail_size(id))
    state.save(edit tx, id, packet, :removed(document))

    tx.mark_response_secret()  // as for an upload
    http.json_of(200, views.whole(id, packet, state.trail(id)))
  })
}

fn download_current(
  caller: SignedIn<Text>,
  edit out: http.Stream,
  request: Request,
  id: Str,
  name: Str,
) {
  send(request, id, replies.current_document(database.state(), caller.id, id, name), edit out)
}

// Sends any version that the audit trail cites.
fn download_version(
  caller: SignedIn<Text>,
  edit out: http.Stream,
  request: Request,
  id: Str,
  digest: Str,
) {
  document = database.read(request, state => replies.version(state, caller.id, id, digest))
  send(request, id, document, edit out)
}

// It's sent as a download, whatever it is, so that it can't run as a page of this site.
pub fn send(request: Request, packet_id: Str, document: Document, edit out: http.Stream) {
  file = database.state().file(packet_id, document.digest) else panic("every version is kept")
  media_type = "application/octet-stream"
  attachments.send(request, database.upload_folder(), file, media_type, document.name, edit out)
}
