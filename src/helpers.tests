// Steps that the scenes share. A scene runs the real server on a simulated network, disk and clock.
import codec
import json
import sha256
import server/scenarios {
  Behavior, Checkpoint, OutgoingCall, PeerResponse, Reply, TestClient, anonymous, as_user,
  becomes_true, checkpoint, mail_relay_address, wait,
}
import ./main

pub fn with_server(scene: fn()) { with_main(main.main, scene) }

pub fn with_main(program: concurrent fn() -> u8, scene: fn()) {
  smtp = "SMTP={mail_relay_address("smtp")}"
  settings: List<Str> = [smtp, "MAIL_FROM=sign@example.com", "PUBLIC_URL=http://localhost:8090"]
  scenarios.run(program, settings: settings, scene)
}

pub fn mails_to(since: Checkpoint, name: Str) -> List<OutgoingCall> {
  since.outgoing_calls("MAIL {name}@example.com")
}

// From now on, this is how the relay answers mail for `name`. A 550 refuses it, and a 451 defers
// it.
pub fn answer_mail_to(name: Str, response: PeerResponse) {
  scenarios.set_peer_behavior("smtp", Behavior { path: "{name}@example.com", response })
}

pub fn mailed_code(name: Str) -> Text {
  since = checkpoint()
  _ = anonymous().post("/codes", json.object().put("email", "{name}@example.com").finish())
  expect becomes_true(20s, () => not mails_to(since, name).is_empty())
  mails_to(since, name)[0].body.words().last() else panic("the mail is empty")
}

pub fn join(name: Str, code: Str) -> Reply {
  login = json.object().put("email", "{name}@example.com").put("password", "{name} password")
  anonymous().post("/join", login.put("code", code).finish())
}

pub fn sign_up(name: Str) -> TestClient { as_user(name).with_login(join(name, mailed_code(name))) }

pub fn log_in(name: Str) -> TestClient {
  login = json.object().put("email", "{name}@example.com").put("password", "{name} password")
  as_user(name).with_login(anonymous().post("/login", login.finish()))
}

// `groups` is like "bo cy, di", in which Bo and Cy sign in either order, and then Di.
pub fn draft(sender: TestClient, groups: Str, title: Str = "Lease") -> Reply {
  lists = groups.split(',').map(group => {
    people = group.words().map(name => {
      json.object().put("name", name).put("email", "{name}@example.com").finish()
    })

    "[{people.join(",")}]"
  })

  sender.post("/packets", "\{\"title\":{json.quote(title)},\"groups\":[{lists.join(",")}]}")
}

pub fn upload(sender: TestClient, id: Str, contents: Str, name: Str = "lease.txt") -> Reply {
  sender.call_with_bytes("PUT", "/packets/{id}/documents/{name}", contents)
}

pub fn take_out(sender: TestClient, id: Str, name: Str) -> Reply {
  sender.delete("/packets/{id}/documents/{name}")
}

pub const lease_files = "lease.pdf schedule.pdf"
pub const three_files = "lease.pdf payroll.pdf rules.pdf"

// Drafts a packet with these documents, and returns its id. One that's written as "lease.txt=v1"
// says "v1", and any other says its own name.
pub fn draft_with(
  sender: TestClient,
  groups: Str = "al, bo",
  documents: Str = three_files,
) -> Text {
  id = draft(sender, groups).text_at("id")
  for word in documents.words() {
    expect upload(sender, id, contents_of(word), name: word.cut('=').0).status() == 201
  }

  id
}

fn contents_of(document: Str) -> Text { copy (document.cut('=').1 else document) }

pub fn send(sender: TestClient, id: Str) -> Reply { sender.post("/packets/{id}/send", "") }

// Drafts and sends a packet, and returns its id. The people in `signed_by` sign it first, and the
// mail that each signature causes is waited for.
pub fn send_packet(
  sender: TestClient,
  groups: Str,
  documents: Str = "lease.txt=v1",
  signed_by: Str = "",
) -> Text {
  since = checkpoint()
  id = draft_with(sender, groups, documents)
  expect send(sender, id).status() == 200
  contents = documents.words().map(word => contents_of(word)).join(" ")
  for name in signed_by.words() {
    expect sign(link(since, name), contents).status() == 303
    wait(2s)
  }

  id
}

// Returns the names of the documents in a reply that has a packet, as in "lease.pdf rules.pdf".
pub fn names_in(packet: Reply) -> Text {
  List<Text>
    .filled_by(packet.int_at("documents.size"), i => packet.text_at("documents.{i}.name"))
    .join(" ")
}

pub fn digest(contents: Str) -> Text { codec.hex(sha256.sha256(contents)) }

// Returns the audit trail in short, as in "created ann, added ann".
pub fn story(sender: TestClient, id: Str) -> Text {
  trail = sender.get("/packets/{id}/trail")
  steps = List<Text>.filled_by(trail.int_at("entries.size"), i => {
    action = trail.text_at("entries.{i}.action")
    if action == "completed" { return action }
    "{action} {trail.text_at("entries.{i}.who").cut('@').0}"
  })

  steps.join(", ")
}

pub fn resend(sender: TestClient, id: Str, number: Int) -> Reply {
  sender.post("/packets/{id}/signers/{number}/resend", "")
}

// The address is the name's at example.com, unless one is given.
pub fn change_signer(
  sender: TestClient,
  id: Str,
  number: Int,
  name: Str,
  email: Str? = none,
) -> Reply {
  person = json.object().put("name", name).put("email", email else "{name}@example.com")
  sender.put("/packets/{id}/signers/{number}", person.finish())
}

pub fn withdraw(sender: TestClient, id: Str, reason: Str? = none) -> Reply {
  body = if reason is some(text) { json.object().put("reason", text).finish() } else { "" }
  sender.post("/packets/{id}/withdraw", body)
}

// Returns the status and the error of a request, which mustn't have stored or mailed anything.
pub fn refusal_of(request: fn() -> Reply) -> Text {
  wait(2s)
  tables = ["packets", "entries", "usage"]
  (since, rows) = (checkpoint(), tables.map(table => scenarios.stored_rows(table)))
  reply = request()
  wait(2s)
  expect since.outgoing_calls("MAIL").is_empty()
  expect tables.map(table => scenarios.stored_rows(table)) == rows
  "{reply.status()} {reply.text_at("error")}"
}

// Waits for the mail that's on its way, and returns the subjects of those that `name` has had.
pub fn subjects(since: Checkpoint, name: Str) -> List<Text> {
  wait(2s)
  mails_to(since, name).map(mail => mail.header("subject"))
}

// Returns the path of the link in each mail that `name` has had.
pub fn links(since: Checkpoint, name: Str) -> List<Text> {
  wait(2s)
  mails_to(since, name).map(mail => link_in(mail))
}

// Returns the path of the last link that `name` has been mailed.
pub fn link(since: Checkpoint, name: Str) -> Text {
  wait(2s)
  link_in(mails_to(since, name).last() else panic("{name} has no mail"))
}

pub fn link_in(mail: OutgoingCall) -> Text {
  url = mail.body.words().first_where(word => word.contains("/sign/")) else panic("it has no link")
  url.strip_prefix("http://localhost:8090") else panic("the link leads to another site")
}

// Posts the form that signs, as it is on a page whose documents each said one of these words.
pub fn sign(path: Str, contents: Str = "v1") -> Reply {
  anonymous().post("{path}/sign", "digests={digests(contents)}", :form)
}

// The same for the form that declines.
pub fn decline(path: Str, contents: Str = "v1", reason: Str = "") -> Reply {
  form = "digests={digests(contents)}&reason={reason.percent_encode()}"
  anonymous().post("{path}/decline", form, :form)
}

fn digests(contents: Str) -> Text { contents.words().map(word => digest(word)).join(",") }

pub fn status(sender: TestClient, id: Str) -> Text { sender.get("/packets/{id}").text_at("status") }

// Returns the status of each signer in a reply that has a packet, as in "signed asked".
pub fn standings(packet: Reply) -> Text {
  List<Text>
    .filled_by(packet.int_at("signers.size"), i => packet.text_at("signers.{i}.status"))
    .join(" ")
}

// Returns the value of each attribute in the page that follows `start`.
pub fn attributes(html: Str, start: Str) -> List<Text> {
  html.split_text(start).list()[1..].map(rest => copy rest.cut('"').0)
}
