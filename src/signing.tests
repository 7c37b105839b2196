import tasks
import server/scenarios { Reply, anonymous, becomes_true, checkpoint, consistently, set_peer, wait }
import ./helpers {
  change_signer, digest, draft, lease_files, link, mails_to, send, send_packet, sign_up, status,
  story, subjects, three_files, upload, with_server,
}

with scenarios

// Returns the value of each attribute in the page that follows `start`.
fn attributes(html: Str, start: Str) -> List<Text> {
  html.split_text(start).list()[1..].map(rest => copy rest.cut('"').0)
}

test "a signer reads the documents on the page, and signs with its form" {
  with_server(() => {
    ann = sign_up("ann")
    since = checkpoint()
    id = draft(ann, "bo", title: "<b>Lease</b>").text_at("id")
    _ = upload(ann, id, "terms")
    _ = upload(ann, id, "<script>rules</script>", name: "house%20rules.html")
    _ = send(ann, id)

    var browser = anonymous().with_cookies()
    shown = browser.get(link(since, "bo"))
    expect shown.body.contains("&lt;b&gt;Lease") and not shown.body.contains("<b>")
    expect shown.header("cache-control").contains("no-store")
    files = attributes(shown.body, `href="`).map(path => anonymous().get(path))
    expect files.map(file => file.body) == ["terms", "<script>rules</script>"]
    expect files[1].header("content-disposition").starts_with("attachment")

    action = attributes(shown.body, `action="`)[0]
    form = "digests={attributes(shown.body, `value="`)[0].percent_encode()}"
    expect browser.post_cross_site(action, form).status() == 403
    expect browser.post(action, form).contains("Everyone has signed.")
    digests = "[\"{digest("terms")}\",\"{digest("<script>rules</script>")}\"]"
    expect ann.get("/packets/{id}").json_at("signers.0.signature.digests") == digests
    expect ann.get("/packets/{id}/trail").json_at("entries.5.digests") == digests
  })
}

test "two documents with the same bytes are each downloaded under their own name" {
  with_server(() => {
    ann = sign_up("ann")
    since = checkpoint()
    _ = send_packet(ann, "bo", "ours.txt=terms yours.txt=terms")

    paths = attributes(anonymous().get(link(since, "bo")).body, `href="`)
    expect anonymous().get(paths[0]).header("content-disposition").contains(`"ours.txt"`)
    expect anonymous().get(paths[1]).header("content-disposition").contains(`"yours.txt"`)
  })
}

// There are few of each, so that documents often share their bytes or swap them.
type Choice = Int where 0 <= it < 3
type Uploads = List<(Choice, Choice)> where 1 <= it.size <= 6

test "after any uploads, the page's links give each document's bytes under its name" (
  uploads: Uploads,
) {
  set_time_limit(120s)
  names = ["lease.txt", "Zoë's #1 & 2?.txt", "a+b %41.txt"]
  with_server(() => {
    ann = sign_up("ann")
    since = checkpoint()
    id = draft(ann, "bo").text_at("id")
    var documents = Map<Text, Text>()
    for (name, version) in uploads {
      _ = upload(ann, id, "v{version}", name: names[name].percent_encode())
      documents[names[name].percent_encode()] = "v{version}"
    }

    _ = send(ann, id)
    saved = attributes(anonymous().get(link(since, "bo")).body, `href="`).map(path => {
      file = anonymous().get(path)
      name = file.header("content-disposition").cut_text("UTF-8''").1 else panic("it has no name")
      (copy name, copy file.body)
    })

    expect saved == documents.map((name, contents) => (copy name, copy contents))
  })
}

test "a document whose name is invisible still has a link to click" {
  with_server(() => {
    ann = sign_up("ann")
    since = checkpoint()
    name = each("\u{200b}", "\u{3164}", "\u{2800}")
    _ = send_packet(ann, "bo", name.percent_encode())

    page = anonymous().get(link(since, "bo")).body
    expect page.contains("{name}</a>") and not page.contains(">{name}</a>")
  })
}

test "each group is asked once all of the one before it have signed" {
  with_server(() => {
    ann = sign_up("ann")
    since = checkpoint()
    id = send_packet(ann, "bo cy, di")
    expect helpers.sign(link(since, "cy")).status() == 303
    expect helpers.sign(link(since, "cy")).contains("You have already signed.")
    expect subjects(since, "di") == []

    expect helpers.sign(link(since, "bo")).status() == 303
    expect subjects(since, "di") == ["Please sign: Lease"] and status(ann, id) == "open"

    expect helpers.sign(link(since, "di")).status() == 303
    expect status(ann, id) == "complete"
    expect upload(ann, id, "v2").text_at("error") == "complete"
    expect story(ann, id).ends_with("signed cy, signed bo, asked di, signed di, completed")
  })
}

test "an address that's listed three times has three links, and each signs just once" {
  with_server(() => {
    ann = sign_up("ann")
    since = checkpoint()
    id = send_packet(ann, "bo bo, bo")
    [first, second] = helpers.links(since, "bo") else panic("the first group has two links")
    expect helpers.sign(first).status() == 303
    expect helpers.sign(first).contains("You have already signed.")
    expect subjects(since, "bo").size == 2

    expect helpers.sign(second).status() == 303
    for used in [first, second] {
      expect helpers.sign(used).status() == 409 and helpers.decline(used).status() == 409
    }

    expect status(ann, id) == "open"
    expect helpers.sign(link(since, "bo")).status() == 303 and status(ann, id) == "complete"
  })
}

test "a replacement asks those who had signed again, in their order" {
  with_server(() => {
    ann = sign_up("ann")
    at_first = checkpoint()
    id = send_packet(ann, "bo, cy, di", signed_by: "bo cy")
    (bo, cy, di) = (link(at_first, "bo"), link(at_first, "cy"), link(at_first, "di"))

    since = checkpoint()
    expect upload(ann, id, "v1").text_at("signers.0.status") == "signed"
    expect upload(ann, id, "v2").text_at("signers.0.status") == "asked"
    expect subjects(since, "bo") == ["Updated, please sign: Lease"]
    expect since.outgoing_calls("MAIL").size == 1
    expect not anonymous().get(di).contains("<form")
    expect helpers.sign(di, "v2").contains("Others have to sign before you.")

    // Bo still has the old page open.
    stale = helpers.sign(bo, "v1")
    expect stale.status() == 409 and stale.contains("A document was replaced after you opened")

    for path in [bo, cy, di] { expect helpers.sign(path, "v2").status() == 303 }
    expect status(ann, id) == "complete"

    // Only those who signed the old file can still read it.
    expect anonymous().get("{bo}/files/{digest("v1")}").body == "v1"
    expect anonymous().get("{di}/files/{digest("v1")}").status() == 404
  })
}

test "changing someone who has signed asks later groups again, and keeps the rest" {
  with_server(() => {
    ann = sign_up("ann")
    at_first = checkpoint()
    id = send_packet(ann, "al cy, bo, ed", signed_by: "al cy bo")
    (bo, ed) = (link(at_first, "bo"), link(at_first, "ed"))

    since = checkpoint()
    expect helpers.standings(change_signer(ann, id, 1, "di")) == "asked signed waiting waiting"
    expect subjects(since, "di") == ["Please sign: Lease"]
      and since.outgoing_calls("MAIL").size == 2
    expect helpers.sign(ed).status() == 409
    for page in [anonymous().get(bo), anonymous().get(ed), helpers.sign(ed)] {
      expect page.body.contains("A signer before you was changed") and not page.contains("replaced")
    }

    for name in ["di", "bo", "ed"] { expect helpers.sign(link(since, name)).status() == 303 }
    for name in ["bo", "ed"] {
      expect subjects(since, name) == ["Updated, please sign: Lease", "Signed by everyone: Lease"]
      expect not mails_to(since, name)[0].body.contains("replaced")
    }

    for name in ["ann", "di", "cy"] {
      expect subjects(since, name).last() == "Signed by everyone: Lease"
    }

    expect subjects(since, "al") == ["No longer needed: Lease"]
    expect anonymous().get(link(since, "di")).status() == 200

    certificate = ann.get("/packets/{id}/certificate").body
    signatures = certificate.lines().filter(line => line.starts_with("Group"))
    expect signatures.map(line => copy line.split('"').list()[1]) == ["di", "cy", "bo", "ed"]
    (al, di) = (`"al" <al@example.com>`, `"di" <di@example.com>`)
    (earlier, later) = certificate.cut_text("ann@example.com changed signer 1 from {al} to {di}")
    expect earlier.contains("{al} was asked to sign") and earlier.contains("{al} signed")
    expect later is some(rest) and rest.contains("{di} signed") and not rest.contains(al)
    expect not earlier.contains("{di} signed")

    expect helpers.refusal_of(() => change_signer(ann, id, 1, "al")) == "409 complete"
    expect helpers.refusal_of(() => helpers.withdraw(ann, id)) == "409 complete"
  })
}

test "taking a document out ends the signatures that covered it, and those signers are told why" {
  with_server(() => {
    ann = sign_up("ann")
    at_first = checkpoint()
    left = "lease.pdf rules.pdf"
    id = send_packet(ann, "al, bo, cy, di", three_files, signed_by: "al bo")
    (al, bo, cy) = (link(at_first, "al"), link(at_first, "bo"), link(at_first, "cy"))

    since = checkpoint()
    reply = helpers.take_out(ann, id, "payroll.pdf")
    expect helpers.standings(reply) == "asked waiting waiting waiting"
    expect story(ann, id).ends_with("signed bo, asked cy, removed ann, asked al")
    expect subjects(since, "al").size == 1 and since.outgoing_calls("MAIL").size == 1
    for page in [anonymous().get(bo), anonymous().get(cy), helpers.sign(cy, left)] {
      expect page.body.contains("A document was taken out") and not page.contains("replaced")
    }

    for (name, path) in [("al", al), ("bo", bo), ("cy", cy)] {
      expect subjects(since, name) == ["Updated, please sign: Lease"]
      expect mails_to(since, name)[0].body.contains("has taken a document out")
      expect helpers.sign(path, left).status() == 303
    }

    expect subjects(since, "di") == ["Please sign: Lease"]
    expect helpers.sign(link(since, "di"), left).status() == 303
    expect status(ann, id) == "complete"

    // Only those who signed it can still read it.
    expect anonymous().get("{bo}/files/{digest("payroll.pdf")}").body == "payroll.pdf"
    expect anonymous().get("{cy}/files/{digest("payroll.pdf")}").status() == 404
  })
}

test "someone who keeps their turn through a removal isn't mailed, and can't sign the old page" {
  with_server(() => {
    ann = sign_up("ann")
    at_first = checkpoint()
    id = send_packet(ann, "al cy", "lease.pdf payroll.pdf", signed_by: "al")
    cy = link(at_first, "cy")

    since = checkpoint()
    expect helpers.standings(helpers.take_out(ann, id, "payroll.pdf")) == "asked asked"
    expect subjects(since, "al") == ["Updated, please sign: Lease"] and subjects(since, "cy") == []
    stale = helpers.sign(cy, "lease.pdf payroll.pdf")
    expect stale.status() == 409 and stale.contains("taken out")
    expect helpers.sign(cy, "lease.pdf").status() == 303 and status(ann, id) == "open"
  })
}

test "someone is told of every replacement and removal, and of a change that last ended their turn" {
  (steps, causes) = each(
    ("remove replace", "replaced take"),
    ("replace remove", "replaced take"),
    ("replace sign remove", "replaced take"),
    ("remove change", "take"),
    ("change sign remove", "take"),
    ("change remove", "take changed"),
    ("remove sign change", "take changed"),
  )

  with_server(() => {
    ann = sign_up("ann")
    since = checkpoint()
    id = send_packet(ann, "al, bo", "v1 payroll")
    var first = "al", contents = "v1 payroll"
    _ = helpers.sign(link(since, first), contents)
    bo = link(since, "bo")
    for step in steps.words() {
      if step == "change" { first = "di" }
      if step == "replace" { contents = contents.replace("v1", "v2") }
      if step == "remove" { contents = contents.replace("payroll", "") }
      reply = match step {
        "change" => change_signer(ann, id, 1, first)
        "replace" => upload(ann, id, "v2", name: "v1")
        "remove" => helpers.take_out(ann, id, "payroll")
        else => helpers.sign(link(since, first), contents)
      }

      expect reply.status() < 400
      wait(2s)
    }

    (page, later) = (anonymous().get(bo), checkpoint())
    _ = helpers.sign(link(since, first), contents)
    expect subjects(later, "bo") == ["Updated, please sign: Lease"]
    for word in ["replaced", "take", "changed"] {
      expect page.body.contains(word) == causes.contains(word)
      expect mails_to(later, "bo")[0].body.contains(word) == causes.contains(word)
    }
  })
}

test "someone is told of a replacement just if there was one since they were first asked" {
  (steps, is_told) = each(
    ("replace change", true),
    ("change replace", true),
    ("change sign replace", true),
    ("replace sign change", true),
    ("change change", false),
  )

  with_server(() => {
    ann = sign_up("ann")
    since = checkpoint()
    id = send_packet(ann, "a, bo")
    _ = helpers.sign(link(since, "a"))
    bo = link(since, "bo")
    var first = "a", contents = "v1"
    for step in steps.words() {
      if step == "change" { first.add("a") }
      if step == "replace" { contents = "v2" }
      reply = match step {
        "change" => change_signer(ann, id, 1, first)
        "replace" => upload(ann, id, contents)
        else => helpers.sign(link(since, first), contents)
      }

      expect reply.status() < 400
      wait(2s)
    }

    expect anonymous().get(bo).contains("replaced") == is_told
    later = checkpoint()
    _ = helpers.sign(link(since, first), contents)
    expect subjects(later, "bo") == ["Updated, please sign: Lease"]
    expect mails_to(later, "bo")[0].body.contains("replaced") == is_told
  })
}

test "a signer can read the old version of any document that they signed, under its own name" {
  with_server(() => {
    ann = sign_up("ann")
    since = checkpoint()
    id = draft(ann, "bo cy").text_at("id")
    _ = upload(ann, id, "lease 1")
    for text in ["rules 0", "rules 1"] { _ = upload(ann, id, text, name: "rules.txt") }
    _ = send(ann, id)
    (bo, cy) = (link(since, "bo"), link(since, "cy"))
    form = "digests={digest("lease 1")},{digest("rules 1")}"
    expect anonymous().post("{bo}/sign", form, :form).status() == 303

    for text in ["rules 2", "rules 3"] { _ = upload(ann, id, text, name: "rules.txt") }
    _ = upload(ann, id, "lease 2")
    for text in ["lease 1", "lease 2", "rules 1", "rules 3"] {
      for file in [
        anonymous().get("{bo}/files/{digest(text)}"),
        ann.get("/packets/{id}/files/{digest(text)}"),
      ] {
        expect file.body == text
        expect file.header("content-disposition").contains("{text.cut(' ').0}.txt")
      }
    }

    // Bo never signed the first two, and Cy signed nothing.
    for (path, text) in [(bo, "rules 0"), (bo, "rules 2"), (cy, "rules 1"), (cy, "lease 1")] {
      expect anonymous().get("{path}/files/{digest(text)}").status() == 404
    }
  })
}

test "a file that someone signed keeps its name, whichever documents are taken out" {
  (first, second) = each(("a", "b"), ("a", "c"), ("c", "a"), ("b", "c"), ("c", "b"))
  with_server(() => {
    ann = sign_up("ann")
    since = checkpoint()
    id = helpers.draft_with(ann, "al, bo", "c x a b")

    // The draft's order isn't the one that they were first added in.
    for name in ["c", "x"] { _ = helpers.take_out(ann, id, name) }
    _ = upload(ann, id, "c", name: "c")
    _ = send(ann, id)
    al = link(since, "al")
    expect helpers.sign(al, "a b c").status() == 303

    _ = helpers.take_out(ann, id, first)
    _ = upload(ann, id, "new", name: second)
    expect helpers.sign(al, "a b c".replace(first, "").replace(second, "new")).status() == 303
    _ = helpers.take_out(ann, id, second)
    for _ in 0..2 {
      for (text, name) in [("a", "a"), ("b", "b"), ("c", "c"), ("new", second)] {
        file = anonymous().get("{al}/files/{digest(text)}")
        expect file.body == text and file.header("content-disposition").contains("\"{name}\"")
      }

      expect anonymous().get("{al}/files/{digest("x")}").status() == 404
      _ = helpers.withdraw(ann, id)
    }
  })
}

test "once a packet is withdrawn, a signer is shown and sent only files that they signed" {
  with_server(() => {
    ann = sign_up("ann")
    since = checkpoint()
    id = draft(ann, "bo cy").text_at("id")
    _ = upload(ann, id, "rules 1", name: "rules.txt")
    _ = upload(ann, id, "lease 1")
    _ = send(ann, id)
    (bo, cy) = (link(since, "bo"), link(since, "cy"))
    form = "digests={digest("rules 1")},{digest("lease 1")}"
    expect anonymous().post("{bo}/sign", form, :form).status() == 303
    _ = upload(ann, id, "the wrong file", name: "rules.txt")
    expect helpers.withdraw(ann, id, "<b>Wrong</b> file").status() == 200

    // A refused answer gets the page too.
    for page in [anonymous().get(bo).body, helpers.sign(bo).body, helpers.decline(bo).body] {
      expect attributes(page, `href="`).map(path => anonymous().get(path).body) == ["lease 1"]
      expect page.contains("&lt;b&gt;Wrong") and not page.contains(digest("the wrong file"))
    }

    old_rules = anonymous().get("{bo}/files/{digest("rules 1")}")
    expect old_rules.body == "rules 1"
    expect old_rules.header("content-disposition").contains("rules.txt")
    for (path, text) in [(bo, "the wrong file"), (cy, "the wrong file"), (cy, "lease 1")] {
      expect anonymous().get("{path}/files/{digest(text)}?name=rules.txt").status() == 404
    }
  })
}

// Returns those of these files that the link can download. Each is named by what it says.
fn downloads(path: Str, contents: Str) -> Text {
  contents.words()
    .filter(text => {
      file = anonymous().get("{path}/files/{digest(text)}")
      expect file.status() == 404 or file.body == text
      file.status() == 200
    })
    .join(" ")
}

test "someone who declines can no longer download the documents" {
  with_server(() => {
    ann = sign_up("ann")
    since = checkpoint()
    id = send_packet(ann, "al, bo, ed", lease_files, signed_by: "al")
    (al, bo, files) = (link(since, "al"), link(since, "bo"), lease_files)
    expect helpers.decline(bo, files, "Not me").status() == 303

    expect downloads(bo, files) == "" and downloads(al, files) == files
    for page in [anonymous().get(bo).body, helpers.sign(bo, files).body] {
      expect page.contains("Not me") and attributes(page, `href="`).is_empty()
      for name in files.words() {
        expect not page.contains(name) and not page.contains(digest(name))
      }
    }

    for name in files.words() {
      expect ann.get("/packets/{id}/documents/{name}").body == name
    }
  })
}

test "once a packet is void, a signer keeps the files of a signature that has ended" {
  with_server(() => {
    ann = sign_up("ann")
    since = checkpoint()
    id = send_packet(ann, "al, bo, ed", lease_files, signed_by: "al")
    (al, bo) = (link(since, "al"), link(since, "bo"))
    _ = upload(ann, id, "new", name: "lease.pdf")
    expect helpers.decline(al, "new schedule.pdf").status() == 303

    expect downloads(al, "lease.pdf schedule.pdf new") == "lease.pdf schedule.pdf"
    expect downloads(bo, "lease.pdf schedule.pdf new") == ""
    listed = attributes(anonymous().get(al).body, `href="`)
    expect listed.map(path => anonymous().get(path).body) == ["schedule.pdf"]
  })
}

test "someone who may have read a document, but hasn't signed, is told that it was replaced" {
  with_server(() => {
    ann = sign_up("ann")
    since = checkpoint()
    id = send_packet(ann, "bo")
    wait(2s)
    _ = upload(ann, id, "v2")
    expect subjects(since, "bo") == ["Please sign: Lease", "Updated, please sign: Lease"]
  })
}

test "a request that's still queued isn't mailed once a replacement has taken the turn away" {
  with_server(() => {
    ann = sign_up("ann")
    since = checkpoint()
    id = send_packet(ann, "bo, cy")
    bo = link(since, "bo")
    set_peer("smtp", :down)
    _ = helpers.sign(bo)
    wait(2s)
    _ = upload(ann, id, "v2")

    set_peer("smtp", :ok)
    expect becomes_true(1m, () => mails_to(since, "bo").size == 2)
    expect consistently(1m, () => mails_to(since, "cy").is_empty())
  })
}

test "a link opens only its own packet, and a made-up one opens nothing" {
  with_server(() => {
    ann = sign_up("ann")
    since = checkpoint()
    id = send_packet(ann, "bo")
    _ = upload(ann, draft(ann, "cy").text_at("id"), "secret")
    expect anonymous().get("{link(since, "bo")}/files/{digest("secret")}").status() == 404

    for made_up in ["/sign/{id}", "/sign/{digest("")}"] {
      expect anonymous().get(made_up).contains("This link isn't valid.")
      expect anonymous().get("{made_up}/files/{digest("v1")}").status() == 404
      expect helpers.sign(made_up).status() == 404
    }
  })
}

test "when a group signs at the same time, the next one is asked once" {
  with_server(() => {
    ann = sign_up("ann")
    since = checkpoint()
    _ = send_packet(ann, "bo cy, di")
    paths = [link(since, "bo"), link(since, "bo"), link(since, "cy")]
    statuses = simulate(only: [], () => tasks.map(paths, path => helpers.sign(path).status()))
    expect statuses.sorted() == [303, 303, 409]
    expect subjects(since, "di") == ["Please sign: Lease"]
  })
}

test "of a last signature and a replacement at the same time, just one is taken" {
  with_server(() => {
    ann = sign_up("ann")
    since = checkpoint()
    id = send_packet(ann, "bo")
    bo = link(since, "bo")
    (signed, replaced) =
      simulate(only: [], () => tasks.all(() => helpers.sign(bo), () => upload(ann, id, "v2")))
    outcome = "{signed.status()} {replaced.status()} {status(ann, id)}"
    expect outcome == "303 409 complete" or outcome == "409 200 open"
  })
}

test "of a last signature and a removal at the same time, just one is taken" {
  with_server(() => {
    ann = sign_up("ann")
    since = checkpoint()
    id = send_packet(ann, "bo", "a b")
    bo = link(since, "bo")
    (signed, removed) = simulate(
      only: [],
      () => tasks.all(() => helpers.sign(bo, "a b"), () => helpers.take_out(ann, id, "b")),
    )
    outcome = "{signed.status()} {removed.status()} {status(ann, id)}"
    expect outcome == "303 409 complete" or outcome == "409 200 open"
  })
}

test "a decline voids the packet, and the sender and everyone who was asked are told" {
  with_server(() => {
    ann = sign_up("ann")
    at_first = checkpoint()
    id = send_packet(ann, "bo, cy di, ed", signed_by: "bo")
    (cy, di) = (link(at_first, "cy"), link(at_first, "di"))

    since = checkpoint()
    expect helpers.decline(cy, reason: "The <rent>\r\nis wrong").status() == 303
    for name in ["ann", "bo", "cy", "di"] {
      expect subjects(since, name) == ["Voided: Lease"]
      expect mails_to(since, name)[0].body.contains("Their reason: The <rent> is wrong")
    }

    expect subjects(at_first, "ed") == []
    expect status(ann, id) == "voided" and story(ann, id).ends_with("asked di, declined cy")
    expect anonymous().get(di).body.contains("The &lt;rent&gt; is wrong")
    expect not anonymous().get(di).contains("<form")

    expect helpers.sign(di).status() == 409 and helpers.decline(di).status() == 409
    expect upload(ann, id, "v2").text_at("error") == "voided"
  })
}

test "someone who was asked before a replacement is told of a decline after it" {
  with_server(() => {
    ann = sign_up("ann")
    since = checkpoint()
    id = send_packet(ann, "bo, cy")
    bo = link(since, "bo")
    _ = helpers.sign(bo)
    expect helpers.decline(bo).contains("You have already signed.")

    cy = link(since, "cy")
    _ = upload(ann, id, "v2")
    expect helpers.decline(cy, "v2").status() == 409 and helpers.decline(bo, "v1").status() == 409
    expect helpers.decline(bo, "v2").status() == 303
    expect subjects(since, "cy") == ["Please sign: Lease", "Voided: Lease"]
  })
}

test "of two declines at the same time, one is taken, and everyone is told once" {
  with_server(() => {
    ann = sign_up("ann")
    at_first = checkpoint()
    _ = send_packet(ann, "bo cy")
    paths = [link(at_first, "bo"), link(at_first, "cy")]
    since = checkpoint()
    statuses = simulate(only: [], () => tasks.map(paths, path => helpers.decline(path).status()))
    expect statuses.sorted() == [303, 409]
    for name in ["ann", "bo", "cy"] { expect subjects(since, name) == ["Voided: Lease"] }
  })
}

fn is_private_page(reply: Reply) -> Bool {
  reply.header("content-type").starts_with("text/html")
    and reply.header("cache-control").contains("no-store")
}

test "however a request to any of a signer's routes is refused, the reply is a page" {
  with_server(() => {
    ann = sign_up("ann")
    since = checkpoint()
    _ = send_packet(ann, "bo")
    token = link(since, "bo").trim_prefix("/sign/")
    form = "digests={digest("v1")}"
    routes = scenarios.served_routes().filter(((_, pattern)) => pattern.contains(":token"))
    expect routes.size >= 5

    scenarios.set_disk_fault(each(:full, :error))
    for (method, pattern) in routes {
      for path in scenarios.fill_in_path(pattern, [token, "guess"]) {
        from_elsewhere = anonymous().with_header("origin", "https://elsewhere.example")
        for reply in [
          anonymous().call(method, path, form, :form),
          anonymous().call(method, path, "", :form),
          anonymous().call(method, path, "a".repeat(300_000), :form),
          anonymous().call(method, "{path}/", form, :form),
          anonymous().call(if method == "GET" { "POST" } else { "GET" }, path, "", :form),
          from_elsewhere.call(method, path, form, :form),
        ] {
          expect reply.status() < 400 or is_private_page(reply)
        }
      }
    }
  })
}

test "whatever is asked through a former signer's link gets 410, and the same page" {
  with_server(() => {
    ann = sign_up("ann")
    since = checkpoint()
    id = send_packet(ann, "al bo")
    al = link(since, "al")
    form = "digests={digest("v1")}"
    keyed = anonymous().with_header("idempotency-key", "0123456789abcdef0123456789abcdef")
    expect keyed.post("{al}/sign", form, :form).status() == 303
    expect change_signer(ann, id, 1, "di").status() == 200
    if each(false, true) {
      expect helpers.withdraw(ann, id, "Wrong rent").status() == 200
    }

    wait(2s)

    page = anonymous().get(al).body
    for secret in ["Lease", "lease.txt", "example.com", "Wrong rent", id, digest("v1")] {
      expect not page.contains(secret)
    }

    scenarios.set_disk_fault(each(:ok, :full), optional: true)
    for (method, pattern) in scenarios.served_routes() {
      if not pattern.contains(":token") { continue }
      path = pattern.replace("/sign/:token", al).replace(":digest", digest("v1"))
      from_elsewhere = anonymous().with_header("origin", "https://elsewhere.example")
      for reply in [
        keyed.call(method, path, form, :form),
        anonymous().call(method, path, form, :form),
        anonymous().call(method, path, "", :form),
        anonymous().call(method, path, "a".repeat(300_000), :form),
        anonymous().call(method, "{path}/", form, :form),
        anonymous().call(if method == "GET" { "POST" } else { "GET" }, path, "", :form),
        from_elsewhere.call(method, path, form, :form),
      ] {
        expect reply.status() == 410 and is_private_page(reply) and reply.body == page
      }
    }
  })
}

test "whatever fails, a page says that an answer wasn't recorded only if it wasn't" {
  set_time_limit(5m)
  with_server(() => {
    ann = sign_up("ann")
    since = checkpoint()
    id = send_packet(ann, "bo")
    bo = link(since, "bo")
    reply = simulate(() => helpers.sign(bo))

    scenarios.kill()
    scenarios.start([])
    if reply.end is :status(code) and code >= 400 {
      expect is_private_page(reply)
      if reply.body.contains("wasn't recorded") {
        expect status(ann, id) == "open"
      } else {
        expect reply.body.contains("may or may not have been recorded")
      }
    }
  })
}

fn says_to_try_later(reply: Reply) -> Bool {
  is_private_page(reply)
    and reply.body.contains("Your answer wasn't recorded")
    and reply.body.contains("try again later")
}

test "when the store is full, a signer is told that their answer wasn't recorded" {
  with_server(() => {
    ann = sign_up("ann")
    since = checkpoint()
    id = send_packet(ann, "bo")
    bo = link(since, "bo")
    scenarios.set_disk_fault(:full)
    for refused in [helpers.sign(bo), helpers.decline(bo)] {
      expect refused.status() == 507 and says_to_try_later(refused)
    }

    scenarios.set_disk_fault(:ok)
    wait(1m)
    expect story(ann, id).ends_with("asked bo") and helpers.sign(bo).status() == 303
  })
}

test "one network address can answer 2,000 times in an hour" {
  set_time_limit(120s)
  with_server(() => {
    ann = sign_up("ann")
    since = checkpoint()
    id = send_packet(ann, "bo cy")
    (bo, cy) = (link(since, "bo"), link(since, "cy"))

    // Signing and declining share the limit, and a refused answer counts.
    for _ in 0..1_000 { expect helpers.decline("/sign/guess").status() == 404 }
    for _ in 0..999 { expect helpers.sign("/sign/guess").status() == 404 }
    expect helpers.sign(bo).status() == 303
    trail = story(ann, id)
    for refused in [helpers.sign(cy), helpers.decline(cy)] {
      expect refused.status() == 429 and says_to_try_later(refused)
      expect refused.header("retry-after").to_int() is some(seconds) and seconds > 0
    }

    expect story(ann, id) == trail
    expect anonymous().get(cy).status() == 200 and status(ann, id) == "open"

    wait(55m, jumps: 10)
    expect helpers.sign(cy).status() == 429
    wait(10m, jumps: 10)
    expect helpers.sign(cy).status() == 303 and status(ann, id) == "complete"
  })
}
