// Which files a signer's link can download, and under what names.
import server/scenarios { anonymous, checkpoint }
import ./helpers {
  attributes, decline, digest, draft, draft_with, lease_files, link, send, send_packet, sign,
  sign_up, take_out, upload, with_server, withdraw,
}

with scenarios

test "a link opens only its own packet, and a made-up one opens nothing" {
  with_server(() => {
    ann = sign_up("ann")
    since = checkpoint()
    id = send_packet(ann, "bo")
    _ = upload(ann, draft(ann, "cy").text_at("id"), "secret")
    expect anonymous().get("{link(since, "bo")}/files/{digest("secret")}").status() == 404

    for made_up in ["/sign/{id}", "/sign/{digest("")}"] {
      expect anonymous().get(made_up).contains("This link isn't valid.")
      expect anonymous().get("{made_up}/files/{digest("v1")}").status() == 404
      expect sign(made_up).status() == 404
    }
  })
}

test "two documents with the same bytes are each downloaded under their own name" {
  with_server(() => {
    ann = sign_up("ann")
    since = checkpoint()
    _ = send_packet(ann, "bo", "ours.txt=terms yours.txt=terms")

    paths = attributes(anonymous().get(link(since, "bo")).body, `href="`)
    expect anonymous().get(paths[0]).header("content-disposition").contains(`"ours.txt"`)
    expect anonymous().get(paths[1]).header("content-disposition").contains(`"yours.txt"`)
  })
}

// There are few of each, so that documents often share their bytes or swap them.
type Choice = Int where 0 <= it < 3
type Uploads = List<(Choice, Choice)> where 1 <= it.size <= 6

test "after any uploads, the page's links give each document's bytes under its name" (
  uploads: Uploads,
) {
  set_time_limit(120s)
  names = ["lease.txt", "Zoë's #1 & 2?.txt", "a+b %41.txt"]
  with_server(() => {
    ann = sign_up("ann")
    since = checkpoint()
    id = draft(ann, "bo").text_at("id")
    var documents = Map<Text, Text>()
    for (name, version) in uploads {
      _ = upload(ann, id, "v{version}", name: names[name].percent_encode())
      documents[names[name].percent_encode()] = "v{version}"
    }

    _ = send(ann, id)
    saved = attributes(anonymous().get(link(since, "bo")).body, `href="`).map(path => {
      file = anonymous().get(path)
      name = file.header("content-disposition").cut_text("UTF-8''").1 else panic("it has no name")
      (copy name, copy file.body)
    })

    expect saved == documents.map((name, contents) => (copy name, copy contents))
  })
}

test "a signer can read the old version of any document that they signed, under its own name" {
  with_server(() => {
    ann = sign_up("ann")
    since = checkpoint()
    id = draft(ann, "bo cy").text_at("id")
    _ = upload(ann, id, "lease 1")
    for text in ["rules 0", "rules 1"] { _ = upload(ann, id, text, name: "rules.txt") }
    _ = send(ann, id)
    (bo, cy) = (link(since, "bo"), link(since, "cy"))
    form = "digests={digest("lease 1")},{digest("rules 1")}"
    expect anonymous().post("{bo}/sign", form, :form).status() == 303

    for text in ["rules 2", "rules 3"] { _ = upload(ann, id, text, name: "rules.txt") }
    _ = upload(ann, id, "lease 2")
    for text in ["lease 1", "lease 2", "rules 1", "rules 3"] {
      for file in [
        anonymous().get("{bo}/files/{digest(text)}"),
        ann.get("/packets/{id}/files/{digest(text)}"),
      ] {
        expect file.body == text
        expect file.header("content-disposition").contains("{text.cut(' ').0}.txt")
      }
    }

    // Bo never signed the first two, and Cy signed nothing.
    for (path, text) in [(bo, "rules 0"), (bo, "rules 2"), (cy, "rules 1"), (cy, "lease 1")] {
      expect anonymous().get("{path}/files/{digest(text)}").status() == 404
    }
  })
}

test "a file that someone signed keeps its name, whichever documents are taken out" {
  (first, second) = each(("a", "b"), ("a", "c"), ("c", "a"), ("b", "c"), ("c", "b"))
  with_server(() => {
    ann = sign_up("ann")
    since = checkpoint()
    id = draft_with(ann, "al, bo", "c x a b")

    // The draft's order isn't the one that they were first added in.
    for name in ["c", "x"] { _ = take_out(ann, id, name) }
    _ = upload(ann, id, "c", name: "c")
    _ = send(ann, id)
    al = link(since, "al")
    expect sign(al, "a b c").status() == 303

    _ = take_out(ann, id, first)
    _ = upload(ann, id, "new", name: second)
    expect sign(al, "a b c".replace(first, "").replace(second, "new")).status() == 303
    _ = take_out(ann, id, second)
    for _ in 0..2 {
      for (text, name) in [("a", "a"), ("b", "b"), ("c", "c"), ("new", second)] {
        file = anonymous().get("{al}/files/{digest(text)}")
        expect file.body == text and file.header("content-disposition").contains("\"{name}\"")
      }

      expect anonymous().get("{al}/files/{digest("x")}").status() == 404
      _ = withdraw(ann, id)
    }
  })
}

test "once a packet is withdrawn, a signer is shown and sent only files that they signed" {
  with_server(() => {
    ann = sign_up("ann")
    since = checkpoint()
    id = draft(ann, "bo cy").text_at("id")
    _ = upload(ann, id, "rules 1", name: "rules.txt")
    _ = upload(ann, id, "lease 1")
    _ = send(ann, id)
    (bo, cy) = (link(since, "bo"), link(since, "cy"))
    form = "digests={digest("rules 1")},{digest("lease 1")}"
    expect anonymous().post("{bo}/sign", form, :form).status() == 303
    _ = upload(ann, id, "the wrong file", name: "rules.txt")
    expect withdraw(ann, id, "<b>Wrong</b> file").status() == 200

    // A refused answer gets the page too.
    for page in [anonymous().get(bo).body, sign(bo).body, decline(bo).body] {
      expect attributes(page, `href="`).map(path => anonymous().get(path).body) == ["lease 1"]
      expect page.contains("&lt;b&gt;Wrong") and not page.contains(digest("the wrong file"))
    }

    old_rules = anonymous().get("{bo}/files/{digest("rules 1")}")
    expect old_rules.body == "rules 1"
    expect old_rules.header("content-disposition").contains("rules.txt")
    for (path, text) in [(bo, "the wrong file"), (cy, "the wrong file"), (cy, "lease 1")] {
      expect anonymous().get("{path}/files/{digest(text)}?name=rules.txt").status() == 404
    }
  })
}

// Returns those of these files that the link can download. Each is named by what it says.
fn downloads(path: Str, contents: Str) -> Text {
  contents.words()
    .filter(text => {
      file = anonymous().get("{path}/files/{digest(text)}")
      expect file.status() == 404 or file.body == text
      file.status() == 200
    })
    .join(" ")
}

test "someone who declines can no longer download the documents" {
  with_server(() => {
    ann = sign_up("ann")
    since = checkpoint()
    id = send_packet(ann, "al, bo, ed", lease_files, signed_by: "al")
    (al, bo, files) = (link(since, "al"), link(since, "bo"), lease_files)
    expect decline(bo, files, "Not me").status() == 303

    expect downloads(bo, files) == "" and downloads(al, files) == files
    for page in [anonymous().get(bo).body, sign(bo, files).body] {
      expect page.contains("Not me") and attributes(page, `href="`).is_empty()
      for name in files.words() {
        expect not page.contains(name) and not page.contains(digest(name))
      }
    }

    for name in files.words() {
      expect ann.get("/packets/{id}/documents/{name}").body == name
    }
  })
}

test "once a packet is void, a signer keeps the files of a signature that has ended" {
  with_server(() => {
    ann = sign_up("ann")
    since = checkpoint()
    id = send_packet(ann, "al, bo, ed", lease_files, signed_by: "al")
    (al, bo) = (link(since, "al"), link(since, "bo"))
    _ = upload(ann, id, "new", name: "lease.pdf")
    expect decline(al, "new schedule.pdf").status() == 303

    expect downloads(al, "lease.pdf schedule.pdf new") == "lease.pdf schedule.pdf"
    expect downloads(bo, "lease.pdf schedule.pdf new") == ""
    listed = attributes(anonymous().get(al).body, `href="`)
    expect listed.map(path => anonymous().get(path).body) == ["schedule.pdf"]
  })
}
