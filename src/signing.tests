// Whose turn it is to sign or decline, and what each step does to the turns.
import tasks
import server/scenarios { anonymous, becomes_true, checkpoint, consistently, set_peer, wait }
import ./helpers {
  change_signer, digest, link, mails_to, send_packet, sign_up, status, story, subjects, three_files,
  upload, with_server,
}

with scenarios

test "each group is asked once all of the one before it have signed" {
  with_server(() => {
    ann = sign_up("ann")
    since = checkpoint()
    id = send_packet(ann, "bo cy, di")
    expect helpers.sign(link(since, "cy")).status() == 303
    expect helpers.sign(link(since, "cy")).contains("You have already signed.")
    expect subjects(since, "di") == []

    expect helpers.sign(link(since, "bo")).status() == 303
    expect subjects(since, "di") == ["Please sign: Lease"] and status(ann, id) == "open"

    expect helpers.sign(link(since, "di")).status() == 303
    expect status(ann, id) == "complete"
    expect upload(ann, id, "v2").text_at("error") == "complete"
    expect story(ann, id).ends_with("signed cy, signed bo, asked di, signed di, completed")
  })
}

test "an address that's listed three times has three links, and each signs just once" {
  with_server(() => {
    ann = sign_up("ann")
    since = checkpoint()
    id = send_packet(ann, "bo bo, bo")
    [first, second] = helpers.links(since, "bo") else panic("the first group has two links")
    expect helpers.sign(first).status() == 303
    expect helpers.sign(first).contains("You have already signed.")
    expect subjects(since, "bo").size == 2

    expect helpers.sign(second).status() == 303
    for used in [first, second] {
      expect helpers.sign(used).status() == 409 and helpers.decline(used).status() == 409
    }

    expect status(ann, id) == "open"
    expect helpers.sign(link(since, "bo")).status() == 303 and status(ann, id) == "complete"
  })
}

test "a replacement asks those who had signed again, in their order" {
  with_server(() => {
    ann = sign_up("ann")
    at_first = checkpoint()
    id = send_packet(ann, "bo, cy, di", signed_by: "bo cy")
    (bo, cy, di) = (link(at_first, "bo"), link(at_first, "cy"), link(at_first, "di"))

    since = checkpoint()
    expect upload(ann, id, "v1").text_at("signers.0.status") == "signed"
    expect upload(ann, id, "v2").text_at("signers.0.status") == "asked"
    expect subjects(since, "bo") == ["Updated, please sign: Lease"]
    expect since.outgoing_calls("MAIL").size == 1
    expect not anonymous().get(di).contains("<form")
    expect helpers.sign(di, "v2").contains("Others have to sign before you.")

    // Bo still has the old page open.
    stale = helpers.sign(bo, "v1")
    expect stale.status() == 409 and stale.contains("A document was replaced after you opened")

    for path in [bo, cy, di] { expect helpers.sign(path, "v2").status() == 303 }
    expect status(ann, id) == "complete"

    // Only those who signed the old file can still read it.
    expect anonymous().get("{bo}/files/{digest("v1")}").body == "v1"
    expect anonymous().get("{di}/files/{digest("v1")}").status() == 404
  })
}

test "changing someone who has signed asks later groups again, and keeps the rest" {
  with_server(() => {
    ann = sign_up("ann")
    at_first = checkpoint()
    id = send_packet(ann, "al cy, bo, ed", signed_by: "al cy bo")
    (bo, ed) = (link(at_first, "bo"), link(at_first, "ed"))

    since = checkpoint()
    expect helpers.standings(change_signer(ann, id, 1, "di")) == "asked signed waiting waiting"
    expect subjects(since, "di") == ["Please sign: Lease"]
      and since.outgoing_calls("MAIL").size == 2
    expect helpers.sign(ed).status() == 409
    for page in [anonymous().get(bo), anonymous().get(ed), helpers.sign(ed)] {
      expect page.body.contains("A signer before you was changed") and not page.contains("replaced")
    }

    for name in ["di", "bo", "ed"] { expect helpers.sign(link(since, name)).status() == 303 }
    for name in ["bo", "ed"] {
      expect subjects(since, name) == ["Updated, please sign: Lease", "Signed by everyone: Lease"]
      expect not mails_to(since, name)[0].body.contains("replaced")
    }

    for name in ["ann", "di", "cy"] {
      expect subjects(since, name).last() == "Signed by everyone: Lease"
    }

    expect subjects(since, "al") == ["No longer needed: Lease"]
    expect anonymous().get(link(since, "di")).status() == 200

    certificate = ann.get("/packets/{id}/certificate").body
    signatures = certificate.lines().filter(line => line.starts_with("Group"))
    expect signatures.map(line => copy line.split('"').list()[1]) == ["di", "cy", "bo", "ed"]
    (al, di) = (`"al" <al@example.com>`, `"di" <di@example.com>`)
    (earlier, later) = certificate.cut_text("ann@example.com changed signer 1 from {al} to {di}")
    expect earlier.contains("{al} was asked to sign") and earlier.contains("{al} signed")
    expect later is some(rest) and rest.contains("{di} signed") and not rest.contains(al)
    expect not earlier.contains("{di} signed")

    expect helpers.refusal_of(() => change_signer(ann, id, 1, "al")) == "409 complete"
    expect helpers.refusal_of(() => helpers.withdraw(ann, id)) == "409 complete"
  })
}

test "taking a document out ends the signatures that covered it, and those signers are told why" {
  with_server(() => {
    ann = sign_up("ann")
    at_first = checkpoint()
    left = "lease.pdf rules.pdf"
    id = send_packet(ann, "al, bo, cy, di", three_files, signed_by: "al bo")
    (al, bo, cy) = (link(at_first, "al"), link(at_first, "bo"), link(at_first, "cy"))

    since = checkpoint()
    reply = helpers.take_out(ann, id, "payroll.pdf")
    expect helpers.standings(reply) == "asked waiting waiting waiting"
    expect story(ann, id).ends_with("signed bo, asked cy, removed ann, asked al")
    expect subjects(since, "al").size == 1 and since.outgoing_calls("MAIL").size == 1
    for page in [anonymous().get(bo), anonymous().get(cy), helpers.sign(cy, left)] {
      expect page.body.contains("A document was taken out") and not page.contains("replaced")
    }

    for (name, path) in [("al", al), ("bo", bo), ("cy", cy)] {
      expect subjects(since, name) == ["Updated, please sign: Lease"]
      expect mails_to(since, name)[0].body.contains("has taken a document out")
      expect helpers.sign(path, left).status() == 303
    }

    expect subjects(since, "di") == ["Please sign: Lease"]
    expect helpers.sign(link(since, "di"), left).status() == 303
    expect status(ann, id) == "complete"

    // Only those who signed it can still read it.
    expect anonymous().get("{bo}/files/{digest("payroll.pdf")}").body == "payroll.pdf"
    expect anonymous().get("{cy}/files/{digest("payroll.pdf")}").status() == 404
  })
}

test "someone who keeps their turn through a removal isn't mailed, and can't sign the old page" {
  with_server(() => {
    ann = sign_up("ann")
    at_first = checkpoint()
    id = send_packet(ann, "al cy", "lease.pdf payroll.pdf", signed_by: "al")
    cy = link(at_first, "cy")

    since = checkpoint()
    expect helpers.standings(helpers.take_out(ann, id, "payroll.pdf")) == "asked asked"
    expect subjects(since, "al") == ["Updated, please sign: Lease"] and subjects(since, "cy") == []
    stale = helpers.sign(cy, "lease.pdf payroll.pdf")
    expect stale.status() == 409 and stale.contains("taken out")
    expect helpers.sign(cy, "lease.pdf").status() == 303 and status(ann, id) == "open"
  })
}

test "a request that's still queued isn't mailed once a replacement has taken the turn away" {
  with_server(() => {
    ann = sign_up("ann")
    since = checkpoint()
    id = send_packet(ann, "bo, cy")
    bo = link(since, "bo")
    set_peer("smtp", :down)
    _ = helpers.sign(bo)
    wait(2s)
    _ = upload(ann, id, "v2")

    set_peer("smtp", :ok)
    expect becomes_true(1m, () => mails_to(since, "bo").size == 2)
    expect consistently(1m, () => mails_to(since, "cy").is_empty())
  })
}

test "when a group signs at the same time, the next one is asked once" {
  with_server(() => {
    ann = sign_up("ann")
    since = checkpoint()
    _ = send_packet(ann, "bo cy, di")
    paths = [link(since, "bo"), link(since, "bo"), link(since, "cy")]
    statuses = simulate(only: [], () => tasks.map(paths, path => helpers.sign(path).status()))
    expect statuses.sorted() == [303, 303, 409]
    expect subjects(since, "di") == ["Please sign: Lease"]
  })
}

test "of a last signature and a replacement at the same time, just one is taken" {
  with_server(() => {
    ann = sign_up("ann")
    since = checkpoint()
    id = send_packet(ann, "bo")
    bo = link(since, "bo")
    (signed, replaced) =
      simulate(only: [], () => tasks.all(() => helpers.sign(bo), () => upload(ann, id, "v2")))
    outcome = "{signed.status()} {replaced.status()} {status(ann, id)}"
    expect outcome == "303 409 complete" or outcome == "409 200 open"
  })
}

test "of a last signature and a removal at the same time, just one is taken" {
  with_server(() => {
    ann = sign_up("ann")
    since = checkpoint()
    id = send_packet(ann, "bo", "a b")
    bo = link(since, "bo")
    (signed, removed) = simulate(
      only: [],
      () => tasks.all(() => helpers.sign(bo, "a b"), () => helpers.take_out(ann, id, "b")),
    )
    outcome = "{signed.status()} {removed.status()} {status(ann, id)}"
    expect outcome == "303 409 complete" or outcome == "409 200 open"
  })
}

test "a decline voids the packet, and the sender and everyone who was asked are told" {
  with_server(() => {
    ann = sign_up("ann")
    at_first = checkpoint()
    id = send_packet(ann, "bo, cy di, ed", signed_by: "bo")
    (cy, di) = (link(at_first, "cy"), link(at_first, "di"))

    since = checkpoint()
    expect helpers.decline(cy, reason: "The <rent>\r\nis wrong").status() == 303
    for name in ["ann", "bo", "cy", "di"] {
      expect subjects(since, name) == ["Voided: Lease"]
      expect mails_to(since, name)[0].body.contains("Their reason: The <rent> is wrong")
    }

    expect subjects(at_first, "ed") == []
    expect status(ann, id) == "voided" and story(ann, id).ends_with("asked di, declined cy")
    expect anonymous().get(di).body.contains("The &lt;rent&gt; is wrong")
    expect not anonymous().get(di).contains("<form")

    expect helpers.sign(di).status() == 409 and helpers.decline(di).status() == 409
    expect upload(ann, id, "v2").text_at("error") == "voided"
  })
}

test "someone who was asked before a replacement is told of a decline after it" {
  with_server(() => {
    ann = sign_up("ann")
    since = checkpoint()
    id = send_packet(ann, "bo, cy")
    bo = link(since, "bo")
    _ = helpers.sign(bo)
    expect helpers.decline(bo).contains("You have already signed.")

    cy = link(since, "cy")
    _ = upload(ann, id, "v2")
    expect helpers.decline(cy, "v2").status() == 409 and helpers.decline(bo, "v1").status() == 409
    expect helpers.decline(bo, "v2").status() == 303
    expect subjects(since, "cy") == ["Please sign: Lease", "Voided: Lease"]
  })
}

test "of two declines at the same time, one is taken, and everyone is told once" {
  with_server(() => {
    ann = sign_up("ann")
    at_first = checkpoint()
    _ = send_packet(ann, "bo cy")
    paths = [link(at_first, "bo"), link(at_first, "cy")]
    since = checkpoint()
    statuses = simulate(only: [], () => tasks.map(paths, path => helpers.decline(path).status()))
    expect statuses.sorted() == [303, 409]
    for name in ["ann", "bo", "cy"] { expect subjects(since, name) == ["Voided: Lease"] }
  })
}
