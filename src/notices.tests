// Who is told that a packet has ended, after its signers have been changed.
import server/scenarios { anonymous, checkpoint, wait }
import ./helpers {
  change_signer, decline, lease_files, link, mails_to, send_packet, sign_up, subjects, upload,
  with_server,
}

with scenarios

test "someone whose name is corrected while they wait to sign again is told of the end" {
  ending = each("Voided", "Withdrawn")
  with_server(() => {
    ann = sign_up("ann")
    at_first = checkpoint()
    id = send_packet(ann, "al, bo, ed", lease_files, signed_by: "al bo")
    _ = upload(ann, id, "new", name: "lease.pdf")
    (al, bo) = (link(at_first, "al"), link(at_first, "bo"))

    since = checkpoint()
    _ = change_signer(ann, id, 2, "Bo Smith", "bo@example.com")
    _ = change_signer(ann, id, 2, "Bo Smyth", "Bo@example.com")
    _ = if ending == "Voided" { decline(al, "new schedule.pdf") } else { helpers.withdraw(ann, id) }

    names = (if ending == "Voided" { "ann al Bo ed" } else { "al Bo ed" }).words().list()
    for name in names { expect subjects(since, name) == ["{ending}: Lease"] }
    expect since.outgoing_calls("MAIL").size == names.size

    mail = mails_to(since, "Bo")[0].body
    expect mail.starts_with("Hello Bo Smyth,") and not mail.contains("/sign/")
    expect anonymous().get(bo).status() == 410
  })
}

test "a corrected signer isn't told of a decline if their place was never asked" {
  with_server(() => {
    ann = sign_up("ann")
    since = checkpoint()
    id = send_packet(ann, "al, bo, ed", lease_files)
    wait(2s)
    _ = change_signer(ann, id, 2, "Bo Smith", "bo@example.com")
    expect decline(link(since, "al"), lease_files).status() == 303
    expect subjects(since, "ann") == ["Voided: Lease"] and subjects(since, "bo") == []
  })
}

test "a signer isn't told of a decline if their place has had another address since it was asked" {
  with_server(() => {
    ann = sign_up("ann")
    since = checkpoint()
    id = send_packet(ann, "al, bo, ed", lease_files, signed_by: "al bo")
    _ = upload(ann, id, "new", name: "lease.pdf")
    for name in ["di", "bo"] { _ = change_signer(ann, id, 2, name) }
    expect decline(link(since, "al"), "new schedule.pdf").status() == 303
    expect subjects(since, "bo") == ["Please sign: Lease", "No longer needed: Lease"]
    expect subjects(since, "di") == []
  })
}

test "a former signer who was never themselves asked gets no mail, whoever had their address" {
  with_server(() => {
    ann = sign_up("ann")
    at_first = checkpoint()
    id = send_packet(ann, "al, bo, ed", lease_files, signed_by: "al bo")
    _ = upload(ann, id, "new", name: "lease.pdf")
    wait(2s)

    since = checkpoint()
    expect change_signer(ann, id, 2, "Bo Smith", "bo@example.com").status() == 200
    expect change_signer(ann, id, 2, "di").status() == 200
    expect helpers.withdraw(ann, id).status() == 200

    expect subjects(at_first, "bo") == ["Please sign: Lease"] and subjects(at_first, "di") == []
    expect anonymous().get(link(at_first, "bo")).status() == 410
    for name in ["al", "ed"] { expect subjects(since, name) == ["Withdrawn: Lease"] }
  })
}
