#!/usr/bin/env python3
"""Starts the server on data that earlier releases saved."""
import contextlib
import hashlib
import html
import os

from harness import LINK, Server

# These are in before_changes.tar.gz.
V1 = hashlib.sha256(b"v1").hexdigest()
PACKET = "/packets/06647c66efaa688ad76fe853c2886da7"
AL = "/sign/e20cb4f505549e13c9a23e0e00a77e353e6f9daa6747a9bf93a1b59c48b8b460"
CY = "/sign/48a83585316dd54cf10d0550ad357daa999d4e48ae0719f1ed60d7e412d22e30"

# This is what that release replied.
OLD_TRAIL = [
    {"at": "2027-01-07T15:22:05.969Z", "action": "created", "who": "ann@example.com"},
    {"at": "2027-01-07T15:22:05.974Z", "action": "added", "who": "ann@example.com", "document": {"name": "lease.txt", "digest": V1}},
    {"at": "2027-01-07T15:22:05.976Z", "action": "sent", "who": "ann@example.com"},
    {"at": "2027-01-07T15:22:05.976Z", "action": "asked", "who": "al@example.com", "name": "al"},
    {"at": "2027-01-07T15:22:05.976Z", "action": "asked", "who": "cy@example.com", "name": "cy"},
    {"at": "2027-01-07T15:22:06.000Z", "action": "signed", "who": "al@example.com", "name": "al", "digests": [V1]},
    {"at": "2027-01-07T15:22:06.040Z", "action": "resent", "who": "cy@example.com", "name": "cy"},
]

# These are in void_and_open.tar.gz.
VOID_AL = "/sign/125743376ee8adfb79a1f9399dd407756d50c7bdcedeb53f84519d141661df57"
VOID_BO = "/sign/98f0d145d29da2a108ff95c27db9f79eb45af31fb8af2f9978e61f84e4b3d227"
OPEN = "/packets/06648138279970617ba9d5612e517230"
OPEN_ED = "/sign/096b1bd2ecb0a60a720a04b208b7bf5396b27070ae7cc8c63ddf35d55d4283e3"

# These are in two_flags.tar.gz. Each is a link of Bo's, with what that release's page said.
BO_WAS_TOLD = {
    # Ann changed Al to Di and replaced lease.pdf, in each order.
    "/sign/c08fe2bfef68126d5620b74764a0ce3089412e8f3de4d158276c4fd098fd089b": "A document was replaced, so signing has started again.",
    "/sign/068d138ffcc5f18b0ccc1a21bb19584a1955142742b25ed8e8aabe35d8d315b6": "A document was replaced, so signing has started again.",
    # She replaced it, Al signed again, and she changed him.
    "/sign/c6f3f4c703f355939b14acad0f110749691abc58a8674483a1631105838b7c5e": "A document was replaced after you last signed. A signer before you was changed, so signing has started again from there.",
    # She took schedule.pdf out.
    "/sign/d5c1bd7ecfe7f29ce0788567a5b07199a5e501657d61547146bc39b0dafb49a2": "A document was taken out, so signing has started again.",
}


@contextlib.contextmanager
def server_on(archive):
    """Yields the server, and Ann's headers."""
    with Server(saved=f"{os.path.dirname(__file__)}/{archive}") as server:
        login = server.json("POST", "/login", 200, {"email": "ann@example.com", "password": "ann password"})
        yield server, {"authorization": "Bearer " + login["token"]}


# This is from the last release that couldn't change a signer. There Ann sent "Lease" to Al and Cy,
# then Bo, then Ed. Al signed, and a reminder to Cy was still waiting.
with server_on("before_changes.tar.gz") as (server, ann):
    assert b"You have signed" in server.call("GET", AL, 200)
    for link in [CY, server.mailed("cy@example.com", LINK)]:
        assert b"I am cy." in server.call("GET", link, 200)

    server.call("PUT", PACKET + "/signers/1", 200, {"name": "di", "email": "di@example.com"}, ann)
    server.call("GET", AL, 410)
    server.sign(AL, 410, digests=V1)
    server.sign(CY, 303, digests=V1)
    server.sign(server.mailed("di@example.com", LINK), 303, digests=V1)

    entries = server.json("GET", PACKET + "/trail", 200, None, ann)["entries"]
    assert entries[: len(OLD_TRAIL)] == OLD_TRAIL
    added = [f"{entry['action']} {entry['name']}" for entry in entries[len(OLD_TRAIL) :]]
    assert added == ["signer_changed di", "asked di", "signed cy", "signed di", "asked bo"], added

# This is from the last release in which a void packet showed its files. Ann sent two packets to Al,
# then Bo, then Ed. In one, Al signed and Bo declined. In the other, both signed, and she replaced
# lease.pdf, took schedule.pdf out, and corrected Bo's name.
with server_on("void_and_open.tar.gz") as (server, ann):
    page = server.call("GET", VOID_BO, 200)
    assert b"Not me" in page and b"/files/" not in page
    for contents in [b"lease.pdf", b"schedule.pdf"]:
        file = "/files/" + hashlib.sha256(contents).hexdigest()
        server.call("GET", VOID_BO + file, 404)
        assert server.call("GET", VOID_AL + file, 200) == contents

    page = server.call("GET", OPEN_ED, 200)
    assert b"was replaced" in page and b"was taken out" in page
    server.call("POST", OPEN + "/signers/1/resend", 200, None, ann)
    server.mailed("al@example.com", r"has replaced a document .* has taken a document out")
    server.call("POST", OPEN + "/withdraw", 200, None, ann)
    server.mailed("bo@example.com", r'^: "Withdrawn: Lease"')

# This is from the last release that kept a signer's setback in two flags. Ann sent four packets to
# Al, then Bo, then Ed, and both Al and Bo signed each one.
with server_on("two_flags.tar.gz") as (server, _):
    for link, why in BO_WAS_TOLD.items():
        page = html.unescape(server.call("GET", link, 200).decode())
        assert f">{why} You'll get an email when it's your turn.<" in page, page
