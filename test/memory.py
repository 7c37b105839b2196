#!/usr/bin/env python3
"""Has one sender store all that they can in a server with 512 MiB of memory, and checks that
others can still send and sign."""
import json

from harness import LINK, Server


def largest_draft(server, sender):
    person = {"name": "𝒜" * 100, "email": "a" * 64 + "@" + ".".join(["d" * 61] * 3) + ".com"}
    new = json.dumps({"title": "Lease", "groups": [[person] * 100]}, ensure_ascii=False).encode()
    return server.request("POST", "/packets", new, {**sender, "content-type": "application/json"})


def fill_with_drafts(server, sender):
    # First, repeat an upload under new idempotency keys. Each reply has the whole packet.
    document = f"/packets/{json.loads(largest_draft(server, sender)[1])['id']}/documents/a.txt"
    for key in range(3_000):
        server.request("PUT", document, "v1", {**sender, "idempotency-key": str(key)})

    status = 201
    while status == 201:
        status, reply = largest_draft(server, sender)
    return reply


def fill_with_replacements(server, sender):
    new = {"title": "Lease", "groups": [[{"name": "Cy", "email": "cy@example.com"}] * 100]}
    while True:
        status, reply = server.request("POST", "/packets", new, sender)
        if status != 201:
            return reply

        # Each of these asks all 100 signers again, until the audit trail is full.
        packet = "/packets/" + json.loads(reply)["id"]
        server.request("PUT", packet + "/documents/a.txt", "first", sender)
        server.request("POST", packet + "/send", None, sender)
        for version in range(19):
            status, reply = server.request("PUT", packet + "/documents/a.txt", str(version), sender)
            if status != 200:
                return reply


def send_and_sign(server, sender):
    new = {"title": "Lease", "groups": [[{"name": "Bo", "email": "bo@example.com"}]]}
    packet = "/packets/" + server.json("POST", "/packets", 201, new, sender)["id"]
    digest = server.json("PUT", packet + "/documents/a.txt", 201, "v1", sender)["documents"][0]["digest"]
    server.call("POST", packet + "/send", 200, None, sender)

    server.sign(server.mailed("bo@example.com", LINK), digests=digest)
    assert server.json("GET", packet, 200, None, sender)["status"] == "complete"


for fill in [fill_with_drafts, fill_with_replacements]:
    with Server(STET_MEMORY="512M") as server:
        ann, eve = server.sign_up("ann@example.com"), server.sign_up("eve@example.com")
        refusal = json.loads(fill(server, eve))
        assert "used up your room" in refusal["message"], refusal
        send_and_sign(server, ann)
