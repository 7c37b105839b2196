#!/usr/bin/env python3
"""Takes the largest packet that the limits allow through the built server, on real sockets and
files: 100 signers, 50 documents, the longest names, a 100 MiB file and a full audit trail."""
import functools
import hashlib
import os
from urllib.parse import quote

from harness import LINK, Server

MAX_FILE = 100 << 20


def address(signer):
    return f"{signer:064}@" + ".".join(["d" * 61] * 3) + ".com"


@functools.cache
def link(server, signer):
    return server.mailed(address(signer), LINK)


def longest_person(signer):
    return {"name": "𝒜" * 100, "email": address(signer)}


def draft(server, ann, signers):
    people = [longest_person(signer) for signer in signers]
    new = {"title": "𝒜" * 200, "groups": [people[:50]] + [[person] for person in people[50:]]}
    packet = "/packets/" + server.json("POST", "/packets", 201, new, ann)["id"]
    documents = [f"{packet}/documents/" + quote(f"{i:02}" + "𝒜" * 198) for i in range(50)]
    for path in documents:
        server.call("PUT", path, 201, path, ann)
    return packet, documents


def send_and_sign(server, ann):
    packet, documents = draft(server, ann, range(100))
    large = os.urandom(MAX_FILE)
    server.call("PUT", documents[0], 413, None, {**ann, "content-length": str(MAX_FILE + 1)})
    server.call("PUT", documents[0], 200, large, ann)
    server.call("POST", packet + "/send", 200, None, ann)

    # Signatures are the largest entries, so fill the trail with rounds of them.
    version = 0
    while True:
        for signer in range(99):
            server.sign(link(server, signer))
        if len(server.json("GET", packet + "/trail", 200, None, ann)["entries"]) >= 2000:
            break
        server.call("POST", packet + "/signers/100/resend", 200, None, ann)
        version += 1
        server.call("PUT", documents[1], 200, f"version {version}", ann)

    # A full trail stops uploads, removals, resends and changes, but not signing.
    assert b"too_many_changes" in server.call("PUT", packet + "/signers/1", 409, longest_person(100), ann)
    assert b"too_many_changes" in server.call("PUT", documents[1], 409, "one more", ann)
    assert b"too_many_changes" in server.call("DELETE", documents[1], 409, None, ann)
    assert b"too_many_changes" in server.call("POST", packet + "/signers/100/resend", 409, None, ann)
    server.sign(link(server, 99))
    return packet, large


def take_out(server, ann):
    # An old file's name is found by going through the trail, so make that long first.
    packet, documents = draft(server, ann, range(100, 200))
    for path in documents * 15:
        server.call("DELETE", path, 200, None, ann)
        server.call("PUT", path, 201, path, ann)
    server.call("POST", packet + "/send", 200, None, ann)
    for signer in range(100, 199):
        server.sign(link(server, signer))

    # The first of these ends 99 signatures.
    for path in documents[:49]:
        reply = server.json("DELETE", path, 200, None, ann)
    assert [signer["status"] for signer in reply["signers"]] == ["asked"] * 50 + ["waiting"] * 50
    assert b"last_document" in server.call("DELETE", documents[49], 409, None, ann)
    signed = documents[48].encode()
    assert server.call("GET", f"{link(server, 198)}/files/{hashlib.sha256(signed).hexdigest()}", 200) == signed


# slow/changes.py uses the steps above.
if __name__ == "__main__":
    with Server() as server:
        ann = server.sign_up("ann@example.com")
        packet, large = send_and_sign(server, ann)
        server.kill()
        server.start()

        digest = hashlib.sha256(large).hexdigest()
        assert server.json("GET", packet, 200, None, ann)["status"] == "complete"
        assert server.call("GET", f"{link(server, 99)}/files/{digest}", 200) == large
        certificate = server.call("GET", packet + "/certificate", 200, None, ann)
        assert digest.encode() in certificate
        assert server.call("GET", link(server, 0) + "/certificate", 200) == certificate

        take_out(server, ann)
        server.process.terminate()
        assert server.process.wait(30) == 0, "the server didn't stop cleanly"
