#!/usr/bin/env python3
"""Takes the largest packet that the limits allow through the built server, on real sockets and
files: 100 signers, 50 documents, the longest names, a 100 MiB file and a full audit trail."""
import functools
import hashlib
import http.client
import json
import os
import re
import subprocess
import time
from urllib.parse import quote

PORT = int(os.environ["PORT"])
MAX_FILE = 100 << 20
LOG = open("server.log", "ab")


def start():
    # With SMTP=log, mail is printed in the log.
    settings = {"SMTP": "log", "MAIL_FROM": "sign@example.com", "PUBLIC_URL": os.environ["URL"]}
    server = subprocess.Popen(
        [os.environ["PROGRAM"]], env={**os.environ, **settings}, stdout=subprocess.PIPE, stderr=LOG
    )
    assert server.stdout.readline(), "the server didn't start"
    return server


def call(method, path, status, body=None, headers=None):
    headers = dict(headers or {})
    if isinstance(body, dict):
        body, headers["content-type"] = json.dumps(body), "application/json"
    connection = http.client.HTTPConnection("127.0.0.1", PORT, timeout=60)
    connection.request(method, path, body, headers)
    reply = connection.getresponse()
    contents = reply.read()
    connection.close()
    assert reply.status == status, (method, path[:60], reply.status, contents[:300])
    return contents


def mailed(address, pattern):
    """Waits for a mail to the address, and returns what the pattern finds in it."""
    for _ in range(3000):
        with open("server.log", errors="replace") as log:
            after = log.read().partition(f'to "{address}"')[2]
        if found := re.search(pattern, after):
            return found[0]
        time.sleep(0.02)
    raise AssertionError(f"{address} got no mail")


def address(signer):
    return f"{signer:064}@" + ".".join(["d" * 61] * 3) + ".com"


@functools.cache
def link(signer):
    return mailed(address(signer), r"/sign/[0-9a-f]{64}")


def sign(signer):
    page = call("GET", link(signer), 200).decode()
    form = "digests=" + re.search(r'name="digests" value="([^"]+)"', page)[1]
    headers = {"content-type": "application/x-www-form-urlencoded"}
    call("POST", link(signer) + "/sign", 303, form, headers)


def sign_up():
    call("POST", "/codes", 202, {"email": "ann@example.com"})
    code = mailed("ann@example.com", r"\b\w{4}-\w{4}-\w{4}\b")
    login = {"email": "ann@example.com", "password": "a long password", "code": code}
    return {"authorization": "Bearer " + json.loads(call("POST", "/join", 201, login))["token"]}


def longest_person(signer):
    return {"name": "𝒜" * 100, "email": address(signer)}


def draft(ann, signers):
    people = [longest_person(signer) for signer in signers]
    new = {"title": "𝒜" * 200, "groups": [people[:50]] + [[person] for person in people[50:]]}
    packet = "/packets/" + json.loads(call("POST", "/packets", 201, new, ann))["id"]
    documents = [f"{packet}/documents/" + quote(f"{i:02}" + "𝒜" * 198) for i in range(50)]
    for path in documents:
        call("PUT", path, 201, path, ann)
    return packet, documents


def send_and_sign(ann):
    packet, documents = draft(ann, range(100))
    large = os.urandom(MAX_FILE)
    call("PUT", documents[0], 413, None, {**ann, "content-length": str(MAX_FILE + 1)})
    call("PUT", documents[0], 200, large, ann)
    call("POST", packet + "/send", 200, None, ann)

    # Signatures are the largest entries, so fill the trail with rounds of them.
    version = 0
    while True:
        for signer in range(99):
            sign(signer)
        if len(json.loads(call("GET", packet + "/trail", 200, None, ann))["entries"]) >= 2000:
            break
        call("POST", packet + "/signers/100/resend", 200, None, ann)
        version += 1
        call("PUT", documents[1], 200, f"version {version}", ann)

    # A full trail stops uploads, removals, resends and changes, but not signing.
    assert b"too_many_changes" in call("PUT", packet + "/signers/1", 409, longest_person(100), ann)
    assert b"too_many_changes" in call("PUT", documents[1], 409, "one more", ann)
    assert b"too_many_changes" in call("DELETE", documents[1], 409, None, ann)
    assert b"too_many_changes" in call("POST", packet + "/signers/100/resend", 409, None, ann)
    sign(99)
    return packet, large


def take_out(ann):
    # An old file's name is found by going through the trail, so make that long first.
    packet, documents = draft(ann, range(100, 200))
    for path in documents * 15:
        call("DELETE", path, 200, None, ann)
        call("PUT", path, 201, path, ann)
    call("POST", packet + "/send", 200, None, ann)
    for signer in range(100, 199):
        sign(signer)

    # The first of these ends 99 signatures.
    for path in documents[:49]:
        reply = json.loads(call("DELETE", path, 200, None, ann))
    assert [signer["status"] for signer in reply["signers"]] == ["asked"] * 50 + ["waiting"] * 50
    assert b"last_document" in call("DELETE", documents[49], 409, None, ann)
    signed = documents[48].encode()
    assert call("GET", f"{link(198)}/files/{hashlib.sha256(signed).hexdigest()}", 200) == signed


# slow/changes.py uses the steps above.
if __name__ == "__main__":
    server = start()
    try:
        ann = sign_up()
        packet, large = send_and_sign(ann)
        server.kill()
        server.wait()
        server = start()

        digest = hashlib.sha256(large).hexdigest()
        assert json.loads(call("GET", packet, 200, None, ann))["status"] == "complete"
        assert call("GET", f"{link(99)}/files/{digest}", 200) == large
        certificate = call("GET", packet + "/certificate", 200, None, ann)
        assert digest.encode() in certificate
        assert call("GET", link(0) + "/certificate", 200) == certificate

        take_out(ann)
        server.terminate()
        assert server.wait(30) == 0, "the server didn't stop cleanly"
    finally:
        server.kill()
