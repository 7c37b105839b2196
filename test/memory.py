#!/usr/bin/env python3
"""Has one sender store all that they can in a server with 512 MiB of memory, and checks that
others can still send and sign."""
import http.client
import json
import os
import re
import subprocess
import time

PORT = int(os.environ["PORT"])


def start(data):
    settings = {
        "DATA": data,
        "SMTP": "log",
        "MAIL_FROM": "sign@example.com",
        "PUBLIC_URL": os.environ["URL"],
        "STET_MEMORY": "512M",
    }
    with open("server.log", "wb") as log:
        server = subprocess.Popen(
            [os.environ["PROGRAM"]], env={**os.environ, **settings}, stdout=subprocess.PIPE, stderr=log
        )
    assert server.stdout.readline(), "the server didn't start"
    return server


def call(method, path, body=None, headers=None):
    headers = dict(headers or {})
    if isinstance(body, dict):
        body, headers["content-type"] = json.dumps(body), "application/json"
    connection = http.client.HTTPConnection("127.0.0.1", PORT, timeout=60)
    connection.request(method, path, body, headers)
    reply = connection.getresponse()
    contents = reply.read()
    connection.close()
    return reply.status, json.loads(contents) if contents.startswith(b"{") else contents


def mailed(address, pattern):
    for _ in range(3000):
        with open("server.log", errors="replace") as log:
            if found := re.search(pattern, log.read().partition(f'to "{address}"')[2]):
                return found[0]
        time.sleep(0.02)
    raise AssertionError(f"{address} got no mail")


def sign_up(address):
    call("POST", "/codes", {"email": address})
    code = mailed(address, r"\b\w{4}-\w{4}-\w{4}\b")
    _, login = call("POST", "/join", {"email": address, "password": "a long password", "code": code})
    return {"authorization": "Bearer " + login["token"]}


def largest_draft(sender):
    person = {"name": "𝒜" * 100, "email": "a" * 64 + "@" + ".".join(["d" * 61] * 3) + ".com"}
    new = json.dumps({"title": "Lease", "groups": [[person] * 100]}, ensure_ascii=False).encode()
    return call("POST", "/packets", new, {**sender, "content-type": "application/json"})


def fill_with_drafts(sender):
    # First, repeat an upload under new idempotency keys. Each reply has the whole packet.
    document = f"/packets/{largest_draft(sender)[1]['id']}/documents/a.txt"
    for key in range(3_000):
        call("PUT", document, "v1", {**sender, "idempotency-key": str(key)})

    status = 201
    while status == 201:
        status, reply = largest_draft(sender)
    return reply


def fill_with_replacements(sender):
    new = {"title": "Lease", "groups": [[{"name": "Cy", "email": "cy@example.com"}] * 100]}
    while True:
        status, reply = call("POST", "/packets", new, sender)
        if status != 201:
            return reply

        # Each of these asks all 100 signers again, until the audit trail is full.
        packet = "/packets/" + reply["id"]
        call("PUT", packet + "/documents/a.txt", "first", sender)
        call("POST", packet + "/send", None, sender)
        for version in range(19):
            status, reply = call("PUT", packet + "/documents/a.txt", str(version), sender)
            if status != 200:
                return reply


def send_and_sign(sender):
    new = {"title": "Lease", "groups": [[{"name": "Bo", "email": "bo@example.com"}]]}
    status, draft = call("POST", "/packets", new, sender)
    assert status == 201, (status, draft)
    packet = "/packets/" + draft["id"]
    digest = call("PUT", packet + "/documents/a.txt", "v1", sender)[1]["documents"][0]["digest"]
    call("POST", packet + "/send", None, sender)

    link = mailed("bo@example.com", r"/sign/[0-9a-f]{64}")
    form = {"content-type": "application/x-www-form-urlencoded"}
    call("POST", link + "/sign", "digests=" + digest, form)
    assert call("GET", packet, None, sender)[1]["status"] == "complete"


for fill in [fill_with_drafts, fill_with_replacements]:
    server = start(fill.__name__)
    try:
        ann, eve = sign_up("ann@example.com"), sign_up("eve@example.com")
        refusal = fill(eve)
        assert "used up your room" in refusal["message"], refusal
        send_and_sign(ann)
    finally:
        server.kill()
        server.wait()
