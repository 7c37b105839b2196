#!/usr/bin/env python3
"""Starts the server on data from the last release that couldn't change a signer. There Ann sent
"Lease" to Al and Cy, then Bo, then Ed. Al signed, and a reminder to Cy was still waiting."""
import hashlib
import http.client
import json
import os
import re
import subprocess
import time

V1 = hashlib.sha256(b"v1").hexdigest()
PACKET = "/packets/06647c66efaa688ad76fe853c2886da7"
AL = "/sign/e20cb4f505549e13c9a23e0e00a77e353e6f9daa6747a9bf93a1b59c48b8b460"
CY = "/sign/48a83585316dd54cf10d0550ad357daa999d4e48ae0719f1ed60d7e412d22e30"

# This is what that release replied.
OLD_TRAIL = [
    {"at": "2027-01-07T15:22:05.969Z", "action": "created", "who": "ann@example.com"},
    {"at": "2027-01-07T15:22:05.974Z", "action": "added", "who": "ann@example.com", "document": {"name": "lease.txt", "digest": V1}},
    {"at": "2027-01-07T15:22:05.976Z", "action": "sent", "who": "ann@example.com"},
    {"at": "2027-01-07T15:22:05.976Z", "action": "asked", "who": "al@example.com", "name": "al"},
    {"at": "2027-01-07T15:22:05.976Z", "action": "asked", "who": "cy@example.com", "name": "cy"},
    {"at": "2027-01-07T15:22:06.000Z", "action": "signed", "who": "al@example.com", "name": "al", "digests": [V1]},
    {"at": "2027-01-07T15:22:06.040Z", "action": "resent", "who": "cy@example.com", "name": "cy"},
]


def call(method, path, status, body=None, headers=None):
    headers = dict(headers or {})
    if isinstance(body, dict):
        body, headers["content-type"] = json.dumps(body), "application/json"
    connection = http.client.HTTPConnection("127.0.0.1", int(os.environ["PORT"]), timeout=60)
    connection.request(method, path, body, headers)
    reply = connection.getresponse()
    contents = reply.read()
    connection.close()
    assert reply.status == status, (method, path, reply.status, contents[:300])
    return contents


def mailed(address, pattern):
    for _ in range(3000):
        with open("server.log", errors="replace") as log:
            if found := re.search(pattern, log.read().partition(f'to "{address}"')[2]):
                return found[0]
        time.sleep(0.02)
    raise AssertionError(f"{address} got no mail")


def sign(link, status):
    form = {"content-type": "application/x-www-form-urlencoded"}
    call("POST", link + "/sign", status, "digests=" + V1, form)


subprocess.run(["tar", "xzmf", os.path.dirname(__file__) + "/before_changes.tar.gz"], check=True)
settings = {"SMTP": "log", "MAIL_FROM": "sign@example.com", "PUBLIC_URL": os.environ["URL"]}
with open("server.log", "wb") as log:
    server = subprocess.Popen(
        [os.environ["PROGRAM"]], env={**os.environ, **settings}, stdout=subprocess.PIPE, stderr=log
    )

try:
    assert server.stdout.readline(), "the server didn't start"
    assert b"You have signed" in call("GET", AL, 200)
    for link in [CY, mailed("cy@example.com", r"/sign/[0-9a-f]{64}")]:
        assert b"I am cy." in call("GET", link, 200)

    login = call("POST", "/login", 200, {"email": "ann@example.com", "password": "ann password"})
    ann = {"authorization": "Bearer " + json.loads(login)["token"]}
    call("PUT", PACKET + "/signers/1", 200, {"name": "di", "email": "di@example.com"}, ann)
    call("GET", AL, 410)
    sign(AL, 410)
    sign(CY, 303)
    sign(mailed("di@example.com", r"/sign/[0-9a-f]{64}"), 303)

    entries = json.loads(call("GET", PACKET + "/trail", 200, None, ann))["entries"]
    assert entries[: len(OLD_TRAIL)] == OLD_TRAIL
    added = [f"{entry['action']} {entry['name']}" for entry in entries[len(OLD_TRAIL) :]]
    assert added == ["signer_changed di", "asked di", "signed cy", "signed di", "asked bo"], added
finally:
    server.kill()
