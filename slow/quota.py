#!/usr/bin/env python3
"""Fills a sender's real quota of 10 GiB, so it needs that much room in the temporary folder.
After `stet build`, run it as `slow/quota.py tmp/main`."""
import http.client
import json
import os
import re
import socket
import subprocess
import sys
import tempfile
import time

QUOTA = 10 << 30
MAX_FILE = 100 << 20

with socket.socket() as probe:
    probe.bind(("127.0.0.1", 0))
    PORT = probe.getsockname()[1]


def call(method, path, status, body, token=None):
    headers = {"authorization": f"Bearer {token}"} if token else {}
    if isinstance(body, dict):
        body, headers["content-type"] = json.dumps(body), "application/json"
    connection = http.client.HTTPConnection("127.0.0.1", PORT, timeout=120)
    connection.request(method, path, body, headers)
    reply = connection.getresponse()
    contents = reply.read()
    connection.close()
    assert reply.status == status, (method, path, reply.status, contents[:300])
    return json.loads(contents or "null")


def sign_up():
    call("POST", "/codes", 202, {"email": "ann@example.com"})
    for _ in range(600):
        with open("server.log") as log:
            mail = log.read().partition('to "ann@example.com"')[2]
        if code := re.search(r"\b\w{4}-\w{4}-\w{4}\b", mail):
            login = {"email": "ann@example.com", "password": "a long password", "code": code[0]}
            return call("POST", "/join", 201, login)["token"]
        time.sleep(0.1)
    raise AssertionError("no code was mailed")


def fill_quota(token):
    new = {"title": "Lease", "groups": [[{"name": "Bo", "email": "bo@example.com"}]]}
    path = f"/packets/{call('POST', '/packets', 201, new, token)['id']}/documents/lease.pdf"
    for used in range(0, QUOTA, MAX_FILE):
        version = str(used).encode().ljust(min(MAX_FILE, QUOTA - used))
        call("PUT", path, 200 if used else 201, version, token)
    assert call("PUT", path, 403, b"x", token)["error"] == "over_quota"


program = os.path.abspath(sys.argv[1])
settings = {
    "SMTP": "log",
    "MAIL_FROM": "sign@example.com",
    "PORT": str(PORT),
    "PUBLIC_URL": f"http://127.0.0.1:{PORT}",
}
with tempfile.TemporaryDirectory() as folder:
    os.chdir(folder)
    with open("server.log", "wb") as log:
        server = subprocess.Popen([program], env=settings, stdout=subprocess.PIPE, stderr=log)
    try:
        assert server.stdout.readline(), "the server didn't start"
        fill_quota(sign_up())
    finally:
        server.kill()
        server.wait()
print("ok")
