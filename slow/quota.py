#!/usr/bin/env python3
"""Fills one sender's real quota of 10 GiB, so it needs that much room in the temporary folder,
and another's of 100,000 files. After `stet build`, run it as `slow/quota.py tmp/main`."""
import http.client
import json
import os
import re
import socket
import subprocess
import sys
import tempfile
import time
from concurrent.futures import ThreadPoolExecutor

QUOTA = 10 << 30
MAX_FILE = 100 << 20

with socket.socket() as probe:
    probe.bind(("127.0.0.1", 0))
    PORT = probe.getsockname()[1]


def call(method, path, status, body, token=None):
    headers = {"authorization": f"Bearer {token}"} if token else {}
    if isinstance(body, dict):
        body, headers["content-type"] = json.dumps(body), "application/json"
    connection = http.client.HTTPConnection("127.0.0.1", PORT, timeout=120)
    connection.request(method, path, body, headers)
    reply = connection.getresponse()
    contents = reply.read()
    connection.close()
    assert reply.status == status, (method, path, reply.status, contents[:300])
    return json.loads(contents or "null")


def sign_up(address):
    call("POST", "/codes", 202, {"email": address})
    for _ in range(600):
        with open("server.log") as log:
            mail = log.read().partition(f'to "{address}"')[2]
        if code := re.search(r"\b\w{4}-\w{4}-\w{4}\b", mail):
            login = {"email": address, "password": "a long password", "code": code[0]}
            return call("POST", "/join", 201, login)["token"]
        time.sleep(0.1)
    raise AssertionError("no code was mailed")


def new_document(token):
    new = {"title": "Lease", "groups": [[{"name": "Bo", "email": "bo@example.com"}]]}
    return f"/packets/{call('POST', '/packets', 201, new, token)['id']}/documents/lease.pdf"


def fill_quota(token):
    path = new_document(token)
    for used in range(0, QUOTA, MAX_FILE):
        version = str(used).encode().ljust(min(MAX_FILE, QUOTA - used))
        call("PUT", path, 200 if used else 201, version, token)
    assert call("PUT", path, 403, b"x", token)["error"] == "over_quota"


def fill_with_files(token):
    def add_versions(_):
        path = new_document(token)
        for version in range(1_000):
            call("PUT", path, 200 if version else 201, str(version), token)

    list(ThreadPoolExecutor(8).map(add_versions, range(100)))
    assert call("PUT", new_document(token), 507, b"x", token)["error"] == "too_many_files"


program = os.path.abspath(sys.argv[1])
settings = {
    "SMTP": "log",
    "MAIL_FROM": "sign@example.com",
    "PORT": str(PORT),
    "PUBLIC_URL": f"http://127.0.0.1:{PORT}",
}
with tempfile.TemporaryDirectory() as folder:
    os.chdir(folder)
    with open("server.log", "wb") as log:
        server = subprocess.Popen([program], env=settings, stdout=subprocess.PIPE, stderr=log)
    try:
        assert server.stdout.readline(), "the server didn't start"
        fill_quota(sign_up("ann@example.com"))
        fill_with_files(sign_up("eve@example.com"))
    finally:
        server.kill()
        server.wait()
print("ok")
