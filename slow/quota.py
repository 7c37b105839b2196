#!/usr/bin/env python3
"""Fills one sender's real quota of 10 GiB, so it needs that much room in the temporary folder,
and another's of 100,000 files. After `stet build`, run it as `slow/quota.py tmp/main`."""
import os
import sys
from concurrent.futures import ThreadPoolExecutor

sys.path.append(os.path.dirname(os.path.abspath(__file__)) + "/../test")
from harness import Server

QUOTA = 10 << 30
MAX_FILE = 100 << 20


def new_document(server, sender):
    new = {"title": "Lease", "groups": [[{"name": "Bo", "email": "bo@example.com"}]]}
    return f"/packets/{server.json('POST', '/packets', 201, new, sender)['id']}/documents/lease.pdf"


def fill_quota(server, sender):
    path = new_document(server, sender)
    for used in range(0, QUOTA, MAX_FILE):
        version = str(used).encode().ljust(min(MAX_FILE, QUOTA - used))
        server.json("PUT", path, 200 if used else 201, version, sender)
    assert server.json("PUT", path, 403, b"x", sender)["error"] == "over_quota"


def fill_with_files(server, sender):
    def add_versions(_):
        path = new_document(server, sender)
        for version in range(1_000):
            server.json("PUT", path, 200 if version else 201, str(version), sender)

    list(ThreadPoolExecutor(8).map(add_versions, range(100)))
    assert server.json("PUT", new_document(server, sender), 507, b"x", sender)["error"] == "too_many_files"


with Server.from_command_line(timeout=120) as server:
    fill_quota(server, server.sign_up("ann@example.com"))
    fill_with_files(server, server.sign_up("eve@example.com"))
print("ok")
