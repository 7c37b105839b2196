#!/usr/bin/env python3
"""Fills the largest packet's audit trail with changes of signer, and withdraws it. After
`stet build`, run it as `slow/changes.py tmp/main`."""
import os
import sys

sys.path.append(os.path.dirname(os.path.abspath(__file__)) + "/../test")
from harness import Server
from largest import draft, link, longest_person


def change_and_withdraw(server, ann):
    # The packet keeps every former signer, and a draft's trail has room for the most.
    packet, _ = draft(server, ann, range(100, 200))
    for change in range(1_700):
        server.call("PUT", packet + "/signers/100", 200, longest_person(1_000 + change), ann)
    server.call("POST", packet + "/send", 200, None, ann)
    for signer in range(100, 199):
        server.sign(link(server, signer))

    # The first of these ends 50 signatures, and the last fills the trail.
    for signer in range(200, 225):
        server.call("PUT", packet + "/signers/1", 200, longest_person(signer), ann)
    assert b"too_many_changes" in server.call("PUT", packet + "/signers/1", 409, longest_person(300), ann)
    server.call("GET", link(server, 100), 410)
    server.sign(link(server, 224))

    server.call("POST", packet + "/withdraw", 200, {"reason": "𝒜" * 1_000}, ann)
    assert server.call("GET", link(server, 198), 200).count(b"/files/") == 50
    entries = server.json("GET", packet + "/trail", 200, None, ann)["entries"]
    assert entries[-1]["action"] == "withdrawn"


with Server.from_command_line() as server:
    change_and_withdraw(server, server.sign_up("ann@example.com"))
