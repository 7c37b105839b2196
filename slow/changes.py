#!/usr/bin/env python3
"""Fills the largest packet's audit trail with changes of signer, and withdraws it. After
`stet build`, run it as `slow/changes.py tmp/main`."""
import json
import os
import socket
import sys
import tempfile

with socket.socket() as probe:
    probe.bind(("127.0.0.1", 0))
    port = probe.getsockname()[1]

# test/largest.py expects to start as the gate starts it.
os.environ.update(PROGRAM=os.path.abspath(sys.argv[1]), PORT=str(port), URL=f"http://127.0.0.1:{port}")
sys.path.append(os.path.abspath(os.path.dirname(__file__) + "/../test"))
folder = tempfile.TemporaryDirectory()
os.chdir(folder.name)
from largest import call, draft, link, longest_person, sign, sign_up, start


def change_and_withdraw(ann):
    # The packet keeps every former signer, and a draft's trail has room for the most.
    packet, _ = draft(ann, range(100, 200))
    for change in range(1_700):
        call("PUT", packet + "/signers/100", 200, longest_person(1_000 + change), ann)
    call("POST", packet + "/send", 200, None, ann)
    for signer in range(100, 199):
        sign(signer)

    # The first of these ends 50 signatures, and the last fills the trail.
    for signer in range(200, 225):
        call("PUT", packet + "/signers/1", 200, longest_person(signer), ann)
    assert b"too_many_changes" in call("PUT", packet + "/signers/1", 409, longest_person(300), ann)
    call("GET", link(100), 410)
    sign(224)

    call("POST", packet + "/withdraw", 200, {"reason": "𝒜" * 1_000}, ann)
    assert call("GET", link(198), 200).count(b"/files/") == 50
    entries = json.loads(call("GET", packet + "/trail", 200, None, ann))["entries"]
    assert entries[-1]["action"] == "withdrawn"


server = start()
try:
    change_and_withdraw(sign_up())
finally:
    server.kill()
    server.wait()
    folder.cleanup()
