#!/usr/bin/env python3
"""Checks that an empty SENDERS stops the server, and doesn't let anyone in. A scene can't, since it
takes an empty variable as unset."""
import os
import subprocess

settings = {
    "SENDERS": "",
    "SMTP": "log",
    "MAIL_FROM": "sign@example.com",
    "PUBLIC_URL": os.environ["URL"],
}
server = subprocess.run(
    [os.environ["PROGRAM"]], env={**os.environ, **settings}, capture_output=True, timeout=60
)
assert server.returncode == 2 and b"SENDERS" in server.stderr, server
