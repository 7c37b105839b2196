#!/usr/bin/env python3
"""Checks that an empty SENDERS stops the server, and doesn't let anyone in. A scene can't, since it
takes an empty variable as unset."""
import os
import subprocess

from harness import environment

env = environment(os.environ["PORT"], SENDERS="")
server = subprocess.run([os.environ["PROGRAM"]], env=env, capture_output=True, timeout=60)
assert server.returncode == 2 and b"SENDERS" in server.stderr, server
