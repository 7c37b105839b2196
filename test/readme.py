#!/usr/bin/env python3
"""Runs README.md's example as it's shown, but on the gate's port."""
import hashlib
import os
import pathlib
import re
import subprocess

readme = (pathlib.Path(__file__).parent.parent / "README.md").read_text()
[example] = re.findall(r"```sh\n(.*?)```", readme, re.DOTALL)
os.mkdir("tmp")
os.symlink(os.environ["PROGRAM"], "tmp/main")

# Stop at the first failure, and leave no server behind.
script = "trap 'kill $server 2>/dev/null || true; wait' EXIT\n" + example.replace("8080", os.environ["PORT"])
subprocess.run(["bash", "-eu", "-c", script], env={**os.environ, "TMPDIR": os.getcwd()}, check=True)

[folder] = pathlib.Path().glob("tmp.*")
lease, certificate = (folder / "lease.txt").read_bytes(), (folder / "certificate.txt").read_text()
assert (folder / "signed-lease.txt").read_bytes() == lease
assert hashlib.sha256(lease).hexdigest() in certificate
for name in ["Bo", "Cy", "Di"]:
    assert f'"{name}" <{name.lower()}@example.com> signed' in certificate, certificate
