"""Starts the built server, calls it and reads its mail, for the scripts here and in slow/."""
import contextlib
import http.client
import json
import os
import re
import socket
import subprocess
import sys
import tempfile
import time

CODE = r"\b\w{4}-\w{4}-\w{4}\b"
LINK = r"/sign/[0-9a-f]{64}"


def wait_for(find, seconds=20, failure="it didn't happen in time"):
    deadline = time.monotonic() + seconds
    while not (found := find()):
        assert time.monotonic() < deadline, failure
        time.sleep(0.02)
    return found


def free_port():
    with socket.create_server(("127.0.0.1", 0)) as probe:
        return probe.getsockname()[1]


def environment(port, **settings):
    # With SMTP=log, mail is printed in the log.
    usual = {"SMTP": "log", "MAIL_FROM": "sign@example.com", "PUBLIC_URL": f"http://127.0.0.1:{port}"}
    return {**os.environ, **usual, "PORT": str(port), "DATA": "data", **settings}


class Server:
    """Runs for the length of a `with`, in a folder of its own. The program and the port are the
    gate's by default. `saved` is an archive of data to start from, and `settings` go in its environment."""

    def __init__(self, program=None, port=None, parent_folder=".", saved=None, timeout=60, **settings):
        self.program = program or os.environ["PROGRAM"]
        self.port = port or int(os.environ["PORT"])
        self.parent_folder, self.saved, self.timeout, self.settings = parent_folder, saved, timeout, settings
        self.process = None

    @classmethod
    def from_command_line(cls, **options):
        """For a script in slow/, which is run by hand with the program's path."""
        return cls(os.path.abspath(sys.argv[1]), free_port(), tempfile.gettempdir(), **options)

    def __enter__(self):
        with contextlib.ExitStack() as stack:
            self.folder = stack.enter_context(tempfile.TemporaryDirectory(dir=self.parent_folder))
            self.set_up(stack)
            self.cleanup = stack.pop_all()
        return self

    def __exit__(self, *_):
        self.cleanup.close()

    def set_up(self, stack):
        if self.saved:
            subprocess.run(["tar", "xzmf", self.saved, "-C", self.folder], check=True)
        stack.callback(self.kill)
        self.start()

    def start(self):
        with open(self.folder + "/server.log", "ab") as log:
            env = environment(self.port, **self.settings)
            self.process = subprocess.Popen([self.program], cwd=self.folder, env=env, stdout=subprocess.PIPE, stderr=log)
        assert self.process.stdout.readline(), "the server didn't start"

    def kill(self):
        if self.process:
            self.process.kill()
            self.process.communicate()
            self.process = None

    def request(self, method, path, body=None, headers=None):
        """Returns the reply's status and its bytes."""
        headers = dict(headers or {})
        if isinstance(body, dict):
            body, headers["content-type"] = json.dumps(body), "application/json"
        with contextlib.closing(http.client.HTTPConnection("127.0.0.1", self.port, timeout=self.timeout)) as connection:
            connection.request(method, path, body, headers)
            reply = connection.getresponse()
            return reply.status, reply.read()

    def call(self, method, path, status, body=None, headers=None):
        """Checks the reply's status, and returns its bytes."""
        actual, contents = self.request(method, path, body, headers)
        assert actual == status, (method, path[:120], actual, contents[:300])
        return contents

    def json(self, *call):
        return json.loads(self.call(*call))

    def log(self):
        with open(self.folder + "/server.log", errors="replace") as log:
            return log.read()

    def mail_text(self, address):
        """Returns the log from the first mail to the address on."""
        return self.log().partition(f'to "{address}"')[2]

    def mailed(self, address, pattern):
        """Waits for the pattern to be found in `mail_text`, and returns what it finds."""
        return wait_for(lambda: re.search(pattern, self.mail_text(address)), 60, f"{address} got no mail")[0]

    def sign_up(self, address):
        """Returns the new sender's headers."""
        self.call("POST", "/codes", 202, {"email": address})
        login = {"email": address, "password": "a long password", "code": self.mailed(address, CODE)}
        return {"authorization": "Bearer " + self.json("POST", "/join", 201, login)["token"]}

    def sign(self, link, status=303, digests=None):
        """Signs for the digests that the link's page shows, unless others are given."""
        digests = digests or re.search(r'name="digests" value="([^"]+)"', self.call("GET", link, 200).decode())[1]
        form = {"content-type": "application/x-www-form-urlencoded"}
        self.call("POST", link + "/sign", status, "digests=" + digests, form)
