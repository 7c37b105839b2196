#!/usr/bin/env python3
"""Mails through a stand-in relay over TLS. A scene's relay can only refuse a recipient, with a bare
code. This one can give any reply at any step, and wait before it."""
import concurrent.futures
import contextlib
import email
import email.policy
import itertools
import os
import re
import socket
import socketserver
import ssl
import subprocess
import threading
import time

from harness import LINK, Server, free_port, wait_for

USUAL_REPLIES = {
    "greeting": "220 localhost",
    "EHLO": "250-localhost\r\n250-STARTTLS\r\n250-PIPELINING\r\n250 AUTH PLAIN",
    "STARTTLS": "220 Go ahead",
    "AUTH": "235 Welcome",
    "MAIL": "250 OK",
    "RCPT": "250 OK",
    "DATA": "354 Go ahead",
    "end": "250 OK",  # of the mail
    "RSET": "250 OK",
    "QUIT": "221 Bye",
}


class Relay(socketserver.ThreadingTCPServer):
    """`replies` has its unusual replies by step, or by step and recipient. `waits` has seconds by step."""

    daemon_threads = True

    def __init__(self):
        super().__init__(("127.0.0.1", 0), Conversation)
        self.tls = ssl.SSLContext(ssl.PROTOCOL_TLS_SERVER)
        self.tls.load_cert_chain("cert.pem", "key.pem")
        self.replies, self.waits, self.mails, self.hangs_up_after = {}, {}, [], None

    def mails_to(self, name):
        return [mail for mail in self.mails if mail["to"] == f"{name}@example.com"]


class Conversation(socketserver.BaseRequestHandler):
    to = None

    def answer(self, step, usual=None):
        time.sleep(self.server.waits.get(step, 0))
        replies = self.server.replies
        reply = replies.get((step, self.to)) or replies.get(step) or usual or USUAL_REPLIES[step]
        self.request.sendall(reply.encode() + b"\r\n")
        if (step, self.to) == self.server.hangs_up_after:
            self.request.shutdown(socket.SHUT_RDWR)
            raise ConnectionAbortedError
        return reply < "4"

    def handle(self):
        with contextlib.suppress(OSError):
            self.answer("greeting")
            lines = self.request.makefile("rb")
            while line := lines.readline().decode():
                step = line.split()[0]
                if step == "RCPT":
                    self.to = re.search(r"<(\w+)@", line)[1]

                # A client can send these three together, before it hears that one was refused.
                if step in ("RCPT", "DATA") and not is_accepted:
                    self.answer("out of order", "503 5.5.1 Bad sequence of commands")
                    continue

                is_accepted = self.answer(step)
                if step == "STARTTLS" and is_accepted:
                    time.sleep(self.server.waits.get("handshake", 0))
                    self.request = self.server.tls.wrap_socket(self.request, server_side=True)
                    lines = self.request.makefile("rb")
                if step == "DATA" and is_accepted:
                    self.take_mail(lines)

    def take_mail(self, lines):
        text = b""
        while (line := lines.readline()) != b".\r\n":
            if not line:
                return
            text += line.removeprefix(b".")
        if self.answer("end"):
            self.server.mails.append(email.message_from_bytes(text, policy=email.policy.default))


class Office(Server):
    """A server and its relay, where Ann has an account."""

    def __init__(self):
        super().__init__(port=free_port(), SMTP_LOGIN="office:secret@localhost", SSL_CERT_FILE=os.path.abspath("cert.pem"))

    def set_up(self, stack):
        self.relay = stack.enter_context(Relay())
        threading.Thread(target=self.relay.serve_forever, args=[0.02], daemon=True).start()
        stack.callback(self.relay.shutdown)
        self.settings["SMTP"] = f"localhost:{self.relay.server_address[1]}"
        super().set_up(stack)
        self.ann = self.sign_up("ann@example.com")
        self.relay.mails.clear()

    def mail_text(self, address):
        return "".join(mail.get_content() for mail in self.relay.mails if mail["to"] == address)

    def send_to(self, *names, documents=("lease.pdf",)):
        new = {"title": "Lease", "groups": [[{"name": name, "email": f"{name}@example.com"} for name in names]]}
        packet = "/packets/" + self.json("POST", "/packets", 201, new, self.ann)["id"]
        for name in documents:
            self.call("PUT", f"{packet}/documents/{name}", 201, name, self.ann)
        self.call("POST", packet + "/send", 200, None, self.ann)
        return packet

    def standing(self, packet):
        return self.json("GET", packet, 200, None, self.ann)["signers"][0]["status"]

    def story(self, packet):
        entries = self.json("GET", packet + "/trail", 200, None, self.ann)["entries"]
        return ", ".join(f"{entry['action']} {entry['who'].partition('@')[0]}" for entry in entries)

    def logged(self, pattern):
        return [line for line in self.log().split("\n") if re.search(pattern, line)]

    def failures(self):
        return self.logged("gave up|will be retried")


def is_given_up(step, reply, hangs_up=False):
    with Office() as office:
        office.relay.replies = {(step, "al"): reply}
        office.relay.hangs_up_after = (step, "al") if hangs_up else None
        packet = office.send_to("al")
        first = wait_for(office.failures)[0]
        assert "gave up" in first and packet.split("/")[2] in first and f"({reply[:3]} " in first, first
        wait_for(lambda: office.relay.mails_to("ann"))
        assert office.standing(packet) == "undelivered"
        assert office.story(packet).endswith("asked al, undelivered al")

        office.relay.replies, office.relay.hangs_up_after = {}, None
        office.call("POST", packet + "/signers/1/resend", 200, None, office.ann)
        [reminder] = wait_for(lambda: office.relay.mails_to("al"))
        assert [mail["subject"] for mail in office.relay.mails_to("ann")] == ["Couldn't deliver: Lease"]
        office.sign(re.search(LINK, reminder.get_content())[0])


def is_retried(step, reply, hangs_up=False):
    with Office() as office:
        office.relay.replies = {step: reply}
        office.relay.hangs_up_after = (step, "al") if hangs_up else None
        packet = office.send_to("al")
        first = wait_for(office.failures)[0]
        assert "will be retried" in first, (step, first)
        assert office.standing(packet) == "asked" and office.story(packet).endswith("asked al")
        assert not office.relay.mails


def refusals():
    is_given_up("RCPT", "550 5.4.1 Recipient address rejected: Access denied")
    is_given_up("RCPT", "550 5.7.1 unable to relay")
    is_given_up("end", "554 5.7.1 Message rejected as spam")
    is_retried("RCPT", "451 4.7.1 Try later")
    is_retried("RCPT", "530 5.7.0 Authentication required")
    is_retried("AUTH", "535 5.7.8 Wrong password")

    # The mail that tells Ann is refused too, and that's retried.
    with Office() as office:
        office.relay.replies = {"RCPT": "550 5.4.5 Daily sending quota exceeded"}
        packet = office.send_to("al")
        wait_for(lambda: len(office.failures()) == 2)
        assert office.story(packet).endswith("asked al, undelivered al")


def every_reply():
    """Whether a request is given up on depends on the step and the code, and not on the words."""
    codes = [code for code in range(500, 600) if code != 530]
    for step, words in itertools.product(
        ["RCPT", "DATA", "end"], ["No", "5.1.1 No such user", "5.7.1 No (451 at greeting)", "4.2.2 Full"]
    ):
        with Office() as office:
            office.relay.replies = {(step, f"s{code}"): f"{code} {words}" for code in codes}
            office.send_to(*[f"s{code}" for code in codes])
            wait_for(lambda: len(office.relay.mails_to("ann")) == len(codes) or office.logged("will be retried"))
            assert not office.logged("will be retried"), office.logged("will be retried")[0]
            wait_for(lambda: len(office.logged("gave up")) == len(codes))

    for step in ["RCPT", "DATA", "end"]:
        for reply in ["421 Closing", "450 5.1.1 Later (550 at recipients)", "452 Full", "530 5.1.1 Log in"]:
            is_retried(step, reply)
            is_retried(step, reply, hangs_up=True)
        for reply in ["521 5.7.1 Goodbye", "550 5.4.1 No", "552 5.5.3 Too many"]:
            is_given_up(step, reply, hangs_up=True)
    is_retried("RCPT", "250 OK", hangs_up=True)

    # These are about the server or its settings, and not about one mail.
    for step in ["greeting", "EHLO", "STARTTLS", "AUTH", "MAIL"]:
        for reply in ["451 Later", "550 5.1.1 No (550 at recipients)", "554 No"]:
            is_retried(step, reply)


def is_waited_for(office, waits):
    office.relay.waits = waits
    office.send_to("al")
    office.call("POST", "/codes", 202, {"email": "bo@example.com"})
    wait_for(lambda: len(office.relay.mails) >= 2 or office.failures(), seconds=90)
    assert not office.failures(), (waits, office.failures())
    assert sorted(mail["subject"] for mail in office.relay.mails) == ["Please sign: Lease", "Your sign-up code"]


def removal_during_a_try():
    """The removal mails nobody, so the mail that's on its way has to tell of it."""
    with Office() as office:
        packet = office.send_to("al", "cy", documents=["lease.pdf", "schedule.pdf"])
        office.sign(office.mailed("al@example.com", LINK))
        office.relay.waits = {"greeting": 5}
        office.call("PUT", packet + "/documents/lease.pdf", 200, "new", office.ann)
        time.sleep(0.2)
        office.call("DELETE", packet + "/documents/schedule.pdf", 200, None, office.ann)
        [mail] = wait_for(lambda: office.relay.mails_to("al")[1:], seconds=40)
        assert "replaced" in mail.get_content() and "taken a document out" in mail.get_content(), mail.get_content()


@contextlib.contextmanager
def slow_relays():
    """These take real time, so they run side by side while the rest is tested."""
    steps = ["greeting", "EHLO", "STARTTLS", "handshake", "AUTH", "MAIL", "RCPT", "DATA"]
    cases = [{"greeting": 30}, {"RCPT": 25}, {step: 5 for step in steps}]

    # EHLO comes twice, and the library gives a TLS handshake 25 seconds at most.
    cases += [{step: 22 if step in ("EHLO", "handshake") else 45} for step in steps]
    with contextlib.ExitStack() as stack:
        offices = [stack.enter_context(Office()) for _ in cases]
        pool = stack.enter_context(concurrent.futures.ThreadPoolExecutor(len(cases)))
        results = pool.map(is_waited_for, offices, cases)
        yield
        list(results)


if __name__ == "__main__":
    subprocess.run(
        "openssl req -x509 -newkey ec -pkeyopt ec_paramgen_curve:P-256 -nodes -keyout key.pem -out cert.pem"
        " -subj /CN=localhost -addext subjectAltName=DNS:localhost -addext basicConstraints=CA:FALSE".split(),
        check=True,
        capture_output=True,
    )
    with slow_relays():
        refusals()
        every_reply()
        removal_during_a_try()
