#!/usr/bin/env python3
"""Has the built server mail through a small SMTP relay that needs TLS and a login.

The scenes' relay takes any password or none, so only this shows that SMTP_LOGIN is used.
"""
import base64
import contextlib
import datetime
import itertools
import os
import shutil
import socketserver
import ssl
import subprocess
import sys
import threading

from service import call, printed, running, start, wait_for

USER, PASSWORD = "records", "p@ss:word-of-the-office"
booking_numbers = itertools.count()


def make_certificates():
    def openssl(*args):
        key = ["-newkey", "rsa:2048", "-nodes", "-days", "2"]
        subprocess.run(["openssl", "req", "-x509", *key, *args], check=True, capture_output=True)

    openssl("-subj", "/CN=Test root", "-keyout", "root.key", "-out", "root.pem")
    openssl(
        *["-subj", "/CN=localhost", "-keyout", "relay.key", "-out", "relay.pem"],
        *["-CA", "root.pem", "-CAkey", "root.key"],
        *["-addext", "subjectAltName=DNS:localhost", "-addext", "basicConstraints=CA:FALSE"],
    )


class Conversation(socketserver.BaseRequestHandler):
    def say(self, *lines):
        self.request.sendall("".join(f"{line}\r\n" for line in lines).encode())

    def handle(self):
        with contextlib.suppress(OSError):
            self.converse(self.server)

    def converse(self, relay):
        self.request.settimeout(60)
        reader, has_tls, is_signed_in, recipient = self.request.makefile("rb"), False, False, None
        self.say("220 localhost")
        while line := reader.readline().decode().strip():
            verb = line.split()[0].upper()
            if verb == "EHLO":
                offer = "STARTTLS" if relay.offers_tls and not has_tls else "AUTH PLAIN"
                self.say("250-localhost", f"250 {offer}")
            elif verb == "STARTTLS" and relay.offers_tls:
                self.say("220 go ahead")
                self.request = relay.tls.wrap_socket(self.request, server_side=True)
                reader, has_tls = self.request.makefile("rb"), True
            elif verb == "AUTH":
                login = tuple(base64.b64decode(line.split()[2]).decode().split("\0")[1:])
                relay.logins.append((login, has_tls))
                is_signed_in = login == (USER, PASSWORD)
                self.say("235 welcome" if is_signed_in else f"535 5.7.8 not {login[1]}")
            elif verb == "QUIT":
                return self.say("221 bye")
            elif not is_signed_in:
                self.say("530 5.7.0 sign in first")
            elif verb == "DATA":
                self.say("354 go ahead")
                if b".\r\n" in reader:
                    relay.recipients.append(recipient)
                    self.say("250 queued")
            else:
                if verb == "RCPT":
                    recipient = line[line.index("<") + 1 : line.index(">")]
                self.say("250 ok")


class Relay(socketserver.ThreadingTCPServer):
    daemon_threads = True

    def __init__(self, offers_tls):
        super().__init__(("127.0.0.1", 0), Conversation)
        self.offers_tls, self.logins, self.recipients = offers_tls, [], []
        self.tls = ssl.SSLContext(ssl.PROTOCOL_TLS_SERVER)
        self.tls.load_cert_chain("relay.pem", "relay.key")
        threading.Thread(target=self.serve_forever, daemon=True).start()


def settings_for(relay, login, roots="root.pem"):
    settings = {"SMTP": f"localhost:{relay.server_address[1]}"}
    if login:
        settings["SMTP_LOGIN"] = login
    if roots:
        settings["SSL_CERT_FILE"] = os.path.abspath(roots)
    return settings


def try_mail(login, offers_tls=True, roots="root.pem"):
    """Returns how a new victim's mail ended, and the logins and the mails that the relay got."""
    relay = Relay(offers_tls)
    with running(**settings_for(relay, login, roots)):
        inmate = {
            "booking_number": f"B{next(booking_numbers)}",
            "name": "Lee",
            "unit": "C",
            "sentence_start": str(datetime.date.today()),
            "sentence_days": 10,
        }
        id = call("/inmates", inmate)["id"]
        victims = f"/inmates/{id}/victims"
        victim_id = call(victims, {"name": "Vi", "email": "vi@example.org"})["id"]

        def outcome():
            is_sent = any(notice["sent_at"] for notice in call("/notices", inmate_id=id)["items"])
            return "sent" if is_sent else call(victims)["items"][0]["mail_failure"]

        ended = wait_for(outcome)
        call(f"{victims}/{victim_id}/withdraw", {})  # so that no later relay gets a retry
    relay.shutdown()
    return ended, relay.logins, relay.recipients


def check(found, expected):
    assert found == expected, f"{found} isn't {expected}\n{printed()[-2000:]}"


if not shutil.which("openssl"):
    with open(os.environ["SKIP_FILE"], "w") as reason:
        reason.write("it needs openssl, to make the relay's certificate")
    sys.exit(0)

make_certificates()
right, wrong = f"{USER}:{PASSWORD}@localhost", f"{USER}:an-old-password@localhost"
check(try_mail(right), ("sent", [((USER, PASSWORD), True)], ["vi@example.org"]))

# A bad login is the office's fault, so the victim's address isn't marked as refused.
check(try_mail(wrong), ("not_delivered", [((USER, "an-old-password"), True)], []))
check(try_mail(None), ("not_delivered", [], []))

# The password goes only to the host that it's for, once that has proved who it is.
check(try_mail(right, offers_tls=False), ("not_delivered", [], []))
check(try_mail(right, roots=None), ("not_delivered", [], []))
for bad_setting in [f"{USER}:{PASSWORD}@mail.example.org", PASSWORD]:
    server = start(**settings_for(Relay(offers_tls=True), bad_setting))
    try:
        check(server.wait(timeout=60), 1)
    finally:
        server.kill()

log = printed()
assert "535" in log and "word-of-the-office" not in log and "an-old-password" not in log, log
