#!/usr/bin/env python3
# A letter has to wait for one that's already on its way. A scene's relay delivers each mail as it
# arrives, so this runs the built server against a real one that holds a mail back.
import datetime
import email
import email.policy
import http.client
import json
import os
import socket
import socketserver
import subprocess
import threading
import time
import uuid

PORT = int(os.environ["PORT"])

# The next Saturday that's at least two days away, since the server uses the real clock.
SOON = datetime.date.today() + datetime.timedelta(days=2)
SATURDAY = SOON + datetime.timedelta(days=(5 - SOON.weekday()) % 7)

inbox = []  # the text of each mail, in the order of delivery
is_holding = threading.Event()


class Relay(socketserver.StreamRequestHandler):
    """Holds the first news for three seconds, and delivers any other mail at once."""

    def handle(self):
        self.wfile.write(b"220 relay\r\n")
        for line in self.rfile:
            command = line.strip().upper()
            if command == b"QUIT":
                self.wfile.write(b"221 bye\r\n")
                return
            if command == b"DATA":
                self.wfile.write(b"354 go on\r\n")
                self.deliver()
            self.wfile.write(b"250 ok\r\n")

    def deliver(self):
        data = b""
        for line in self.rfile:
            if line == b".\r\n":
                break
            data += line.removeprefix(b".")
        mail = email.message_from_bytes(data, policy=email.policy.default)
        assert "ann@example.com" in mail["To"]
        if mail["Subject"].startswith("News") and not is_holding.is_set():
            is_holding.set()
            time.sleep(3)
        inbox.append(mail.get_content().replace("\r\n", "\n"))


class Client:
    cookie = ""

    def call(self, export, **arguments):
        headers = {
            "Content-Type": "application/json",
            "Cookie": self.cookie,
            "Idempotency-Key": str(uuid.uuid4()),
        }
        connection = http.client.HTTPConnection("127.0.0.1", PORT, timeout=30)
        connection.request("POST", f"/_calls/{export}", json.dumps(arguments), headers)
        response = connection.getresponse()
        body = response.read()
        connection.close()
        if cookies := response.headers.get_all("Set-Cookie"):
            self.cookie = "; ".join(cookie.split(";")[0] for cookie in cookies)
        assert response.status == 200, (export, response.status, body)
        return json.loads(body)


def wait_for(what, condition):
    deadline = time.monotonic() + 30
    while not condition():
        assert time.monotonic() < deadline, f"gave up waiting for {what}: {inbox}"
        time.sleep(0.05)


def is_listening():
    with socket.socket() as probe:
        return probe.connect_ex(("127.0.0.1", PORT)) == 0


def confirm_and_cancel():
    admin, ann = Client(), Client()
    admin.call("account/sign_in", email="admin@example.com", password="a-password")
    booth = {"name": "Lions Pancakes", "directions": "", "time_zone": "UTC"}
    admin.call("fair/describe", change={"now": booth})
    till = admin.call("jobs/add", details={"name": "Till", "duties": ""})
    date, open_hours, morning = str(SATURDAY), {"from": 8, "to": 14}, {"from": 8, "to": 11}
    admin.call("days/add", date=date, open=open_hours)
    admin.call("days/set_need", date=date, job_id=till, span=morning, people=1)

    joining = {"name": "Ann", "email": "ann@example.com", "password": "a-password"}
    ann.call("account/join", **joining)
    wait_for("Ann's code", lambda: inbox)
    ann.call("account/join", **joining, code=inbox.pop().splitlines()[0])
    terms = {"window": open_hours, "most_hours": 3, "ruled_out": [], "note": ""}
    offer_id = ann.call("offers/make", date=date, terms=terms)

    shift = {"job_id": till, "span": morning}
    admin.call("shifts/assign", offer_id=offer_id, seen=terms, shift=shift)
    wait_for("the relay to hold the first letter", is_holding.is_set)
    time.sleep(1)
    admin.call("shifts/cancel", offer_id=offer_id, shift=shift)
    wait_for("both letters", lambda: len(inbox) >= 2)

    news = inbox[-1].split("\n\nThe latest")[0]
    day = f"Saturday, {SATURDAY:%B} {SATURDAY.day}"
    assert news.endswith(f"You're no longer down for Till from 8 am to 11 am on {day}."), inbox


relay = socketserver.ThreadingTCPServer(("127.0.0.1", 0), Relay)
relay.daemon_threads = True
threading.Thread(target=relay.serve_forever, daemon=True).start()
settings = {
    "ADMIN_EMAIL": "admin@example.com",
    "ADMIN_PASSWORD": "a-password",
    "SMTP": f"127.0.0.1:{relay.server_address[1]}",
    "MAIL_FROM": "app@example.com",
    "SITE_URL": f"http://127.0.0.1:{PORT}",
}
server = subprocess.Popen([os.environ["PROGRAM"]], env={**os.environ, **settings})
try:
    wait_for("the server", is_listening)
    confirm_and_cancel()
finally:
    server.kill()
    server.wait()
