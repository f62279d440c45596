# What the scripts share: the built server, a real mail relay for it, and a client.
import contextlib
import datetime
import email
import email.policy
import http.client
import json
import os
import socket
import socketserver
import subprocess
import threading
import time
import uuid

PORT = int(os.environ["PORT"])

# The next Saturday that's at least two days away, since the server uses the real clock.
SOON = datetime.date.today() + datetime.timedelta(days=2)
SATURDAY = SOON + datetime.timedelta(days=(5 - SOON.weekday()) % 7)

inbox = []  # the text of each mail, in the order of delivery


class Relay(socketserver.StreamRequestHandler):
    """Calls the server's `before_delivery` with each mail, and then puts its text in the inbox."""

    def handle(self):
        # The server may be stopped in the middle of a mail.
        with contextlib.suppress(ConnectionError):
            self.converse()

    def converse(self):
        self.wfile.write(b"220 relay\r\n")
        for line in self.rfile:
            command = line.strip().upper()
            if command == b"QUIT":
                self.wfile.write(b"221 bye\r\n")
                return
            if command == b"DATA":
                self.wfile.write(b"354 go on\r\n")
                self.deliver()
            self.wfile.write(b"250 ok\r\n")

    def deliver(self):
        data = b""
        for line in self.rfile:
            if line == b".\r\n":
                break
            data += line.removeprefix(b".")
        mail = email.message_from_bytes(data, policy=email.policy.default)
        self.server.before_delivery(mail)
        inbox.append(mail.get_content().replace("\r\n", "\n"))


class Client:
    cookie = ""

    def call(self, export, **arguments):
        headers = {
            "Content-Type": "application/json",
            "Cookie": self.cookie,
            "Idempotency-Key": str(uuid.uuid4()),
        }
        connection = http.client.HTTPConnection("127.0.0.1", PORT, timeout=30)
        connection.request("POST", f"/_calls/{export}", json.dumps(arguments), headers)
        response = connection.getresponse()
        body = response.read()
        connection.close()
        if cookies := response.headers.get_all("Set-Cookie"):
            self.cookie = "; ".join(cookie.split(";")[0] for cookie in cookies)
        assert response.status == 200, (export, response.status, body)
        return json.loads(body)


def wait_for(what, condition):
    deadline = time.monotonic() + 30
    while not condition():
        assert time.monotonic() < deadline, f"gave up waiting for {what}: {inbox}"
        time.sleep(0.05)


def is_listening():
    with socket.socket() as probe:
        return probe.connect_ex(("127.0.0.1", PORT)) == 0


@contextlib.contextmanager
def running_server(before_delivery=lambda mail: None):
    relay = socketserver.ThreadingTCPServer(("127.0.0.1", 0), Relay)
    relay.daemon_threads = True
    relay.before_delivery = before_delivery
    threading.Thread(target=relay.serve_forever, daemon=True).start()
    settings = {
        "ADMIN_EMAIL": "admin@example.com",
        "ADMIN_PASSWORD": "a-password",
        "SMTP": f"127.0.0.1:{relay.server_address[1]}",
        "MAIL_FROM": "app@example.com",
        "SITE_URL": f"http://127.0.0.1:{PORT}",
    }
    server = subprocess.Popen([os.environ["PROGRAM"]], env={**os.environ, **settings})
    try:
        wait_for("the server", is_listening)
        yield
    finally:
        server.kill()
        server.wait()
