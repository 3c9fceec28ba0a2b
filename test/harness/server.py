"""Runs the built server, and calls it as its admin's page would."""
import http.client
import json
import os
import subprocess
import time
from contextlib import contextmanager

EMAIL, PASSWORD = "admin@example.com", "a-long-password"


class Server:
    def __init__(self, folder):
        self.folder = folder
        self.slowest = {}  # how many seconds each export has taken, at most
        self._session = {}

    @contextmanager
    def running(self):
        """Kills it at the end. Running it again starts it on what it had saved."""
        settings = {"ADMIN_EMAIL": EMAIL, "ADMIN_PASSWORD": PASSWORD, "DATA": self.folder}
        program, environment = os.environ["PROGRAM"], {**os.environ, **settings}
        with open("server.log", "a") as log:
            with subprocess.Popen([program], env=environment, stderr=log) as process:
                try:
                    self._sign_in()
                    yield self
                finally:
                    process.kill()

    def call(self, export, refusal=None, file=None, **arguments):
        """Expects the call to succeed, or else to be refused with the words in `refusal`."""
        start = time.monotonic()
        connection = http.client.HTTPConnection("127.0.0.1", int(os.environ["PORT"]), timeout=60)
        sent, kind = as_form(arguments, file) if file else as_json(arguments)
        headers = {"content-type": kind, **self._session}
        connection.request("POST", f"/_calls/{export}", sent.encode(), headers)
        reply = connection.getresponse()
        body = reply.read()
        connection.close()
        self.slowest[export] = max(self.slowest.get(export, 0), time.monotonic() - start)
        if refusal:
            assert reply.status == 400 and refusal in body.decode(), (export, reply.status, body)
            return None
        assert reply.status == 200, (export, reply.status, body)
        if cookies := reply.headers.get_all("set-cookie"):
            self._session["cookie"] = "; ".join(cookie.split(";")[0] for cookie in cookies)
        return json.loads(body)

    def print_slowest(self, *exports):
        for export in exports or sorted(self.slowest):
            print(f"{self.folder}: {export} took up to {self.slowest[export]:.2f} s")

    def _sign_in(self):
        for _ in range(300):
            try:
                return self.call("account/sign_in", email=EMAIL, password=PASSWORD)
            except ConnectionError:
                time.sleep(0.1)
        raise SystemExit("The server didn't start.")


def as_json(arguments):
    return json.dumps(arguments), "application/json"


def as_form(arguments, file):
    parts = {'"arguments"': json.dumps({**arguments, "file": 1}), '"file"; filename="a.csv"': file}
    form = "".join(
        f"--cut\r\ncontent-disposition: form-data; name={name}\r\n\r\n{text}\r\n"
        for name, text in parts.items()
    )
    return f"{form}--cut--\r\n", "multipart/form-data; boundary=cut"


def case_of(variant):
    return variant if isinstance(variant, str) else next(iter(variant))
