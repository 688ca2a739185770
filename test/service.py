"""Starts the built program and calls it, for the scripts here and in slow/."""
import contextlib
import http.client
import json
import os
import subprocess
import time
from decimal import Decimal

ADMIN_TOKEN = "the-admin-token-for-this-script"


class Client:
    """One caller, with a connection that only one thread may use at a time."""

    def __init__(self, token=ADMIN_TOKEN, timeout=60):
        self.headers = {"authorization": f"Bearer {token}", "content-type": "application/json"}
        self.connection = http.client.HTTPConnection("127.0.0.1", int(os.environ["PORT"]), timeout)

    def send(self, method, path, body=None):
        """Returns the reply's status and its text."""
        sent = None if body is None else json.dumps(body, separators=(",", ":"))
        self.connection.request(method, path, sent, self.headers)
        response = self.connection.getresponse()
        return response.status, response.read()

    def call(self, method, path, body=None):
        """Returns the JSON of a request that has to succeed, and prints its time if it's slow."""
        started = time.monotonic()
        status, text = self.send(method, path, body)
        took = time.monotonic() - started
        if took > 0.2:
            print(f"{method} {path}: {len(text)} bytes in {took:.1f} s")
        assert status in (200, 201), (method, path, status, text[:200])
        return json.loads(text, parse_float=Decimal)

    def add(self, path, **fields):
        return self.call("POST", path, fields)["id"]


@contextlib.contextmanager
def running():
    """Runs $PROGRAM until the block ends. The block starts once it answers."""
    server = subprocess.Popen([os.environ["PROGRAM"]], env={**os.environ, "ADMIN_TOKEN": ADMIN_TOKEN})
    try:
        wait_for_server()
        yield
    finally:
        server.terminate()
        server.wait()


def wait_for_server():
    for _ in range(300):
        try:
            return Client().send("GET", "/healthz")
        except OSError:
            time.sleep(0.1)
    raise TimeoutError("the server didn't start")
