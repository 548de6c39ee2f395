"""Starts the built server for the scripts in this folder, and calls its exports."""
import contextlib
import http.client
import json
import os
import socket
import subprocess
import sys
import tempfile
import time

QUERY = {"search": "", "filter": "", "sort": "", "page": 1, "page_size": 25}


class Client:
    def __init__(self, port):
        self.connection = http.client.HTTPConnection("127.0.0.1", port, timeout=60)
        self.headers = {"content-type": "application/json"}

    def call(self, name, **arguments):
        self.connection.request("POST", f"/_calls/{name}", json.dumps(arguments), self.headers)
        reply = self.connection.getresponse()
        body = reply.read()
        assert reply.status < 300, (name, reply.status, body)
        if cookie := reply.getheader("set-cookie"):
            self.headers["cookie"] = cookie.split(";")[0]
        return json.loads(body) if body else None

    def timed(self, name, **arguments):
        start = time.monotonic()
        result = self.call(name, **arguments)
        print(f"{name}: {(time.monotonic() - start) * 1000:.0f} ms")
        return result

    def seconds(self, name, **arguments):
        start = time.monotonic()
        self.call(name, **arguments)
        return time.monotonic() - start


def wait_for(port):
    for _ in range(300):
        with socket.socket() as probe:
            if probe.connect_ex(("127.0.0.1", port)) == 0:
                return
        time.sleep(0.1)
    sys.exit("The server didn't start.")


@contextlib.contextmanager
def admin_of_new_server():
    """Gives a client that's signed in to a server with an empty catalog, which is then stopped."""
    with tempfile.TemporaryDirectory() as folder:
        port = int(os.environ["PORT"])
        settings = {
            "DATA": f"{folder}/data",
            "ADMIN_EMAIL": "admin@example.com",
            "ADMIN_PASSWORD": "a-long-password",
        }
        server = subprocess.Popen(
            [os.environ["PROGRAM"]], env={**os.environ, **settings}, stderr=subprocess.DEVNULL
        )
        try:
            wait_for(port)
            client = Client(port)
            client.call("account/sign_in", email="admin@example.com", password="a-long-password")
            yield client
        finally:
            server.terminate()
            server.wait()
