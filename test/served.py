"""Starts a built server for a script, and calls it as the page would."""
import contextlib
import http.client
import json
import os
import re
import socket
import subprocess
import time
import uuid

PASSWORD = "a-long-password"


@contextlib.contextmanager
def serving(program, port, log_path, **settings):
    environment = {"PATH": os.environ["PATH"], "PORT": str(port)} | settings
    with open(log_path, "w") as log:
        server = subprocess.Popen([program], env=environment, stdout=log, stderr=log)
    try:
        while not is_listening(port):
            assert server.poll() is None, f"The server stopped:\n{open(log_path).read()}"
            time.sleep(0.1)
        yield
    finally:
        server.terminate()
        server.wait()


def is_listening(port):
    with socket.socket() as probe:
        return probe.connect_ex(("127.0.0.1", port)) == 0


class Refused(Exception):
    def __init__(self, export, status, body):
        super().__init__(export, status, body)
        self.message = json.loads(body)["message"]


class Person:
    def __init__(self, port, name):
        self.port, self.email, self.cookies = port, f"{name}@example.com", []

    def sign_in(self):
        self.call("account/sign_in", email=self.email, password=PASSWORD)
        return self

    def join(self, name, log_path):
        """The server has to be printing its mail, as it does with SMTP=log."""
        details = {"name": name, "email": self.email, "password": PASSWORD}
        with open(log_path) as log:
            log.read()
            self.call("account/join", **details, code=None)
            printed, deadline = "", time.monotonic() + 30
            while not (code := re.search(r"Your code to join.*\n.* (\S+)\n", printed)):
                assert time.monotonic() < deadline, printed
                time.sleep(0.02)
                printed += log.read()

        self.call("account/join", **details, code=code[1])
        return self

    def call(self, export, **arguments):
        headers = {
            "content-type": "application/json",
            "origin": f"http://127.0.0.1:{self.port}",
            "idempotency-key": str(uuid.uuid4()),
            "cookie": "; ".join(self.cookies),
        }
        connection = http.client.HTTPConnection("127.0.0.1", self.port, timeout=30)
        with contextlib.closing(connection):
            connection.request("POST", f"/_calls/{export}", json.dumps(arguments), headers)
            reply = connection.getresponse()
            body = reply.read()

        if reply.status != 200:
            raise Refused(export, reply.status, body.decode())
        if cookies := reply.headers.get_all("set-cookie"):
            self.cookies = [cookie.split(";")[0] for cookie in cookies]
        return json.loads(body)
