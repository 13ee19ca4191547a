"""Starts the built server for a script, and calls it as the admin."""
import contextlib
import http.client
import json
import os
import subprocess
import time

ADMIN = {"email": "admin@example.com", "password": "a-long-password"}


class Client:
    def __init__(self):
        self.connection = http.client.HTTPConnection("127.0.0.1", os.environ["PORT"], timeout=30)
        self.headers = {"content-type": "application/json", "origin": os.environ["URL"]}

    def call(self, name, status=200, **arguments):
        self.connection.request("POST", f"/_calls/{name}", json.dumps(arguments), self.headers)
        reply = self.connection.getresponse()
        body = reply.read()
        assert reply.status == status, (name, reply.status, body)
        if cookies := reply.headers.get_all("set-cookie"):
            self.headers["cookie"] = "; ".join(cookie.split(";")[0] for cookie in cookies)
        return json.loads(body)


def signed_in():
    for _ in range(300):
        try:
            client = Client()
            client.call("account/sign_in", **ADMIN)
            return client
        except ConnectionRefusedError:
            time.sleep(0.1)
    raise SystemExit("The server didn't start.")


@contextlib.contextmanager
def as_admin():
    """The server keeps its data in the folder data/."""
    settings = {"ADMIN_EMAIL": ADMIN["email"], "ADMIN_PASSWORD": ADMIN["password"], "DATA": "data"}
    with open("server.log", "w") as log:
        server = subprocess.Popen(os.environ["PROGRAM"], env=os.environ | settings, stderr=log)
    try:
        yield signed_in()
    finally:
        server.terminate()
        server.wait()
