"""Runs the built server for the scripts in this folder, and sends it requests."""
import json
import os
import subprocess
import time
import urllib.error
import urllib.request


class Server:
    """Use it in a `with`, which starts the server and kills it at the end."""

    token = ""

    def __enter__(self):
        self.start()
        return self

    def __exit__(self, *failure):
        self.kill()

    def start(self):
        self.process = subprocess.Popen([os.environ["PROGRAM"]], stdout=subprocess.PIPE)
        assert self.process.stdout.readline(), "the server didn't start"

    def kill(self):
        self.process.kill()
        self.process.wait()

    def restart(self):
        self.kill()
        self.start()

    def sign_in(self, path, name, password):
        """Posts to /join or /login, and makes the later calls as that account."""
        self.token = self.call("POST", path, {"name": name, "password": password})["token"]

    def call(self, method, path, body=None, expect=200, indent=None):
        """Returns the reply's JSON, and prints how long a slow one took."""
        headers = {"content-type": "application/json"}
        if self.token:
            headers["authorization"] = "Bearer " + self.token
        data = None if body is None else json.dumps(body, indent=indent).encode()
        request = urllib.request.Request(os.environ["URL"] + path, data, headers, method=method)
        began = time.monotonic()
        try:
            reply = urllib.request.urlopen(request)
        except urllib.error.HTTPError as refusal:
            reply = refusal
        text, seconds = reply.read(), time.monotonic() - began
        if seconds > 0.2:
            print(f"{seconds:.1f} s, {len(text)} bytes: {method} {path.split('/')[-1][:10]}", flush=True)
        assert reply.status == expect, (method, path, reply.status, text[:300])
        return json.loads(text) if text else None
