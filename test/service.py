"""Starts the built program for a script, and calls it."""
import contextlib
import json
import os
import subprocess
import time
import urllib.error
import urllib.request

ADMIN = "the-admin-token-for-scripts"


class Service:
    def __init__(self, port):
        self.url = f"http://127.0.0.1:{port}"

    def call(self, token, method, path, body=None, status=200):
        data = None if body is None else json.dumps(body, ensure_ascii=False).encode()
        headers = {"authorization": f"Bearer {token}", "content-type": "application/json"}
        request = urllib.request.Request(self.url + path, data, headers, method=method)
        try:
            reply = urllib.request.urlopen(request, timeout=60)
        except urllib.error.HTTPError as refusal:
            reply = refusal
        content = json.load(reply)
        assert status in (None, reply.status), (method, path, reply.status, content)
        return content

    def hire(self, name):
        account = self.call(ADMIN, "POST", "/accounts", {"name": name, "role": "mechanic"}, 201)
        return self.call(ADMIN, "POST", f"/accounts/{account['id']}/token", status=201)["token"]

    def answer(self, token, job, answer):
        path = f"/jobs/{job['id']}/answers/{job['next']['turn']}"
        return self.call(token, "PUT", path, {"answer": answer})


@contextlib.contextmanager
def running(port_offset=0):
    port = int(os.environ["PORT"]) + port_offset
    settings = {**os.environ, "PORT": str(port), "ADMIN_TOKEN": ADMIN}
    program = subprocess.Popen([os.environ["PROGRAM"]], env=settings)
    try:
        service = Service(port)
        deadline = time.monotonic() + 60
        while True:
            try:
                urllib.request.urlopen(service.url + "/healthz", timeout=5)
                break
            except OSError:
                assert program.poll() is None and time.monotonic() < deadline, "it didn't start"
                time.sleep(0.1)
        yield service
    finally:
        program.terminate()
        program.wait()
