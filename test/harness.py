"""Starts the built server, and calls it."""
import contextlib
import json
import os
import subprocess
import time
import urllib.error
import urllib.request

ADMIN = "the-admin-token-for-scripts"


class Server:
    def __init__(self, port):
        self.url = f"http://127.0.0.1:{port}"

    def call(self, method, path, body=None, token=ADMIN):
        """Returns the reply's status and its JSON."""
        request = urllib.request.Request(
            self.url + path,
            method=method,
            data=None if body is None else json.dumps(body).encode(),
            headers={"authorization": f"Bearer {token}", "content-type": "application/json"},
        )
        try:
            reply = urllib.request.urlopen(request, timeout=60)
        except urllib.error.HTTPError as refusal:
            reply = refusal
        with reply:
            return reply.status, json.loads(reply.read() or "null")

    def ok(self, method, path, body=None, token=ADMIN):
        status, answer = self.call(method, path, body, token)
        assert 200 <= status < 300, (method, path, status, answer)
        return answer

    def refusal(self, method, path, body=None, token=ADMIN):
        """Returns the reply's status and its code, as in `409 has_left`."""
        status, answer = self.call(method, path, body, token)
        assert status >= 400, (method, path, status, answer)
        return f"{status} {answer['code']}"

    def enroll(self, name):
        return self.ok("POST", "/people", {"name": name, "role": "student"})["id"]

    def token_for(self, person):
        return self.ok("POST", f"/people/{person}/token")["token"]

    def list_all(self, path, token=ADMIN):
        items, after = [], ""
        while after is not None:
            page = self.ok("GET", f"{path}?after={after}", token=token)
            items += page["items"]
            after = page.get("next")
        return items


@contextlib.contextmanager
def serve(port_offset=0):
    port = int(os.environ["PORT"]) + port_offset
    with open(f"server-{port}.log", "w+") as log:
        settings = dict(os.environ, PORT=str(port), ADMIN_TOKEN=ADMIN)
        process = subprocess.Popen([os.environ["PROGRAM"]], env=settings, stderr=log)
        try:
            server = Server(port)
            wait_until_up(server, process)
            yield server
        except BaseException:
            log.seek(0)
            print("".join([line for line in log if "audit:" not in line][-20:]))
            raise
        finally:
            process.terminate()
            process.wait()


def wait_until_up(server, process):
    deadline = time.monotonic() + 60
    while process.poll() is None and time.monotonic() < deadline:
        with contextlib.suppress(OSError):
            if server.call("GET", "/me")[0] == 200:
                return
        time.sleep(0.1)
    raise AssertionError("the server didn't start")
