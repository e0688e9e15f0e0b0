"""What the scripts share: starting the built server, and calling it."""
import contextlib
import json
import os
import subprocess
import time
import urllib.error
import urllib.request

PORT = int(os.environ["PORT"])
PASSWORD = "the admin's password for tests"


@contextlib.contextmanager
def serving(admin_name="admin", port=PORT, log=None):
    """Runs a copy of the server. It doesn't wait for startup, so that two can start at once."""
    settings = {**os.environ, "PORT": str(port), "ADMIN_NAME": admin_name, "ADMIN_PASSWORD": PASSWORD}
    with subprocess.Popen([os.environ["PROGRAM"]], env=settings, stderr=log) as server:
        try:
            yield
        finally:
            server.terminate()


def call(method, path, token=None, body=None, port=PORT, timeout=60):
    """Returns the reply's status and its JSON, or its text if it's something else, such as a sheet."""
    headers = {"content-type": "application/json"}
    if token:
        headers["authorization"] = f"Bearer {token}"
    data = None if body is None else json.dumps(body).encode()
    request = urllib.request.Request(f"http://127.0.0.1:{port}{path}", data, headers, method=method)
    try:
        with urllib.request.urlopen(request, timeout=timeout) as reply:
            text = reply.read().decode("utf-8-sig")
            is_json = reply.headers.get_content_type() == "application/json"
            return reply.status, json.loads(text) if is_json else text
    except urllib.error.HTTPError as refusal:
        return refusal.code, json.loads(refusal.read())


def ok(method, path, token=None, body=None):
    status, reply = call(method, path, token, body)
    assert status in (200, 201), (method, path, status, reply)
    return reply


def wait_for(what, is_done):
    began = time.monotonic()
    while not is_done():
        assert time.monotonic() - began < 120, f"gave up waiting for {what}"
        time.sleep(0.1)
    print(f"{what}: {time.monotonic() - began:.1f} s")


def is_up(port):
    try:
        return call("GET", "/healthz", port=port)[0] == 200
    except OSError:
        return False


def log_in(name="admin", port=PORT):
    """Waits for the server to start, and returns the admin's account with its token."""
    wait_for("startup", lambda: is_up(port))
    status, account = call("POST", "/login", body={"name": name, "password": PASSWORD}, port=port)
    assert status == 200, account
    return account


def new_key(admin, truck_id):
    return ok("POST", f"/trucks/{truck_id}/key", admin, {"password": PASSWORD})["key"]


def add_truck(admin, name):
    """Returns its key."""
    return new_key(admin, ok("POST", "/trucks", admin, {"name": name})["id"])


def await_sectioned(admin, survey):
    wait_for("sectioning", lambda: ok("GET", f"/surveys/{survey}", admin)["status"] == "sectioned")
