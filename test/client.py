"""What the scripts that start several servers share."""
import json
import time
import urllib.error
import urllib.request

PASSWORD = "the admin's password for tests"


def call(port, method, path, token=None, body=None):
    """Returns the reply's status and its JSON, if it has any."""
    headers = {"content-type": "application/json"}
    if token:
        headers["authorization"] = f"Bearer {token}"
    data = None if body is None else json.dumps(body).encode()
    request = urllib.request.Request(f"http://127.0.0.1:{port}{path}", data, headers, method=method)
    try:
        with urllib.request.urlopen(request, timeout=90) as reply:
            return reply.status, json.loads(reply.read() or "null")
    except urllib.error.HTTPError as refusal:
        return refusal.code, json.loads(refusal.read())


def log_in(port, name):
    """Waits for the server to start, and returns the admin's account with its token."""
    login, began = {"name": name, "password": PASSWORD}, time.monotonic()
    while True:
        try:
            status, account = call(port, "POST", "/login", body=login)
            break
        except OSError:
            assert time.monotonic() - began < 120, "gave up waiting for startup"
            time.sleep(0.1)
    assert status == 200, account
    return account
