#!/usr/bin/env python3
"""Hands over between real copies of the server, where hashing a password takes real time."""
import concurrent.futures
import contextlib

from client import PASSWORD, PORT, call, log_in, serving


class Admin:
    """An admin, and the copy of the server that was started with their name."""

    def __init__(self, name, port, running):
        self.name, self.port = name, port
        running.enter_context(serving(name, port))

    def log_in(self):
        self.account = log_in(self.name, self.port)

    def call(self, method, path, body=None):
        # A request may wait behind all the others that hash a password.
        return call(method, path, self.account["token"], body, self.port, timeout=90)

    def remove(self, other):
        return self.call("DELETE", f"/engineers/{other.account['id']}")[0]

    def add(self, name):
        return self.call("POST", "/engineers", {"name": name, "password": PASSWORD})[0]

    def names(self):
        return {member["name"] for member in self.call("GET", "/engineers")[1]["items"]}


with contextlib.ExitStack() as running, concurrent.futures.ThreadPoolExecutor(40) as pool:
    # Two copies start at once, and one of their admins comes after the other.
    admins = [Admin("ann", PORT, running), Admin("bob", PORT + 1, running)]
    for admin in admins:
        admin.log_in()
    earlier, later = sorted(admins, key=lambda admin: admin.account["role"])
    assert earlier.remove(later) == 403

    # The earlier one is removed while their requests are queued for hashing.
    adding = {f"mal{at}": pool.submit(earlier.add, f"mal{at}") for at in range(40)}
    concurrent.futures.wait(adding.values(), return_when=concurrent.futures.FIRST_COMPLETED)
    assert later.remove(earlier) == 204
    when_removed = later.names()

    statuses = {name: reply.result() for name, reply in adding.items()}
    added = {name for name, status in statuses.items() if status == 201}
    assert later.names() == when_removed == {later.name} | added, statuses
    assert set(statuses.values()) <= {201, 401}, statuses
    print(f"{len(added)} of {len(adding)} were added before the removal")
