#!/usr/bin/env python3
"""Backs up and restores with Postgres's own tools, as README.md says."""
import contextlib
import os
import subprocess
import time

from client import PASSWORD, call, log_in

PORT, DATABASE = int(os.environ["PORT"]), os.environ["DATABASE_URL"]


def ok(method, path, token, body=None):
    status, reply = call(PORT, method, path, token, body)
    assert status in (200, 201, 204), (method, path, status, reply)
    return reply


@contextlib.contextmanager
def serving():
    """Gives the admin's token."""
    settings = {**os.environ, "ADMIN_NAME": "admin", "ADMIN_PASSWORD": PASSWORD}
    with subprocess.Popen([os.environ["PROGRAM"]], env=settings) as server:
        try:
            yield log_in(PORT, "admin")["token"]
        finally:
            server.terminate()


def run(tool, *arguments):
    subprocess.run([tool, "-d", DATABASE, *arguments], check=True)


def new_key(admin, truck_id):
    return ok("POST", f"/trucks/{truck_id}/key", admin, {"password": PASSWORD})["key"]


def await_sections(admin, survey):
    began = time.monotonic()
    while ok("GET", f"/surveys/{survey}", admin)["status"] != "sectioned":
        assert time.monotonic() - began < 120, "gave up waiting for the sections"
        time.sleep(0.1)
    return ok("GET", f"/surveys/{survey}/sections", admin)["items"]


NEW_SURVEY = {"route_id": 1, "surveyed_on": "2026-06-01"}

with serving() as admin:
    ok("POST", "/routes", admin, {"name": "A1", "min_section_m": 20})
    north, south = [new_key(admin, ok("POST", "/trucks", admin, {"name": name})["id"]) for name in "NS"]
    for key, readings in (north, [1, 2, 5, 7]), (south, [1, 2]):
        survey = ok("POST", "/uploads", key, NEW_SURVEY)["id"]
        ok("POST", f"/uploads/{survey}/readings", key, {"from_m": 0, "readings": readings})
    ok("POST", "/uploads/1/complete", north, {"end_m": 40})
    sections = await_sections(admin, 1)

    run("pg_dump", "-Fc", "-f", "roads.dump")
    ok("DELETE", "/trucks/1/key", admin)

# A script has just the one database, so that's emptied in place of making another.
run("psql", "-c", "drop schema public cascade; create schema public")
run("pg_restore", "--single-transaction", "roads.dump")
run("psql", "-c", "update st_origin set is_copy = true")

with serving() as admin:
    for key in north, south:
        status, reply = call(PORT, "POST", "/uploads", key, NEW_SURVEY)
        assert status == 401, (status, reply)
    assert await_sections(admin, 1) == sections

    south = new_key(admin, 2)
    ok("POST", "/uploads/2/readings", south, {"from_m": 20, "readings": [5, 7]})
    ok("POST", "/uploads/2/complete", south, {"end_m": 40})
    assert await_sections(admin, 2) == sections

with serving():
    assert ok("GET", "/whoami", south) == {"truck_id": 2}
