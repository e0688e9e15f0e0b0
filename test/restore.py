#!/usr/bin/env python3
"""Backs up and restores with Postgres's own tools, as README.md says."""
import os
import subprocess

from client import add_truck, await_sectioned, call, log_in, new_key, ok, serving


def run(tool, *arguments):
    subprocess.run([tool, "-d", os.environ["DATABASE_URL"], *arguments], check=True)


def await_sections(admin, survey):
    await_sectioned(admin, survey)
    return ok("GET", f"/surveys/{survey}/sections", admin)["items"]


NEW_SURVEY = {"route_id": 1, "surveyed_on": "2026-06-01"}

with serving():
    admin = log_in()["token"]
    ok("POST", "/routes", admin, {"name": "A1", "min_section_m": 20})
    north, south = [add_truck(admin, name) for name in "NS"]
    for key, readings in (north, [1, 2, 5, 7]), (south, [1, 2]):
        survey = ok("POST", "/uploads", key, NEW_SURVEY)["id"]
        ok("POST", f"/uploads/{survey}/readings", key, {"from_m": 0, "readings": readings})
    ok("POST", "/uploads/1/complete", north, {"end_m": 40})
    sections = await_sections(admin, 1)

    run("pg_dump", "-Fc", "-f", "roads.dump")
    assert call("DELETE", "/trucks/1/key", admin)[0] == 204

# A script has just the one database, so that's emptied in place of making another.
run("psql", "-c", "drop schema public cascade; create schema public")
run("pg_restore", "--single-transaction", "roads.dump")
run("psql", "-c", "update st_origin set is_copy = true")

with serving():
    admin = log_in()["token"]
    for key in north, south:
        status, reply = call("POST", "/uploads", key, NEW_SURVEY)
        assert status == 401, (status, reply)
    assert await_sections(admin, 1) == sections

    south = new_key(admin, 2)
    ok("POST", "/uploads/2/readings", south, {"from_m": 20, "readings": [5, 7]})
    ok("POST", "/uploads/2/complete", south, {"end_m": 40})
    assert await_sections(admin, 2) == sections

with serving():
    log_in()
    assert ok("GET", "/whoami", south) == {"truck_id": 2}
