#!/usr/bin/env python3
"""Runs the largest survey through the built program, and checks what comes back."""
import concurrent.futures
import contextlib
import csv
import io
import pathlib
import random
import sys
import threading
import time

from client import add_truck, await_sectioned, call, log_in, ok, serving

READINGS, BATCH = 200_000, 10_000
FIGURES = ("start_m", "end_m", "mean", "std_dev", "inside_m", "inside_mean", "inside_std_dev")


def upload(truck, route, thousandths):
    survey = ok("POST", "/uploads", truck, {"route_id": route, "surveyed_on": "2026-06-01"})["id"]
    path = f"/uploads/{survey}/readings"
    assert call("POST", path, truck, {"from_m": 0, "readings": [1] * (BATCH + 1)})[0] == 400
    for at in range(0, READINGS, BATCH):
        batch = [value / 1000 for value in thousandths[at : at + BATCH]]
        ok("POST", path, truck, {"from_m": 10 * at, "readings": batch})
    status, refusal = call("POST", path, truck, {"from_m": 10 * READINGS, "readings": [1]})
    assert status == 409 and refusal["code"] == "survey_too_long", refusal
    ok("POST", f"/uploads/{survey}/complete", truck, {"end_m": 10 * READINGS})
    return survey


@contextlib.contextmanager
def patrolling(truck, route):
    """Meanwhile a truck sends a reading five times a second, and each has to be accepted."""
    survey = ok("POST", "/uploads", truck, {"route_id": route, "surveyed_on": "2026-06-01"})["id"]
    parked = threading.Event()

    def drive():
        end_m, longest = 0, 0
        while not parked.wait(0.2):
            began = time.monotonic()
            batch = {"from_m": end_m, "readings": [1]}
            end_m = ok("POST", f"/uploads/{survey}/readings", truck, batch)["end_m"]
            longest = max(longest, time.monotonic() - began)
        print(f"the patrol's longest wait: {longest:.1f} s")

    with concurrent.futures.ThreadPoolExecutor() as pool:
        patrol = pool.submit(drive)
        try:
            yield
        finally:
            parked.set()
        patrol.result()


def checked_sheet(admin, survey, thousandths, min_m, least=0, breaks=frozenset()):
    """Checks a survey's sheet against its readings, and returns where its sections end."""
    await_sectioned(admin, survey)
    status, text = call("GET", f"/surveys/{survey}/sections.csv", admin)
    assert status == 200, (status, text)
    ends, last_mean = [0], None
    for row in csv.DictReader(io.StringIO(text)):
        start, end = int(row["start_m"]), int(row["end_m"])
        assert start == ends[-1] and end - start >= min_m, row
        part = thousandths[start // 10 : end // 10]
        mean = (2 * sum(part) + len(part)) // (2 * len(part))
        assert int(row["mean"].replace(".", "")) == mean, row
        assert start == 0 or start in breaks or abs(mean - last_mean) >= least, row
        ends.append(end)
        last_mean = mean
    assert ends[-1] == 10 * READINGS and breaks <= set(ends)
    return ends[1:]


def part(admin, survey, query):
    """Returns a part's rows, which have to be the same in the list and on the sheet."""
    began, rows, after = time.monotonic(), [], ""
    while after is not None:
        page = ok("GET", f"/surveys/{survey}/sections?{query}&after={after}", admin)
        rows += [tuple(row[column] for column in FIGURES) for row in page["items"]]
        after = page.get("next")
    status, text = call("GET", f"/surveys/{survey}/sections.csv?{query}", admin)
    assert status == 200, (status, text)
    sheet = csv.DictReader(io.StringIO(text))
    assert [tuple(float(row[column]) for column in FIGURES) for row in sheet] == rows
    print(f"the part {query}: {time.monotonic() - began:.1f} s")
    return rows


def check_settings(admin, truck):
    """The largest survey has to be sectioned within seconds, whatever the settings."""
    route = ok("POST", "/routes", admin, {"name": "A2", "min_section_m": 10, "min_difference": 1})["id"]
    zigzag = [2000 if at % 2 else 1000 for at in range(READINGS)]
    first = upload(truck, route, zigzag)
    assert len(checked_sheet(admin, first, zigzag, 10, 1000)) == READINGS
    ok("PATCH", f"/routes/{route}", admin, {"min_difference": 1.001})
    assert checked_sheet(admin, first, zigzag, 10, 1001) == [2_000_000]
    whole = {"start_m": 0, "end_m": 2_000_000, "mean": 1.5, "std_dev": 0.5}
    assert ok("GET", f"/surveys/{first}/sections", admin)["items"] == [whole]
    assert part(admin, first, "from_m=10") == [(10, 2_000_000, 1.5, 0.5, 1_999_990, 1.5, 0.5)]

    # Two rows that are both trimmed take the most readings to work out.
    ok("PATCH", f"/routes/{route}", admin, {"breaks_m": [1_000_000]})
    checked_sheet(admin, first, zigzag, 10, 1001, {1_000_000})
    halves = [(start, start + 999_990, 1.5, 0.5, 999_990, 1.5, 0.5) for start in (10, 1_000_000)]
    assert part(admin, first, "from_m=10&to_m=1999990") == halves

    # The most breaks, first with nothing else left, and then with joins all over a noisy road.
    breaks = list(range(1990, 1_990_001, 1990))
    ok("PATCH", f"/routes/{route}", admin, {"breaks_m": breaks[::-1]})
    assert checked_sheet(admin, first, zigzag, 10, 1001, set(breaks)) == breaks + [2_000_000]
    noise = random.Random(2)
    noisy = [noise.randint(0, 4000) for _ in range(READINGS)]
    checked_sheet(admin, upload(truck, route, noisy), noisy, 10, 1001, set(breaks))

    # The largest page of routes.
    settings = {"min_section_m": 10, "breaks_m": list(range(100_000_000, 99_990_000, -10))}
    for number in range(100):
        ok("POST", "/routes", admin, {"name": f"B{number}", **settings})
    after = ok("GET", "/routes?limit=2", admin)["next"]
    listed = ok("GET", f"/routes?limit=100&after={after}", admin)["items"]
    assert [len(each["breaks_m"]) for each in listed] == [1000] * 100


def check():
    admin = log_in()["token"]
    truck = add_truck(admin, "north")

    # The longest name and a section for each reading make the largest sheet.
    route = ok("POST", "/routes", admin, {"name": "\U0001f6e3" * 200, "min_section_m": 10})["id"]
    zigzag = [9_999_999 if at % 2 else 1 for at in range(READINGS)]

    # They take seconds to save, and the rest of the fleet doesn't stop for that.
    with patrolling(add_truck(admin, "south"), route):
        first = upload(truck, route, zigzag)
        assert len(checked_sheet(admin, first, zigzag, 10)) == READINGS
    after = ""
    for start in range(0, 10 * READINGS, 10_000):
        page = ok("GET", f"/surveys/{first}/sections?after={after}", admin)
        assert [row["start_m"] for row in page["items"]] == list(range(start, start + 10_000, 10))
        after = page.get("next")
    assert after is None
    inner = part(admin, first, "from_m=10&to_m=1999990")
    assert [row[0] for row in inner] == list(range(10, 1_999_990, 10))
    assert all(row[4:] == (10, *row[2:4]) for row in inner)

    # A busy server lets fewer requests run past their CPU limit.
    with concurrent.futures.ThreadPoolExecutor(12) as pool:
        path = f"/surveys/{first}/sections.csv?from_m=0"
        assert list(pool.map(lambda _: call("GET", path, admin)[0], range(12))) == [200] * 12

    # A noisy road that changes every 5 km is cut just there.
    ok("PATCH", f"/routes/{route}", admin, {"min_section_m": 500})
    noise = random.Random(1)
    stepped = [(4000 if at // 500 % 2 else 1500) + noise.randint(-900, 900) for at in range(READINGS)]
    second = upload(truck, route, stepped)
    assert checked_sheet(admin, second, stepped, 500) == list(range(5000, 2_000_001, 5000))
    checked_sheet(admin, first, zigzag, 500)

    # This one page reads all of both surveys.
    changes = ok("GET", f"/surveys/{second}/comparison/{first}", admin)["items"]
    assert len(changes) == 400 and all(change["baseline_mean"] == 5000 for change in changes)

    check_settings(admin, truck)


log = pathlib.Path("server.log")
try:
    with serving(log=log.open("w")):
        check()
finally:
    print(log.read_text(), file=sys.stderr)
over_limit = [line for line in log.read_text().splitlines() if "CPU" in line]
assert not over_limit, over_limit
