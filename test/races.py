#!/usr/bin/env python3
"""Races large uploads through the built server. A scene can't show what happens between them,
since its statements take no time."""
import itertools, json, os, random, subprocess, sys, time, urllib.error, urllib.request
from concurrent.futures import ThreadPoolExecutor
from datetime import datetime, timedelta, timezone

ITEMS = 2000
TOKEN = "a token for the uploads that race"
FIRST_DAY = datetime(2010, 1, 4, tzinfo=timezone.utc)


def call(method, path, body=None):
    """Returns the reply's status."""
    encoded = body and json.dumps(body).encode()
    request = urllib.request.Request(os.environ["URL"] + path, encoded, method=method)
    request.add_header("authorization", f"Bearer {TOKEN}")
    request.add_header("content-type", "application/json")
    try:
        return urllib.request.urlopen(request, timeout=60).status
    except urllib.error.HTTPError as refusal:
        return refusal.status


def hour(n):
    def at(hours):
        return (FIRST_DAY + timedelta(hours=hours)).strftime("%Y-%m-%dT%H:%M:%SZ")

    return {"start": at(n), "end": at(n + 1)}


def pages(order):
    items = [{"id": str(n), "system": "db", **hour(n)} for n in order]
    return "POST", "/rotations/primary/pages", {"pages": items}


def swaps(order):
    items = [{"id": str(n), "engineer": "ann", **hour(n)} for n in order]
    return "POST", "/rotations/primary/swaps", {"swaps": items}


def shifts(order):
    return "PUT", "/rotations/primary", {"shifts": [{"engineer": "ann", **hour(n)} for n in order]}


def race(requests):
    """Sends them all at once to an empty rotation, and returns their statuses."""
    assert call("DELETE", "/rotations/primary") in (204, 404)
    assert call("PUT", "/rotations/primary", {"shifts": []}) == 204
    with ThreadPoolExecutor(len(requests)) as pool:
        statuses = list(pool.map(lambda request: call(*request), requests))

    # 40P01 is Postgres's code for a deadlock. Each stalls the uploads for a second, even if a
    # retry then succeeds.
    with open("server.log") as log:
        assert "40P01" not in log.read(), "the uploads deadlocked"
    return statuses


def wait_until_healthy():
    for _ in range(600):
        try:
            return urllib.request.urlopen(os.environ["URL"] + "/healthz", timeout=5).close()
        except OSError:
            time.sleep(0.1)
    sys.exit("the server didn't start")


def check():
    oldest_first, newest_first = pages(range(ITEMS)), pages(reversed(range(ITEMS)))
    assert race([oldest_first, newest_first] * 4) == [204] * 8

    # Each upload has some of the same items, in an order of its own.
    rng = random.Random(1)
    assert call("PUT", "/engineers/ann", {"role": "engineer"}) == 200
    for kinds in itertools.combinations_with_replacement([shifts, swaps, pages], 2):
        uploads = [kind(rng.sample(range(2 * ITEMS), ITEMS)) for kind in kinds * 3]
        assert race(uploads) == [204] * len(uploads)

        # Shifts make the rotation again, but swaps and pages can come too late for it.
        *statuses, deleted = race(uploads + [("DELETE", "/rotations/primary")])
        assert deleted == 204
        for (method, _, _), status in zip(uploads, statuses):
            assert status == 204 or (status == 404 and method == "POST")


with open("server.log", "w") as log:
    environment = {**os.environ, "ADMIN_TOKEN": TOKEN}
    server = subprocess.Popen([os.environ["PROGRAM"]], env=environment, stderr=log)
try:
    wait_until_healthy()
    check()
finally:
    server.terminate()
    server.wait()
