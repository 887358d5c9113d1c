#!/usr/bin/env python3
"""Races large uploads, closings and time off through the built server. A scene can't show what
happens between them, since its statements take no time."""
import itertools, json, os, random, subprocess, sys, time, urllib.error, urllib.request
from concurrent.futures import ThreadPoolExecutor
from datetime import datetime, timedelta, timezone

ITEMS = 2000
TOKEN = "a token for the uploads that race"
FIRST_DAY = datetime(2010, 1, 4, tzinfo=timezone.utc)


def send(method, path, body=None):
    encoded = body and json.dumps(body).encode()
    request = urllib.request.Request(os.environ["URL"] + path, encoded, method=method)
    request.add_header("authorization", f"Bearer {TOKEN}")
    request.add_header("content-type", "application/json")
    try:
        return urllib.request.urlopen(request, timeout=60)
    except urllib.error.HTTPError as refusal:
        return refusal


def call(method, path, body=None):
    """Returns the reply's status."""
    return send(method, path, body).status


def hour(n):
    def at(hours):
        return (FIRST_DAY + timedelta(hours=hours)).strftime("%Y-%m-%dT%H:%M:%SZ")

    return {"start": at(n), "end": at(n + 1)}


def pages(order):
    items = [{"id": str(n), "system": "db", **hour(n)} for n in order]
    return "POST", "/rotations/primary/pages", {"pages": items}


def swaps(order):
    items = [{"id": str(n), "engineer": "ann", **hour(n)} for n in order]
    return "POST", "/rotations/primary/swaps", {"swaps": items}


def shifts(order):
    return "PUT", "/rotations/primary", {"shifts": [{"engineer": "ann", **hour(n)} for n in order]}


def race(requests):
    """Sends them all at once to an empty rotation, and returns their statuses."""
    assert call("DELETE", "/rotations/primary") in (204, 404)
    assert call("PUT", "/rotations/primary", {"shifts": []}) == 204
    return all_at_once(requests)


def all_at_once(requests):
    with ThreadPoolExecutor(len(requests)) as pool:
        statuses = list(pool.map(lambda request: call(*request), requests))

    # 40P01 is Postgres's code for a deadlock. Each stalls the uploads for a second, even if a
    # retry then succeeds.
    with open("server.log") as log:
        assert "40P01" not in log.read(), "the requests deadlocked"
    return statuses


def wait_until_healthy():
    for _ in range(600):
        try:
            return urllib.request.urlopen(os.environ["URL"] + "/healthz", timeout=5).close()
        except OSError:
            time.sleep(0.1)
    sys.exit("the server didn't start")


def check():
    oldest_first, newest_first = pages(range(ITEMS)), pages(reversed(range(ITEMS)))
    assert race([oldest_first, newest_first] * 4) == [204] * 8

    # Each upload has some of the same items, in an order of its own.
    rng = random.Random(1)
    assert call("PUT", "/engineers/ann", {"role": "engineer"}) == 200
    for kinds in itertools.combinations_with_replacement([shifts, swaps, pages], 2):
        uploads = [kind(rng.sample(range(2 * ITEMS), ITEMS)) for kind in kinds * 3]
        assert race(uploads) == [204] * len(uploads)

        # Shifts make the rotation again, but swaps and pages can come too late for it.
        *statuses, deleted = race(uploads + [("DELETE", "/rotations/primary")])
        assert deleted == 204
        for (method, _, _), status in zip(uploads, statuses):
            assert status == 204 or (status == 404 and method == "POST")


def check_balances():
    def totals():
        [ann] = json.load(send("GET", "/balances"))["engineers"]
        return ann["granted_minutes"], ann["taken_minutes"]

    # Ann is awake all night, every night, so each date earns her the whole threshold.
    hours = {"utc_offset": "+00:00", "bedtime": "23:00", "wake_time": "07:00"}
    assert call("PUT", "/engineers/ann/routines/2010-01-01", hours) == 200
    assert race([shifts(range(ITEMS)), pages(range(ITEMS))]) == [204, 204]

    # Each of these has eleven dates, with 20 February among them. Each is sent three times.
    closings = [("PUT", f"/closings/2010-02-1{n}", {"to": f"2010-02-2{n}"}) for n in range(8)]
    assert sorted(all_at_once(closings * 3)) == [200] * 3 + [409] * 21
    march = [("PUT", f"/closings/2010-03-{n}", {"to": f"2010-03-{n}"}) for n in range(10, 20)]
    assert all_at_once(march * 2) == [200] * 20
    assert totals() == (21 * 360, 0)

    dates = [f"{year}-01-01" for year in range(2030, 2070)]
    days_off = [("PUT", f"/engineers/ann/time-off/{date}", {"minutes": 350}) for date in dates]
    assert sorted(all_at_once(days_off)) == [200] * 21 + [409] * 19
    assert totals() == (21 * 360, 21 * 350)

    assert call("DELETE", "/rotations/primary") == 204
    corrections = [("PUT", f"{path}/engineers/ann", {"minutes": 0}) for _, path, _ in march]
    assert all_at_once(corrections * 3) == [200] * 30
    assert totals() == (11 * 360, 21 * 350)


with open("server.log", "w") as log:
    environment = {**os.environ, "ADMIN_TOKEN": TOKEN}
    server = subprocess.Popen([os.environ["PROGRAM"]], env=environment, stderr=log)
try:
    wait_until_healthy()
    check()
    check_balances()
finally:
    server.terminate()
    server.wait()
