#!/usr/bin/env python3
"""Races large uploads, closings and time off through the built server. A scene can't show what
happens between them, since its statements take no time."""
import itertools, random
from concurrent.futures import ThreadPoolExecutor

from server import HOURS, call, read_log, running_server, send, stretch

ITEMS = 2000


def hour(n):
    return stretch(n * 60, 60)


def pages(order):
    items = [{"id": str(n), "system": "db", **hour(n)} for n in order]
    return "POST", "/rotations/primary/pages", {"pages": items}


def swaps(order):
    items = [{"id": str(n), "engineer": "ann", **hour(n)} for n in order]
    return "POST", "/rotations/primary/swaps", {"swaps": items}


def shifts(order):
    return "PUT", "/rotations/primary", {"shifts": [{"engineer": "ann", **hour(n)} for n in order]}


def race(requests):
    """Sends them all at once to an empty rotation, and returns their statuses."""
    deleted, _ = send("DELETE", "/rotations/primary")
    assert deleted in (204, 404)
    call("PUT", "/rotations/primary", {"shifts": []}, 204)
    return all_at_once(requests)


def all_at_once(requests):
    with ThreadPoolExecutor(len(requests)) as pool:
        statuses = [status for status, _ in pool.map(lambda request: send(*request), requests)]

    # 40P01 is Postgres's code for a deadlock. Each stalls the uploads for a second, even if a
    # retry then succeeds.
    assert "40P01" not in read_log(), "the requests deadlocked"
    return statuses


def check():
    oldest_first, newest_first = pages(range(ITEMS)), pages(reversed(range(ITEMS)))
    assert race([oldest_first, newest_first] * 4) == [204] * 8

    # Each upload has some of the same items, in an order of its own.
    rng = random.Random(1)
    call("PUT", "/engineers/ann", {"role": "engineer"})
    for kinds in itertools.combinations_with_replacement([shifts, swaps, pages], 2):
        uploads = [kind(rng.sample(range(2 * ITEMS), ITEMS)) for kind in kinds * 3]
        assert race(uploads) == [204] * len(uploads)

        # Shifts make the rotation again, but swaps and pages can come too late for it.
        *statuses, deleted = race(uploads + [("DELETE", "/rotations/primary")])
        assert deleted == 204
        for (method, _, _), status in zip(uploads, statuses):
            assert status == 204 or (status == 404 and method == "POST")


def check_balances():
    def totals():
        [ann] = call("GET", "/balances")["engineers"]
        return ann["granted_minutes"], ann["taken_minutes"]

    # Ann is awake all night, every night, so each date earns her the whole threshold.
    call("PUT", "/engineers/ann/routines/2010-01-01", HOURS)
    assert race([shifts(range(ITEMS)), pages(range(ITEMS))]) == [204, 204]

    # Each of these has eleven dates, with 20 February among them. Each is sent three times.
    closings = [("PUT", f"/closings/2010-02-1{n}", {"to": f"2010-02-2{n}"}) for n in range(8)]
    assert sorted(all_at_once(closings * 3)) == [200] * 3 + [409] * 21
    march = [("PUT", f"/closings/2010-03-{n}", {"to": f"2010-03-{n}"}) for n in range(10, 20)]
    assert all_at_once(march * 2) == [200] * 20
    assert totals() == (21 * 360, 0)

    dates = [f"{year}-01-01" for year in range(2030, 2070)]
    days_off = [("PUT", f"/engineers/ann/time-off/{date}", {"minutes": 350}) for date in dates]
    assert sorted(all_at_once(days_off)) == [200] * 21 + [409] * 19
    assert totals() == (21 * 360, 21 * 350)

    call("DELETE", "/rotations/primary", status=204)
    corrections = [("PUT", f"{path}/engineers/ann", {"minutes": 0}) for _, path, _ in march]
    assert all_at_once(corrections * 3) == [200] * 30
    assert totals() == (11 * 360, 21 * 350)


with running_server():
    check()
    check_balances()
