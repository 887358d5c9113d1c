#!/usr/bin/env python3
"""Sends the built server its largest uploads, and asks for its longest reports, closing and page."""
import sys
from datetime import timedelta

from server import FIRST_DAY, HOURS, call, encode, running_server, stretch

MAX_BODY = 4 << 20
MAX_DAYS = 3660
LONGEST = 31 * 24 * 60  # The minutes that a swap or a page may last.
ENGINEERS = 200
PAGE_UPLOADS = int(sys.argv[1]) if len(sys.argv) > 1 else 5


def date(day):
    return f"{FIRST_DAY + timedelta(days=day):%Y-%m-%d}"


def fullest(name, make_item):
    """Returns a body with as many items as fit, and their number."""
    items, size = [], len(encode({name: []}))
    while True:
        item = make_item(len(items))
        size += len(encode(item)) + 1
        if size > MAX_BODY:
            return {name: items}, len(items)
        items.append(item)


def engineer(n):
    return f"e{n % ENGINEERS}"


def check():
    for n in range(ENGINEERS):
        call("PUT", f"/engineers/{engineer(n)}", {"role": "engineer"})
        call("PUT", f"/engineers/{engineer(n)}/routines/2010-01-01", HOURS)

    shifts, count = fullest("shifts", lambda n: {"engineer": engineer(n), **stretch(n * 120, 120)})
    call("PUT", "/rotations/primary", shifts, 204)
    assert len(call("GET", "/rotations/primary")["shifts"]) == count

    # Each of these overrides almost all of the one before. Those that are an hour apart cover years,
    # and those that are a minute apart nearly all overlap, which is the slowest case.
    for apart in [60, 1]:
        swaps, _ = fullest(
            "swaps",
            lambda n: {"id": f"{apart}-{n}", "engineer": engineer(n), **stretch(n * apart, LONGEST)},
        )
        call("POST", "/rotations/primary/swaps", swaps, 204)

    page_count = 0
    for upload in range(PAGE_UPLOADS):
        pages, count = fullest(
            "pages",
            lambda n: {
                "id": f"{upload}-{n}",
                "system": f"s{n % 500}",
                **stretch(n * 100 + upload * 23, 5),
            },
        )
        call("POST", "/rotations/primary/pages", pages, 204)
        page_count += count
    call("POST", "/rotations/primary/pages", pages, 204)

    first, last = date(0), date(MAX_DAYS - 1)
    period = f"?from={first}&to={last}"
    report = call("GET", "/report" + period)

    def total(field):
        return sum(each["total"][field] for each in report["engineers"])

    assert total("pages") == page_count
    assert total("on_call_minutes") == MAX_DAYS * 24 * 60
    blamed = sum(system["sleep_lost_minutes"] for system in report["systems"])
    assert blamed == total("sleep_lost_minutes") > 0

    worst = report["engineers"][0]
    assert call("GET", f"/engineers/{worst['name']}/report{period}")["engineer"] == worst

    earned = {each["name"]: each["total"]["recovery_minutes"] for each in report["engineers"]}
    closing = call("PUT", f"/closings/{first}", {"to": last})
    assert closing["engineers"] == [
        {"name": name, "granted_minutes": minutes, "earned_minutes": minutes}
        for name, minutes in sorted(earned.items())
        if minutes
    ]
    assert call("GET", f"/closings/{first}") == closing
    name = worst["name"]
    correction = f"/closings/{first}/engineers/{name}"
    assert call("PUT", correction, {"minutes": earned[name]}) == closing
    lenient = {"rest_threshold_minutes": 1, "merge_gap_minutes": 0}
    lowered = call("PATCH", f"/closings/{first}/policy", lenient)
    assert lowered["engineers"] == [{**each, "earned_minutes": 0} for each in closing["engineers"]]

    call("DELETE", "/rotations/primary", status=204)
    call("PUT", f"/engineers/{name}/time-off/{last}", {"minutes": 1440})
    call("PUT", correction, {"minutes": 0})
    left = {each["name"]: each["balance_minutes"] for each in call("GET", "/balances")["engineers"]}
    assert left == {**{each: minutes for each, minutes in earned.items() if minutes}, name: -1440}
    print(f"{page_count} pages")


def check_longest_page():
    """It changes hands every minute, and has a full upload of other pages inside it."""
    minutes = LONGEST
    shifts, count = fullest("shifts", lambda n: {"engineer": engineer(n), **stretch(n, 1)})
    assert count >= minutes
    call("PUT", "/rotations/busy", shifts, 204)
    pages, _ = fullest(
        "pages",
        lambda n: {"id": str(n), "system": "db", **stretch(n % (minutes - 5), 5 if n else minutes)},
    )
    call("POST", "/rotations/busy/pages", pages, 204)

    # It fired first, so it has all of the blame.
    costs = call("GET", "/rotations/busy/pages/cost?id=0")["engineers"]
    report = call("GET", f"/report?from={date(0)}&to={date(31)}")
    fields = ["interrupted_minutes", "sleep_lost_minutes"]
    assert costs == [
        {"name": each["name"], **{field: each["total"][field] for field in fields}}
        for each in sorted(report["engineers"], key=lambda each: each["name"])
    ]
    assert [sum(cost[field] for cost in costs) for field in fields] == [minutes, minutes // 3]


with running_server():
    check()
    check_longest_page()
