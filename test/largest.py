#!/usr/bin/env python3
"""Sends the built server the largest site that its limits allow, through every route that computes.

The plan under test shares its 31 days with all the rest of the site's quota. Five of the barriers
are in the way of every line, and slow/all_screened.sh puts all 100 there. It also checks that the
data outlasts a kill, and that a booking holds up no other site.
"""
import os
import time
import urllib.parse
from concurrent.futures import ThreadPoolExecutor
from datetime import datetime, timedelta

from server import Server

MINUTES = 31 * 1440
IN_THE_WAY = int(os.environ.get("IN_THE_WAY", 5))
server = Server()
call = server.call


def seconds_for(*request):
    began = time.monotonic()
    call(*request)
    return time.monotonic() - began


def name(kind, number):
    return f"{kind}{number}".ljust(80, "\U00020000")  # a Chinese character of four bytes


def at_minute(minute):
    return (datetime(2027, 3, 1) + timedelta(minutes=minute)).strftime("%Y-%m-%dT%H:%M")


def site(neighbors, barriers, limit):
    limits = [{"from": f"{i // 2:02}:{i % 2 * 30:02}", "limit_db": limit + i % 2 - 0.25} for i in range(48)]

    # Each date that can be reached has its own entry, near the end of the list.
    days = ["holiday", "mon", "tue", "wed", "thu", "fri", "sat", "sun"]
    dates = [at_minute(day * 1440)[:10] for day in reversed(range(400))]
    calendar = [
        {"name": name("c", i), "days": days, "first": date, "last": date, "limits": limits}
        for i, date in enumerate(dates[-50:])
    ]
    walls = [
        {"from": {"x": 50 + i, "y": -900 if i < IN_THE_WAY else 800}, "to": {"x": 50 + i, "y": 900}, "top": 96 + i}
        for i in range(barriers)
    ]
    return {"name": "Largest", "permit": {
        "holidays": dates,
        "neighbors": [
            {"name": name("n", i), "at": {"x": 200, "y": i, "z": 2}, "limits": limits, "calendar": calendar}
            for i in range(neighbors)
        ],
        "barriers": [{"name": name("b", i), "wall": wall, "loss_db": 150} for i, wall in enumerate(walls)],
        "machines": [{"name": name("m", i), "kind": "one", "sound_power_db": (1200 - i) / 10} for i in range(500)],
        "formulas": {
            "distance": {"type": "logarithmic", "db_at_1_m": 8, "db_per_tenfold": 20},
            "screening": {"type": "path_difference", "frequency_hz": 500},
            "facade_db": 3,
        },
    }}


def placed(i, row, machine, count):
    return {"name": name("a", i), "machine": name("m", machine), "count": count, "at": {"x": row, "y": i / 10, "z": 1}}


def plan(row, machine, count):
    edges = [i * 40 + row for i in range(500)]
    return {"name": name("p", row), "activities": [
        {**placed(i, row, machine, count), "start": at_minute(edge), "end": at_minute(MINUTES - edge)}
        for i, edge in enumerate(edges)
    ]}


with server:
    server.sign_in("/join", "ann", "a long password")

    # Booking is quick under a small permit, and those plans still count under the large one.
    path = "/sites/" + call("POST", "/sites", site(1, 0, 149), 201)["id"]
    for row in range(1, 40):
        call("POST", f"{path}/plans/{call('POST', path + '/plans', plan(row, 499, 1), 201)['id']}/booking")
    loud = f"{path}/plans/{call('POST', path + '/plans', plan(0, 0, 100), 201)['id']}"
    assert call("POST", path + "/plans", plan(40, 0, 1), 409)["error"] == "site_full"
    call("PUT", path, site(100, 100, 35), indent=2)

    # These are refused for the very last entry, and for a machine that only one plan uses.
    slip, short = site(100, 100, 35), site(100, 100, 35)
    calendar = slip["permit"]["neighbors"][99]["calendar"]
    slip["permit"]["neighbors"][99]["calendar"] = calendar[:49] + [{**calendar[0], "name": "Again"}]
    assert call("PUT", path, slip, 400)["field"] == "permit.neighbors[99].calendar[49]"
    del short["permit"]["machines"][0]
    message = call("PUT", path, short, 409)["message"]
    assert name("m", 0) in message and loud.split("/")[-1] in message
    assert call("DELETE", "/me", expect=409)["error"] == "has_sites"

    server.restart()

    assert call("GET", path)["permit"] == site(100, 100, 35)["permit"]
    report = call("GET", loud + "/assessment")
    assert not report["passes"] and report["neighbors"][99]["failing_minutes"] == MINUTES
    timeline = call("GET", f"{loud}/timeline?neighbor={urllib.parse.quote(name('n', 99))}")
    assert timeline["periods"][:100] == report["neighbors"][99]["failures"] and "next" in timeline
    assert timeline["periods"][0]["calendar"] == name("c", 49)
    call("POST", loud + "/booking", expect=409)

    changes = call("GET", loud + "/fixes")["combined"]["changes"]
    assert call("POST", loud + "/trial", {"changes": changes})["passes"]

    machines = [placed(i, 0, i, 1) for i in range(100)]
    groups = call("POST", path + "/groups", {"start": at_minute(0), "end": at_minute(MINUTES), "machines": machines})
    assert groups["groups"] and not groups["is_complete"]

    # Every start works, so no neighbor is skipped, and the noise changes 1,000 times in each.
    call("PUT", loud, plan(0, 499, 1))
    first, last = at_minute(0), at_minute(14 * 1440)
    names = [name("a", i) for i in range(500)]
    starts = call("POST", loud + "/starts", {"from": first, "to": last, "activities": names})
    assert starts == {"windows": [{"earliest": first, "latest": last}], "nearest": first}
    assert call("POST", loud + "/trial", {"changes": [{"activity": it, "start": last} for it in names]})["passes"]

    assert call("POST", loud + "/move", {"start": at_minute(1)})["start"] == at_minute(1)

    judging = seconds_for("POST", loud + "/booking")
    assert call("GET", loud)["status"] == "booked"

    # The permit changes while the plan is being judged, so it has to be judged again.
    other = "/sites/" + call("POST", "/sites", site(1, 0, 149), 201)["id"]
    with ThreadPoolExecutor() as pool:
        booking = pool.submit(call, "POST", loud + "/booking")
        time.sleep(judging / 4)
        call("PUT", path, site(100, 100, 36))
        while not booking.done():
            assert seconds_for("PUT", other, site(1, 0, 149)) < judging / 2, "another site had to wait"
            time.sleep(judging / 20)
    assert booking.result()["status"] == "booked"

    moved = call("POST", loud + "/move", {"start": last, "activities": names})
    assert (moved["status"], moved["start"], moved["end"]) == ("booked", last, at_minute(14 * 1440 + MINUTES))

    call("DELETE", path, expect=204)

    server.process.terminate()
    assert server.process.wait(10) == 0, "the server didn't stop cleanly"
