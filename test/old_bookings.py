#!/usr/bin/env python3
"""Opens data that earlier releases wrote. In the first, sound only went over a barrier.

first_release/ is that build's data folder, so no later build can make it again. Ann has the four
sites below. Each has the flat and the breaker of src/formulas.tests, a plan "Booked", and a plan
"Draft" for the next day.

    Screen     path_difference, and a screen 1.2 m wide
    Hoarding   path_difference, and a hoarding 80 m long
    Fixed      fixed, and the same screen
    Open       path_difference, no barrier, and a limit of 80 dB

second_release/ is the same data, after the last build without calendars had booked Hoarding's plan
again and saved each site.

third_release/ is from the last build that saved a permit with slips. Ann's one site, Slips, has the
flat and the saw of `dated_json`, and a plan "Booked" for 10:00 on Monday 1 March 2027. Its only
ordinary limit is from 07:00, its entry for Mondays hides an exam on that date, and no entry lists
its holiday.
"""
import json
import os
import shutil
import subprocess
import urllib.error
import urllib.request

server, token = None, ""


def start():
    started = subprocess.Popen([os.environ["PROGRAM"]], stdout=subprocess.PIPE)
    assert started.stdout.readline(), "the server didn't start"
    return started


def stop():
    if server:
        server.kill()
        server.wait()


def restart():
    global server
    stop()
    server = start()


def call(method, path, body=None, expect=200):
    headers = {"content-type": "application/json"}
    if token:
        headers["authorization"] = "Bearer " + token
    data = None if body is None else json.dumps(body).encode()
    try:
        reply = urllib.request.urlopen(urllib.request.Request(os.environ["URL"] + path, data, headers, method=method))
    except urllib.error.HTTPError as refusal:
        reply = refusal
    text = reply.read()
    assert reply.status == expect, (method, path, reply.status, text[:300])
    return json.loads(text)


def open_release(folder):
    """Starts the server on a copy of that data, as Ann."""
    global server, token, sites
    shutil.rmtree("data", ignore_errors=True)
    shutil.copytree(os.path.join(os.path.dirname(__file__), folder), "data")
    server, token = start(), ""
    token = call("POST", "/login", {"name": "ann", "password": "ann password"})["token"]
    sites = {site["name"]: "/sites/" + site["id"] for site in call("GET", "/sites")["sites"]}


def plan(site, name):
    [found] = [it for it in call("GET", sites[site] + "/plans")["plans"] if it["name"] == name]
    return f"{sites[site]}/plans/{found['id']}"


def expect_rechecks(*names):
    """Those sites' bookings need a recheck, the other sites' are booked, and drafts are drafts."""
    for site in sites:
        statuses = [call("GET", plan(site, name))["status"] for name in ["Booked", "Draft"]]
        assert statuses == ["needs_recheck" if site in names else "booked", "draft"], (site, statuses)


try:
    open_release("first_release")
    levels = {site: call("GET", plan(site, "Booked") + "/assessment")["neighbors"][0]["loudest_db"] for site in sites}
    assert levels == {"Screen": 70.77, "Hoarding": 60.46, "Fixed": 58.03, "Open": 78.03}, levels
    expect_rechecks("Screen", "Hoarding")
    restart()
    expect_rechecks("Screen", "Hoarding")

    assert call("POST", plan("Screen", "Booked") + "/booking", expect=409)["error"] == "over_limit"
    assert call("POST", plan("Hoarding", "Booked") + "/booking")["status"] == "booked"
    expect_rechecks("Screen")
    restart()
    expect_rechecks("Screen")

    # It happens only once, even after this build has saved the sites itself.
    for path in sites.values():
        call("PUT", path, {"name": "Renamed", "permit": call("GET", path)["permit"]})
    restart()
    expect_rechecks("Screen")

    permit = call("GET", sites["Hoarding"])["permit"]
    permit["barriers"][0]["loss_db"] = 19
    call("PUT", sites["Hoarding"], {"name": "Renamed", "permit": permit})
    restart()
    expect_rechecks("Screen", "Hoarding")

    stop()
    open_release("second_release")
    expect_rechecks("Screen")

    # They have no holidays or calendars, so a client that knows of neither changes nothing.
    for path in sites.values():
        permit = call("GET", path)["permit"]
        assert permit.pop("holidays") == [] and permit["neighbors"][0].pop("calendar") == []
        call("PUT", path, {"name": "Renamed", "permit": permit})
    restart()
    expect_rechecks("Screen")

    permit = {**call("GET", sites["Open"])["permit"], "holidays": ["2027-03-26"]}
    [flat] = permit["neighbors"]
    flat["calendar"] = [{"name": "Holidays", "days": ["holiday"], "limits": flat["limits"]}]
    call("PUT", sites["Open"], {"name": "Renamed", "permit": permit})
    restart()
    expect_rechecks("Screen", "Open")

    # A stored permit keeps its slips, and is judged as it was.
    stop()
    open_release("third_release")
    permit = call("GET", sites["Slips"])["permit"]
    assert permit["holidays"] == ["2027-03-26"]
    assert permit["neighbors"][0]["limits"] == [{"from": "07:00", "limit_db": 75}]
    assert permit["neighbors"][0]["calendar"] == [
        {"name": "Mondays", "days": ["mon"], "limits": [{"from": "00:00", "limit_db": 75}]},
        {"name": "Exam", "first": "2027-03-01", "last": "2027-03-01", "limits": [{"from": "00:00", "limit_db": 60}]},
    ]
    assert call("GET", plan("Slips", "Booked"))["status"] == "booked"
    assert call("GET", plan("Slips", "Booked") + "/assessment")["passes"]

    [saw] = call("GET", plan("Slips", "Booked"))["activities"]
    night = {"name": "Night", "activities": [{**saw, "start": "2027-03-02T02:00", "end": "2027-03-02T03:00"}]}
    call("POST", sites["Slips"] + "/plans", night, expect=201)
    call("POST", plan("Slips", "Night") + "/booking")

    call("PUT", sites["Slips"], {"name": "Slips", "permit": permit}, expect=400)
    restart()
    assert call("GET", sites["Slips"])["permit"] == permit
    assert [call("GET", plan("Slips", name))["status"] for name in ["Booked", "Night"]] == ["booked", "booked"]
finally:
    stop()
