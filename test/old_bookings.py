#!/usr/bin/env python3
"""Opens data that earlier releases wrote. In the first, sound only went over a barrier.

first_release/ is that build's data folder, so no later build can make it again. Ann has the four
sites below. Each has the flat and the breaker of src/screens.tests, a plan "Booked", and a plan
"Draft" for the next day.

    Screen     path_difference, and a screen 1.2 m wide
    Hoarding   path_difference, and a hoarding 80 m long
    Fixed      fixed, and the same screen
    Open       path_difference, no barrier, and a limit of 80 dB

second_release/ is the same data, after the last build without calendars had booked Hoarding's plan
again and saved each site.
"""
import json
import os
import shutil
import subprocess
import urllib.error
import urllib.request

token = ""


def start():
    started = subprocess.Popen([os.environ["PROGRAM"]], stdout=subprocess.PIPE)
    assert started.stdout.readline(), "the server didn't start"
    return started


def restart():
    global server
    server.kill()
    server.wait()
    server = start()


def call(method, path, body=None, expect=200):
    headers = {"content-type": "application/json"}
    if token:
        headers["authorization"] = "Bearer " + token
    data = None if body is None else json.dumps(body).encode()
    try:
        reply = urllib.request.urlopen(urllib.request.Request(os.environ["URL"] + path, data, headers, method=method))
    except urllib.error.HTTPError as refusal:
        reply = refusal
    text = reply.read()
    assert reply.status == expect, (method, path, reply.status, text[:300])
    return json.loads(text)


def plan(site, name):
    [found] = [it for it in call("GET", sites[site] + "/plans")["plans"] if it["name"] == name]
    return f"{sites[site]}/plans/{found['id']}"


def expect_rechecks(*names):
    """Those sites' bookings need a recheck, the other sites' are booked, and drafts are drafts."""
    for site in sites:
        statuses = [call("GET", plan(site, name))["status"] for name in ["Booked", "Draft"]]
        assert statuses == ["needs_recheck" if site in names else "booked", "draft"], (site, statuses)


shutil.copytree(os.path.join(os.path.dirname(__file__), "first_release"), "data")
server = start()
try:
    token = call("POST", "/login", {"name": "ann", "password": "ann password"})["token"]
    sites = {site["name"]: "/sites/" + site["id"] for site in call("GET", "/sites")["sites"]}
    levels = {site: call("GET", plan(site, "Booked") + "/assessment")["neighbors"][0]["loudest_db"] for site in sites}
    assert levels == {"Screen": 70.77, "Hoarding": 60.46, "Fixed": 58.03, "Open": 78.03}, levels
    expect_rechecks("Screen", "Hoarding")
    restart()
    expect_rechecks("Screen", "Hoarding")

    assert call("POST", plan("Screen", "Booked") + "/booking", expect=409)["error"] == "over_limit"
    assert call("POST", plan("Hoarding", "Booked") + "/booking")["status"] == "booked"
    expect_rechecks("Screen")
    restart()
    expect_rechecks("Screen")

    # It happens only once, even after this build has saved the sites itself.
    for path in sites.values():
        call("PUT", path, {"name": "Renamed", "permit": call("GET", path)["permit"]})
    restart()
    expect_rechecks("Screen")

    permit = call("GET", sites["Hoarding"])["permit"]
    permit["barriers"][0]["loss_db"] = 19
    call("PUT", sites["Hoarding"], {"name": "Renamed", "permit": permit})
    restart()
    expect_rechecks("Screen", "Hoarding")

    server.kill()
    server.wait()
    shutil.rmtree("data")
    shutil.copytree(os.path.join(os.path.dirname(__file__), "second_release"), "data")
    server, token = start(), ""
    token = call("POST", "/login", {"name": "ann", "password": "ann password"})["token"]
    expect_rechecks("Screen")

    # They have no holidays or calendars, so a client that knows of neither changes nothing.
    for path in sites.values():
        permit = call("GET", path)["permit"]
        assert permit.pop("holidays") == [] and permit["neighbors"][0].pop("calendar") == []
        call("PUT", path, {"name": "Renamed", "permit": permit})
    restart()
    expect_rechecks("Screen")

    permit = {**call("GET", sites["Open"])["permit"], "holidays": ["2027-03-26"]}
    call("PUT", sites["Open"], {"name": "Renamed", "permit": permit})
    restart()
    expect_rechecks("Screen", "Open")
finally:
    server.kill()
