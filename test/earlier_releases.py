#!/usr/bin/env python3
"""Opens data that earlier releases wrote.

Each release's folder here is that build's data folder, so no later build can make it again.
"""
import os
import shutil

from server import Server


class OldData(Server):
    """The server on a copy of a release's data."""

    def __init__(self, folder):
        shutil.rmtree("data", ignore_errors=True)
        shutil.copytree(os.path.join(os.path.dirname(__file__), folder), "data")

    def log_in(self):
        """Logs in as Ann, and puts her sites' paths in `sites`, by name."""
        self.sign_in("/login", "ann", "ann password")
        self.sites = {site["name"]: "/sites/" + site["id"] for site in self.call("GET", "/sites")["sites"]}

    def plan(self, site, name):
        [found] = [it for it in self.call("GET", self.sites[site] + "/plans")["plans"] if it["name"] == name]
        return f"{self.sites[site]}/plans/{found['id']}"

    def expect_rechecks(self, *names):
        """Those sites' bookings need a recheck, the other sites' are booked, and drafts are drafts."""
        for site in self.sites:
            statuses = [self.call("GET", self.plan(site, name))["status"] for name in ["Booked", "Draft"]]
            assert statuses == ["needs_recheck" if site in names else "booked", "draft"], (site, statuses)


def check_first_release(old):
    """In this one, sound only went over a barrier.

    Ann has the four sites below. Each has the flat and the breaker of `flat_behind` in
    src/formulas.tests, a plan "Booked", and a plan "Draft" for the next day.

        Screen     path_difference, and a screen 1.2 m wide
        Hoarding   path_difference, and a hoarding 80 m long
        Fixed      fixed, and the same screen
        Open       path_difference, no barrier, and a limit of 80 dB
    """
    reports = {site: old.call("GET", old.plan(site, "Booked") + "/assessment") for site in old.sites}
    levels = {site: report["neighbors"][0]["loudest_db"] for site, report in reports.items()}
    assert levels == {"Screen": 70.77, "Hoarding": 60.46, "Fixed": 58.03, "Open": 78.03}, levels
    old.expect_rechecks("Screen", "Hoarding")
    old.restart()
    old.expect_rechecks("Screen", "Hoarding")

    assert old.call("POST", old.plan("Screen", "Booked") + "/booking", expect=409)["error"] == "over_limit"
    assert old.call("POST", old.plan("Hoarding", "Booked") + "/booking")["status"] == "booked"
    old.expect_rechecks("Screen")
    old.restart()
    old.expect_rechecks("Screen")

    # It happens only once, even after this build has saved the sites itself.
    for path in old.sites.values():
        old.call("PUT", path, {"name": "Renamed", "permit": old.call("GET", path)["permit"]})
    old.restart()
    old.expect_rechecks("Screen")

    permit = old.call("GET", old.sites["Hoarding"])["permit"]
    permit["barriers"][0]["loss_db"] = 19
    old.call("PUT", old.sites["Hoarding"], {"name": "Renamed", "permit": permit})
    old.restart()
    old.expect_rechecks("Screen", "Hoarding")


def check_second_release(old):
    """The same data, after the last build without calendars.

    That had booked Hoarding's plan again, and saved each site.
    """
    old.expect_rechecks("Screen")

    # They have no holidays or calendars, so a client that knows of neither changes nothing.
    for path in old.sites.values():
        permit = old.call("GET", path)["permit"]
        assert permit.pop("holidays") == [] and permit["neighbors"][0].pop("calendar") == []
        old.call("PUT", path, {"name": "Renamed", "permit": permit})
    old.restart()
    old.expect_rechecks("Screen")

    permit = {**old.call("GET", old.sites["Open"])["permit"], "holidays": ["2027-03-26"]}
    [flat] = permit["neighbors"]
    flat["calendar"] = [{"name": "Holidays", "days": ["holiday"], "limits": flat["limits"]}]
    old.call("PUT", old.sites["Open"], {"name": "Renamed", "permit": permit})
    old.restart()
    old.expect_rechecks("Screen", "Open")


def check_third_release(old):
    """This was the last build that saved a permit with slips. It keeps them, and is judged as it was.

    Ann's one site, Slips, has the flat and the saw of `dated_json` in src/samples.tests, and a plan
    "Booked" for 10:00 on Monday 1 March 2027. Its only ordinary limit is from 07:00, its entry for
    Mondays hides an exam on that date, and no entry lists its holiday.
    """
    permit = old.call("GET", old.sites["Slips"])["permit"]
    assert permit["holidays"] == ["2027-03-26"]
    assert permit["neighbors"][0]["limits"] == [{"from": "07:00", "limit_db": 75}]
    assert permit["neighbors"][0]["calendar"] == [
        {"name": "Mondays", "days": ["mon"], "limits": [{"from": "00:00", "limit_db": 75}]},
        {"name": "Exam", "first": "2027-03-01", "last": "2027-03-01", "limits": [{"from": "00:00", "limit_db": 60}]},
    ]
    assert old.call("GET", old.plan("Slips", "Booked"))["status"] == "booked"
    assert old.call("GET", old.plan("Slips", "Booked") + "/assessment")["passes"]

    [saw] = old.call("GET", old.plan("Slips", "Booked"))["activities"]
    night = {"name": "Night", "activities": [{**saw, "start": "2027-03-02T02:00", "end": "2027-03-02T03:00"}]}
    old.call("POST", old.sites["Slips"] + "/plans", night, expect=201)
    old.call("POST", old.plan("Slips", "Night") + "/booking")

    old.call("PUT", old.sites["Slips"], {"name": "Slips", "permit": permit}, expect=400)
    old.restart()
    assert old.call("GET", old.sites["Slips"])["permit"] == permit
    assert [old.call("GET", old.plan("Slips", name))["status"] for name in ["Booked", "Night"]] == ["booked", "booked"]


for folder, check in [
    ("first_release", check_first_release),
    ("second_release", check_second_release),
    ("third_release", check_third_release),
]:
    with OldData(folder) as data:
        data.log_in()
        check(data)
