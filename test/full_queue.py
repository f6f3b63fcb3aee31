#!/usr/bin/env python3
"""Fills the queue, and checks the plan against astronomy that's worked out another way."""
import json
import random
import time
from datetime import datetime, timezone
from math import asin, atan2, cos, degrees, pi, radians, sin

from harness import Daemon, sample_site

SITE = sample_site("parkes.json")
PLACE = SITE["place"]
SLACK = 15  # The default overrun_seconds and stop_seconds.


def sexagesimal(text):
    whole, minutes, seconds = (abs(float(part)) for part in text.split(":"))
    return (whole + minutes / 60 + seconds / 3600) * (-1 if text.startswith("-") else 1)


def direction(source, at):
    """Uses the Earth's rotation angle and the IAU 2006 pole with its main nutation term."""
    days = at / 86400 - 10957.5
    t = days / 36525
    node = radians(125.04 - 1934.136 * t)
    pole_x = radians((2004.1919 * t - 0.4298 * t * t - 6.844 * sin(node)) / 3600)
    pole_y = radians((-22.4073 * t * t + 9.205 * cos(node)) / 3600)
    ra, dec = radians(15 * sexagesimal(source["ra"])), radians(sexagesimal(source["dec"]))
    x, y, z = cos(dec) * cos(ra), cos(dec) * sin(ra), sin(dec)
    x, y, z = x - pole_x * z, y - pole_y * z, z + pole_x * x + pole_y * y

    angle = 2 * pi * (0.7790572732640 + 1.00273781191135448 * days) + radians(PLACE["longitude"])
    meridian, east = x * cos(angle) + y * sin(angle), y * cos(angle) - x * sin(angle)
    latitude = radians(PLACE["latitude"])
    north, up = z * cos(latitude) - meridian * sin(latitude), z * sin(latitude) + meridian * cos(latitude)
    return degrees(atan2(east, north)), degrees(asin(min(up, 1)))


def turn_time(one, other):
    azimuth = abs((one[0] - other[0] + 180) % 360 - 180) / SITE["azimuth_degrees_per_minute"]
    elevation = abs(one[1] - other[1]) / SITE["elevation_degrees_per_minute"]
    return 60 * max(azimuth, elevation) + SITE["settle_seconds"]


def check(plan, requests):
    references = {source["name"]: source for source in SITE["references"]}
    length = SITE["reference_seconds"] + SLACK
    scans = []
    for block in plan["blocks"]:
        start, on_target, end = (
            datetime.fromisoformat(block[name]).timestamp() for name in ("start", "target_start", "end")
        )
        reference, request = references[block["reference"]], requests[block["id"]]
        off_target = on_target + request["seconds"] + SLACK
        scans += [(reference, start, start + length), (request["target"], on_target, off_target)]
        scans.append((reference, end - length, end))
        if "above" in request:
            for part in range(21):
                at = on_target + (off_target - on_target) * part / 20
                assert direction(request["target"], at)[1] > request["above"] + 0.04, block
        for gap in (on_target - start - length, end - length - off_target):
            assert gap + SLACK <= SITE["allowed_gap_seconds"] + 0.001, block

    for source, start, end in scans:
        for part in range(21):
            assert direction(source, start + (end - start) * part / 20)[1] > PLACE["elevation_limit"], source

    for (one, _, end), (other, start, _) in zip(scans, scans[1:]):
        here, there = direction(one, end), direction(other, start)
        # The two models differ by up to 0.005 degrees, which is more in azimuth near the zenith.
        error = 0.005 / cos(radians(max(here[1], there[1]))) * 2 * 60 / SITE["azimuth_degrees_per_minute"]
        assert start - end >= turn_time(here, there) - error - 0.05, (one, other)


def fill(folder, longest, with_above=False):
    daemon = Daemon(folder, SITE)
    choose = random.Random(longest)
    requests = {}
    began = time.monotonic()
    while True:
        ra = f"{choose.randrange(24)}:{choose.randrange(60):02}:00"
        target = {"name": "survey", "ra": ra, "dec": f"{choose.randint(-89, 30)}:30:00"}
        request = {"target": target, "seconds": choose.randint(1, longest), "command": ["true"]}
        if with_above:
            request["above"] = choose.uniform(0, 90)
        reply = daemon.call("submit", **request)
        if reply["type"] == "accepted":
            requests[reply["id"]] = request
        elif "too many" in reply["reason"]:
            break

    assert len(requests) == 1000
    filled = time.monotonic()
    daemon.call("cancel", id=1000)
    plan = daemon.call("plan")
    planned = time.monotonic()
    print(f"{folder}, up to {longest} s each: filled in {filled - began:.1f} s,", end=" ")
    print(f"and planned {len(plan['blocks'])} in {planned - filled:.3f} s")
    assert planned - filled < 5
    assert sorted([block["id"] for block in plan["blocks"]] + plan["unplanned"]) == list(range(1, 1000))
    assert len(plan["blocks"]) >= 10
    check(plan, requests)
    assert len(daemon.run("status").splitlines()) == 1001
    daemon.stop()


def survey_one_field(folder, dec, limit, **changes):
    """These only fit for part of each day, so most look for room in vain."""
    site = {**SITE, **changes}
    daemon = Daemon(folder, site)
    target = {"name": "survey", "ra": "06:00:00", "dec": dec}
    assert daemon.call("submit", target=target, seconds=600, command=["true"])["id"] == 1
    daemon.stop()

    first = json.loads(daemon.read("observations/1.json"))
    for id in range(2, 1001):
        with open(f"{folder}/observations/{id}.json", "w") as file:
            json.dump({**first, "id": id}, file)

    daemon = Daemon(folder, site)
    daemon.call("status")
    began = time.monotonic()
    for id in range(996, 1001):
        daemon.call("cancel", id=id)
        plan = daemon.call("plan")
    each = (time.monotonic() - began) / 5
    print(f"{folder}: planned {len(plan['blocks'])} in {each:.3f} s")
    assert each < limit and len(plan["blocks"]) >= 10
    daemon.stop()


def monitor_for_two_years(folder, **options):
    """The longest series, with the longest command, and then every visit canceled."""
    daemon = Daemon(folder, SITE)
    every = 62_000
    first = int(time.time()) + 730 * 86400 - 1000 * every
    target = {"name": "Vela", "ra": "08:35:20.6", "dec": "-45:10:35"}
    request = {"target": target, "seconds": 1800, "command": ["true", "x" * 65_000], **options}
    dates = {"from": datetime.fromtimestamp(first, timezone.utc).isoformat(), "every_seconds": every, "times": 1000}
    began = time.monotonic()
    assert daemon.call("submit", **request, **dates) == {"type": "accepted", "id": 1}
    accepted = time.monotonic()
    plan = daemon.call("plan")
    planned = time.monotonic()
    assert [block["id"] for block in plan["blocks"]] == list(range(1, 1001))
    check(plan, {id: request for id in range(1, 1001)})

    for index, block in enumerate(plan["blocks"]):
        start, on_target = first + index * every, datetime.fromisoformat(block["target_start"]).timestamp()
        assert start <= on_target and on_target + 1800 + SLACK <= start + every, block
        # Two years of precession would take up half of the margin, so it has to be allowed for.
        assert direction(target, on_target)[1] > PLACE["elevation_limit"] + 0.04, block

    checked = time.monotonic()
    assert daemon.run("cancel", "1", "--later") == ""
    print(f"{folder}: accepted in {accepted - began:.1f} s, planned in {planned - accepted:.3f} s,", end=" ")
    print(f"and canceled in {time.monotonic() - checked:.1f} s")
    assert planned - accepted < 5
    assert {each["state"] for each in daemon.call("status")["observations"]} == {"canceled"}
    daemon.stop()


fill("short", 60)
fill("long", 4 * 3600)
fill("high", 600, with_above=True)
survey_one_field("field", "-88:00:00", 1, allowed_gap_seconds=120)
# The search is at its slowest for a slow dish whose target and reference source both go overhead.
OVERHEAD = {"name": "overhead", "ra": "05:40:00", "dec": "-33:00:00"}
survey_one_field("zenith", "-36:00:00", 5, references=[OVERHEAD], azimuth_degrees_per_minute=3)
monitor_for_two_years("series")
monitor_for_two_years("high-series", above=35.5)
