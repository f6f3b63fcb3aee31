#!/usr/bin/env python3
"""Runs the built daemon with dates and series, in real time, and kills it as it saves."""
import os
import time
from concurrent.futures import ThreadPoolExecutor
from datetime import datetime, timezone

from harness import Daemon, sample_site, wait_for

SITE = sample_site("fast.json")
POLAR = ["--name", "polar", "--ra", "02:00:00", "--dec", "-88:00:00", "--duration", "2s"]
RECORDER = ["--", "sh", "-c", "date +%s.%N; sleep 2"]


def at(seconds):
    return datetime.fromtimestamp(seconds, timezone.utc).isoformat()


def states(daemon):
    return [each["state"] for each in daemon.call("status")["observations"]]


def kill(daemon):
    daemon.process.kill()
    daemon.process.wait()


def each_visit_starts_at_its_from_or_expires():
    daemon = Daemon("visits", SITE)
    first = int(time.time()) + 12
    dates = ["--from", at(first), "--until", at(first + 8), "--every", "16s", "--times", "2"]
    assert daemon.run("submit", *POLAR, *dates, *RECORDER) == "1\n2\n"
    kill(daemon)

    # By then the first visit has no time left to turn, scan and record.
    time.sleep(max(first - time.time(), 0))
    daemon = Daemon("visits", SITE)
    wait_for(lambda: states(daemon) == ["expired", "calibrated"])
    assert first + 16 <= float(daemon.read("recordings/2-1/target.log")) <= first + 18
    daemon.stop()


def a_kill_leaves_all_of_a_series_or_none(written):
    folder = f"killed-{written}"
    daemon = Daemon(folder, SITE)
    target = {"name": "polar", "ra": "02:00:00", "dec": "-88:00:00"}
    series = {"target": target, "seconds": 2, "command": ["true"], "every_seconds": 86164, "times": 500}
    series["from"] = at(time.time() + 86400)
    assert daemon.call("submit", **series)["id"] == 1

    with ThreadPoolExecutor(1) as pool:
        reply = pool.submit(daemon.call, "submit", **series)
        while not (reply.done() or os.path.exists(f"{folder}/observations/{500 + written}.json")):
            pass
        kill(daemon)

    daemon = Daemon(folder, SITE)
    count = len(states(daemon))
    print(f"killed after {written} files, and found {count}")
    assert count == 1000 or (count == 500 and reply.exception() is not None)
    assert sorted(os.listdir(f"{folder}/observations")) == sorted(f"{id + 1}.json" for id in range(count))
    if count == 500:
        assert daemon.call("submit", **series)["id"] == 501
    daemon.stop()


each_visit_starts_at_its_from_or_expires()
for written in [1, 201, 450, 500]:
    a_kill_leaves_all_of_a_series_or_none(written)
