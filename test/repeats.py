#!/usr/bin/env python3
"""Runs the built daemon with a reference command that won't overwrite its file."""
import os
import stat
from concurrent.futures import ThreadPoolExecutor

from harness import Daemon, sample_site, wait_for

# Each try writes its number among all the scans so far. The tries in FAILING then fail.
SCAN = """
echo >> "$0/tries"
try=$(wc -l < "$0/tries")
set -C
echo $try > $STARTIME_SCAN.dat || exit 1
echo try $try
case $try in FAILING) exit 1; esac
sleep $STARTIME_SECONDS
"""


def site(folder, failing):
    scan = ["sh", "-c", SCAN.replace("FAILING", failing), os.path.abspath(folder)]
    return {**sample_site("fast.json"), "turn_command": ["true"], "reference_command": scan}


def submit(daemon):
    target = {"name": "polar", "ra": "02:00:00", "dec": "-88:00:00"}
    assert daemon.call("submit", target=target, seconds=10, command=["sleep", "10"])["id"] == 1


def check_first_attempt(daemon, tries):
    """It's calibrated, and its folder has just the data and the logs of these tries."""
    wait_for(lambda: daemon.call("show", id=1)["state"] not in ("waiting", "running"))
    assert daemon.call("show", id=1)["calibrated_attempt"] == 1
    daemon.stop()

    expected = {"turn.log": "", "target.log": ""}
    for number, name in enumerate(tries, 1):
        expected |= {f"{name}.dat": f"{number}\n", f"{name}.log": f"try {number}\n"}
    top = f"{daemon.folder}/recordings/1-1"
    names = [os.path.relpath(f"{at}/{file}", top) for at, _, files in os.walk(top) for file in files]
    found = {name: daemon.read(f"recordings/1-1/{name}") for name in names}
    assert found == expected, found
    assert {stat.S_IMODE(os.stat(f"{top}/{name}").st_mode) for name in names if name.endswith(".log")} == {0o600}


def each_first_scan_has_its_own_folder_across_a_restart():
    daemon = Daemon("first", site("first", "1|2"))
    submit(daemon)
    wait_for(lambda: "exited with code 1" in daemon.read("log"))
    daemon.stop()
    daemon = Daemon("first", site("first", "1|2"))
    check_first_attempt(daemon, ["before", "before-2/before", "before-3/before", "after"])


def each_second_scan_has_its_own_folder():
    daemon = Daemon("second", site("second", "2"))
    submit(daemon)
    check_first_attempt(daemon, ["before", "after", "after-2/after"])


with ThreadPoolExecutor(2) as pool:
    cases = [
        pool.submit(each_first_scan_has_its_own_folder_across_a_restart),
        pool.submit(each_second_scan_has_its_own_folder),
    ]
    for case in cases:
        case.result()
