#!/usr/bin/env python3
"""Runs the built daemon with real recorders, signals and time. The cases run side by side."""
import fcntl
import json
import os
import signal
import socket
import stat
import time
from concurrent.futures import ThreadPoolExecutor

from harness import Daemon, sample_site, wait_for

# Each recorder notes its own times, so that the check doesn't rest on what the daemon says.
RECORD = """
echo $STARTIME_ID $STARTIME_SCAN $(date +%s.%N) >> ../../times
sleep $STARTIME_SECONDS
echo $STARTIME_ID $STARTIME_SCAN $(date +%s.%N) >> ../../times
"""

# From near the pole, these sources are up at any hour. A turn takes one second, and one to settle.
SITE = {
    "place": {"latitude": -80, "longitude": 77, "elevation_limit": 30},
    "azimuth_degrees_per_minute": 10800,
    "elevation_degrees_per_minute": 10800,
    "settle_seconds": 1,
    "references": [{"name": "reference", "ra": "19:39:25", "dec": "-63:42:45"}],
    "reference_command": ["sh", "-c", RECORD],
    "reference_seconds": 1,
    "allowed_gap_seconds": 20,
    "overrun_seconds": 3,
    "stop_seconds": 1,
    "max_attempts": 1,
    "retry_seconds": 1,
}

# This ignores SIGTERM, and so does a process that it starts in a session of its own.
STUBBORN = "trap '' TERM; setsid sh -c 'echo $$ > ../../pid; exec sleep 100' & wait"


def submit(daemon, script, seconds=1):
    position = ["--name", "target", "--ra", "06:00:00", "--dec", "-70:00:00"]
    return int(daemon.run("submit", *position, "--duration", f"{seconds}s", "--", "sh", "-c", script))


def finished(daemon, id):
    wait_for(lambda: daemon.call("show", id=id)["state"] not in ("waiting", "running"))
    return daemon.call("show", id=id)


def stubborn_pid(daemon):
    wait_for(lambda: daemon.read("pid").endswith("\n"))
    return int(daemon.read("pid"))


def is_gone(pid):
    return not os.path.exists(f"/proc/{pid}/fd/0")


def is_dish_locked(daemon):
    with open(f"{daemon.folder}/dish.lock") as file:
        try:
            fcntl.flock(file, fcntl.LOCK_EX | fcntl.LOCK_NB)
        except BlockingIOError:
            return True
    return False


def recordings_are_bracketed_and_leave_turning_time():
    daemon = Daemon("two", {**SITE, "turn_command": ["sh", "-c", "echo $STARTIME_NAME"]})
    assert stat.S_IMODE(os.stat(daemon.socket).st_mode) == 0o600
    with socket.socket(socket.AF_UNIX) as silent:
        silent.connect(daemon.socket)
        ids = [submit(daemon, RECORD), submit(daemon, RECORD)]
        assert [finished(daemon, id)["state"] for id in ids] == ["calibrated"] * 2

    lines = [line.split() for line in daemon.read("times").splitlines()]
    expected = [[str(id), scan] for id in ids for scan in ("before", "target", "after") for _ in "ab"]
    assert [line[:2] for line in lines] == expected, lines
    for end, start in zip(lines[1::2], lines[2::2]):
        assert float(start[2]) - float(end[2]) >= 2, lines
    assert daemon.read("recordings/1-1/turn.log") == "reference\ntarget\nreference\n"
    daemon.stop()


def a_recorder_that_hangs_is_killed_with_all_that_it_started():
    daemon = Daemon("hang", {**SITE, "socket_group": os.getgid()})
    assert stat.S_IMODE(os.stat(daemon.socket).st_mode) == 0o660
    hung, next = submit(daemon, STUBBORN), submit(daemon, RECORD)
    pid = stubborn_pid(daemon)
    report = finished(daemon, hung)
    assert report["observation"]["attempts"][0]["target"]["outcome"] == "overran", report
    assert is_gone(pid) and finished(daemon, next)["state"] == "calibrated"
    daemon.stop()


def a_recorder_that_goes_into_the_background_has_not_succeeded():
    daemon = Daemon("background", SITE)
    report = finished(daemon, submit(daemon, "sleep 100 & echo $! > ../../pid"))
    assert report["observation"]["attempts"][0]["target"]["outcome"] == "left_processes", report
    assert is_gone(stubborn_pid(daemon))
    daemon.stop()


def a_recorder_that_quits_at_once_has_not_succeeded():
    daemon = Daemon("quit", SITE)
    report = finished(daemon, submit(daemon, "true", seconds=10))
    assert report["state"] == "failed" and daemon.run("show", "1").endswith("ended early\n"), report
    daemon.stop()


def a_recorder_that_is_killed_fails_with_its_signal():
    daemon = Daemon("signal", sample_site("fast.json"))
    position = ["--name", "p", "--ra", "02:00:00", "--dec", "-88:00:00"]
    id = int(daemon.run("submit", *position, "--duration", "2s", "--", "sh", "-c", "kill -9 $$"))
    finished(daemon, id)
    line = " ".join(daemon.run("status").splitlines()[1].split())
    assert line == "1 p failed 3 the target's recording was killed by signal 9", line
    daemon.stop()


def no_recorder_outlives_the_daemon(how):
    site = {**SITE, "max_attempts": 2}
    daemon = Daemon(how.name, site)
    id = submit(daemon, f"test $STARTIME_ATTEMPT = 2 && exec sleep 10; {STUBBORN}", seconds=10)
    pid = stubborn_pid(daemon)
    assert is_dish_locked(daemon)
    daemon.process.send_signal(how)
    assert daemon.process.wait(30) == (0 if how == signal.SIGTERM else -how)
    wait_for(lambda: not is_dish_locked(daemon), 10)
    assert is_gone(pid)

    daemon = Daemon(how.name, site)
    assert finished(daemon, id)["calibrated_attempt"] == 2
    daemon.stop()


def a_stalled_daemon_does_not_call_a_long_gap_short():
    daemon = Daemon("stall", {**SITE, "allowed_gap_seconds": 8})
    id = submit(daemon, RECORD, seconds=10)
    wait_for(lambda: "target" in daemon.read("times"))
    time.sleep(9)  # By then it knows that the recorder has run for long enough.
    daemon.process.send_signal(signal.SIGSTOP)
    time.sleep(12)
    daemon.process.send_signal(signal.SIGCONT)
    report = finished(daemon, id)
    assert report["state"] == "uncalibrated" and "after" not in daemon.read("times"), report
    daemon.stop()


def a_request_that_comes_with_sigterm_is_answered_if_it_is_carried_out():
    daemon = Daemon("last", SITE)
    target = {"name": "target", "ra": "06:00:00", "dec": "-70:00:00"}
    request = {"type": "submit", "target": target, "seconds": 1, "command": ["true"]}
    with socket.socket(socket.AF_UNIX) as connection:
        connection.connect(daemon.socket)
        daemon.call("status")  # It has now taken both connections.
        daemon.process.send_signal(signal.SIGSTOP)
        connection.sendall(json.dumps(request).encode() + b"\n")
        daemon.process.terminate()
        daemon.process.send_signal(signal.SIGCONT)
        assert daemon.process.wait(30) == 0
        if daemon.read("observations/1.json"):
            assert connection.recv(100) == b'{"type":"accepted","id":1}\n'


with ThreadPoolExecutor(9) as pool:
    cases = [
        pool.submit(recordings_are_bracketed_and_leave_turning_time),
        pool.submit(a_recorder_that_hangs_is_killed_with_all_that_it_started),
        pool.submit(a_recorder_that_goes_into_the_background_has_not_succeeded),
        pool.submit(a_recorder_that_quits_at_once_has_not_succeeded),
        pool.submit(a_recorder_that_is_killed_fails_with_its_signal),
        pool.submit(no_recorder_outlives_the_daemon, signal.SIGTERM),
        pool.submit(no_recorder_outlives_the_daemon, signal.SIGKILL),
        pool.submit(a_stalled_daemon_does_not_call_a_long_gap_short),
        pool.submit(a_request_that_comes_with_sigterm_is_answered_if_it_is_carried_out),
    ]
    for case in cases:
        case.result()
