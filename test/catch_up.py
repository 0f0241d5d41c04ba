#!/usr/bin/env python3
"""Ends a gauge's recorder while a merger is catching up on a week of 50 gauges."""
import collections
import json
import os
import subprocess
import time

PROGRAM = os.environ["PROGRAM"]
MINUTES = 7 * 24 * 60
START = (int(time.time()) // 60 - MINUTES) * 60

times = [
    time.strftime("%Y-%m-%dT%H:%M:00.000Z", time.gmtime(START + minute * 60))
    for minute in range(MINUTES + 1)
]


def week(minutes_between_readings):
    return "".join(
        (f"reading {times[n]} 400.0\n" if n % minutes_between_readings == 0 else "")
        + f"promise {times[n + 1]}\n"
        for n in range(MINUTES)
    ).encode()


def wait_for_size(path, size):
    deadline = time.monotonic() + 60
    while not os.path.exists(path) or os.path.getsize(path) < size:
        assert time.monotonic() < deadline, "timed out"
        time.sleep(0.002)


for gauge in range(49):
    subprocess.run([PROGRAM, "record", "room", f"weir{gauge}"], input=week(1), check=True)

with subprocess.Popen([PROGRAM, "record", "room", "karet"], stdin=subprocess.PIPE) as karet:
    karet.stdin.write(week(5))
    karet.stdin.flush()
    wait_for_size("room/gauges/karet.log", len(week(5)))

    # A file's time lags the clock a little, so the last reading keeps clear of the week's end.
    time.sleep(0.1)
    with subprocess.Popen([PROGRAM, "merge", "room", "--once", "--from", times[0]]) as merger:
        wait_for_size("room/timeline.jsonl", 1)
        karet.communicate(b"reading now 400\npromise now\n")
assert (karet.returncode, merger.returncode) == (0, 0)

with open("room/timeline.jsonl") as timeline:
    reports = [json.loads(timeline.readline())["gauges"][0] for _ in range(MINUTES)]
found = collections.Counter((report["gauge"], report["status"]) for report in reports)
assert found == {("karet", "ok"): 2016, ("karet", "quiet"): 8064}, found
