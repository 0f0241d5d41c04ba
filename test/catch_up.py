#!/usr/bin/env python3
"""Ends a gauge's recorder while a merger is catching up on a week of 50 gauges."""
import collections
import json
import os
import subprocess
import time

from support import PROGRAM, backlog_lines, past_minutes, record, wait_until

MINUTES = 7 * 24 * 60


def size(path):
    return os.path.getsize(path) if os.path.exists(path) else 0


times = past_minutes(MINUTES)
steady = backlog_lines(times, lambda _: 400.0)
sparse = backlog_lines(times, lambda _: 400.0, minutes_between_readings=5)
for gauge in range(49):
    record("room", f"weir{gauge}", steady)

with subprocess.Popen([PROGRAM, "record", "room", "karet"], stdin=subprocess.PIPE) as karet:
    karet.stdin.write(sparse)
    karet.stdin.flush()
    wait_until(lambda: size("room/gauges/karet.log") >= len(sparse))

    # A file's time lags the clock a little, so the last reading keeps clear of the week's end.
    time.sleep(0.1)
    with subprocess.Popen([PROGRAM, "merge", "room", "--once", "--from", times[0]]) as merger:
        # The whole catch-up can take under a second.
        wait_until(lambda: size("room/timeline.jsonl") > 0, poll_seconds=0.002)
        karet.communicate(b"reading now 400\npromise now\n")
assert (karet.returncode, merger.returncode) == (0, 0)

with open("room/timeline.jsonl") as timeline:
    reports = [json.loads(timeline.readline())["gauges"][0] for _ in range(MINUTES)]
found = collections.Counter((report["gauge"], report["status"]) for report in reports)
assert found == {("karet", "ok"): 2016, ("karet", "quiet"): 8064}, found
