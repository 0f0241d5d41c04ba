#!/usr/bin/env python3
"""Catches up on 50 gauges after an outage of a week, or of as many days as the argument says."""
import json
import subprocess
import sys
import time

from support import PROGRAM, backlog_lines, past_minutes, record

GAUGES = 50
THRESHOLDS = ("200", "300", "400")
MINUTES = 24 * 60 * (int(sys.argv[1]) if len(sys.argv) > 1 else 7)

times = past_minutes(MINUTES)
lines = backlog_lines(times, lambda number: number % 500)
for gauge in range(GAUGES):
    record("room", f"gauge{gauge}", lines)
    subprocess.run([PROGRAM, "thresholds", "room", f"gauge{gauge}", *THRESHOLDS], check=True)


def board():
    asked = time.monotonic()
    shown = subprocess.run([PROGRAM, "board", "room"], capture_output=True, text=True)
    assert time.monotonic() - asked < 1, "the board took over a second"
    assert shown.returncode == 0 or "no minute" in shown.stderr, shown.stderr
    return shown.stdout.splitlines()


began = time.monotonic()
with subprocess.Popen([PROGRAM, "merge", "room", "--once", "--from", times[0]]) as merger:
    while merger.poll() is None:
        board()
        time.sleep(0.2)
assert merger.returncode == 0 and len(board()) == 1 + GAUGES
print(f"merged {GAUGES * MINUTES} readings in {time.monotonic() - began:.1f} s")

with open("room/timeline.jsonl") as timeline:
    for number in range(MINUTES):
        entry = json.loads(timeline.readline())
        assert entry["minute"] == times[number] and len(entry["gauges"]) == GAUGES
        for report in entry["gauges"]:
            assert report["status"] == "ok" and report["latest"]["level_cm"] == number % 500
        if stage := {0: 4, 200: 3, 300: 2, 400: 1}.get(number % 500):
            for report in entry["gauges"]:
                alert = json.loads(timeline.readline())
                assert (alert["gauge"], alert["at"]) == (report["gauge"], times[number])
                assert alert["to"] == stage

subprocess.run([PROGRAM, "show", "room"], stdout=subprocess.DEVNULL, check=True)
