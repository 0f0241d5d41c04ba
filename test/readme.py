#!/usr/bin/env python3
"""Runs README.md's example, and compares what it prints with what the page shows."""
import os
import pathlib
import re
import subprocess
import textwrap
import time

from support import PROGRAM

page = (pathlib.Path(__file__).parent.parent / "README.md").read_text()
section = page.split("## Try it\n")[1].split("\n## ")[0]
_build, commands, shown, board = map(textwrap.dedent, re.findall(r"(?m)(?:^    .*\n)+", section))

# A minute that ended during the example would be published too.
while time.time() % 60 > 45:
    time.sleep(1)
start = int(time.time()) // 60 * 60 - 180


def in_this_run(page_time):
    jakarta = time.gmtime(start + 60 * int(page_time["minute"]) + 7 * 3600)
    return time.strftime("%Y-%m-%d %H:%M", jakarta)


os.symlink(PROGRAM, "gauges")
os.environ["PATH"] = os.getcwd() + ":" + os.environ["PATH"]
printed = subprocess.check_output(["sh", "-ec", commands], text=True)
assert printed == re.sub(r"2027-01-07 10:(?P<minute>\d\d)", in_this_run, shown + board), printed
