"""What the scripts in this folder share."""
import os
import subprocess
import time

PROGRAM = os.environ["PROGRAM"]


def wait_until(condition, poll_seconds=0.02):
    deadline = time.monotonic() + 30
    while not condition():
        assert time.monotonic() < deadline, "timed out"
        time.sleep(poll_seconds)


def record(room, gauge, lines):
    subprocess.run([PROGRAM, "record", room, gauge], input=lines, check=True)


def past_minutes(count):
    """The starts of that many minutes, and then of the current one, as the program writes them."""
    current = int(time.time()) // 60
    return [
        time.strftime("%Y-%m-%dT%H:%M:00.000Z", time.gmtime(minute * 60))
        for minute in range(current - count, current + 1)
    ]


def backlog_lines(times, level_in, minutes_between_readings=1):
    """The lines of a gauge that reads level_in(n) in minute n, and promises past every minute."""
    return "".join(
        (f"reading {times[n]} {level_in(n)}\n" if n % minutes_between_readings == 0 else "")
        + f"promise {times[n + 1]}\n"
        for n in range(len(times) - 1)
    ).encode()
