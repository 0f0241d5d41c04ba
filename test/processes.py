#!/usr/bin/env python3
"""Runs real recorders and mergers, with real locks and signals."""
import fcntl
import json
import os
import random
import signal
import subprocess
import time

from support import PROGRAM, record, wait_until

MINUTES = 600
START = (int(time.time()) // 60 - MINUTES - 100) * 60
children = []


def at(minute, second=0):
    return time.strftime("%Y-%m-%dT%H:%M:%SZ", time.gmtime(START + minute * 60 + second))


def start(*arguments, stdout=None):
    child = subprocess.Popen([PROGRAM, *arguments], stdin=subprocess.PIPE, stdout=stdout, bufsize=0)
    children.append(child)
    return child


def start_merger(room):
    # The limit is never reached, so only promises and deaths close these minutes.
    return start("merge", room, "--from", at(0), "--lateness", "100h")


def contents(path):
    try:
        with open(path, "rb") as file:
            return file.read()
    except FileNotFoundError:
        return b""


def entries(room):
    return [json.loads(line) for line in contents(f"{room}/timeline.jsonl").split(b"\n")[:-1]]


def start_recorder(room, gauge):
    recorder = start("record", room, gauge)
    recorder.stdin.write(f"promise {at(0)}\n".encode())
    wait_until(lambda: contents(f"{room}/gauges/{gauge}.log"))
    return recorder


def statuses(entry):
    return [report["status"] for report in entry["gauges"]]


def locks_tell_the_living_from_the_dead():
    recorder = start_recorder("locks", "depok")
    recorder.send_signal(signal.SIGSTOP)

    # Any program can write a gauge's file, if it takes the lock.
    with open("locks/gauges/karet.log", "a") as karet:
        fcntl.lockf(karet, fcntl.LOCK_EX)
        print(f"promise {at(2)}", file=karet, flush=True)
        assert start("record", "locks", "karet").wait(30) == 3

        start_merger("locks")
        wait_until(lambda: contents("locks/position"))
        time.sleep(1.5)
        assert entries("locks") == [], "a frozen recorder is still alive"

        recorder.kill()
        wait_until(lambda: entries("locks"))
        time.sleep(1.5)
        assert [statuses(entry) for entry in entries("locks")] == [["dead", "quiet"]] * 2

    wait_until(lambda: len(entries("locks")) > 2)
    assert statuses(entries("locks")[2]) == ["dead", "dead"]


def a_readers_lock_is_no_sign_of_life():
    promise = f"promise {at(MINUTES)}\n".encode()
    record("readers", "depok", promise)
    with open("readers/gauges/depok.log") as reader:
        fcntl.lockf(reader, fcntl.LOCK_SH)
        start_merger("readers")
        wait_until(lambda: entries("readers"))
        assert statuses(entries("readers")[0]) == ["dead"]


def another_writer_announces_its_restart_as_the_readme_says():
    lines = f"reading {at(0)} 5\npromise {at(5)}\n".encode()
    record("restarts", "depok", lines)
    with open("restarts/gauges/depok.log", "a+") as depok:
        fcntl.lockf(depok, fcntl.LOCK_SH)
        print(f"restart {at(3, 30)}", file=depok, flush=True)
        fcntl.lockf(depok, fcntl.LOCK_EX)
        start_merger("restarts")
        wait_until(lambda: len(entries("restarts")) >= 5)
        found = [statuses(entry)[0] for entry in entries("restarts")]
        assert found == ["ok", "dead", "dead", "quiet", "quiet"]


def a_recorder_outlasts_whatever_leaves_its_lines_alone():
    chores = {
        "touched": os.utime,
        "protected": lambda path: os.chmod(path, 0o640),
        "linked": lambda path: os.link(path, f"{path}.backup"),
    }
    line = f"reading {at(0)[:-1]}.000Z 5.0\n".encode()
    for name, chore in chores.items():
        for lines_before in (0, 1):
            gauge = f"{name}_after_{lines_before}"
            path = f"chores/gauges/{gauge}.log"
            recorder = start("record", "chores", gauge)
            recorder.stdin.write(line * lines_before)
            wait_until(lambda: os.path.exists(path) and contents(path) == line * lines_before)
            time.sleep(0.2)  # So that the file's time can be seen to change.
            chore(path)
            recorder.communicate(line, 30)
            assert (recorder.returncode, contents(path)) == (0, line * (lines_before + 1)), gauge


def killed_mergers_publish_everything_once():
    rng = random.Random(1)
    with open("followed", "wb") as followed:
        start("follow", "kills", stdout=followed)
    start("follow", "kills", stdout=subprocess.PIPE)  # Nobody reads this one, so it gets stuck.
    time.sleep(0.2)
    assert not os.path.exists("kills")

    recorders = [start_recorder("kills", gauge) for gauge in ("a", "b", "c")]
    mergers = [start_merger("kills") for _ in range(3)]
    seen = b""
    for minute in range(MINUTES):
        # A late reading breaks the last promise, so a new promise has to follow it.
        if minute % 10 == 9:
            recorders[0].stdin.write(f"reading {at(-1)} {minute}\n".encode())
        for recorder in recorders:
            recorder.stdin.write(f"reading {at(minute, 30)} {minute}\n".encode())
            recorder.stdin.write(f"promise {at(minute + 1)}\n".encode())

        time.sleep(rng.uniform(0, 0.01))
        victim = mergers.pop(rng.randrange(3))
        assert victim.poll() is None, "a merger ended by itself"
        victim.kill()
        victim.wait()
        victim.stdin.close()
        mergers.append(start_merger("kills"))

        now = contents("kills/timeline.jsonl")
        assert now.startswith(seen), "published bytes changed"
        seen = now

    wait_until(lambda: len(entries("kills")) >= MINUTES + MINUTES // 10)
    published = entries("kills")
    late = [entry["reading"]["level_cm"] for entry in published if entry["type"] == "correction"]
    assert late == list(range(9, MINUTES, 10))
    minutes = [entry for entry in published if entry["type"] == "minute"]
    assert [entry["minute"][:19] for entry in minutes] == [at(n)[:19] for n in range(MINUTES)]
    for number, entry in enumerate(minutes):
        found = [(r["status"], r["readings"], r["latest"]["level_cm"]) for r in entry["gauges"]]
        assert found == [("ok", 1, number)] * 3, entry

    time.sleep(2)
    assert contents("followed") == contents("kills/timeline.jsonl")


def a_follower_outlasts_killed_renewals():
    rng = random.Random(2)
    with open("renewed", "wb") as followed:
        start("follow", "renewals", stdout=followed)
    merge = ["merge", "renewals", "--once"]
    for level in range(30):
        late = f"reading {at(0)} {level}\n".encode() * 300
        record("renewals", "depok", late)

        # This is the mark that a kill during a sync leaves.
        open("renewals/.syncing", "w").close()
        victim = start(*merge)
        time.sleep(rng.uniform(0, 0.02))
        victim.kill()
        victim.wait()
        subprocess.run([PROGRAM, *merge], check=True)

    time.sleep(2)
    assert contents("renewed") == contents("renewals/timeline.jsonl")


def killed_mergers_raise_the_same_alerts():
    rng = random.Random(3)
    gauges = ("depok", "karet", "manggarai")

    def flood(gauge, minute):
        crest = 250 + 50 * gauges.index(gauge)
        level = 1000 - 2 * abs(minute - crest) + minute * 7 % 31
        return (
            f"reading {at(minute, 10)} {level}\n"
            f"promise {at(minute)}\n"
            f"reading {at(minute, 40)} {level - 20}\n"
        ).encode()

    def open_room(room):
        recorders = {gauge: start_recorder(room, gauge) for gauge in gauges}
        for gauge in gauges:
            assert start("thresholds", room, gauge, "750", "850", "950").wait(30) == 0
        return recorders

    def finished(room):
        start_merger(room)
        wait_until(lambda: sum(e["type"] == "minute" for e in entries(room)) == MINUTES - 1)
        return entries(room)

    calm, stormy = open_room("calm"), open_room("stormy")
    for minute in range(MINUTES):
        for gauge in gauges:
            calm[gauge].stdin.write(flood(gauge, minute))
            stormy[gauge].stdin.write(flood(gauge, minute))

        if minute % 2 == 0:
            seen = contents("stormy/timeline.jsonl")
            victim = start_merger("stormy")
            if minute % 50 == 10:  # So that some get to publish, however slow the machine is.
                wait_until(lambda: contents("stormy/timeline.jsonl") != seen)
            else:
                time.sleep(rng.uniform(0, 0.02))
            victim.kill()
            victim.communicate()

    published = finished("calm")
    assert finished("stormy") == published
    for gauge in gauges:
        alerts = [e for e in published if e["type"] == "alert" and e["gauge"] == gauge]
        stages = [alert["to"] for alert in alerts]
        assert [alert["from"] for alert in alerts] == [None] + stages[:-1]
        assert (stages[0], min(stages), stages[-1]) == (4, 1, 4)


def only_a_writers_lock_refuses_a_retirement():
    os.makedirs("refusals/gauges")
    with open("refusals/gauges/karet.log", "a+") as karet:
        fcntl.lockf(karet, fcntl.LOCK_EX)
        assert start("retire", "refusals", "karet").wait(30) == 3
        fcntl.lockf(karet, fcntl.LOCK_SH)
        fcntl.flock(karet, fcntl.LOCK_SH)
        retirements = [start("retire", "refusals", "karet") for _ in range(3)]
        time.sleep(2.5)
        assert os.path.getsize(karet.name) == 0

        fcntl.flock(karet, fcntl.LOCK_UN)
        assert [retirement.wait(30) for retirement in retirements] == [0] * 3
    assert contents("refusals/gauges/karet.log").count(b"\n") == 1


def killed_mergers_publish_each_retirement_once():
    rng = random.Random(4)
    with open("retired", "wb") as followed:
        start("follow", "retirements", stdout=followed)
    depok = start_recorder("retirements", "depok")
    mergers = [start_merger("retirements") for _ in range(3)]

    def kill_one():
        mergers.pop(rng.randrange(3)).kill()
        mergers.append(start_merger("retirements"))

    for _ in range(50):
        for command in ("record", "retire", "retire"):
            subprocess.run([PROGRAM, command, "retirements", "karet"], input=b"", check=True)
            kill_one()

    wait_until(lambda: len(entries("retirements")) >= 50)
    os.rename("retirements/gauges/karet.log", "karet.log")
    for _ in range(10):
        kill_one()
    depok.stdin.write(f"promise {at(3)}\n".encode())
    wait_until(lambda: len(entries("retirements")) >= 53)
    published = entries("retirements")
    assert published[:50] == [{"type": "retired", "gauge": "karet"}] * 50
    assert [[r["gauge"] for r in entry["gauges"]] for entry in published[50:]] == [["depok"]] * 3
    wait_until(lambda: contents("retired") == contents("retirements/timeline.jsonl"))


def a_link_to_a_retired_gauges_archive_holds_nothing_up():
    depok = start_recorder("archive", "depok")
    for command in ("record", "retire"):
        subprocess.run([PROGRAM, command, "archive", "karet"], input=b"", check=True)
    start_merger("archive")
    wait_until(lambda: entries("archive"))

    os.rename("archive/gauges/karet.log", "archived.log")
    os.symlink("../../archived.log", "archive/gauges/karet.log")
    depok.stdin.write(f"promise {at(1)}\n".encode())
    wait_until(lambda: len(entries("archive")) == 2)
    assert [report["gauge"] for report in entries("archive")[1]["gauges"]] == ["depok"]


try:
    locks_tell_the_living_from_the_dead()
    a_readers_lock_is_no_sign_of_life()
    another_writer_announces_its_restart_as_the_readme_says()
    a_recorder_outlasts_whatever_leaves_its_lines_alone()
    killed_mergers_publish_everything_once()
    a_follower_outlasts_killed_renewals()
    killed_mergers_raise_the_same_alerts()
    only_a_writers_lock_refuses_a_retirement()
    killed_mergers_publish_each_retirement_once()
    a_link_to_a_retired_gauges_archive_holds_nothing_up()
finally:
    for child in children:
        child.kill()
        child.wait()
