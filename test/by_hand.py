#!/usr/bin/env python3
"""Runs the operator's commands on the built program, with real locks and a real collector."""
import datetime
import fcntl
import json
import os
import subprocess
import time
from pathlib import Path

PROGRAM = os.environ["PROGRAM"]
DEMO = Path(__file__).resolve().parent.parent / "demo"

# A zone where it's about noon, so that today's sheet has everything.
os.environ["TZ"] = f"NOON{datetime.datetime.now(datetime.timezone.utc).hour - 12}"


def start(command, data, *options):
    arguments = [PROGRAM, command, "--data", data, "--by", "Op", *options]
    return subprocess.Popen(arguments, stdout=subprocess.PIPE, stderr=subprocess.PIPE, text=True)


def finish(process):
    output, errors = process.communicate(timeout=60)
    return process.returncode, output + errors


def sheet(data):
    return subprocess.check_output([PROGRAM, "sheet", "--data", data], text=True)


def line_now(**event):
    now = datetime.datetime.now(datetime.timezone.utc)
    return json.dumps({"at": f"{now:%Y-%m-%dT%H:%M:%S.%fZ}", "event": event}) + "\n"


def new_journal(data):
    os.mkdir(data)
    journal = Path(data, "journal.jsonl")
    journal.write_text(line_now(type="started", plant="Plant", every_minutes=1440, columns=[]))
    return journal


def wait_until(is_true):
    deadline = time.monotonic() + 30
    while not is_true():
        assert time.monotonic() < deadline, "it never happened"
        time.sleep(0.05)


def many_operators_write_while_the_collector_takes_a_round():
    options = ["--profile", DEMO / "plant.json", "--data", "busy", "--once", "--console", DEMO / "console.py"]
    journal = Path("busy/journal.jsonl")
    with subprocess.Popen([PROGRAM, "collect", *options]) as collector:
        wait_until(lambda: journal.exists() and "listening" in journal.read_text())
        writers = [start("enter", "busy", "--reading", "Total chlorine", "--value", f"9.{n}") for n in range(30)]
        printed = [finish(writer) for writer in writers]
        assert sorted(printed) == sorted((0, f"entry {n}\n") for n in range(1, 31))
        strikers = [start("strike", "busy", "--entry", "7", "--text", "wrong") for _ in range(10)]
        assert sorted(finish(striker)[0] for striker in strikers) == [0] + [2] * 9
    assert collector.returncode == 3

    text = sheet("busy")
    rows = [line.split() for line in text.splitlines()]
    assert ["72.4", "12.85", "0.62"] in [row[1:] for row in rows]
    assert "Total chlorine  the console said: ERROR: AT302 IN CALIBRATION" in text and "DAMAGED" not in text
    assert text.count("by hand") == 29
    for n, (_, output) in enumerate(printed):
        assert any(row[:1] == output.split()[1:] and f"9.{n}" in row for row in rows)


def an_alarm_that_comes_while_a_closing_waits_for_the_journal_stays_open():
    path = new_journal("race")
    with path.open("a") as journal:
        journal.write(line_now(type="raised", alarm="Fault 23", text="!F23"))
        journal.flush()
        fcntl.flock(journal, fcntl.LOCK_EX)
        closing = start("close", "race", "--alarm", "Fault 23", "--text", "off")

        def has_opened_the_journal():
            return any(os.path.realpath(fd) == str(path.resolve()) for fd in Path(f"/proc/{closing.pid}/fd").iterdir())

        wait_until(has_opened_the_journal)
        time.sleep(0.05)
        journal.write(line_now(type="raised", alarm="Fault 23", text="!F23"))

    code, said = finish(closing)
    assert code == 2 and "Fault 23 can't be closed before its latest raising" in said
    assert "NOT YET" in sheet("race")


def a_text_may_have_any_bytes():
    new_journal("bytes")
    assert finish(start("note", "bytes", "--text", b"4 \xb0C \x1b[2J \\")) == (0, "entry 1\n")
    assert r"note: 4 \xb0C \x1b[2J \\" + "\n" in sheet("bytes")


many_operators_write_while_the_collector_takes_a_round()
an_alarm_that_comes_while_a_closing_waits_for_the_journal_stays_open()
a_text_may_have_any_bytes()
