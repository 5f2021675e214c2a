#!/usr/bin/env python3
"""Runs the built program on an alarm storm, on line noise, on years of journal and on a full day."""
import datetime
import fcntl
import json
import os
import random
import subprocess
import sys
import time
from decimal import Decimal
from pathlib import Path

PROGRAM = os.environ["PROGRAM"]
PROFILE = json.loads((Path(__file__).resolve().parent.parent / "demo/plant.json").read_text())

# Answers "READ n" with n.5, and puts an alarm with a new number before each byte that it prints.
STORM = r"""
import os, sys
count = 0
def say(text):
    global count
    for letter in text:
        count += 1
        sys.stdout.write(f"\r\n*** ALARM {count} LT = 9.9 % ***\r\n{letter}")
    open("alarms-sent", "w").write(str(count))
    sys.stdout.flush()
line = ""
while letter := os.read(0, 1).decode():
    if letter != "\r":
        line += letter
        continue
    verb, word = line.split()
    say(line + "\r\n" + (word if verb == "ECHO" else f"LT = {word}.5 %") + "\r\nWTP> ")
    line = ""
"""

NOISE = r"""
import random, sys
random.seed(1)
pieces = [b"!F", b"1234567890" * 30, b"\r\n*** ALARM 1 ", b" ***", b"\r\n", b"WTP> ", b"\x1b[2J"]
for _ in range(10_000):
    sys.stdout.buffer.write(random.choice(pieces) + random.randbytes(random.randrange(3)))
"""


def collect(data, console, **changes):
    Path("plant.json").write_text(json.dumps(PROFILE | changes))
    options = ["--profile", "plant.json", "--data", data, "--once", "--console", sys.executable]
    code = subprocess.run([PROGRAM, "collect", *options, "--", "-c", console]).returncode
    with open(f"{data}/journal.jsonl", "rb") as journal:
        return code, [json.loads(line)["event"] for line in journal]


def sheet(data, *options):
    environment = os.environ | {"TZ": "CST6CDT,M3.2.0,M11.1.0"}
    return subprocess.check_output([PROGRAM, "sheet", "--data", data, *options], env=environment, text=True)


def a_storm_spoils_no_reading_and_loses_no_alarm():
    readings = [{"name": f"R{n}", "ask": f"READ {n}", "reply": "LT = {value} %\r\n"} for n in range(50)]
    code, events = collect("storm", STORM, readings=readings, timeout_seconds=20)
    assert code == 0
    assert [e["outcome"] for e in events if e["type"] == "reading"] == [{"value": f"{n}.5"} for n in range(50)]
    sent = int(Path("alarms-sent").read_text())
    assert [e["alarm"] for e in events if e["type"] == "raised"] == [f"Alarm {n + 1}" for n in range(sent)]
    assert not [e for e in events if e["type"] in ("kept", "unclear_alarm")]


def noise_gives_no_reading_and_is_safe_to_print(data, fault_id):
    alarms = json.loads(json.dumps(PROFILE["alarms"]).replace("{id:digits:2}", fault_id))
    code, events = collect(data, NOISE, readings=PROFILE["readings"][:1], alarms=alarms)
    assert code == 3 and all("missing" in e["outcome"] for e in events if e["type"] == "reading")
    assert any(r"\x1b[2J" in e["text"] for e in events if e["type"] == "kept")
    assert "\x1b" not in sheet(data)


def five_years_of_journal_give_one_day():
    columns = [{"name": f"R{n}", "unit": "%"} for n in range(10)]
    start = datetime.datetime(2020, 1, 1)
    os.mkdir("years")
    with open("years/journal.jsonl", "w") as journal:
        for hour in range(5 * 365 * 24):
            at = f"{start + datetime.timedelta(hours=hour):%Y-%m-%dT%H:%M:%SZ}"
            events = [{"type": "reading", "round": at, "column": c, "outcome": {"value": "7.5"}} for c in columns]
            events.append({"type": "raised", "alarm": "Alarm 1", "text": "STUCK"})
            could_be = [f"Fault {hour} raised", f"Pump {hour} raised"]
            events.append({"type": "unclear_alarm", "could_be": could_be, "text": f"!F{hour}"})
            if hour % 2:
                events.append({"type": "cleared", "alarm": f"Fault {hour}", "text": f"!R{hour}"})
            if hour == 0:
                events.insert(0, {"type": "started", "plant": "Old", "every_minutes": 60, "columns": columns})
            journal.writelines(json.dumps({"at": at, "event": event}) + "\n" for event in events)

    text = sheet("years", "--date", "2024-11-03")  # The clocks went back.
    assert text.count("7.5") == 25 * 10 and "01:00 CDT" in text and "01:00 CST" in text
    assert "GAPS\nnone" in text and "2019-12-31 18:00:00 CST" in text

    midnight = (datetime.datetime(2024, 11, 3, 5) - start) // datetime.timedelta(hours=1)
    unclear = [int(word[2:]) for word in text.split() if word.startswith("!F")]
    assert unclear == [hour for hour in range(midnight + 25) if hour % 2 == 0 or hour >= midnight]


def years_of_alarms_in_pairs_each_last_until_both_have_cleared():
    start = datetime.datetime(2020, 1, 1)
    os.mkdir("pairs")
    with open("pairs/journal.jsonl", "w") as journal:
        for hour in range(5 * 365 * 24):
            at = f"{start + datetime.timedelta(hours=hour):%Y-%m-%dT%H:%M:%SZ}"
            could_be = ["Alarm 1 raised", f"Fault {hour} raised"]
            events = [{"type": "unclear_alarm", "could_be": could_be, "text": f"!F{hour}", "may_be_several": True}]
            events.append({"type": "cleared", "alarm": "Alarm 1", "text": "OK"})
            if hour % 2:
                events.append({"type": "cleared", "alarm": f"Fault {hour}", "text": f"!R{hour}"})
            journal.writelines(json.dumps({"at": at, "event": event}) + "\n" for event in events)

    midnight = (datetime.datetime(2024, 11, 3, 5) - start) // datetime.timedelta(hours=1)
    unclear = [int(word[2:]) for word in sheet("pairs", "--date", "2024-11-03").split() if word.startswith("!F")]
    assert unclear == [hour for hour in range(midnight + 25) if hour % 2 == 0 or hour >= midnight]


def is_unlocked(path):
    with open(path) as file:
        try:
            fcntl.flock(file, fcntl.LOCK_EX | fcntl.LOCK_NB)
            return True
        except BlockingIOError:
            return False


def a_closing_in_those_years_leaves_the_journal_free_while_it_reads():
    options = ["--data", "years", "--by", "Op", "--at", "2025-01-01T08:00", "--alarm", "Alarm 1", "--text", "off"]
    with open("years/journal.jsonl") as journal:
        os.fsync(journal)  # As the collector would have.

    was_free = []
    with subprocess.Popen([PROGRAM, "close", *options], stdout=subprocess.PIPE, text=True) as closing:
        while closing.poll() is None:
            # A wait for the disk's sync doesn't count.
            if Path(f"/proc/{closing.pid}/stat").read_text().split()[2] == "R":
                was_free.append(is_unlocked("years/journal.jsonl"))
            time.sleep(0.002)
        assert closing.stdout.read() == "entry 1\n"

    assert was_free.count(True) > was_free.count(False)
    assert "by hand  STUCK (43800 times)" in sheet("years", "--date", "2024-11-03")


def a_round_each_minute_of_the_longest_values_has_exact_lows_and_highs():
    draw = random.Random(1)
    times = [f"{minute // 60:02}:{minute % 60:02}" for minute in range(1440)]
    columns = [{"name": f"R{n}", "unit": "%"} for n in range(50)]
    # Each value has 256 bytes, and only its sign and its last digits differ.
    values = [{at: f"{draw.choice('+-')}{'9' * 126}.{draw.randrange(300):0128}" for at in times} for _ in columns]
    os.mkdir("full")
    with open("full/journal.jsonl", "w") as journal:
        for minute in times:
            at = f"2026-05-04T{minute}:00-05:00"
            for column, taken in zip(columns, values):
                event = {"type": "reading", "round": at, "column": column, "outcome": {"value": taken[minute]}}
                journal.write(json.dumps({"at": at, "event": event}) + "\n")

    text = sheet("full", "--date", "2026-05-04", "--summary")
    lines = text.split("LOWS AND HIGHS\n")[1].split("\n\n")[0].splitlines()[1:]
    assert len(lines) == len(columns)
    for line, column, taken in zip(lines, columns, values):
        low, high = (pick(times, key=lambda at: Decimal(taken[at])) for pick in (min, max))
        assert line.split() == [column["name"], "%", taken[low], low, taken[high], high]


a_storm_spoils_no_reading_and_loses_no_alarm()
noise_gives_no_reading_and_is_safe_to_print("noise", "{id:digits:2}")
noise_gives_no_reading_and_is_safe_to_print("loose-noise", "{id:digits}")
five_years_of_journal_give_one_day()
years_of_alarms_in_pairs_each_last_until_both_have_cleared()
a_closing_in_those_years_leaves_the_journal_free_while_it_reads()
a_round_each_minute_of_the_longest_values_has_exact_lows_and_highs()
