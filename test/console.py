#!/usr/bin/env python3
"""Runs the built program against real consoles on a real pseudo-terminal."""
import json
import os
import signal
import subprocess
import sys
import time
from pathlib import Path

PROGRAM = os.environ["PROGRAM"]
DEMO = Path(__file__).resolve().parent.parent / "demo"

# Its degree sign is the byte that's given in hex.
OLDER_CONSOLE = r"""
import os, sys
while True:
    line = b""
    while (byte := os.read(0, 1)) != b"\r":
        if not byte:
            sys.exit()
        line += byte
    reply = line[5:] if line.startswith(b"ECHO ") else b"TT1 = 4.5 " + bytes.fromhex(sys.argv[1]) + b"C"
    os.write(1, line + b"\r\n" + reply + b"\r\nWTP> ")
"""


def collect(data, *options, profile=DEMO / "plant.json"):
    return [PROGRAM, "collect", "--profile", profile, "--data", data, *options]


def events(data, kind):
    journal = Path(data, "journal.jsonl")
    lines = journal.read_text().split("\n")[:-1] if journal.exists() else []
    return [event for line in lines if (event := json.loads(line)["event"])["type"] == kind]


def wait_until(is_true):
    deadline = time.monotonic() + 30
    while not is_true():
        assert time.monotonic() < deadline, "it never happened"
        time.sleep(0.05)


def is_running(pid):
    try:
        return Path(f"/proc/{pid}/stat").read_text().split()[2] != "Z"
    except OSError:
        return False


def check_demo_round(data, profile, raised, ambiguous):
    command = collect(data, "--once", "--console", DEMO / "console.py", profile=profile)
    assert subprocess.run(command).returncode == 3
    assert [event["outcome"] for event in events(data, "reading")] == [
        {"value": "72.4"},
        {"value": "12.85"},
        {"value": "0.62"},
        {"missing": {"refused": "ERROR: AT302 IN CALIBRATION"}},
    ]
    assert [event["alarm"] for event in events(data, "raised")] == raised
    assert [event["alarm"] for event in events(data, "cleared")] == ["Alarm 17"]
    assert [(event["why"], event["text"]) for event in events(data, "kept")] == [
        *[("ambiguous", text) for text in ambiguous],
        ("unused_reply", r"AT301 = 0.19 MG/L\r\n"),
        ("unknown", r"PRINTER 2 OUT OF PAPER\r\n"),
        ("unused_reply", r"ERROR: AT302 IN CALIBRATION\r\n"),
        ("unused_reply", r"ERROR: AT302 IN CALIBRATION\r\n"),
    ]


def the_demo_gives_the_true_readings():
    check_demo_round("demo", DEMO / "plant.json", raised=["Alarm 17", "Fault 23"], ambiguous=[])


def a_fault_of_no_fixed_width_costs_a_second_question():
    Path("loose.json").write_text((DEMO / "plant.json").read_text().replace("{id:digits:2}", "{id:digits}"))
    reply = r"READ LT201\r\nLT201 = 1!F232.85 M\r\nWTP> "
    check_demo_round("loose", "loose.json", raised=["Alarm 17"], ambiguous=[reply])


def a_shape_may_name_a_byte_that_is_not_utf8():
    def read_water(named, printed):
        readings = [{"name": "Water", "unit": "°C", "ask": "READ TT1", "reply": f"TT1 = {{value:1}} {named}C\r\n"}]
        profile = json.loads((DEMO / "plant.json").read_text()) | {"readings": readings, "alarms": [], "tries": 1}
        Path("older.json").write_text(json.dumps(profile))
        options = ["--once", "--console", sys.executable, "--", "-c", OLDER_CONSOLE, printed]
        return subprocess.run(collect("older", *options, profile="older.json"), capture_output=True, text=True)

    assert read_water("{byte:b0}", "b0").returncode == 0
    assert read_water("{byte:b0}", "b1").returncode == 3
    assert [event["outcome"] for event in events("older", "reading")] == [{"value": "4.5"}, {"missing": "garbled"}]
    assert [event["text"] for event in events("older", "kept")] == [r"TT1 = 4.5 \xb1C\r\n"]
    refused = read_water("{byte:b}", "b0")
    assert refused.returncode == 2 and "{byte:b} needs exactly two hex digits" in refused.stderr


def a_console_that_exits_leaves_its_last_words():
    command = collect("exits", "--once", "--console", "sh", "--", "-c", "test -t 0 && echo refused; exit 7")
    assert subprocess.run(command).returncode == 3
    assert [event["outcome"] for event in events("exits", "reading")] == [{"missing": "no_console"}] * 4
    assert events("exits", "kept")[0]["text"] == r"refused\n"
    assert events("exits", "not_listening")[0]["reason"].endswith("exit code 7")


def nothing_outlives_the_collector(stop):
    data, pid_file = stop.name, Path(f"{stop.name}.pid")
    script = rf"trap '' HUP; sleep 60 & echo $! > {pid_file}; printf '\r\n*** ALARM 3 LOW ***\r\n'; wait"
    collector = subprocess.Popen(collect(data, "--console", "sh", "--", "-c", script))
    try:
        wait_until(lambda: events(data, "raised"))
    finally:
        collector.send_signal(stop)
    assert collector.wait(20) == -stop
    wait_until(lambda: not is_running(int(pid_file.read_text())))


the_demo_gives_the_true_readings()
a_fault_of_no_fixed_width_costs_a_second_question()
a_shape_may_name_a_byte_that_is_not_utf8()
a_console_that_exits_leaves_its_last_words()
nothing_outlives_the_collector(signal.SIGTERM)
nothing_outlives_the_collector(signal.SIGKILL)
