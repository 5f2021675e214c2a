#!/usr/bin/env python3
"""A pretend console that fits plant.json. Its first answer about each reading goes wrong somehow."""
import os
import time

# The first answer, as text to print and seconds to wait, and then the usual one.
ANSWERS = {
    "READ LT101": (
        ["LT101 = 7", "\r\n*** ALARM 17 FREE CL2 LOW 0.19 ***\r\n", "2.4 %\r\n"],
        "LT101 = 72.4 %\r\n",
    ),
    "READ LT201": (["LT201 = 1", "!F23", "2.85 M\r\n"], "LT201 = 12.85 M\r\n"),
    "READ AT301": (
        [2.5, "AT301 = 0.19 MG/L\r\n", "\r\n*** ALARM 17 CLEARED ***\r\n"],
        "AT301 = 0.62 MG/L\r\n",
    ),
    "READ AT302": (["PRINTER 2 OUT OF PAPER\r\n"], "ERROR: AT302 IN CALIBRATION\r\n"),
}


def say(text):
    for byte in text.encode():  # About as slowly as a serial line.
        os.write(1, bytes([byte]))
        time.sleep(0.001)


def read_line():
    line = b""
    while (byte := os.read(0, 1)) != b"\r":
        if not byte:
            raise SystemExit
        line += byte
    return line.decode()


asked = set()
say("PLANT CONSOLE V2.1\r\n")
while True:
    say("WTP> ")
    command = read_line()
    say(command + "\r\n")
    if command.startswith("ECHO "):
        steps = [command[5:] + "\r\n"]
    elif command in ANSWERS:
        first, usual = ANSWERS[command]
        steps = [usual] if command in asked else first
        asked.add(command)
    else:
        steps = ["ERROR: UNKNOWN COMMAND\r\n"]
    for step in steps:
        say(step) if isinstance(step, str) else time.sleep(step)
