#!/usr/bin/env python3
"""Checks that output which can't be written never looks like an answer, or like the lack of one."""
import os
import signal
import subprocess

ISSUED, VALID = "2027-01-04T06:00:00Z", "2027-01-07T12:00:00Z"

with open("forecasts.csv", "w") as out:
    out.write(f"place,quantity,issued,valid,value\nOslo,wind,{ISSUED},{VALID},4\n")

# The long file's answers don't fit in a buffer, so they're lost before the last flush.
for name, count in [("short.csv", 1), ("long.csv", 20_000)]:
    with open(name, "w") as out:
        out.write("place,quantity,valid,as_of\n" + f"Oslo,wind,{VALID},{ISSUED}\n" * count)

ASK = f"ask forecasts.csv --place Oslo --valid {VALID} --as-of {ISSUED} --quantity"
OUTLOOK = f"outlook forecasts.csv --place Oslo --quantity wind --as-of {ISSUED} --kind readings"
COMMANDS = [
    (f"{ASK} wind", 0),
    (f"{ASK} snow", 1),
    ("replay short.csv forecasts.csv", 0),
    ("replay long.csv forecasts.csv", 0),
    (f"{OUTLOOK} --window {ISSUED}/{VALID}", 0),
    ("--help", 0),
    ("ask --help", 0),
]


def run(command, stdout):
    arguments = [os.environ["PROGRAM"], *command.split()]
    done = subprocess.run(arguments, stdout=stdout, stderr=subprocess.PIPE, text=True)
    return done.returncode, done.stderr


def expect(command, got, wanted):
    assert got == wanted, f"{command}: expected {wanted}, but got {got}"


for command, usual_code in COMMANDS:
    expect(command, run(command, subprocess.DEVNULL), (usual_code, ""))

    message = 'forecasts: the output is incomplete: "standard output": the disk is full\n'
    with open("/dev/full", "w") as full:
        expect(command, run(command, full), (3, message))

    reader, writer = os.pipe()
    os.close(reader)
    expect(command, run(command, writer), (-signal.SIGPIPE, ""))
    os.close(writer)
