#!/usr/bin/env python3
"""Checks that the cores of the built program, $PROGRAM, write in order and stop together."""
import json
import os
import subprocess

os.mkdir("suite")
with open("frases", "w") as phrases:
    phrases.write("pago {inteiro}")

# The long files overflow a core's buffer, and some of each size are repeated or malformed.
expected, complaints = [], []
for number in range(100, 300):
    name, rows = f"suite/{number}.feature", 12_000 if number % 23 == 0 else number % 5
    with open(name, "w", encoding="utf-8") as feature:
        feature.write("Funcionalidade:\nCenário:\nE pago <n>\nExemplos:\n|n|\n")
        feature.write("".join(f"|{row}|\n" for row in range(rows)) + "ops" * (number % 11 == 0))
    if number % 3 == 0:
        os.link(name, f"suite/{number}b.feature")
    if number % 11 == 0 or rows == 0:
        complaints.append(name)
    else:
        expected += [(name, str(row)) for row in range(rows)]

command = [os.environ["PROGRAM"], "expand", "frases", "suite"]
for cores in ["1", "2", "8"]:
    os.environ["STET_CORES"] = cores
    done = subprocess.run(command, capture_output=True, timeout=50)
    scenarios = map(json.loads, done.stdout.splitlines())
    assert [(each["file"], each["steps"][0]["values"][0]["value"]) for each in scenarios] == expected
    assert [line.split(":")[1].strip() for line in done.stderr.decode().splitlines()] == complaints
    assert done.returncode == 2

    if os.path.exists("/dev/full"):
        with open("/dev/full", "wb") as full:
            assert subprocess.run(command, stdout=full, stderr=subprocess.PIPE, timeout=50).returncode == 3
