#!/usr/bin/env python3
"""Saves files on a real disk while the built program, $PROGRAM, waits for its reader."""
import os
import subprocess
from pathlib import Path

FILES, ROWS = 200, 500
FEATURE = "Funcionalidade:\nCenário:\nE pago R$ <v>\nExemplos:\n|v|\n" + "|1|\n" * ROWS


def save(number):
    """Replaces the file as `sed -i` does. A disk may give the old one's inode to the next new file."""
    Path("suite/new").write_text(FEATURE, encoding="utf-8")
    os.replace("suite/new", f"suite/{number:03}.feature")


os.mkdir("suite")
Path("frases").write_text("pago {valor}")
for number in range(FILES):
    save(number)

for features in [["suite"], ["suite", "./suite/000.feature"]]:
    with subprocess.Popen([os.environ["PROGRAM"], "expand", "frases", *features], stdout=subprocess.PIPE) as run:
        run.stdout.readline()
        save(0)
        save(FILES - 1)
        lines = 1 + sum(1 for _ in run.stdout)
    assert (run.returncode, lines) == (0, FILES * ROWS), (features, run.returncode, lines)
