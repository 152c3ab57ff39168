#!/usr/bin/env python3
"""Follows README.md's first example with the built program, $PROGRAM."""
import subprocess
import time
from pathlib import Path

from terminal import running

readme = (Path(__file__).parent.parent / "README.md").read_text(encoding="utf-8")
script, screen, report = (block.split("\n", 1)[1] for block in readme.split("```")[1:6:2])

subprocess.run(["sh", "-c", script], check=True)
with running("playtest.log") as terminal:
    [blamed_row] = (line for line in screen.splitlines() if "◀" in line)
    terminal.wait_for(" ".join(blamed_row.strip("│").split()))
    time.sleep(2)  # It takes a person a moment to see a new stutter.
    terminal.press("s")
    terminal.wait_for("Saved")

assert Path("stutters/frame-60.txt").read_text(encoding="utf-8") == report
