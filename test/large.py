#!/usr/bin/env python3
"""Runs large and odd logs through the built program, $PROGRAM, and checks what it finds.

An argument multiplies the length of the long playtest.
"""
import contextlib
import sys
import time
from pathlib import Path

from terminal import running


def frame(names, cost, nested=False, area="camp"):
    """Returns a frame in which the last name takes `cost` microseconds, and the others none."""
    *others, last = names
    if nested:
        before = "".join(f"0 start {name}\n" for name in others)
        after = "".join(f"{cost} end {name}\n" for name in reversed(others))
    else:
        before, after = "".join(f"0 start {name}\n0 end {name}\n" for name in others), ""
    return f"0 frame {area}\n{before}0 start {last}\n{cost} end {last}\n{after}{cost} drawn\n"


@contextlib.contextmanager
def watching(log, *options):
    """Runs the program, and removes the log afterwards, since it may be large."""
    try:
        with running(log, *options) as terminal:
            yield terminal
    finally:
        log.unlink()


LEFT = "\x1b[D"  # This chooses the stutter that has just appeared.


def check(name, pieces, expected, waits=(), choose=LEFT):
    log = Path(f"{name}.log")
    with log.open("w") as file:
        file.writelines(pieces)
        file.write(frame(["Done"], 1, area="THE-END"))

    started = time.monotonic()
    with watching(log, "--reports", name, *(f"--wait={wait}" for wait in waits)) as terminal:
        terminal.wait_for("THE-END")
        read = time.monotonic()
        terminal.press(f"w{choose}s")
        terminal.wait_for("Saved")
        print(f"{name}: read in {read - started:.2f} s, saved in {time.monotonic() - read:.2f} s")

    [report] = Path(name).iterdir()
    assert expected in report.read_text(encoding="utf-8"), name


# Five minutes at 60 frames a second, with 100 jobs in each frame.
hitches = 100 * int(sys.argv[1] if len(sys.argv) > 1 else 1)
jobs = [f"Job {number}" for number in range(100)]
three_seconds = frame(jobs, 16000) * 179 + frame(jobs, 50000)
check("long", [three_seconds] * hitches, f"{hitches:,} stutters in camp")
check("long-waits", [three_seconds] * hitches, "Job 99 (wait) ◀", ["Job 99", "Typo"])
check("long-latest", [three_seconds] * hitches, f"Frame {180 * hitches} in camp", choose="l")

jobs = [f"Job {number}" for number in range(20000)]
for name, nested in [("wide", False), ("deep", True)]:
    frames = [frame(jobs, 16000, nested)] * 120 + [frame(jobs, 50000, nested)]
    check(name, frames, "Job 19999 ◀")
    check(f"{name}-latest", frames + frames[-1:] * 10, "Frame 131 in camp", choose="l")

    # A thousand of these names are in the log, and a thousand aren't.
    waits = [f"Job {number}" for number in range(19000, 21000)]
    check(f"{name}-waits", frames, "Job 19999 (wait) ◀", waits)

calm = frame(["Render"], 16000) * 2
check("causes", (calm + frame([job], 50000 + at) for at, job in enumerate(jobs)), "Job 19999 ◀")
check("junk", [calm * 20, "x" * 50_000_000 + "\n", frame(["Save"], 50000)], "Save ◀")

# The log is emptied while the game is 300 MB into it, and then gets one line that's as long.
emptied = Path("emptied.log")
ordinary = frame(["Render"], 16000).encode()
with emptied.open("wb", buffering=0) as game, watching(emptied) as terminal:
    game.write(ordinary * 100)
    terminal.wait_for("100 frames 0 stutters following")
    game.truncate(0)
    game.seek(300_000_000)
    game.write(ordinary * 100)
    terminal.wait_for("200 frames 0 stutters following")
    game.writelines([b"x" * 1_000_000] * 300 + [b"\n", ordinary])
    terminal.wait_for("201 frames 0 stutters 1 stray line following")

# Ever longer copies of a log are renamed over it, and each ends in the middle of a line.
copied, copy = Path("copied.log"), Path("copy.log")
with watching(copied) as terminal:
    for count in [10, 20, 30]:
        copy.write_text(three_seconds * count + "0 fra")
        copy.rename(copied)
        terminal.wait_for(f"{180 * count:,} frames {count} stutters following")
