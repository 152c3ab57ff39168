#!/usr/bin/env python3
"""Stalls a real terminal under the built program, $PROGRAM, and checks what s saves."""
import os
import time

from terminal import running


def log_frames(*durations):
    with open("game.log", "a") as log:
        log.writelines(f"0 frame camp\n{micros} drawn\n" for micros in durations)


log_frames(*[16000] * 49, 56000)
with running("game.log") as terminal:
    # The screen has to recover from the stall with no help.
    unaided = {"seconds": 60, "asks_to_redraw": False}
    terminal.wait_for("56.0", **unaided)
    with terminal.stalled():
        log_frames(16000)
        time.sleep(2)
        terminal.press("ss")
        log_frames(106000)
        time.sleep(2)

    terminal.wait_for("stalled", **unaided)
    assert not os.path.exists("stutters")

    time.sleep(2)  # The user has now seen the new stutter.
    terminal.press("s")
    terminal.wait_for("Saved", **unaided)
    assert os.listdir("stutters") == ["frame-52.txt"]
