#!/usr/bin/env python3
"""Stalls a real terminal under the built program, $PROGRAM, and checks what s saves."""
import fcntl
import os
import pty
import select
import struct
import subprocess
import termios
import time


def log_frames(*durations):
    with open("game.log", "a") as log:
        log.writelines(f"0 frame camp\n{micros} drawn\n" for micros in durations)


def wait_for(word):
    seen = b""
    while word not in seen:
        assert select.select([keyboard], [], [], 60)[0], f"it didn't show {word}"
        seen += os.read(keyboard, 65536)


log_frames(*[16000] * 49, 56000)
keyboard, terminal = pty.openpty()
fcntl.ioctl(terminal, termios.TIOCSWINSZ, struct.pack("4H", 24, 80, 0, 0))
program = subprocess.Popen([os.environ["PROGRAM"], "game.log"], stdin=terminal, stdout=terminal)
try:
    wait_for(b"56.0")
    termios.tcflow(terminal, termios.TCOOFF)
    log_frames(16000)
    time.sleep(2)
    os.write(keyboard, b"ss")
    log_frames(106000)
    time.sleep(2)
    termios.tcflow(terminal, termios.TCOON)
    wait_for(b"stalled")
    assert not os.path.exists("stutters")

    time.sleep(2)  # The user has now seen the new stutter.
    os.write(keyboard, b"s")
    wait_for(b"Saved")
    assert os.listdir("stutters") == ["frame-52.txt"]
finally:
    program.kill()
    program.wait()
