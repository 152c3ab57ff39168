"""Runs the built program, $PROGRAM, on a terminal of its own, for the scripts in this folder."""
import contextlib
import fcntl
import os
import pty
import re
import select
import struct
import subprocess
import termios
import time


def words(output):
    """Returns the words in the program's output, with one space between each."""
    return b" ".join(re.sub(rb"\x1b\[[0-9;?]*[A-Za-z]", b" ", output).split())


class Terminal:
    """A terminal of 80 columns and 24 rows."""

    def __init__(self):
        self.user_end, self.program_end = pty.openpty()
        fcntl.ioctl(self.program_end, termios.TIOCSWINSZ, struct.pack("4H", 24, 80, 0, 0))

    def press(self, keys):
        os.write(self.user_end, keys.encode())

    def wait_for(self, text, seconds=120, asks_to_redraw=True):
        """Only changes are drawn, so it may take a Ctrl-L to see all of `text` at once."""
        seen, deadline = b"", time.monotonic() + seconds
        while text.encode() not in words(seen):
            assert time.monotonic() < deadline, f"it didn't show {text}"
            if select.select([self.user_end], [], [], 1)[0]:
                seen = seen[-500:] + os.read(self.user_end, 65536)
            elif asks_to_redraw:
                self.press("\x0c")

    @contextlib.contextmanager
    def stalled(self):
        """Takes no output for the length of a `with` block."""
        termios.tcflow(self.program_end, termios.TCOOFF)
        yield
        termios.tcflow(self.program_end, termios.TCOON)


@contextlib.contextmanager
def running(*arguments):
    """Gives the terminal that the program is running on."""
    terminal = Terminal()
    command = [os.environ["PROGRAM"], *arguments]
    program = subprocess.Popen(command, stdin=terminal.program_end, stdout=terminal.program_end)
    try:
        yield terminal
    finally:
        program.kill()
        program.wait()
        os.close(terminal.user_end)
        os.close(terminal.program_end)
