"""Runs the built program on a pseudo-terminal, for the scripts in this folder."""
import fcntl
import os
import pty
import select
import struct
import termios
import time


class Program:
    def __init__(self, *arguments):
        self.pid, self.terminal = pty.fork()
        if self.pid == 0:
            fcntl.ioctl(0, termios.TIOCSWINSZ, struct.pack("HHHH", 24, 100, 0, 0))
            program = os.environ["PROGRAM"]
            os.execve(program, [program, *arguments], {**os.environ, "TERM": "xterm"})

    def press(self, keys, expected):
        """Types the keys, and waits for the program to draw the text."""
        # Only changed cells are drawn, so Ctrl-L asks for the whole screen.
        os.write(self.terminal, (keys + "\x0c").encode() if keys else b"")
        output, deadline = b"", time.monotonic() + 60
        while expected.encode() not in output:
            ready, _, _ = select.select([self.terminal], [], [], max(deadline - time.monotonic(), 0))
            assert ready, f"it didn't show {expected!r}, but {output!r}"
            output += os.read(self.terminal, 65536)

    def quit(self):
        os.write(self.terminal, b"q")
        try:
            while os.read(self.terminal, 65536):
                pass
        except OSError:  # Linux reports the end of a terminal's output as an error.
            pass
        assert os.waitpid(self.pid, 0)[1] == 0, "it didn't end cleanly"
