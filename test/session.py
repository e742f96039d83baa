"""Runs the built program, PROGRAM, on a terminal of 80 by 24, for the scripts beside this."""
import fcntl
import os
import pty
import struct
import subprocess
import termios
import time


class Session:
    def __init__(self, sheet_file):
        """Starts the program, and waits for its first screen."""
        self.keyboard, terminal = pty.openpty()
        fcntl.ioctl(terminal, termios.TIOCSWINSZ, struct.pack("4H", 24, 80, 0, 0))
        command = [os.environ["PROGRAM"], sheet_file]
        self.program = subprocess.Popen(command, stdin=terminal, stdout=terminal)
        os.close(terminal)
        self.seconds_to_show(b"", b"quit")

    def seconds_to_show(self, keys, text):
        start, screen = time.monotonic(), b""
        os.write(self.keyboard, keys)
        while text not in screen:
            screen += os.read(self.keyboard, 4096)
        return time.monotonic() - start

    def finish(self, keys):
        """Types keys that end by quitting, and checks that the program ends cleanly."""
        os.write(self.keyboard, keys)
        try:
            while os.read(self.keyboard, 4096):
                pass
        except OSError:
            pass  # This is how Linux says that the program has closed the terminal.

        assert self.program.wait() == 0
