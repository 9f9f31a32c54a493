"""Runs the built program, $PROGRAM, for the scripts in this folder."""
import fcntl
import os
import pty
import select
import struct
import subprocess
import termios

PROGRAM = os.environ["PROGRAM"]
ARROWS = {"^": "\x1b[A", "v": "\x1b[B", ">": "\x1b[C", "<": "\x1b[D"}


def set_size(terminal):
    fcntl.ioctl(terminal, termios.TIOCSWINSZ, struct.pack("4H", 24, 80, 0, 0))


def play(plan, keys):
    """Types the keys, with ^ > v < for the arrows, and quits. Returns all that was shown."""
    keyboard, terminal = pty.openpty()
    set_size(terminal)
    program = subprocess.Popen([PROGRAM, plan], stdin=terminal, stdout=terminal)
    os.close(terminal)

    def read():
        assert select.select([keyboard], [], [], 60)[0], "it stopped drawing"
        try:
            return os.read(keyboard, 65536)
        except OSError:
            return b""  # On Linux, this is how a read says that the program has closed the terminal.

    try:
        shown = b""
        while b"quit" not in shown:
            output = read()
            assert output, shown
            shown += output
        os.write(keyboard, "".join(ARROWS.get(key, key) for key in keys + "q").encode())
        while output := read():
            shown += output
        assert program.wait(60) == 0
    finally:
        program.kill()
        os.close(keyboard)
    return shown.decode()


def sheet(plan):
    return subprocess.run([PROGRAM, plan, "--sheet"], check=True, capture_output=True).stdout.decode()
