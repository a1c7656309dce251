#!/usr/bin/env python3
"""Visits the built program, $PROGRAM, on a pseudo-terminal."""
import fcntl
import os
import pty
import select
import signal
import struct
import subprocess
import termios
import time

signal.signal(signal.SIGALRM, signal.default_int_handler)
signal.alarm(120)
keyboard, terminal = pty.openpty()
fcntl.ioctl(terminal, termios.TIOCSWINSZ, struct.pack("4H", 24, 80, 0, 0))
program = subprocess.Popen([os.environ["PROGRAM"], "sort", "room"], stdin=terminal, stdout=terminal)
os.close(terminal)


def press(keys, expected):
    os.write(keyboard, keys)
    screen, repainted = b"", time.monotonic()
    while expected not in screen:
        if select.select([keyboard], [], [], 0.1)[0]:
            screen += os.read(keyboard, 65536)

        # Only the cells that change are sent, which can split a word. Ctrl-L sends them all.
        if time.monotonic() > repainted + 1:
            os.write(keyboard, b"\x0c")
            repainted = time.monotonic()


try:
    press(b"", b"GOBLIN CENSUS TAPE ROOM")
    press(b"t", b"TORN")
    press(b" ++++", b"First: ")
    press(b"q", b"Roll call: 240 goblins, in order, and each exactly once.\r\n")
    assert program.wait() == 0
finally:
    program.kill()

assert len(subprocess.check_output([os.environ["PROGRAM"], "list", "room"]).splitlines()) == 241
