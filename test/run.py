#!/usr/bin/env python3
"""Types into the built program, $PROGRAM, on a pseudo-terminal, and checks what it draws."""
import fcntl
import os
import pty
import select
import struct
import subprocess
import termios


def rehearse(queue, steps):
    """Runs the program on a queue. Each step is some keys, and text that they have to bring up."""
    with open("test.queue", "w") as file:
        file.write(queue)

    keyboard, terminal = pty.openpty()
    fcntl.ioctl(terminal, termios.TIOCSWINSZ, struct.pack("4H", 40, 120, 0, 0))
    program = subprocess.Popen([os.environ["PROGRAM"], "test.queue"], stdin=terminal, stdout=terminal)
    os.close(terminal)
    try:
        for keys, expected in steps:
            os.write(keyboard, keys.encode())
            drawn = b""
            while expected.encode() not in drawn:
                assert select.select([keyboard], [], [], 40)[0], f"{keys!r} didn't show {expected!r}"
                drawn += os.read(keyboard, 65536)

        os.write(keyboard, b"q")
        try:
            while os.read(keyboard, 65536):
                pass
        except OSError:
            pass  # On Linux, this is how a read says that the program has closed the terminal.
        assert program.wait() == 0
    finally:
        program.kill()
        os.close(keyboard)


rehearse("machines 4\njob fold ann 3 2h\njob dock bob 4 1h\n", [("", "dock")])
