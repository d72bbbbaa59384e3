#!/usr/bin/env python3
"""Types into the built program, $PROGRAM, on a pseudo-terminal, and checks what it draws."""
import fcntl
import os
import pty
import random
import re
import select
import struct
import subprocess
import termios

ROWS, COLUMNS = 40, 120


def screen_text(output):
    """Plays the output on a terminal that knows only how to place the cursor and erase."""
    cells = [[" "] * COLUMNS for _ in range(ROWS)]
    row = column = 0
    for argument, command, char in re.findall(r"\x1b\[([0-?]*)([@-~])|([^\x1b])", output):
        if command == "H":
            row, column = (int(number) - 1 for number in argument.split(";"))
        elif command == "K":
            start = 0 if argument == "2" else column
            cells[row][start:] = " " * (COLUMNS - start)
        elif char and column < COLUMNS:
            cells[row][column] = char
            column += 1
    return "\n".join("".join(line) for line in cells)


def rehearse(queue, steps, time_zone="UTC"):
    """Runs the program on a queue. Each step is some keys, and text that they have to bring up."""
    with open("test.queue", "w") as file:
        file.write(queue)

    keyboard, terminal = pty.openpty()
    fcntl.ioctl(terminal, termios.TIOCSWINSZ, struct.pack("4H", ROWS, COLUMNS, 0, 0))
    program = subprocess.Popen(
        [os.environ["PROGRAM"], "test.queue"], stdin=terminal, stdout=terminal, env={**os.environ, "TZ": time_zone}
    )
    os.close(terminal)
    output = b""
    try:
        for keys, expected in steps:
            os.write(keyboard, keys.encode())
            while expected not in (screen := screen_text(output.decode(errors="ignore"))):
                assert select.select([keyboard], [], [], 40)[0], f"no {expected!r} in\n{screen}"
                output += os.read(keyboard, 65536)

        os.write(keyboard, b"q")
        try:
            while os.read(keyboard, 65536):
                pass
        except OSError:
            pass  # On Linux, this is how a read says that the program has closed the terminal.
        assert program.wait() == 0
    finally:
        program.kill()
        os.close(keyboard)


small = "machines 4\nnow 2027-01-11 08:00\njob fold ann 3 2h\njob dock bob 4 1h\n"
rehearse(small, [("", "Mon 11 Jan 10:00"), ("\x1b[Bt", "Who pays: ann +1h")])

# Berlin's clocks go forward on this night, but the user's time zone makes no difference.
night = "machines 64\nnow 2027-03-28 00:00\nshutdown 2027-03-28 06:00 1h\njob a ann 32 6h\njob b bob 32 6h1m\n"
rehearse(
    night,
    [("", "6h1m Sun 28 Mar 07:00"), ("\x1b[F", "a limit of 6h it starts Sun 28 Mar 00:00, 7h sooner")],
    time_zone="Europe/Berlin",
)

# A queue of 20,000 jobs of mixed sizes. The last needs every machine for a day, so rushing it
# delays the others.
dice = random.Random(1)
lines = ["machines 4096", "now 2027-01-11 08:00"]
lines += [f"shutdown 2027-{month:02}-01 06:00 8h" for month in range(2, 13)]
lines += [
    f"job run{number} user{number % 60} {2 ** dice.randrange(12)} {dice.randint(5, 2880)}m"
    for number in range(19_999)
]
lines.append("job urgent chemist 4096 1d")
rehearse(
    "\n".join(lines),
    [
        ("", "limits for run0"),
        ("/chemist\r", "limits for urgent"),
        ("", "20000 urgent"),
        ("", "chemist     4096"),
        ("t", "Who pays: user"),
        ("u", "None so far"),
        ("e", "4096     +1d1h"),
    ],
)

# The same queue behind 4,096 running jobs, which have had an hour on a machine each.
lines += [f"running old{number} owner{number % 60} 1 {61 + number}m 2027-01-11 07:00" for number in range(4096)]
rehearse(
    "\n".join(lines),
    [
        ("", "limits for run0"),
        ("/old4095\r", "Stopping it would lose 1 machine-hour."),
        ("x", "✗ 20001 old4095"),
        ("\x1b[Hx", "Work lost: 2 machine-hours"),
        ("r", "Running: old0"),
        ("e", "It ends Mon 11 Jan 09:01."),
        ("\x1b[A", "Running: old59"),
    ],
)
