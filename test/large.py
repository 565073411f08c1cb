#!/usr/bin/env python3
"""Runs the built program on a city of 100,000 pipes, with a procedure of 400 steps."""
import fcntl
import os
import pty
import struct
import subprocess
import termios
import time

SIDE = 224
JOBS = 100
FLUSHES = 10_000


def write_city():
    """A grid in which each pipe has a valve at both ends."""
    rows = ["kind,name,from,to,normal,street", "source,Reservoir,J0-0,,,"]
    count = 0
    for x in range(SIDE):
        for y in range(SIDE):
            for to_x, to_y in (x + 1, y), (x, y + 1):
                count += 1
                rows.append(f"valve,V{count}a,J{x}-{y},A{count},open,")
                rows.append(f"pipe,P{count},A{count},B{count},,Street {count // 5}")
                rows.append(f"valve,V{count}b,B{count},J{to_x}-{to_y},open,")
    # An open valve has to lead somewhere, so those at the edges lead to washouts.
    for at in range(SIDE):
        rows.append(f"valve,WO{at}a,J{SIDE}-{at},East{at},shut,")
        rows.append(f"valve,WO{at}b,J{at}-{SIDE},North{at},shut,")
    with open("city.csv", "w") as file:
        file.write("\n".join(rows))


def write_steps():
    with open("steps.txt", "w") as file:
        for job in range(1, JOBS + 1):
            pipe = job * 997
            if job > 1:
                file.write("# Next day\n")
            file.write(f"Shut V{pipe}a\nAt 09:00, shut V{pipe}b\nCut P{pipe} at 09:30\n")
            file.write(f"Close up P{pipe}, then open V{pipe}a and V{pipe}b\n")


def check_checklist():
    command = [os.environ["PROGRAM"], "city.csv", "steps.txt", "--print"]
    sheet = subprocess.run(command, check=True, capture_output=True, text=True).stdout
    assert sheet.count("(part): off at step") == JOBS, sheet
    assert sheet.count(" isolated by: ") == JOBS and "!!" not in sheet, sheet
    assert "- P997 isolated by: V997a, V997b\n" in sheet, sheet


def check_open_pipes():
    """The whole city is dry. If each check searched it again, this would take minutes."""
    pipes = range(2, 22)
    with open("open.txt", "w") as file:
        file.write("Shut V1a and V2a\n")
        file.writelines(f"Check P{pipe} is dry\n" for pipe in range(1, FLUSHES + 1))
        file.writelines(f"Cut P{pipe}\n" for pipe in pipes)
        file.write("Open V1a\n")
    command = [os.environ["PROGRAM"], "city.csv", "open.txt", "--print"]
    printed = subprocess.run(command, capture_output=True, text=True, timeout=120)
    flags = [row.split("!! ")[1] for row in printed.stdout.splitlines() if " !! " in row]
    assert printed.returncode == 1 and flags == [
        f"Opening V1a lets water into P{pipe}, open since step {FLUSHES + pipe}." for pipe in pipes
    ]


def check_notes():
    """If each of these steps searched the city again, this would take minutes."""
    with open("flushes.txt", "w") as file:
        file.write("Shut V1a and V1b\n")
        file.writelines(f"Flush P{pipe} and tag V{pipe}a\n" for pipe in range(1, FLUSHES + 1))
    command = [os.environ["PROGRAM"], "city.csv", "flushes.txt", "--print"]
    sheet = subprocess.run(command, check=True, capture_output=True, text=True, timeout=60).stdout
    notes = "- LIVE, do not open up: ", "- Stays shut: ", "- Stays open: "
    assert [sheet.count(note) for note in notes] == [FLUSHES - 1, 1, FLUSHES - 1]


def check_times():
    """Every second step goes back in time."""
    with open("times.txt", "w") as file:
        file.write("At 10:00, flush P1\nFlush P2 at 9:00\n" * (FLUSHES // 2))
    command = [os.environ["PROGRAM"], "city.csv", "times.txt", "--print"]
    printed = subprocess.run(command, capture_output=True, text=True, timeout=60)
    assert printed.returncode == 1
    assert printed.stdout.count("!! 9:00 is earlier than 10:00") == FLUSHES // 2


def check_editor():
    keyboard, terminal = pty.openpty()
    fcntl.ioctl(terminal, termios.TIOCSWINSZ, struct.pack("4H", 40, 120, 0, 0))
    command = [os.environ["PROGRAM"], "city.csv", "steps.txt"]
    editor = subprocess.Popen(command, stdin=terminal, stdout=terminal)
    os.close(terminal)

    def press(keys, expected):
        start = time.monotonic()
        os.write(keyboard, keys)
        screen = b""
        while expected not in screen:
            screen += os.read(keyboard, 65536)
        print(f"{keys}: {time.monotonic() - start:.2f} s")

    press(b"", b"After step 1")
    press(b"\x1b[B", b"Street 199 (part)")
    press(b"\x1b[1;5F", b"After step 400")
    press(b"Warn the residents, then shut V7a", b"V7a shut")
    press(b"\rCut P7", b"fed through V7b")
    press(b"\x12", b"Reopening")
    press(b"\x1bOQ", b"All the lists")
    os.write(keyboard, b"\x11\x04")
    try:
        while os.read(keyboard, 65536):
            pass
    except OSError:
        pass  # This is how Linux says that the program has closed the terminal.
    assert editor.wait() == 0


write_city()
write_steps()
check_checklist()
check_notes()
check_open_pipes()
check_times()
check_editor()
