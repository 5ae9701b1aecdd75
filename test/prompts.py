"""Commands that ask their terminal for keys. Run one as `python3 prompts.py NAME ARGUMENTS`."""
import os
import select
import sys
import termios
import time
from contextlib import contextmanager
from termios import ECHO, ECHOK, ICANON, ICRNL, IEXTEN, ISIG, OPOST

TTY = os.open("/dev/tty", os.O_RDWR)

# The input, output and local flags that each kind of prompt turns off.
STYLES = {
    "line": (0, 0, ECHO),
    "keys": (0, 0, ECHO | ICANON),
    "raw": (ICRNL, OPOST, ECHO | ECHOK | ICANON | ISIG | IEXTEN),
}


@contextmanager
def hiding(style):
    found, modes = termios.tcgetattr(TTY), termios.tcgetattr(TTY)
    for field, flags in zip([0, 1, 3], STYLES[style]):
        modes[field] &= ~flags
    termios.tcsetattr(TTY, termios.TCSANOW, modes)
    try:
        yield
    finally:
        termios.tcsetattr(TTY, termios.TCSANOW, found)


def read_until(key, seconds=20):
    line = b""
    while not line.endswith(key):
        if not select.select([TTY], [], [], seconds)[0]:
            sys.exit("timed out")
        line += os.read(TTY, 1) or sys.exit("no more keys")
    return line[:-1].decode()


def check_password(password, style="line", seconds=20):
    with hiding(style):
        os.write(TTY, b"Password: ")
        if read_until(b"\r" if style == "raw" else b"\n", float(seconds)) != password:
            sys.exit("wrong")


def ask(*options):
    check_password("ZQXJKVWY", *options)
    print("1\n2\n3")


def pager():
    with hiding("keys"):
        os.write(1, b"\x1b[?1049h\x1b[?1h\x1b=\r")
        os.write(1, sys.stdin.buffer.read())
        read_until(b"q")


def hold(style, seconds):
    with hiding(style):
        print("held", flush=True)
        time.sleep(float(seconds))


def count_lines():
    print(len(sys.stdin.readlines()))


def log_in():
    check_password("hunter2")
    count_lines()


def confirm():
    os.write(TTY, b"Go on? ")
    read_until(b"\n")
    count_lines()


def first_line():
    with hiding("keys"):
        os.write(1, sys.stdin.buffer.readline())
        read_until(b"q")


def hide_between(style, start, end):
    """Keeps echo off from when one file appears until another does."""
    def wait_for(name):
        for _ in range(2000):
            if os.path.exists(name):
                return
            time.sleep(0.01)
        sys.exit("timed out")

    wait_for(start)
    with hiding(style):
        os.write(TTY, b"hidden")
        wait_for(end)


globals()[sys.argv[1]](*sys.argv[2:])
