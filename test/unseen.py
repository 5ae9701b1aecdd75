#!/usr/bin/env python3
"""Types at commands whose output, and so whose echo, doesn't go to my terminal."""
import itertools
import os
import random
import termios
import time

from file_format import saved_output
from harness import Shell, Terminal, check_each, contents, eventually, make_ssh_key, run_tests

PUBLIC_KEY = make_ssh_key()


def start_slow_prompt(name):
    line = f"$PROGRAM record {name} sh -c 'sleep 2; ssh-keygen -y -f key' > {name}.out"
    terminal = Terminal("-c", line, program="bash")
    terminal.expect("recording to")
    terminal.wait_until_recorder_has_keys()
    return terminal


def test_a_password_that_is_typed_ahead_of_its_prompt_is_shown():
    terminal = start_slow_prompt("early")
    terminal.type("hunter2\r")
    terminal.expect("hunter2\r\n")
    terminal.process.terminate()
    terminal.wait_for_exit()


def test_a_password_that_is_typed_at_its_prompt_is_neither_shown_nor_saved():
    terminal = start_slow_prompt("late")
    terminal.read_until(lambda: b"passphrase" in contents("late.out"), "the prompt")
    terminal.type("hunter2\r")
    assert terminal.wait_for_exit() == 0 and PUBLIC_KEY in contents("late.out")
    assert b"hunter2" not in terminal.output + contents("late") + contents("late.out")


def test_wherever_the_output_goes_a_key_is_shown_or_not_saved():
    _, other_window = os.openpty()
    places = ["", "> /dev/tty", "> {}.out", "> /dev/null", "&> {}.out", "| cat > /dev/null", "| cat"]
    places += [f"> {os.ttyname(other_window)}", "> >(cat > /dev/null)"]
    feeds = ["{}", "{} < /dev/null", "true | {}"]

    def check(seed, place, feed):
        # The test itself acts for the command, and changes its modes at random.
        name, rng = f"typed{seed}", random.Random(seed)
        script = f"echo ready; exec 3>&1; tty <&3 > {name}.tty; exec sleep 100"
        line = f"{feed.format(f'$PROGRAM record {name} sh -c {script!r}')} {place.format(name)}"
        terminal = Terminal("-c", line, program="bash")
        eventually(lambda: os.path.exists(f"{name}.tty") and contents(f"{name}.tty"))
        inner = os.open(contents(f"{name}.tty").strip(), os.O_RDWR | os.O_NOCTTY)
        for word in (f"<{number}>".encode() for number in range(6)):
            modes = termios.tcgetattr(inner)
            has_echo = rng.random() < 0.6
            modes[3] = termios.ISIG | termios.ECHO * has_echo | rng.choice([0, termios.ICANON])
            termios.tcsetattr(inner, termios.TCSANOW, modes)
            time.sleep(0.3)
            terminal.type(f"{word.decode()}\r")
            received = b""
            while not received.endswith(b"\n"):
                received += os.read(inner, 99)
            assert received == word + b"\n", (line, received)

            if has_echo:
                terminal.read_until(lambda: word in terminal.output, f"{word} to be shown by {line}")
                eventually(lambda: word in saved_output(name))
            else:
                terminal.read_for(0.1)
                assert word not in terminal.output + saved_output(name), line

        os.close(inner)
        terminal.type("\x03")
        terminal.wait_for_exit()
        if place in ["", "> /dev/tty"]:
            assert all(terminal.output.count(b"<%d>" % number) <= 1 for number in range(6)), line

    cases = itertools.product(places, feeds)
    check_each(check, [(seed, *case) for seed, case in enumerate(cases)])


def test_keys_that_were_pasted_with_the_line_that_starts_the_recorder_are_shown_as_they_are_saved():
    # The shell has its echo off while it reads that line.
    def check(number, place, start):
        shell = Shell()
        shell.type(f"$PROGRAM record pasted{number} sh -c 'echo name:; read n' {place}")
        shell.type(f"{start}hunter2\r")
        shell.expect(f"saved pasted{number}")
        assert saved_output(f"pasted{number}").count(b"hunter2") == 1 and b"hunter2" in shell.output, place
        shell.leave()

    cases = itertools.product(["> /dev/null", "| cat > /dev/null"], ["\r", "& sleep 1; fg\r"])
    check_each(check, [(number, *case) for number, case in enumerate(cases)])


run_tests(globals())
