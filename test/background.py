#!/usr/bin/env python3
"""Records in the background of a real shell, whose terminal is still the recorder's input."""
import time

from harness import Shell, Terminal, run_tests, text

ASK = """sh -c 'printf "Name? "; read n; echo "hello $n"'"""


def seconds_in(name):
    return [float(line.split()[0].split(":")[1]) for line in text(name, "--times")]


def test_it_finishes_with_no_fg_and_saves_the_real_times():
    shell = Shell()
    shell.type("$PROGRAM record timed sh -c 'echo one; sleep 1; echo two; sleep 1; echo three' &\r")
    shell.expect("saved timed")
    assert [round(time) for time in seconds_in("timed")] == [0, 1, 2]
    shell.leave()


def test_a_question_waits_for_fg():
    shell = Shell()
    shell.type(f"$PROGRAM record asked {ASK} &\r")
    time.sleep(2)
    shell.type("fg\r")
    shell.wait_until_recorder_has_keys()
    shell.type("ann\r")
    shell.expect("saved asked")
    assert text("asked") == ["Name? ann", "hello ann"]
    shell.leave()


def test_it_works_under_timeout_in_a_script():
    terminal = Terminal("-c", "timeout 10 $PROGRAM record limited echo hi; exit $?", program="bash")
    assert terminal.wait_for_exit() == 0 and terminal.modes() == terminal.first_modes
    assert text("limited") == ["hi"]


run_tests(globals())
