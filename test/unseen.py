#!/usr/bin/env python3
"""Types at commands whose output, and so whose echo, doesn't go to my terminal."""
import subprocess

from harness import Terminal, contents, run_tests

subprocess.run(["ssh-keygen", "-q", "-t", "ed25519", "-N", "hunter2", "-f", "key"], check=True)
PUBLIC_KEY = contents("key.pub").split()[1]


def start_slow_prompt(name):
    line = f"$PROGRAM record {name} sh -c 'sleep 2; ssh-keygen -y -f key' > {name}.out"
    terminal = Terminal("-c", line, program="bash")
    terminal.expect("recording to")
    terminal.wait_until_recorder_has_keys()
    return terminal


def test_a_password_that_is_typed_ahead_of_its_prompt_is_shown():
    terminal = start_slow_prompt("early")
    terminal.type("hunter2\r")
    terminal.expect("hunter2\r\n")
    terminal.process.terminate()
    terminal.wait_for_exit()


def test_one_that_is_typed_at_its_prompt_is_nowhere():
    terminal = start_slow_prompt("late")
    terminal.read_until(lambda: b"passphrase" in contents("late.out"), "the prompt")
    terminal.type("hunter2\r")
    assert terminal.wait_for_exit() == 0 and PUBLIC_KEY in contents("late.out")
    assert b"hunter2" not in terminal.output + contents("late") + contents("late.out")


run_tests(globals())
