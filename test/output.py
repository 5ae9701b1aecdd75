#!/usr/bin/env python3
"""Prints screens, lines and matches to places that can't take them."""
import subprocess

from harness import PROGRAM, run, run_tests

COMMANDS = ["show {}", "text {}", "find {} 1"]


def in_bash(line):
    return subprocess.run(["bash", "-c", f'"{PROGRAM}" {line}'], capture_output=True)


def check_that_it_fails(line):
    result = in_bash(line)
    assert result.returncode == 1, (line, result)
    assert result.stderr.startswith(b"rewind: the output couldn't be written: "), (line, result)


def test_a_full_disk_is_a_failure_like_any_other():
    run("record", "one", "echo", "1")
    for command in COMMANDS:
        check_that_it_fails(f"{command.format('one')} > /dev/full")


run_tests(globals())
