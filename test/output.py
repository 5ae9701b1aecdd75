#!/usr/bin/env python3
"""Prints screens, lines and matches to places that can't take them."""
import subprocess

from harness import PROGRAM, run, run_tests

COMMANDS = ["show {}", "text {}", "find {} 1"]


def in_bash(line, before=""):
    return subprocess.run(["bash", "-c", f'{before} "{PROGRAM}" {line}'], capture_output=True)


def check_that_it_fails(line, before=""):
    result = in_bash(line, before)
    assert result.returncode == 1, (line, result)
    assert result.stderr.startswith(b"rewind: the output couldn't be written: "), (line, result)


def test_printing_to_a_full_disk_is_a_failure_like_any_other():
    run("record", "one", "echo", "1")
    for command in COMMANDS:
        check_that_it_fails(f"{command.format('one')} > /dev/full")


def test_any_print_that_fails_at_any_point_is_reported():
    for lines in [1, 100_000]:
        run("record", f"seq{lines}", "seq", str(lines))
        for command in COMMANDS:
            for place in ["> /dev/full", "1< /dev/null", ">&-"]:
                check_that_it_fails(f"{command.format(f'seq{lines}')} {place}")

    check_that_it_fails("text seq100000 > part", before="ulimit -f 100;")


def test_a_reader_that_has_had_enough_ends_the_printing_quietly():
    run("record", "long", "seq", "100000")
    result = in_bash("text long | head -1; exit $PIPESTATUS")
    assert (result.returncode, result.stdout, result.stderr) == (141, b"1\n", b"")


run_tests(globals())
