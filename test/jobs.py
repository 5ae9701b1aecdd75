#!/usr/bin/env python3
"""Records commands that leave jobs running."""
import os
import time

from harness import Terminal, contents, eventually, run, run_tests, text


def test_a_script_keeps_the_helper_that_writes_its_log():
    with open("job.sh", "w") as script:
        script.write("exec > >(tee job.log) 2>&1\necho one\necho finished\n")
    for attempt in range(20):
        terminal = Terminal("record", f"logged{attempt}", "bash", "job.sh")
        assert terminal.wait_for_exit() == 0 and b"one\r\nfinished\r\n" in terminal.output
        assert text(f"logged{attempt}") == ["one", "finished"]
        assert contents("job.log") == b"one\nfinished\n"
        os.remove("job.log")


def test_a_slow_job_runs_on_without_holding_the_recorder():
    started = time.monotonic()
    terminal = Terminal("record", "slow", "sh", "-c", "(sleep 4; touch done) & exit 3")
    assert terminal.wait_for_exit() == 3 and time.monotonic() - started < 2
    assert terminal.modes() == terminal.first_modes
    eventually(lambda: os.path.exists("done"))


def test_it_exits_at_once_if_no_job_has_its_terminal():
    def seconds(name, script):
        started = time.monotonic()
        assert run("record", name, "sh", "-c", script).returncode == 0
        return time.monotonic() - started

    # The other scripts keep the machine busy, so the best of a few runs counts.
    for number, script in enumerate(["true", "sleep 2 > /dev/null 2>&1 &"]):
        assert min(seconds(f"quick{number}{attempt}", script) for attempt in range(3)) < 0.5


run_tests(globals())
