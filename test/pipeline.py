#!/usr/bin/env python3
"""Records the last command of a pipeline, on a real pseudo-terminal that the others use too."""
import itertools
import os
import shlex
import sys
import time
from concurrent.futures import ThreadPoolExecutor

from harness import Terminal, run_tests, saved_output

PROMPTS = shlex.join([sys.executable, "-S", os.path.join(os.path.dirname(__file__), "prompts.py")])
PASSWORD = "ZQXJKVWY"
numbers = itertools.count()


class Pipeline(Terminal):
    """Runs a line of bash, in which RECORD records to a new file, and PROMPTS runs prompts.py."""

    def __init__(self, line):
        self.file = f"piped{next(numbers)}"
        self.line = line
        line = line.replace("RECORD", f'"$PROGRAM" record {self.file}').replace("PROMPTS", PROMPTS)
        super().__init__("-c", line, program="bash")

    def answer(self, prompt, keys, gap=0):
        self.expect(prompt)
        self.read_until(lambda: b"recording to" in self.output, "the recorder to start")
        time.sleep(0.5)
        for piece in keys if gap else [keys]:
            self.type(piece)
            time.sleep(gap)

    def finish(self, saved):
        assert self.wait_for_exit() == 0, (self.line, self.output)
        assert saved_output(self.file) == saved, (self.line, saved_output(self.file))
        assert self.modes() == self.first_modes, self.line


def check_each(check, cases):
    with ThreadPoolExecutor(8) as pool:
        runs = [pool.submit(check, *case) for case in cases]
    failures = [run.exception() for run in runs if run.exception()]
    assert not failures, f"{len(failures)} of {len(runs)} failed, such as {failures[0]!r}"


def test_a_prompt_earlier_in_the_pipeline_gets_my_password():
    pipeline = Pipeline("PROMPTS ask | RECORD wc -l")
    pipeline.answer("Password: ", f"{PASSWORD}\r", gap=0.1)
    pipeline.finish(b"3\r\n")


def test_so_does_any_prompt_ahead_of_any_command_that_is_not_asking_for_keys():
    commands = {
        "wc -l": b"3\r\n",
        "sh -c 'echo Importing; wc -l'": b"Importing\r\n3\r\n",
        "sh -c 'stty -echo < /dev/tty; wc -l'": b"3\r\n",
        "PROMPTS pager": b"\x1b[?1049h\x1b[?1h\x1b=\r1\r\n2\r\n3\r\n",
    }
    orders = ["{} | {}", "(sleep 0.3; {}) | {}", "{} | (sleep 0.3; {})"]

    def check(style, command, order, gap):
        pipeline = Pipeline(order.format(f"PROMPTS ask {style}", f"RECORD {command}"))
        pipeline.answer("Password: ", f"{PASSWORD}\r", gap)
        if "pager" in command:
            pipeline.expect("3\r")
            pipeline.type("q")
        pipeline.finish(commands[command])
        assert not set(PASSWORD.encode()) & set(pipeline.output), pipeline.output

    check_each(check, itertools.product(["line", "keys", "raw"], commands, orders, [0, 0.1]))


def test_the_command_starts_with_my_modes_and_not_those_of_an_earlier_prompt():
    def check(style):
        command = "sh -c 'stty -g < /dev/tty; wc -l'"
        pipeline = Pipeline(f"""
            stty erase ^H; stty -g
            PROMPTS hold {style} 2 | (read held; RECORD {command})
            stty erase '^?'
        """)
        pipeline.expect("\r\n")
        pipeline.finish(pipeline.output[:pipeline.seen] + b"0\r\n")

    check_each(check, [["line"], ["keys"], ["raw"]])


run_tests(globals())
