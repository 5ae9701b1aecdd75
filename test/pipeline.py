#!/usr/bin/env python3
"""Records the last command of a pipeline, on a real pseudo-terminal that the others use too."""
import itertools
import os
import shlex
import sys
import time

from harness import Terminal, run_tests, saved_output

PROMPTS = shlex.join([sys.executable, "-S", os.path.join(os.path.dirname(__file__), "prompts.py")])
PASSWORD = "ZQXJKVWY"
numbers = itertools.count()


class Pipeline(Terminal):
    """Runs a line of bash, in which RECORD records to a new file, and PROMPTS runs prompts.py."""

    def __init__(self, line):
        self.file = f"piped{next(numbers)}"
        self.line = line
        line = line.replace("RECORD", f'"$PROGRAM" record {self.file}').replace("PROMPTS", PROMPTS)
        super().__init__("-c", line, program="bash")

    def answer(self, prompt, keys, gap=0):
        self.expect(prompt)
        self.read_until(lambda: b"recording to" in self.output, "the recorder to start")
        time.sleep(0.5)
        for piece in keys if gap else [keys]:
            self.type(piece)
            time.sleep(gap)

    def finish(self, saved):
        assert self.wait_for_exit() == 0, (self.line, self.output)
        assert saved_output(self.file) == saved, (self.line, saved_output(self.file))
        assert self.modes() == self.first_modes, self.line


def test_a_prompt_earlier_in_the_pipeline_gets_my_password():
    pipeline = Pipeline("PROMPTS ask | RECORD wc -l")
    pipeline.answer("Password: ", f"{PASSWORD}\r", gap=0.1)
    pipeline.finish(b"3\r\n")


run_tests(globals())
