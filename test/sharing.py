"""Runs the recorder beside other programs, on a real pseudo-terminal that they all use."""
import itertools
import os
import shlex
import sys
import termios
import time

from file_format import saved_output
from harness import Terminal

PROMPTS = shlex.join([sys.executable, "-S", os.path.join(os.path.dirname(__file__), "prompts.py")])
PASSWORD = "ZQXJKVWY"
STYLES = ["line", "keys", "raw"]
numbers = itertools.count()


class Pipeline(Terminal):
    """Runs a line of bash, in which RECORD records to a new file, and PROMPTS runs prompts.py."""

    def __init__(self, line):
        self.file = f"piped{next(numbers)}"
        self.line = line
        line = line.replace("RECORD", f'"$PROGRAM" record {self.file}').replace("PROMPTS", PROMPTS)
        super().__init__("-c", line, program="bash")

    def answer(self, prompt, keys, gap=0):
        self.expect(prompt)
        self.read_until(lambda: b"recording to" in self.output, "the recorder to start")
        time.sleep(0.5)
        for piece in keys if gap else [keys]:
            self.type(piece)
            time.sleep(gap)

    def is_raw(self):
        return not self.modes()[3] & (termios.ISIG | termios.ICANON | termios.ECHO)

    def finish(self, saved):
        assert self.wait_for_exit() == 0, (self.line, self.output)
        assert saved_output(self.file) == saved, (self.line, saved_output(self.file))
        assert self.modes() == self.first_modes, self.line
