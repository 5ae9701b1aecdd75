"""Runs the built program on a real pseudo-terminal, as a person would."""
import fcntl
import os
import select
import signal
import struct
import subprocess
import termios
import time
from concurrent.futures import ThreadPoolExecutor

PROGRAM = os.environ["PROGRAM"]
PATIENCE = 30  # seconds, which only a failing test waits for

# In a recorded script, this is the recorder's pid. The script's own parent is its session's leader.
RECORDER = '$(cut -d " " -f 4 /proc/$PPID/stat)'

# A command that asks with its echo on, and a script that asks with it off and then prints its input.
ASK_NAME = """sh -c 'printf "Name? "; read n; echo "hello $n"'"""
ASK_PASSWORD = "stty -echo < /dev/tty; echo Password:; read word < /dev/tty; echo got ${#word}; cat"


class Terminal:
    """A terminal window with the program running in it, or a shell that starts it."""

    def __init__(self, *arguments, program=PROGRAM, columns=80, rows=24, echo=True):
        self.master, self.slave = os.openpty()
        self.resize(columns, rows)
        if not echo:
            modes = self.modes()
            modes[3] &= ~termios.ECHO
            termios.tcsetattr(self.slave, termios.TCSANOW, modes)
        self.first_modes = self.modes()
        self.output = b""
        self.seen = 0
        self.process = subprocess.Popen(
            [program, *arguments],
            stdin=self.slave,
            stdout=self.slave,
            stderr=self.slave,
            env={**os.environ, "TERM": "xterm-256color", "PS1": "ready> ", "SHELL": "/bin/sh"},
            start_new_session=True,
            preexec_fn=lambda: fcntl.ioctl(0, termios.TIOCSCTTY, 0),
        )

    def modes(self):
        return termios.tcgetattr(self.slave)

    def resize(self, columns, rows):
        fcntl.ioctl(self.master, termios.TIOCSWINSZ, struct.pack("4H", rows, columns, 0, 0))

    def type(self, keys):
        os.write(self.master, keys.encode())

    def read_until(self, is_done, what):
        deadline = time.monotonic() + PATIENCE
        while not is_done():
            if time.monotonic() > deadline:
                self.process.kill()
                raise AssertionError(f"expected {what}, but got {self.output[-2000:]!r}")
            if select.select([self.master], [], [], 0.01)[0]:
                self.output += os.read(self.master, 1 << 16)

    def read_for(self, seconds):
        deadline = time.monotonic() + seconds
        self.read_until(lambda: time.monotonic() > deadline, "time to pass")

    def expect(self, text):
        """Waits for the text to be printed, after the text that was last expected."""
        wanted = text.encode()
        self.read_until(lambda: wanted in self.output[self.seen:], repr(text))
        self.seen = self.output.index(wanted, self.seen) + len(wanted)

    def wait_until_recorder_has_keys(self):
        self.read_until(lambda: not self.modes()[3] & termios.ISIG, "raw modes")

    def wait_for_exit(self):
        def has_ended():
            return self.process.poll() is not None and not select.select([self.master], [], [], 0)[0]

        self.read_until(has_ended, "it to exit")
        return self.process.returncode


class Shell(Terminal):
    """An interactive bash, which has job control."""

    def __init__(self):
        super().__init__("--norc", "+o", "history", program="bash")
        self.expect("ready> ")

    def leave(self):
        self.type("exit 0\r")
        assert self.wait_for_exit() == 0, self.output


def check_that_it_stops(terminal, keys, exit_code):
    started = time.monotonic()
    terminal.type(keys)
    assert terminal.wait_for_exit() == exit_code
    assert time.monotonic() - started < 3
    assert terminal.modes() == terminal.first_modes
    assert terminal.output.rfind(b"\x1b[?1049l") > terminal.output.rfind(b"\x1b[?1049h") >= 0


STOPS = [("q", 0), ("\x03", -signal.SIGINT)]


def run(*arguments, input=b""):
    """Runs the program with no terminal."""
    return subprocess.run(
        [PROGRAM, *arguments], input=input, capture_output=True, timeout=PATIENCE, start_new_session=True
    )


def show(*arguments):
    result = run("show", *arguments)
    assert result.returncode == 0, result
    return result.stdout.decode()


def text(*arguments):
    result = run("text", *arguments)
    assert result.returncode == 0 and result.stderr == b"", result
    return result.stdout.decode().splitlines()


def contents(name):
    with open(name, "rb") as file:
        return file.read()


def make_ssh_key():
    """Writes `key`, whose passphrase is hunter2, and `key.pub`. Returns the public key."""
    subprocess.run(["ssh-keygen", "-q", "-t", "ed25519", "-N", "hunter2", "-f", "key"], check=True)
    return contents("key.pub").split()[1]


def eventually(is_true):
    deadline = time.monotonic() + PATIENCE
    while not is_true():
        assert time.monotonic() < deadline, "it never happened"
        time.sleep(0.02)


def check_each(check, cases):
    with ThreadPoolExecutor(8) as pool:
        runs = [pool.submit(check, *case) for case in cases]
    failures = [run.exception() for run in runs if run.exception()]
    assert not failures, f"{len(failures)} of {len(runs)} failed, such as {failures[0]!r}"


def run_tests(names):
    for name, test in list(names.items()):
        if name.startswith("test_"):
            print(name, flush=True)
            test()
