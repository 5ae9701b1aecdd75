#!/usr/bin/env python3
"""Records the last command of a pipeline, on a real pseudo-terminal that the others use too."""
import itertools
import os
import signal
import termios
import threading
import time

from file_format import saved_output
from harness import RECORDER, Terminal, check_each, run, run_tests, show
from sharing import PASSWORD, STYLES, Pipeline, numbers


def test_a_prompt_earlier_in_the_pipeline_gets_my_password():
    pipeline = Pipeline("PROMPTS ask | RECORD wc -l")
    pipeline.answer("Password: ", f"{PASSWORD}\r", gap=0.1)
    pipeline.finish(b"3\r\n")


def test_any_earlier_prompt_gets_my_password_if_the_command_is_not_asking_for_keys():
    commands = {
        "wc -l": b"3\r\n",
        "sh -c 'echo Importing; wc -l'": b"Importing\r\n3\r\n",
        "sh -c 'stty -echo < /dev/tty; wc -l'": b"3\r\n",
        "PROMPTS pager": b"\x1b[?1049h\x1b[?1h\x1b=\r1\r\n2\r\n3\r\n",
    }
    orders = ["{} | {}", "(sleep 0.3; {}) | {}", "{} | (sleep 0.3; {})"]

    def check(style, command, order, gap):
        pipeline = Pipeline(order.format(f"PROMPTS ask {style}", f"RECORD {command}"))
        pipeline.answer("Password: ", f"{PASSWORD}\r", gap)
        if "pager" in command:
            pipeline.expect("3\r")
            pipeline.type("q")
        pipeline.finish(commands[command])
        assert not set(PASSWORD.encode()) & set(pipeline.output), pipeline.output

    check_each(check, itertools.product(STYLES, commands, orders, [0, 0.1]))


def test_the_command_starts_with_my_modes_and_not_those_of_an_earlier_prompt():
    def check(style):
        command = "sh -c 'stty -g < /dev/tty; wc -l'"
        pipeline = Pipeline(f"""
            stty erase ^H; stty -g
            PROMPTS hold {style} 2 | (read held; RECORD {command})
            stty erase '^?'
        """)
        pipeline.expect("\r\n")
        pipeline.finish(pipeline.output[:pipeline.seen] + b"0\r\n")

    check_each(check, itertools.product(STYLES))


def test_ctrl_c_stops_the_whole_pipeline_while_my_terminal_is_left_alone():
    pipeline = Pipeline("sleep 30 | RECORD wc -l")
    pipeline.expect("recording to")
    time.sleep(1)
    assert pipeline.modes() == pipeline.first_modes
    pipeline.type("\x03")
    pipeline.process.wait(3)  # Bash waits for both commands.
    assert pipeline.modes() == pipeline.first_modes and run("show", pipeline.file).stderr == b""


def test_ctrl_z_suspends_the_whole_pipeline_and_fg_goes_back_to_its_prompt():
    shell = Terminal("--norc", program="bash")
    shell.type("(read word < /dev/tty; echo ${#word}) | $PROGRAM record paused cat\r")
    shell.expect("recording to")
    shell.type("\x1a")
    shell.expect("Stopped")
    shell.expect("ready> ")
    shell.type("fg; exit\r")
    shell.expect("paused cat")
    time.sleep(0.5)
    assert shell.modes() == shell.first_modes
    shell.type(f"{PASSWORD}\r")
    assert shell.wait_for_exit() == 0 and saved_output("paused") == b"8\r\n"


def test_the_command_can_ask_for_a_password_while_its_pipe_is_full():
    pipeline = Pipeline("seq 100000 | RECORD PROMPTS log_in")
    pipeline.answer("Password: ", "hunter2\r")
    pipeline.finish(b"Password: 100000\r\n")
    assert b"hunter2" not in pipeline.output


def test_a_prompt_with_echo_on_is_answered_once_the_writers_have_finished():
    def check(feed):
        pipeline = Pipeline(f"{feed} RECORD PROMPTS confirm")
        pipeline.answer("Go on? ", "yes\r")
        pipeline.finish(b"Go on? yes\r\n3\r\n")
        assert show(pipeline.file) == "Go on? yes\n3\n"

    check_each(check, [
        ["seq 3 |"],
        ["(sleep 2; seq 3) |"],
        ["mkfifo slow; (sleep 2; seq 3) > slow & < slow"],
        ["mkfifo quick; seq 3 > quick & exec < quick; wait;"],
        ["mkfifo gone; seq 3 > gone & exec < gone; wait; rm gone;"],
    ])


def test_each_prompt_gets_its_own_password():
    pipeline = Pipeline("(sleep 3; PROMPTS ask) | RECORD PROMPTS log_in")
    pipeline.answer("Password: ", "hunter2\r")
    pipeline.answer("Password: ", f"{PASSWORD}\r")
    pipeline.finish(b"Password: 3\r\n")
    assert b"hunter2" not in pipeline.output and PASSWORD.encode() not in pipeline.output


def test_a_pager_gets_my_keys_though_its_input_never_ends():
    pipeline = Pipeline("yes | RECORD PROMPTS first_line")
    pipeline.answer("y\r", "q")
    pipeline.finish(b"y\r\n")
    assert show(pipeline.file) == "y\n"


class IdlePipeline(Pipeline):
    """The pipe stays open, and the test itself acts for the command, on the command's terminal."""

    def __init__(self):
        super().__init__(f"yes | RECORD sh -c 'echo {RECORDER} $(tty <&2) idle; exec sleep 100'")
        self.expect("idle")
        recorder, name = self.output[:self.seen].split()[-3:-1]
        self.recorder, self.inner = int(recorder), os.open(name, os.O_RDWR | os.O_NOCTTY)

    def set_asking(self, is_asking):
        modes = termios.tcgetattr(self.inner)
        modes[3] = 0 if is_asking else termios.ECHO
        termios.tcsetattr(self.inner, termios.TCSANOW, modes)
        started = time.monotonic()
        self.read_until(lambda: self.is_raw() == is_asking, "the turn to change")
        return time.monotonic() - started

    def stop(self):
        os.kill(self.recorder, signal.SIGTERM)
        assert self.wait_for_exit() == 128 + signal.SIGHUP


def test_turns_change_quickly_and_each_puts_back_the_modes_that_it_found():
    pipeline = IdlePipeline()
    for flag in [termios.ECHO, termios.ICANON, termios.ECHOCTL] * 3:
        found = pipeline.modes()
        found[3] ^= flag
        termios.tcsetattr(pipeline.slave, termios.TCSANOW, found)
        found = pipeline.modes()
        assert pipeline.set_asking(True) < 0.25
        pipeline.type("\r")
        assert os.read(pipeline.inner, 9) == b"\n"
        assert pipeline.set_asking(False) < 0.25 and pipeline.modes() == found

    termios.tcsetattr(pipeline.slave, termios.TCSANOW, pipeline.first_modes)
    pipeline.stop()
    assert pipeline.modes() == pipeline.first_modes


def test_a_turn_goes_on_after_the_recorder_is_stopped_and_resumed():
    pipeline = IdlePipeline()
    pipeline.set_asking(True)
    os.kill(pipeline.recorder, signal.SIGSTOP)
    termios.tcsetattr(pipeline.slave, termios.TCSANOW, pipeline.first_modes)  # as a shell does
    os.kill(pipeline.recorder, signal.SIGCONT)
    pipeline.read_until(pipeline.is_raw, "raw modes")
    pipeline.stop()
    assert pipeline.modes() == pipeline.first_modes


def test_a_paste_that_the_command_is_slow_to_read_neither_delays_a_turn_nor_is_lost():
    pipeline = IdlePipeline()
    pipeline.set_asking(True)
    pasted, received = " ".join(map(str, range(50_000))), b""
    threading.Thread(target=pipeline.type, args=[pasted], daemon=True).start()
    time.sleep(0.5)
    assert pipeline.set_asking(False) < 0.25
    pipeline.set_asking(True)
    while not received.endswith(b"49999"):
        received += os.read(pipeline.inner, 1 << 16)
    assert received.decode() == pasted
    pipeline.stop()


def test_however_two_prompts_overlap_my_terminal_ends_as_it_began():
    def check(style, order, after):
        name = f"step{next(numbers)}"
        first, second = (f"PROMPTS hide_between {style} {name}{who} {name}{who.upper()}" for who in "ab")
        pipeline = Pipeline(f'{first} | RECORD sh -c "{second}; cat; {after}"')
        for step in order:
            open(name + step, "w").close()
            if step.islower():
                pipeline.expect("hidden")
            time.sleep(0.3)
        pipeline.finish(b"hidden")

    # A small letter starts a prompt, and its capital ends it.
    orders = ["aAbB", "abAB", "abBA", "baAB", "baBA", "bBaA"]
    check_each(check, itertools.product(STYLES, orders, ["true", "sleep 0.3"]))


def test_my_terminal_ends_as_it_began_if_an_earlier_prompt_ends_just_as_the_session_does():
    pipeline = IdlePipeline()
    hidden = pipeline.modes()
    hidden[3] &= ~termios.ECHO
    termios.tcsetattr(pipeline.slave, termios.TCSANOW, hidden)
    pipeline.set_asking(True)
    termios.tcsetattr(pipeline.slave, termios.TCSANOW, pipeline.first_modes)
    pipeline.stop()
    assert pipeline.modes() == pipeline.first_modes


def test_a_password_that_its_prompt_never_read_is_not_saved():
    def check(prompt, keys):
        pipeline = Pipeline(f"PROMPTS {prompt} | RECORD sh -c 'cat > /dev/null; sleep 0.3'")
        pipeline.read_until(lambda: not pipeline.modes()[3] & termios.ECHO, "the prompt")
        pipeline.answer("recording to", keys)
        pipeline.finish(b"")

    check_each(check, [("ask line 3", PASSWORD), ("hold line 3", f"{PASSWORD}\r")])


def test_lines_and_ctrl_d_that_follow_my_password_wait_for_the_command():
    pipeline = Pipeline("(PROMPTS ask; sleep 1) | RECORD sh -c 'wc -c < /dev/tty'")
    pipeline.answer("Password: ", f"{PASSWORD}\r")
    pipeline.read_until(lambda: pipeline.modes() == pipeline.first_modes, "the prompt to end")
    pipeline.type("yes\r\x04")
    pipeline.finish(b"yes\r\n4\r\n")


run_tests(globals())
