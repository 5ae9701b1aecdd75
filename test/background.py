#!/usr/bin/env python3
"""Records in the background of a real shell, with its terminal or something else as the input."""
import itertools
import termios
import time

from harness import ASK_NAME, ASK_PASSWORD, RECORDER, Shell, Terminal, check_each, eventually, run_tests, show, text

numbers = itertools.count()


def seconds_in(name):
    return [float(line.split()[0].split(":")[1]) for line in text(name, "--times")]


def test_the_recorder_finishes_with_no_fg_and_saves_the_real_times():
    shell = Shell()
    shell.type("$PROGRAM record timed sh -c 'echo one; sleep 1; echo two; sleep 1; echo three' &\r")
    shell.expect("saved timed")
    assert [round(time) for time in seconds_in("timed")] == [0, 1, 2]
    shell.leave()


def test_a_question_waits_for_fg():
    shell = Shell()
    shell.type(f"$PROGRAM record asked {ASK_NAME} &\r")
    time.sleep(2)
    shell.type("fg\r")
    shell.wait_until_recorder_has_keys()
    shell.type("ann\r")
    shell.expect("saved asked")
    assert text("asked") == ["Name? ann", "hello ann"]
    shell.leave()


def test_the_recorder_works_under_timeout_in_a_script():
    terminal = Terminal("-c", "timeout 10 $PROGRAM record limited echo hi; exit $?", program="bash")
    assert terminal.wait_for_exit() == 0 and terminal.modes() == terminal.first_modes
    assert text("limited") == ["hi"]


def test_in_the_background_with_piped_input_a_read_of_the_terminal_ends_and_mine_is_left_alone():
    for name, job_control in {"job": "set -m", "script-job": "set +m"}.items():
        line = f"{job_control}; seq 3 | $PROGRAM record {name} sh -c '{ASK_PASSWORD}; sleep 0.5' & wait $!; head -1"
        terminal = Terminal("-c", line, program="bash")
        terminal.expect("got 0")
        assert terminal.modes() == terminal.first_modes
        terminal.type("mine\r")
        assert terminal.wait_for_exit() == 0 and terminal.output.count(b"mine") == 2
        assert show(name) == "Password:\ngot 0\n1\n2\n3\n"


def test_keys_follow_a_recorder_that_moves_to_the_background_and_back():
    with open("mover", "w") as script:
        script.write(f"""
            exec < /dev/tty
            echo first; read word; echo got $word
            sleep 0.1; kill -STOP {RECORDER}; read word; echo ended
            until read word; do :; done; echo got $word
        """)
    terminal = Terminal("--norc", program="bash")
    terminal.type("$PROGRAM record moved sh mover < /dev/null\r")
    terminal.expect("first")
    terminal.type("one\r")
    terminal.expect("Stopped")
    terminal.type("bg\r")
    terminal.expect("ended")
    terminal.type("echo $((6 * 7)); fg\r")
    terminal.expect("42")
    eventually(lambda: not terminal.modes()[3] & termios.ISIG)
    terminal.type("two\r")
    terminal.expect("saved moved\r\n")
    terminal.type("exit\r")
    assert terminal.wait_for_exit() == 0
    assert show("moved") == "first\none\ngot one\nended\ntwo\ngot two\n"


class Job(Shell):
    """Records a script, which goes on once the recorder is in the background."""

    def __init__(self, script, line, is_moved):
        super().__init__()
        self.file = f"job{next(numbers)}"
        with open(f"{self.file}.sh", "w") as file:
            if is_moved:
                file.write(f"sleep 0.3; kill -TSTP $(cut -d ' ' -f 5 /proc/{RECORDER}/stat | sed s/^/-/)\n")
            file.write(f"until [ -e {self.file}.go ]; do sleep 0.02; done\n{script}")
        self.type(line.format(f"$PROGRAM record {self.file} bash {self.file}.sh"))
        self.type("\r" if is_moved else " &\r")
        if is_moved:
            self.expect("Stopped")
            self.type("bg\r")
        self.type("echo $((6 * 7))\r")
        self.expect("42\r\n")
        open(f"{self.file}.go", "w").close()


def test_however_it_got_to_the_background_each_line_has_its_time_and_my_shell_has_my_keys():
    def check(line, is_moved):
        job = Job("for tick in 1 2 3; do echo $EPOCHREALTIME; sleep 1; done", line, is_moved)
        for number in range(5):
            job.type(f"echo $(({number} + 100))\r")
            job.expect(str(number + 100))
            time.sleep(0.3)
        job.expect(f"saved {job.file}")
        job.type("wait; echo code $?\r")
        job.expect("code 0")
        job.leave()
        assert job.modes() == job.first_modes and job.output.count(b"Stopped") == is_moved
        delays = [float(printed) - saved for printed, saved in zip(text(job.file), seconds_in(job.file))]
        assert len(delays) == 3 and max(delays) - min(delays) < 0.3, (line, delays)

    lines = ["{}", "{} < /dev/null", "{} < /dev/tty", "{} > /dev/null", "{} | cat", "true | {}"]
    check_each(check, itertools.product(lines, [False, True]))


def test_after_fg_a_command_has_my_window_and_just_the_keys_that_follow():
    def check(is_moved):
        job = Job("read n; stty size; echo hello $n; exec sleep 100", "{}", is_moved)
        job.resize(70, 20)
        job.type("echo mine; sleep 1; fg\r")
        job.wait_until_recorder_has_keys()
        time.sleep(0.3)
        job.type("anx\x7fn\r")
        job.expect("hello")
        job.type("\x03")
        job.expect(f"saved {job.file}")
        job.leave()
        assert text(job.file) == ["ann", "20 70", "hello ann", "^C"], text(job.file)

    check_each(check, [[False], [True]])


run_tests(globals())
