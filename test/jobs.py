#!/usr/bin/env python3
"""Records commands that leave jobs running."""
import itertools
import os
import signal
import sys
import time

from harness import PROGRAM, Terminal, check_each, contents, eventually, run, run_tests, text

numbers = itertools.count()


def test_a_script_keeps_the_helper_that_writes_its_log():
    with open("job.sh", "w") as script:
        script.write("exec > >(tee job.log) 2>&1\necho one\necho finished\n")
    for attempt in range(20):
        terminal = Terminal("record", f"logged{attempt}", "bash", "job.sh")
        assert terminal.wait_for_exit() == 0 and b"one\r\nfinished\r\n" in terminal.output
        assert text(f"logged{attempt}") == ["one", "finished"]
        assert contents("job.log") == b"one\nfinished\n"
        os.remove("job.log")


def test_a_slow_job_runs_on_without_holding_the_recorder():
    started = time.monotonic()
    terminal = Terminal("record", "slow", "sh", "-c", "(sleep 4; touch done) & exit 3")
    assert terminal.wait_for_exit() == 3 and time.monotonic() - started < 2
    assert terminal.modes() == terminal.first_modes
    eventually(lambda: os.path.exists("done"))


def test_a_job_that_never_stops_printing_does_not_hold_the_recorder():
    started = time.monotonic()
    script = "trap '' HUP; timeout 6 yes & sleep 0.1; exit 5"
    assert run("record", "left", "sh", "-c", script).returncode == 5
    assert time.monotonic() - started < 5


def test_the_recorder_exits_at_once_if_no_job_has_its_terminal():
    def seconds(name, script):
        started = time.monotonic()
        assert run("record", name, "sh", "-c", script).returncode == 0
        return time.monotonic() - started

    # The other scripts keep the machine busy, so the best of a few runs counts.
    for number, script in enumerate(["true", "sleep 2 > /dev/null 2>&1 &"]):
        assert min(seconds(f"quick{number}{attempt}", script) for attempt in range(3)) < 0.5


def finish_in_a_shell(line, done):
    """Runs a line as a job of a shell that stays open until a file appears. Returns its exit code."""
    shell = Terminal("-c", f"set -m; {line}; echo code $? > {done}.code; exec sleep 60", program="bash")
    try:
        shell.read_until(lambda: os.path.exists(done) and os.path.exists(f"{done}.code"), line)
        eventually(lambda: contents(f"{done}.code"))
        return contents(f"{done}.code")
    finally:
        shell.process.kill()


def test_any_job_that_would_finish_unrecorded_finishes():
    works = [
        "sleep 0.3",
        "sleep 1.5; seq 30000",  # more than a terminal holds, after the recorder has gone
        "sleep 1.5; ! read word <&2",
    ]
    launches = ["({}) &", "true > >({});", "set -m; ({}) &", "nohup sh -c '{}' &"]
    endings = ["exit 3", "kill $$"]

    def check(work, launch, ending):
        codes = []
        for recorder in ["", '"$PROGRAM" record {}.rec']:
            name = f"job{next(numbers)}"
            with open(f"{name}.sh", "w") as script:
                script.write(f"{launch.format(f'{work} && touch {name}')} {ending}")
            codes.append(finish_in_a_shell(f"{recorder.format(name)} bash {name}.sh", name))
        assert codes[0] == codes[1], (work, launch, ending, codes)

    check_each(check, itertools.product(works, launches, endings))


def test_what_jobs_print_in_the_second_after_the_command_is_saved_and_the_rest_is_dropped():
    def check(place):
        name = f"late{next(numbers)}"
        script = f"(sleep 0.3; echo soon {place}; sleep 2; echo late && touch {name}.done) &"
        terminal = Terminal("record", name, "sh", "-c", script)
        assert terminal.wait_for_exit() == 0 and b"soon\r\n" in terminal.output
        eventually(lambda: os.path.exists(f"{name}.done"))
        assert terminal.wait_for_exit() == 0 and b"late\r\n" not in terminal.output
        assert text(name) == ["soon"]

    check_each(check, [[""], [">&2"], ["> /dev/tty"]])


def test_an_old_sessions_job_prints_nothing_into_a_new_session():
    first = Terminal("record", "carried", "sh", "-c", "(sleep 2; echo late; touch carried.done) & echo one")
    assert first.wait_for_exit() == 0
    second = Terminal("record", "--append", "carried", "sh", "-c", "sleep 2; echo two")
    assert second.wait_for_exit() == 0
    assert os.path.exists("carried.done") and text("carried") == ["one", "two"]


def test_a_stop_in_the_second_after_the_command_leaves_its_jobs_running():
    for kind in [signal.SIGTERM, signal.SIGKILL]:
        name = f"stopped{kind}"
        script = f"(sleep 0.3; echo alone; sleep 1; touch {name}.done) &"
        terminal = Terminal("record", name, "sh", "-c", script)
        terminal.expect("alone")
        terminal.process.send_signal(kind)
        terminal.wait_for_exit()
        eventually(lambda: os.path.exists(f"{name}.done"))


def is_running(pid):
    try:
        return b") Z " not in contents(f"/proc/{pid}/stat")
    except (FileNotFoundError, ProcessLookupError):
        return False


def test_a_stop_before_the_command_ends_still_ends_its_jobs():
    for kind, trap in [(signal.SIGTERM, ""), (signal.SIGKILL, ""), (signal.SIGTERM, "trap '' HUP;")]:
        script = f"{trap} sleep 60 & echo $! started; wait"
        terminal = Terminal("record", f"ended{next(numbers)}", "sh", "-c", script)
        terminal.expect(" started")
        job = int(terminal.output[:terminal.seen].split()[-2])
        terminal.process.send_signal(kind)
        terminal.wait_for_exit()
        eventually(lambda: not is_running(job))


def test_the_commands_processor_time_still_counts_as_the_recorders():
    before = os.times().children_user
    busy = "import os\nwhile os.times().user < 0.5: sum(range(100_000))"
    assert run("record", "busy", sys.executable, "-c", busy).returncode == 0
    assert os.times().children_user - before > 0.4


def test_nothing_of_the_recorder_outlasts_the_jobs():
    def is_marked(pid):
        try:
            return mark.encode() in contents(f"/proc/{pid}/environ")
        except OSError:
            return False

    mark = f"MARK={os.getpid()}"
    line = f'{mark} "$PROGRAM" record marked sh -c "sleep 1.5 &"'
    assert Terminal("-c", line, program="sh").wait_for_exit() == 0

    # The command's end and the hang-up then come together.
    for attempt in range(10):
        script = "trap '' HUP; echo started; read word"
        terminal = Terminal(mark, PROGRAM, "record", f"marked{attempt}", "sh", "-c", script, program="env")
        terminal.expect("started")
        terminal.process.kill()

    eventually(lambda: not any(is_marked(pid) for pid in os.listdir("/proc") if pid.isdigit()))


run_tests(globals())
