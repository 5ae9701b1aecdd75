#!/usr/bin/env python3
"""Records real commands on real pseudo-terminals."""
import itertools
import os
import random
import select
import signal
import stat
import subprocess
import termios
import threading
import time
from concurrent.futures import ThreadPoolExecutor

from file_format import saved_output
from harness import ASK_PASSWORD, PATIENCE, PROGRAM, Terminal, contents, eventually, run, run_tests, show, text


def test_a_shell_session_is_relayed_and_saved():
    terminal = Terminal("record", "shell")
    terminal.expect("ready> ")
    terminal.type("echo $((6 * 7))\r")
    terminal.expect("42\r\nready> ")
    terminal.type("sh -c 'echo sleeping; exec sleep 100' | cat\r")
    terminal.expect("sleeping\r\n")
    terminal.type("\x03")
    terminal.expect("ready> ")
    terminal.type("exit 7\r")
    assert terminal.wait_for_exit() == 7
    assert terminal.modes() == terminal.first_modes
    assert show("shell").startswith("ready> echo $((6 * 7))\n42\n")
    assert stat.S_IMODE(os.stat("shell").st_mode) == 0o600


def test_output_is_relayed_unchanged():
    terminal = Terminal("record", "raw", "sh", "-c", r"stty -opost; printf '<a\nb\377\0>'")
    assert terminal.wait_for_exit() == 0
    assert b"<a\nb\xff\0>" in terminal.output


def test_a_long_piece_of_output_is_saved_whole():
    assert Terminal("record", "long", "printf", "%0300d", "7").wait_for_exit() == 0
    printed = "0" * 299 + "7"
    assert text("long") == [printed]
    assert show("long").splitlines() == ["0" * 80] * 3 + ["0" * 59 + "7"]
    assert saved_output("long") == printed.encode()


def test_the_scripts_read_back_a_piece_of_any_size():
    for size in [1, 23, 24, 255, 256, 257, 512, 100_000]:
        assert run("record", f"size{size}", "printf", f"%0{size}d", "7").returncode == 0
        assert saved_output(f"size{size}") == b"7".rjust(size, b"0"), size


def test_arguments_are_passed_unchanged():
    assert run("record", "words", "--", "printf", "%s,", "-h", "", b"\xff").stdout == b"-h,,\xff,"


def test_the_command_keeps_its_umask():
    os.umask(0o022)
    assert run("record", "umask", "sh", "-c", "umask").stdout == b"0022\r\n"


def test_the_command_gets_the_descriptors_that_the_shell_opened():
    line = '"$PROGRAM" record descriptor cat <(echo through) < /dev/null'
    result = subprocess.run(["bash", "-c", line], capture_output=True, start_new_session=True)
    assert result.stdout == b"through\r\n"


def test_keys_are_raw_again_after_the_recorder_is_stopped_and_resumed():
    terminal = Terminal("record", "resumed")
    terminal.expect("ready> ")
    raw_modes = terminal.modes()
    terminal.process.send_signal(signal.SIGSTOP)
    termios.tcsetattr(terminal.slave, termios.TCSANOW, terminal.first_modes)  # as a shell does
    terminal.process.send_signal(signal.SIGCONT)
    eventually(lambda: terminal.modes() == raw_modes)
    terminal.type("exit\r")
    assert terminal.wait_for_exit() == 0
    assert terminal.modes() == terminal.first_modes


def test_a_command_that_suspends_itself_does_not_freeze_the_terminal():
    terminal = Terminal("record", "suspended", "bash", "--norc")
    terminal.expect("ready> ")
    terminal.type("suspend\r")
    terminal.expect("ready> ")
    terminal.type("exit 7\r")
    assert terminal.wait_for_exit() == 7


def test_no_stop_of_the_command_or_its_group_keeps_keys_from_it():
    for kind, target in itertools.product(["STOP", "TSTP", "TTIN", "TTOU"], ["$$", "0"]):
        script = f"for turn in 1 2; do (kill -{kind} {target}); read word; echo got $word; done"
        terminal = Terminal("record", kind + target, "sh", "-c", script)
        terminal.expect("recording")
        for word in ["one", "two"]:
            terminal.type(f"{word}\n")
            terminal.expect(f"got {word}")
        assert terminal.wait_for_exit() == 0


def test_ctrl_z_does_not_freeze_a_child_that_tidies_up_before_it_stops():
    with open("pager", "w") as pager:  # as less does, under git or man
        pager.write("trap ': > tidying; sleep 0.1; trap - TSTP; kill -TSTP $$; echo back' TSTP\n")
        pager.write("echo $$ started; read word; read word")

    # The command stops once its child has the signal. Resuming it any sooner makes Linux discard that.
    stop = "until [ -e tidying ]; do :; done; trap - TSTP; kill -TSTP $$"
    script = f"trap '{stop}' TSTP; sh pager < /dev/tty & wait; wait; echo done"
    terminal = Terminal("record", "tidy", "sh", "-c", script)
    terminal.expect(" started")
    child = int(terminal.output[:terminal.seen].split()[-2])
    eventually(lambda: b") S " in contents(f"/proc/{child}/stat"))  # It's reading.
    terminal.type("\x1a")
    terminal.expect("back")
    terminal.type("\r\r")
    terminal.expect("done")
    assert terminal.wait_for_exit() == 0


def test_hidden_typing_is_never_saved():
    hiders = {"no-echo": "stty -echo", "concealed": r"printf '\033[8m'", "outer": "true"}
    for name, hide in hiders.items():
        script = hide + r"; printf 'Password: '; read word; printf '\033[m%s letters' ${#word}"
        terminal = Terminal("record", name, "sh", "-c", script, echo=name != "outer")
        terminal.expect("Password: ")
        terminal.type("hunter2\r")
        assert terminal.wait_for_exit() == 0
        assert b"7 letters" in contents(name) and b"hunter2" not in contents(name), name


def test_piped_input_is_relayed_but_not_saved():
    assert run("record", "piped", "wc", "-c", input=b"hunter2").stdout == b"7\r\n"
    assert b"hunter2" not in contents("piped")


def test_piped_input_is_not_cut_translated_or_obeyed():
    cases = [
        ("-c", b"x" * 10_000 + b"\n", 10_001),
        ("-l", b"a,b\r\nc,d\r\n", 2),
        ("-c", bytes(range(256)) * 4, 1024),
    ]
    for flag, data, count in cases:
        assert run("record", f"count{count}", "wc", flag, input=data).returncode == 0
        assert show(f"count{count}") == f"{count}\n", show(f"count{count}")


def output_of(line, has_terminal):
    if has_terminal:
        terminal = Terminal("-c", line, program="bash")
        assert terminal.wait_for_exit() == 0, terminal.output
    else:
        subprocess.run(["bash", "-c", line], check=True, timeout=PATIENCE, start_new_session=True)
    return contents("out").replace(b"\r", b"")


def test_any_command_gets_any_input_as_it_would_unrecorded():
    feeds = [
        "cat data | {}",
        "(head -c 9 data; sleep 0.05; tail -c +10 data) | {}",
        "{} < data",
        "({}; cksum) < data",  # What it doesn't read is left for the next command.
        "rm -f fifo; mkfifo fifo; cat data > fifo & (sleep 0.05; {}) < fifo",
    ]
    commands = [
        "cksum",
        "sh -c 'test -t 0; echo $?; head -c 5 | cksum'",
        "bash -c 'until read -t 0; do sleep 0.01; done; cksum'",  # It waits until it can read.
    ]
    cases = itertools.product([0, 300, 1 << 20], feeds, commands, [False, True])
    for seed, (size, feed, command, has_terminal) in enumerate(cases):
        with open("data", "wb") as data:
            data.write(random.Random(seed).randbytes(size))
        line = f"exec > out 2> /dev/null; {feed}"
        recorded = output_of(line.format(f'"$PROGRAM" record fed{seed} {command}'), has_terminal)
        assert recorded == output_of(line.format(command), has_terminal), (size, feed, command)


def test_a_pipe_into_a_shell_is_a_script_and_not_typing():
    assert run("record", "script", "sh", input=b"echo $((6 * 7))\n").stdout == b"42\r\n"


def test_with_no_terminal_a_read_of_the_terminal_ends():
    script = "for turn in 1 2; do read word < /dev/tty; echo $?; done; cat"
    assert run("record", "nobody", "sh", "-c", script, input=b"data").stdout == b"1\r\n1\r\ndata"


def test_a_command_that_redirects_its_output_can_still_show_a_prompt():
    script = "exec > /dev/null 2>&1; sleep 0.2; echo Password: > /dev/tty; exec sleep 100"
    terminal = Terminal("-c", f'exec "$PROGRAM" record late sh -c "{script}" < /dev/null', program="sh")
    terminal.expect("Password:")
    terminal.process.terminate()
    terminal.wait_for_exit()


def test_a_command_with_piped_input_gets_keys_from_its_terminal():
    for name, feed in {"asks": "seq 3 | {}", "asks-file": "seq 3 > three; {} < three"}.items():
        terminal = Terminal("-c", feed.format(f"$PROGRAM record {name} sh -c '{ASK_PASSWORD}'"), program="sh")
        terminal.expect("Password:")
        time.sleep(0.5)  # The read doesn't end while it waits.
        terminal.type("hunter2\r")
        assert terminal.wait_for_exit() == 0
        assert terminal.output.endswith(f"rewind: saved {name}\r\n".encode())
        assert terminal.modes() == terminal.first_modes
        assert show(name) == "Password:\ngot 7\n1\n2\n3\n"
        assert b"hunter2" not in contents(name) + terminal.output


def test_with_input_from_a_file_my_keys_are_only_echoed_if_my_terminal_would():
    for echo, screen in [(True, "Name: ann\n"), (False, "Name:\n")]:
        line = f"seq 3 > three; < three $PROGRAM record echo{echo} sh -c 'printf \"Name: \"; read name < /dev/tty'"
        terminal = Terminal("-c", line, program="sh", echo=echo)
        terminal.expect("Name: ")
        terminal.type("ann\r")
        assert terminal.wait_for_exit() == 0
        assert show(f"echo{echo}") == screen and terminal.modes() == terminal.first_modes


def test_a_resize_reaches_the_command_and_the_recording():
    script = "trap 'stty size; printf %050d 0; exit' WINCH; stty size; while :; do sleep 0.05; done"
    terminal = Terminal("record", "resized", "sh", "-c", script)
    terminal.expect("24 80")
    terminal.resize(40, 10)
    assert terminal.wait_for_exit() == 0
    assert show("resized") == f"24 80\n10 40\n{'0' * 40}\n{'0' * 10}\n"


def test_a_killed_recorder_has_saved_all_that_was_shown():
    script = "trap 'touch hung-up; exit' HUP; echo last words; while :; do sleep 0.05; done"
    terminal = Terminal("record", "killed", "sh", "-c", script)
    terminal.expect("last words")
    terminal.process.kill()
    terminal.wait_for_exit()
    result = run("show", "killed")
    assert result.stdout == b"last words\n" and b"cut off" in result.stderr, result
    eventually(lambda: os.path.exists("hung-up"))


def test_a_request_to_stop_ends_the_recording_properly():
    terminal = Terminal("record", "stopped", "sh", "-c", "echo started; exec sleep 100")
    terminal.expect("started")
    terminal.process.terminate()
    assert terminal.wait_for_exit() == 128 + signal.SIGHUP, terminal.output
    assert terminal.modes() == terminal.first_modes
    assert run("show", "stopped").stderr == b""


def test_a_command_that_ignores_the_hang_up_is_recorded_for_2_more_seconds_and_then_killed():
    script = "trap '' HUP; echo started; sleep 1; echo saving; sleep 1.9; echo too late; exec sleep 100"
    terminal = Terminal("record", "ignored", "sh", "-c", script)
    terminal.expect("started")
    started = time.monotonic()
    terminal.process.terminate()
    assert terminal.wait_for_exit() == 128 + signal.SIGKILL and time.monotonic() - started >= 2
    assert show("ignored") == "started\nsaving\n"


def test_a_command_that_cannot_start_is_reported():
    with open("plain", "w") as plain:
        plain.write("no first line")
    os.chmod("plain", 0o700)
    for command, reason in [("./plain", "isn't a program"), ("./none", "can't be run: no such file or folder")]:
        result = run("record", "unstarted", command)
        assert (result.returncode, result.stderr.decode()) == (1, f'rewind: "{command}" {reason}\n')
        assert not os.path.exists("unstarted")


def test_a_command_that_is_named_like_a_helper_is_not_taken_for_one():
    for flag in ["--lead-session", "--become-command", "--keep-terminal"]:
        result = run("record", "helper", flag)
        assert result.returncode == 1 and b"can't be run" in result.stderr, result
        assert not os.path.exists("helper")


def test_the_highest_exit_code_is_passed_on_and_an_empty_screen_is_one_line_break():
    assert Terminal("record", "highest", "sh", "-c", "exit 255").wait_for_exit() == 255
    assert show("highest") == "\n" and text("highest") == []


def check_a_stop_behind_a_slow_terminal(bytes_per_second, ignores_hang_up):
    name = f"behind-{bytes_per_second}-{ignores_hang_up}"
    script = ("trap '' HUP; " if ignores_hang_up else "") + "exec seq 10000000"
    master, slave = os.openpty()
    process = subprocess.Popen(
        [PROGRAM, "record", name, "sh", "-c", script],
        stdin=subprocess.DEVNULL,
        stdout=slave,
        stderr=subprocess.PIPE,
        start_new_session=True,
    )
    os.read(master, 1)
    time.sleep(0.3)
    process.terminate()

    def read_a_little():  # 50 times a second
        if select.select([master], [], [], 0)[0]:
            os.read(master, bytes_per_second // 50)
        return process.poll() is not None

    eventually(read_a_little)
    messages = process.stderr.read().decode().splitlines()
    assert messages[1:] == [f"rewind: saved {name}"], messages
    assert process.returncode == 128 + (signal.SIGKILL if ignores_hang_up else signal.SIGHUP)
    assert run("show", name).stderr == b""


def test_a_stop_behind_a_stalled_terminal_ends_the_recording_properly():
    check_a_stop_behind_a_slow_terminal(0, ignores_hang_up=True)


def test_a_stop_behind_a_terminal_of_any_speed_ends_the_recording_properly():
    cases = list(itertools.product([50, 1200, 2500, 10_000, 100_000], [False, True]))
    with ThreadPoolExecutor(len(cases)) as pool:
        list(pool.map(lambda case: check_a_stop_behind_a_slow_terminal(*case), cases))


def test_closing_the_window_ends_the_recording_properly():
    terminal = Terminal("record", "closed", "sh", "-c", "echo started; exec sleep 100")
    terminal.expect("started")
    os.close(terminal.master)
    assert terminal.process.wait(30) == 128 + signal.SIGHUP
    assert run("show", "closed").stderr == b""


def test_closing_the_window_during_output_is_not_a_failure():
    terminal = Terminal("record", "busy", "seq", "10000000")
    terminal.expect("1000")
    os.close(terminal.master)
    assert terminal.process.wait(30) == 128 + signal.SIGHUP


def check_that_work_is_saved(name, launch, lines, end):
    """Records an editor that takes a while to save when it's hung up on, and prints as it does."""
    with open("editor", "w") as editor:
        editor.write(f"""
            trap 'trap "" HUP; seq {lines}; sleep 0.1; touch {name}.saved; exit' HUP
            echo started
            for tick in $(seq 600); do sleep 0.05; done
        """)
    terminal = Terminal("record", name, "sh", "-c", launch)
    terminal.expect("started")
    end(terminal)
    eventually(lambda: os.path.exists(f"{name}.saved"))


def send(kind):
    def end(terminal):
        terminal.process.send_signal(kind)
        terminal.wait_for_exit()

    return end


def close_window(terminal):
    os.close(terminal.master)
    terminal.process.wait(30)


def test_however_a_session_is_ended_an_editor_can_save_its_work():
    launches = ["exec sh editor", "sh editor; true", "exec bash --norc -ic 'sh editor; true'"]
    endings = [send(signal.SIGTERM), send(signal.SIGHUP), send(signal.SIGKILL), close_window]
    for number, case in enumerate(itertools.product(launches, [0, 20000], endings)):
        check_that_work_is_saved(f"ended{number}", *case)


def test_what_a_command_prints_as_it_saves_its_work_is_recorded():
    check_that_work_is_saved("chatty", "exec sh editor", 20000, send(signal.SIGTERM))
    assert show("chatty").endswith("\n20000\n")


def test_closing_a_large_window_keeps_its_last_screen():
    script = "seq 45; echo started; exec sleep 100"
    terminal = Terminal("record", "tall", "sh", "-c", script, columns=200, rows=50)
    terminal.expect("started")
    os.close(terminal.master)
    terminal.process.wait(30)
    assert show("tall").split() == [*map(str, range(1, 46)), "started"]


def test_output_that_cannot_be_written_is_a_failure():
    line = '"$PROGRAM" record unshown echo hello < /dev/null > /dev/full'
    result = subprocess.run(line, shell=True, capture_output=True, start_new_session=True)
    assert result.returncode == 1 and b"output was lost" in result.stderr, result
    assert show("unshown") == "hello\n"


def test_the_last_output_is_never_lost():
    for attempt in range(30):
        assert run("record", f"quick{attempt}", "seq", "5000").stdout.endswith(b"\n5000\r\n")
        assert show(f"quick{attempt}").endswith("\n5000\n")


def test_a_command_that_closes_its_terminal_runs_to_its_end():
    assert run("record", "quiet", "sh", "-c", "exec <&- >&- 2>&-; sleep 0.3; exit 4").returncode == 4


def test_a_large_paste_and_its_output_pass_at_the_same_time():
    size = 1_000_000
    script = f"stty raw -echo; echo started; head -c {size}"
    terminal = Terminal("record", "paste", "sh", "-c", script)
    terminal.expect("started")
    threading.Thread(target=terminal.type, args=["#" * size], daemon=True).start()
    assert terminal.wait_for_exit() == 0
    assert terminal.output.count(b"#") == size


run_tests(globals())
