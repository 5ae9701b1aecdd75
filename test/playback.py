#!/usr/bin/env python3
"""Plays real recordings on a real pseudo-terminal, including a large one."""
import itertools
import os
import signal
import subprocess
import termios
import time

from harness import STOPS, Terminal, check_that_it_stops, contents, run, run_tests, show


def test_a_silence_is_shortened_and_the_terminal_is_restored():
    run("record", "pause", "sh", "-c", "echo before; sleep 3; echo after")
    started = time.monotonic()
    terminal = Terminal("play", "pause", "--max-silence", "100ms")
    terminal.expect("before")
    terminal.expect("after")
    assert time.monotonic() - started < 2.5
    assert show("pause", "--at", "2.9") == "before\n"

    terminal.type("q")
    assert terminal.wait_for_exit() == 0
    assert terminal.modes() == terminal.first_modes and b"\x1b[?1049l" in terminal.output


def test_a_signal_restores_the_terminal():
    run("record", "short", "echo", "hello")
    terminal = Terminal("play", "short")
    terminal.expect("hello")
    terminal.process.terminate()
    assert terminal.wait_for_exit() == -signal.SIGTERM
    assert terminal.modes() == terminal.first_modes


def record_slow(name):
    """Records a command whose screen takes minutes to work out."""
    # Each of these erases four million cells.
    script = r"sleep 0.1; printf 'x\033[2J%.0s' $(seq 20000)"
    assert Terminal("record", name, "sh", "-c", script, columns=2000, rows=2000).wait_for_exit() == 0


def test_q_or_ctrl_c_stops_a_recording_that_takes_minutes_to_work_out():
    record_slow("slow")
    for key, exit_code in STOPS:
        terminal = Terminal("play", "slow")
        terminal.expect("playing")
        time.sleep(1)
        check_that_it_stops(terminal, key, exit_code)


def test_q_or_ctrl_c_stops_the_player_whatever_keeps_it_busy_and_whatever_was_typed_meanwhile():
    record_slow("busy")
    starts = [[], ["--at", "0"], ["--at", "1:00"]]  # It plays, makes snapshots or jumps.
    typed = ["", "9", "." * 10_000, "g5\r", "gq\r\x7f\r", "?", "\x1b[200~q\x1b[201~"]
    for number, (options, keys) in enumerate(itertools.product(starts, typed)):
        terminal = Terminal("play", "busy", *options)
        terminal.expect("\x1b[?1049h")
        time.sleep(0.4)
        terminal.type(keys)
        time.sleep(0.1)
        assert terminal.process.poll() is None
        check_that_it_stops(terminal, *STOPS[number % 2])


def test_ctrl_c_stops_the_player_in_the_middle_of_anything():
    run("record", "idle", "echo", "hello")
    for keys in ["g1", "?", "\x1b", "\x1b[1", "\x1b[200~a paste"]:
        terminal = Terminal("play", "idle")
        terminal.expect("hello")
        check_that_it_stops(terminal, keys + "\x03", -signal.SIGINT)


def test_no_control_key_is_taken_by_the_terminal():
    run("record", "controls", "echo", "hello")
    terminal = Terminal("play", "controls")
    terminal.expect("hello")
    for key in set(range(32)) - {0x03, 0x1a, 0x1b}:  # not Ctrl-C, Ctrl-Z or Esc
        terminal.type(chr(key) + "g")
        terminal.expect("Go")
        terminal.type("\r")
        terminal.expect("UTC")
    check_that_it_stops(terminal, "q", 0)


def test_ctrl_s_does_not_freeze_the_player():
    run("record", "two", "sh", "-c", "echo one; sleep 2; echo two")
    terminal = Terminal("play", "two")
    terminal.expect("one")
    started = time.monotonic()
    time.sleep(1)
    terminal.type("\x13")
    terminal.expect("two")
    assert time.monotonic() - started < 3
    check_that_it_stops(terminal, "q", 0)


def test_only_ctrl_c_ends_the_player_by_a_signal_even_after_a_stop():
    run("record", "resumed", "echo", "hello")
    terminal = Terminal("play", "resumed")
    terminal.expect("hello")
    playing_modes = terminal.modes()
    terminal.process.send_signal(signal.SIGSTOP)
    termios.tcsetattr(terminal.slave, termios.TCSANOW, terminal.first_modes)  # as a shell does
    terminal.process.send_signal(signal.SIGCONT)
    terminal.expect("hello")
    assert terminal.modes() == playing_modes

    terminal.type("\x1cg")  # Ctrl-\ would send SIGQUIT.
    terminal.expect("Go")
    terminal.type("\x03")
    assert terminal.wait_for_exit() == -signal.SIGINT
    assert terminal.modes() == terminal.first_modes


def test_ctrl_z_suspends_the_player_until_fg():
    run("record", "suspended", "echo", "hello")
    terminal = Terminal("--norc", program="bash")
    terminal.type("$PROGRAM play suspended\r")
    terminal.expect("hello")
    terminal.type("\x1a")
    terminal.expect("Stopped")
    terminal.type("fg; exit\r")
    terminal.expect("hello")
    terminal.type("q")
    assert terminal.wait_for_exit() == 0


def test_the_largest_window_is_recorded_shown_and_played():
    script = r"stty size; printf '\033[2000;1995Hcorner'"
    terminal = Terminal("record", "huge", "sh", "-c", script, columns=65535, rows=65535)
    assert terminal.wait_for_exit() == 0
    lines = show("huge").splitlines()
    assert lines[0] == "2000 2000" and lines[1999] == " " * 1994 + "corner"

    terminal = Terminal("play", "huge")
    terminal.expect("corner")
    terminal.type("q")
    assert terminal.wait_for_exit() == 0


def check_that_jumps_do_not_replay(name, last_text):
    started = time.monotonic()
    assert last_text in show(name)
    whole_replay = time.monotonic() - started

    terminal = Terminal("play", name, "--at", "1:00:00")
    terminal.expect(last_text.split()[-1])

    # The prompt that g opens is only drawn once the jump before it is done.
    jumps = "9182736455463728190"
    started = time.monotonic()
    for tenth in jumps:
        terminal.type(tenth + "g")
        terminal.expect("Go")
        terminal.type("\r")
        terminal.expect("UTC")
    each_jump = (time.monotonic() - started) / len(jumps)
    print(f"a whole replay takes {whole_replay:.3f} s, and a jump {each_jump:.3f} s")
    assert each_jump < whole_replay / 5

    terminal.type("q")
    assert terminal.wait_for_exit() == 0


def test_jumps_in_a_large_recording_do_not_replay_it():
    run("record", "large", "seq", "-f", "line %.0f of a log that goes on for a long time", "500000")
    assert os.path.getsize("large") > 20_000_000
    check_that_jumps_do_not_replay("large", "line 500000 ")


def test_jumps_do_not_replay_every_resize_of_a_dragged_window():
    script = f"seq -f '%.0f {'x' * 190}' 2000; echo ready; while read word; do echo got $word; done"
    terminal = Terminal("record", "dragged", "sh", "-c", script)
    terminal.expect("ready")
    for step in range(500):
        terminal.resize(60 + step % 20, 24)
        terminal.type(f"step{step}\r")
        terminal.expect(f"got step{step}")
    terminal.type("\x04")
    assert terminal.wait_for_exit() == 0
    check_that_jumps_do_not_replay("dragged", "got step499")


def test_tmux_shows_the_same_panes_with_margins_as_without():
    flood = "for i in $(seq 40); do printf '\\033[3%dmx%d é日\\n' $((i % 8)) $i; sleep .02; done"
    screens = []
    for name, options in {"plain": [], "margins": ["-T", "margins"]}.items():
        terminal = Terminal(
            "record", name, "tmux", "-S", f"{name}.socket", "-f", "/dev/null", "-u", *options,
            "new", "seq 5; exec sleep 30", ";", "set", "status", "off", ";",
            "splitw", "-h", f"sleep 1; {flood}; echo finished; exec sleep 30",
        )
        try:
            terminal.expect("finished")
            terminal.read_for(0.3)
            screens.append(show(name))
        finally:
            subprocess.run(["tmux", "-S", f"{name}.socket", "kill-server"])
        terminal.wait_for_exit()

    assert b"\x1b[?69h" in contents("margins")
    assert [row[0] for row in screens[1].splitlines()[:5]] == list("12345"), screens[1]
    assert screens[0] == screens[1] and screens[1].count("│") == 24, screens


run_tests(globals())
