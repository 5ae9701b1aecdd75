#!/usr/bin/env python3
"""Carries on real recordings, with real commands, windows, locks and limits."""
import os
import resource
import stat
import subprocess
import time
from concurrent.futures import ThreadPoolExecutor

from harness import PROGRAM, Terminal, contents, run, run_tests, show, text


def append(name, *command):
    return run("record", "--append", name, *command)


def test_a_second_session_is_added_after_the_first():
    run("record", "two", "echo", "one")
    first = contents("two")
    result = append("two", "sh", "-c", "echo two; exit 3")
    assert (result.returncode, result.stdout) == (3, b"two\r\n")
    assert text("two") == ["one", "two"] and show("two") == "two\n"
    assert contents("two").startswith(first)


def test_an_added_session_has_its_own_window():
    run("record", "window", "echo", "x" * 50)
    terminal = Terminal("record", "--append", "window", "echo", "y" * 50, columns=40, rows=10)
    assert terminal.wait_for_exit() == 0 and terminal.modes() == terminal.first_modes
    assert show("window") == f"{'y' * 40}\n{'y' * 10}\n"
    assert text("window") == ["x" * 50, "y" * 50]


def test_append_creates_a_private_file_and_can_be_used_again():
    os.umask(0o022)
    for command in [["printf", "one"], ["true"], ["echo", "--append"]]:
        assert append("thrice", *command).returncode == 0
    assert stat.S_IMODE(os.stat("thrice").st_mode) == 0o600
    assert text("thrice") == ["one", "--append"]


def test_what_is_not_a_recording_is_refused():
    with open("notes", "w") as notes:
        notes.write("hello\n")
    os.mkdir("folder")
    os.mkfifo("pipe")
    os.symlink("nowhere", "link")
    for name in ["notes", "folder", "pipe", "link", "/dev/zero"]:
        assert append(name, "touch", "ran").returncode == 1, name
    assert b"isn't a recording" in append("notes", "touch", "ran").stderr
    assert contents("notes") == b"hello\n"
    assert not os.path.exists("ran") and not os.path.exists("nowhere")


def test_a_refusal_leaves_every_byte():
    run("record", "kept", "echo", "one")
    before = contents("kept")
    assert append("kept", "no-such-command").returncode == 1
    taken = run("record", "kept", "echo", "two")
    assert taken.returncode == 1 and b"--append" in taken.stderr

    room = len(before) + 5
    full = subprocess.run(
        [PROGRAM, "record", "--append", "kept", "touch", "ran"],
        input=b"",
        capture_output=True,
        start_new_session=True,
        preexec_fn=lambda: resource.setrlimit(resource.RLIMIT_FSIZE, (room, room)),
    )
    assert full.returncode == 1 and not os.path.exists("ran"), full
    assert contents("kept") == before


def test_a_live_recorder_is_in_the_way_but_not_a_command_that_outlives_it():
    terminal = Terminal("record", "live", "sh", "-c", "trap '' HUP; echo started; exec head -1")
    terminal.expect("started")
    refused = append("live", "touch", "ran")
    assert refused.returncode == 1 and b"still being recorded" in refused.stderr
    assert not os.path.exists("ran")
    terminal.process.kill()
    terminal.wait_for_exit()

    assert append("live", "sh", "-c", "trap '' HUP; sleep 1 & echo two").returncode == 0
    assert append("live", "echo", "three").returncode == 0
    assert text("live") == ["started", "two", "three"]


def test_of_many_recorders_at_once_each_is_saved_or_refused():
    words = [f"word{number}" for number in range(40)]
    with ThreadPoolExecutor(8) as pool:
        codes = list(pool.map(lambda word: append("shared", "echo", word).returncode, words))
    assert set(codes) <= {0, 1}
    assert sorted(text("shared")) == sorted(word for word, code in zip(words, codes) if code == 0)


def test_a_large_recording_that_is_cut_off_is_carried_on_in_time():
    run("record", "large", "seq", "-f", "line %.0f of a log that goes on for a long time", "550000")
    os.truncate("large", 25_000_000)
    before = run("text", "large").stdout.decode().splitlines()
    started = time.monotonic()
    assert append("large", "echo", "two").returncode == 0
    took = time.monotonic() - started
    print(f"carrying on 25 MB takes {took:.1f} s")
    assert took < 10 and text("large") == before + ["two"]


run_tests(globals())
