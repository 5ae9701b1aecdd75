#!/usr/bin/env python3
"""Reads and searches real recordings, including ones of 25 MB."""
import os
import time

from file_format import replace_events
from harness import STOPS, Terminal, check_that_it_stops, run, run_tests, text

SIZE = 25_000_000
LIMIT = 10  # seconds


def write_recording(name, pieces, columns=200, rows=50):
    """Each piece of output gets a moment of its own, which a real command couldn't be sure of."""
    assert Terminal("record", name, "true", columns=columns, rows=rows).wait_for_exit() == 0
    replace_events(name, pieces)
    assert os.path.getsize(name) >= SIZE


def in_pieces(output):
    return [output[at:at + 65536] for at in range(0, len(output), 65536)]


def printed_in_time(*arguments):
    started = time.monotonic()
    result = run(*arguments)
    took = time.monotonic() - started
    print(f"{' '.join(arguments)} takes {took:.1f} s")
    assert result.returncode == 0 and took < LIMIT, result.stderr
    return result.stdout


def found(name, wanted):
    return [line.split(b"  ", 1)[1] for line in printed_in_time("find", name, wanted).splitlines()]


def test_a_real_log_is_all_there():
    log = b"".join(b"step %d %s.\n" % (n, b"x" * (n % 150)) for n in range(290_000))
    assert len(log) >= SIZE
    assert run("record", "log", "cat", input=log).returncode == 0
    assert printed_in_time("text", "log") == log
    assert found("log", "STEP 137 ") == [log.splitlines()[137]]

    terminal = Terminal("play", "log", "--at", "0")
    terminal.expect("paused")
    terminal.type("/step 289990 \r")
    terminal.expect("289990 xxx")
    terminal.type("q")
    assert terminal.wait_for_exit() == 0


def test_a_real_pagers_lines_come_before_the_next_command():
    with open("entries", "w") as file:
        file.writelines(f"entry {n}\n" for n in range(1, 201))
    terminal = Terminal("record", "pager", "env", "PS1=$ ", "LESS=", "sh")
    terminal.expect("$ ")
    for keys, shown in [
        ("less -FRX entries\r", "entry 23"),
        (" ", "entry 46"),
        ("b", "entry 1\x1b"),
        ("q", "$ "),
        ("echo hi\r", "$ "),
    ]:
        terminal.type(keys)
        terminal.expect(shown)
        time.sleep(0.1)  # A person's keys don't all come in one millisecond.
    terminal.type("exit\r")
    assert terminal.wait_for_exit() == 0

    before, after = run("text", "pager").stdout.split(b"$ echo hi\n")
    assert b"".join(b"entry %d\n" % n for n in range(25, 47)) in before
    assert after == b"hi\n$ exit\n"


def test_a_page_that_ends_inside_a_wrapped_line_is_not_joined_to_the_next_command():
    error = "ERROR " + " ".join(map(str, range(1, 51)))
    with open("wrapped", "w") as file:
        file.writelines(f"{line}\n" for line in [*range(1, 23), error, *range(1, 51)])
    terminal = Terminal("record", "joined", "env", "LESS=", "bash", "--norc", "+o", "history")
    long_command = ": " + "x" * 98
    terminal.expect("ready> ")
    terminal.type("less -X wrapped\r")
    terminal.expect("ERROR")
    terminal.expect("wrapped")
    terminal.type("q")
    terminal.expect("ready> ")
    time.sleep(0.5)
    terminal.type("echo next\r")
    terminal.expect("ready> ")
    for key in f"{long_command}\rexit\r":
        terminal.type(key)
        terminal.read_for(0.005)
    assert terminal.wait_for_exit() == 0

    assert text("joined")[23:27] == [error[:80], "ready> echo next", "next", f"ready> {long_command}"]
    times = [run("find", "joined", word).stdout.split()[0] for word in ["ERROR", "echo next"]]
    assert times[0] < times[1], times


def test_a_flood_of_short_lines_in_a_large_window_is_read_in_time():
    lines = [b"%d" % n for n in range(3_000_000)]
    write_recording("short", in_pieces(b"\r\n".join(lines)))
    assert printed_in_time("text", "short").splitlines() == lines
    assert found("short", "2999999") == [b"2999999"]


LINES = [b"line %d of a log that goes on for a long time" % n for n in range(500_000)]


def test_a_log_with_a_moment_for_each_colored_line_is_read_in_time():
    write_recording("slow", (b"\x1b[1;32m%s\x1b[m\r\n" % line for line in LINES))
    assert printed_in_time("text", "slow").splitlines() == LINES
    assert found("slow", "line") == LINES


def test_a_full_screen_program_that_scrolls_at_each_moment_is_searched_in_time():
    write_recording("tmux", [b"\x1b[?1049h\x1b[1;49r"] + [line + b"\r\n" for line in LINES])
    assert found("tmux", "line") == LINES


def test_a_log_that_scrolls_under_a_heading_or_backward_is_read_in_time():
    write_recording("region", [b"top\x1b[2;49r\n"] + [line + b"\r\n" for line in LINES])
    assert printed_in_time("text", "region").splitlines() == [b"top"] + LINES
    write_recording("backward", (b"\r\x1bM" + line for line in LINES))
    assert printed_in_time("text", "backward").splitlines() == LINES[::-1]


def page_on(page):
    return b"\r\x1b[K" + b"".join(line + b"\r\n" for line in page) + b":"


def page_back(page):
    drawn = b"".join(b"\x1b[H\x1bM%s\r\n" % line for line in reversed(page))
    return b"\r\x1b[K" + drawn + b"\x1b[%dH\x1b[K:" % (len(page) + 1)


def test_paging_back_and_forth_is_read_in_time():
    for rows in [24, 2000]:
        first = [b"entry %d" % n for n in range(1, rows)]
        second = [b"entry %d" % n for n in range(rows, 2 * rows - 1)]
        turn = [page_on(second), page_back(first)]
        turns = SIZE // len(b"".join(turn)) + 1
        name = f"paging{rows}"
        write_recording(name, [page_on(first)] + turn * turns + [b"\r\x1b[K$ echo hi\r\nhi"], rows=rows)
        expected = first + (first + second[1:]) * turns + [b"$ echo hi", b"hi"]
        assert printed_in_time("text", name).splitlines() == expected
        assert found(name, second[-1].decode()) == [second[-1]] * turns


def test_lost_lines_that_each_pass_many_later_ones_are_read_in_time():
    lost, later = LINES[:250_000], LINES[250_000:]
    backward = [b"\r\x1bM" + line for line in lost] + [b"\x1b[50T"]
    region = [b"\x1b[50Hfoot" + b"\x1b[H" + b"head\r\n" * 49 + b"\x1b[2;49r\x1b[49H"]
    write_recording("passing", backward + region + [b"\r\n" + line for line in later])
    expected = lost[::-1] + [b"head"] * 49 + later + [b"foot"]
    assert printed_in_time("text", "passing").splitlines() == expected


def test_one_endless_line_is_read_in_time():
    line = "日本 é".encode() * (SIZE // 9)
    write_recording("endless", in_pieces(line))
    assert printed_in_time("text", "endless") == line + b"\n"


def test_q_or_ctrl_c_stops_the_player_during_a_search():
    # Each eight bytes fill a row, so a search takes about a minute.
    write_recording("rows", [b""] + in_pieces(b"\rx\x1b[999b" * 3_200_000), columns=1000, rows=5)
    for key, exit_code in STOPS:
        terminal = Terminal("play", "rows", "--at", "0")
        terminal.expect("paused")
        terminal.type("/q")
        terminal.expect("Search")
        terminal.type("\r")
        time.sleep(3)
        assert terminal.process.poll() is None
        check_that_it_stops(terminal, key, exit_code)
        assert b"found" not in terminal.output


run_tests(globals())
