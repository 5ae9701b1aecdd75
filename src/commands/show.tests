// Tests `rewind show`.
import server/scenarios { CommandResult, run_command, start_command, wait, write_file }
import ../main { no_match, prints, session, terminal_of, with_events, with_session }
import ../recording { Event, Side }
import ../samples { end, file_in_window, file_of, output, print, resize }
import ./sessions { byte_by_byte, log_from, numbered_lines, resized_log }

with scenarios

fn show_log(columns: Side, resizes: [Event], seconds: Int) -> Text {
  write_file("log", resized_log(columns, resizes))
  run_command("show log --at {seconds}").stdout
}

// Expects `show` and `play` to have this screen at the end of a recording of 60 columns by 10 rows.
fn expect_last_screen(events: [Event], screen: Str) {
  with_session(() => {
    write_file("old", file_in_window(60, 10, events))
    expect run_command("show old").stdout == "{screen}\n"

    process = start_command("play old", has_terminal: true)
    process.resize(80, 40)
    wait(200ms)
    expect terminal_of(process, 80, 40).starts_with("{screen}\n\n")
  })
}

// Prints the lines 1 to 30, and then this.
fn after_thirty_lines(printed: Str) -> Event {
  output(0, "{numbered_lines(1, 30, "\r\n")}\r\n{printed}")
}

fn panes() -> List<Event> {
  [
    print(0, "\x1b[?1049hAAAA|1111\nBBBB|2222\nCCCC|3333"),
    output(1000, "\x1b[?69h\x1b[6;9s\x1b[3;6H\n"),
  ]
}

test "show prints the screen at a moment, or at the end" {
  with_session(() => {
    expect run_command("show session --at 0.999") == CommandResult { stdout: "$\n" }
    expect run_command("show session --at 10:00") == CommandResult { stdout: "$ make\n" }
    expect run_command("show session") == CommandResult { stdout: "$ make\ndone\n" }
  })
}

test "show says when a recording is cut off" {
  with_session(() => {
    complete = file_of([output(0, "$ "), output(1000, "make\r\n")]).size
    write_file("torn", session()[..complete + 12])
    expect run_command("show torn") == CommandResult {
      stdout: "$ make\n",
      stderr: "rewind: the recording is cut off at 0:01.000, before 12 bytes that can't be read\n",
    }
  })
}

test "a file that can't be played is reported" {
  with_session(() => {
    write_file("notes", "milk")
    expect run_command("show notes")
      == CommandResult { exit_code: 1, stderr: "rewind: notes isn't a recording\n" }
    expect run_command("show missing")
      == CommandResult { exit_code: 1, stderr: "rewind: \"missing\": no such file or folder\n" }
    expect run_command("show session --at noon").exit_code == 2
  })
}

test "an older recording keeps its text in its background's color" {
  with_session(() => {
    write_file("older", file_of([output(0, "\x1b[30;40mhunter2"), end(0, 0)]))
    expect run_command("show older").stdout == "hunter2\n"
  })
}

test "a maximized window is filled with the lines that scrolled off" {
  with_session(() => {
    expect show_log(80, [resize(1000, 200, 50)], 1) == log_from(12)
  })
}

test "a window that's only widened is filled with the lines that scrolled off" {
  with_session(() => {
    expect show_log(80, [resize(1000, 200, 24)], 1) == log_from(38)
  })
}

test "a window that's narrowed and widened again has lost nothing" {
  with_session(() => {
    expect show_log(200, [resize(1000, 40, 24), resize(2000, 200, 24)], 2) == log_from(38)
  })
}

test "a later resize doesn't change an earlier screen, even if it's cut off" {
  with_session(() => {
    resizes = [resize(1000, 200, 24), resize(2000, 200, 60)]
    expect show_log(80, resizes, 1) == log_from(38)
    expect show_log(80, resizes, 2) == log_from(2)

    whole = resized_log(80, resizes)
    write_file("torn", whole[..whole.size - resizes[1].encode().size + 9])
    expect run_command(each("show torn --at 1", "show torn")) == CommandResult {
      stdout: log_from(38),
      stderr: "rewind: the recording is cut off at 0:01.000, before 9 bytes that can't be read\n",
    }
  })
}

test "a tmux window's title shows nothing, wherever it's split" {
  printed = "\x1bkann@db:~\x1b\\$ echo hi"
  at = each(0..=printed.size)
  expect_last_screen([output(0, printed[..at]), output(10, printed[at..])], "$ echo hi")
}

test "a resize doesn't refill a screen that was cleared" {
  cleared = after_thirty_lines(each("\x1b[H\x1b[J", "\x1b[H\x1b[2J") + "hi\r\n")
  expect_last_screen([cleared, each(resize(10, 70, 10), resize(10, 60, 14))], "hi")
}

test "rows that scroll off after a clear still come back" {
  lines = numbered_lines(101, 115, "\r\n")
  cleared = after_thirty_lines("{each("\x1b[H\x1b[J", "\x1b[H\x1b[2J")}{lines}\r\n")
  expect_last_screen([cleared, resize(10, 60, 30)], numbered_lines(101, 115, "\n"))
}

test "erasing part of the screen, or a full-screen program's own, doesn't count as a clear" {
  erased = after_thirty_lines(each("\x1b[J", "\x1b[?1049h\x1b[H\x1b[2J\x1b[?1049l"))
  expect_last_screen([erased, resize(10, 60, 14)], numbered_lines(18, 30, "\n"))
}

test "a pane that scrolls between margins leaves the one beside it alone" {
  with_events(each(panes(), byte_by_byte(panes())), columns: 9, rows: 3, scene: () => {
    expect run_command("show f --at 1") == prints(["AAAA|2222", "BBBB|3333", "CCCC|"])
    expect run_command("find f 3333") == prints(["0:00.000  CCCC|3333", "0:01.000  BBBB|3333"])
  })
}

test "a title between margins shows nothing, and isn't found" {
  with_events([output(0, "\x1b[?69h\x1b[1;4sab\x1bktitle\x1b\\cdef")], () => {
    expect run_command(each("show f", "text f")) == prints(["abcd", "ef"])
    expect run_command("find f title") == no_match()
  })
}
