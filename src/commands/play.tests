// Tests `rewind play`.
import server/scenarios { HostProcess, run_command, start_command, wait, write_file }
import ../main { expect_view, session, terminal_of, with_events, with_session }
import ../recording { Event, Header, Window, max_millis }
import ../samples { end, output, resize }
import ./sessions { flooded, log_from, log_line, paging, resized_log }

with scenarios

// What a paused player shows after this input.
fn view_after(input: Str) -> Text {
  process = start_command("play session --at 0", has_terminal: true)
  wait(100ms)
  process.type_text(input)
  wait(100ms)
  terminal_of(process)
}

type Printable = u8 where '!' <= it <= '~'
type Word = List<Printable> where 1 <= it.size <= 12

// Presses keys in a player of `f`, and expects it to be paused with this below the usual screen.
fn expect_stop(process: HostProcess, keys: Str, clock: Str, search_row: Str) {
  process.type_text(keys)
  wait(100ms)
  rows = terminal_of(process, 100, 30).lines().map(line => copy line)
  expect rows[..24].join("\n").trim_end() == run_command("show f --at {clock}").stdout.trim_end()
  expect rows[28] == search_row and rows[29].contains("paused  1x  {clock} /")
}

fn start_player(options: Str) -> HostProcess {
  process = start_command("play f {options}", has_terminal: true)
  process.resize(100, 30)
  wait(100ms)
  process
}

test "play shortens a silence, keeps the original clock, and rewinds" {
  with_session(() => {
    process = start_command("play session", has_terminal: true)
    expect_view(process, 100ms, "$\n\n", "playing 1x  0:00.")
    wait(3s)
    expect_view(process, 700ms, "$ make\ndone\n", "ended   1x  10:01.500 / 10:01.500  14:10:01 UTC")
    process.type_text(",,")
    expect_view(process, 100ms, "$ make\n\n", "paused  1x  0:01.000")
    process.type_text("\x1b[D+")
    expect_view(process, 100ms, "$\n\n", "paused  2x  0:00.000")
    process.type_text("q")
    expect process.wait_for_exit(1s) == 0
  })
}

test "play can start at a moment, and keep longer silences" {
  with_session(() => {
    process = start_command("play session --at 5:00 --max-silence 1h", has_terminal: true)
    expect_view(process, 100ms, "$ make\n\n", "paused  1x  5:00.000")
    process.type_text(" ")
    expect_view(process, 3s, "$ make\n\n", "playing 1x  5:02.")
  })
}

test "= plays faster, as + does" {
  with_events([output(4000, "late")], () => {
    process = start_command("play f --at 1", has_terminal: true)
    expect_view(process, 100ms, "", "paused  1x  0:01.000")
    process.type_text("=")
    expect_view(process, 100ms, "", "paused  2x  0:01.000")
  })
}

test "a time can be pasted" {
  with_session(() => {
    process = start_command("play session --at 0", has_terminal: true)
    expect_view(process, 100ms, "$\n\n", "paused  1x  0:00.000")
    process.type_text("g\x1b[200~1:30\x1b[201~\r")
    expect_view(process, 100ms, "$ make\n\n", "paused  1x  1:30.000")
  })
}

test "a paste is like typing at the prompt, and does nothing elsewhere" (word: Word) {
  with_session(() => {
    text = word.map(byte => "{Char(byte)}").join("")
    pasted = "\x1b[200~ {text}\r\x1b[201~"
    expect view_after("g1{pasted}") == view_after("g1{text}")
    expect view_after("gx\r{pasted}") == view_after("gx\r{text}")
    expect view_after("{pasted}.") == view_after(".")
  })
}

test "a cut-off recording plays to its last complete event" {
  with_session(() => {
    write_file("torn", session()[..session().size - end(601_500, 0).encode().size - 1])
    process = start_command("play torn", has_terminal: true)
    expect_view(process, 2s, "$ make\n\n", "CUT OFF 1x  0:01.000")
  })
}

test "a recording from the first or the last moment that a file can hold plays to its end" {
  with_session(() => {
    started = Moment.epoch() + each(forever, -forever)
    last = Event { time: max_millis, change: :output("done".bytes) }
    file = Header { started, window: Window { columns: 20, rows: 4 } }.encode()
    write_file("far", file + last.encode())
    process = start_command("play far", has_terminal: true)
    expect_view(process, 3s, "done\n", "CUT OFF")
  })
}

test "play needs a terminal" {
  with_session(() => {
    result = run_command("play session")
    expect result.exit_code == 1 and result.stderr.contains("terminal")
  })
}

test "play goes back before a resize, and steps over it again" {
  with_session(() => {
    write_file("log", resized_log(80, [resize(1000, 200, 50), end(3000, 0)]))
    process = start_command("play log", has_terminal: true)
    process.resize(220, 60)
    wait(100ms)
    process.type_text("\x1b[F")
    wait(100ms)
    expect terminal_of(process, 220, 60).starts_with(log_from(12) + "\n─")

    var wrapped = "{log_line(53)[80..160]}\n{log_line(53)[160..]}\n"
    for number in 54..=60 {
      line = log_line(number)
      wrapped.add("{line[..80]}\n{line[80..160]}\n{line[160..]}\n")
    }

    process.type_text("g0.5\r")
    wait(100ms)
    expect terminal_of(process, 220, 60).starts_with(wrapped + "\n─")
    process.type_text(".")
    wait(100ms)
    expect terminal_of(process, 220, 60).starts_with(log_from(12) + "\n─")
  })
}

test "the player shows a match that has scrolled off" {
  with_events(flooded(), () => {
    process = start_player("")
    expect_stop(process, "/refused\r", "0:01.000", "1 of 1: Error: db refused")
    expect terminal_of(process, 100, 30).starts_with("line 2978\n")
    expect terminal_of(process, 100, 30).contains("line 3000\n")
  })
}

test "the player goes from match to match, and keeps its place if there's none" {
  with_events(paging(), () => {
    process = start_player("--at 2.5")
    expect_stop(process, "/disk\r", "0:03.000", "2 of 4: Disk full again")
    expect_stop(process, "n", "0:04.000", "3 of 4: $ echo disk")
    expect_stop(process, "n", "0:04.000", "4 of 4: disk")
    expect_stop(process, "n", "0:02.000", "1 of 4: disk full")
    expect_stop(process, "N", "0:04.000", "4 of 4: disk")
    expect_stop(process, "\x1b[H", "0:00.000", "")
    expect_stop(process, "n", "0:02.000", "1 of 4: disk full")
    expect_stop(process, "/quota\r", "0:02.000", "Not found")
    expect_stop(process, "/\x1b[200~full again\n\x1b[201~\r", "0:03.000", "1 of 1: Disk full again")
  })
}
