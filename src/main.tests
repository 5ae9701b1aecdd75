// These tests run the real main on a simulated machine, and so do those in commands/.
import exec { Script }
import server/scenarios {
  CommandResult, HostProcess, becomes_true, read_file_bytes, run_command, start_command, wait,
  write_file,
}
import ./recording { Event, Side }
import ./samples { end, file_in_window, file_of, output, print, resize }
import ./commands/sessions { byte_by_byte, log_from, numbered_lines, resized_log }

with scenarios

// Runs a test's commands on a machine that has a recording in the file `session`.
pub fn with_session(scene: fn()) {
  scenarios.run(main, autostart: false, () => {
    write_file("session", session())
    scene()
  })
}

pub fn session() -> List<u8> {
  file_of([output(0, "$ "), output(1000, "make\r\n"), output(601_000, "done"), end(601_500, 0)])
}

// A script plays the session's leader, and the command below it. The real one is in test/.
fn register_leader(program: Str, script: Script) {
  Exec.register("/proc/self/exe", script, ["--lead-session", program])
}

pub fn register(program: Str, script: Script) {
  register_leader(program, Script {
    ..script,
    steps: [exec.ScriptStep.stderr("\n")] + script.steps,
  })
}

pub fn register_missing(program: Str) {
  refusal = "can't be run: no such file or folder\n"
  register_leader(program, Script { code: 1, steps: [:stderr(refusal)] })
}

// The commands that leaders were given.
pub fn commands_run() -> List<List<Text>> { Exec.calls.map(words => copy words[2..]) }

pub fn new_recording() -> Recording {
  Recording.decode(read_file_bytes("new") else panic("the recording exists"))
}

// What the viewer's terminal shows, without the outline of the recorded window.
pub fn terminal_of(process: HostProcess, columns: Side = 80, rows: Side = 24) -> Text {
  var pane = tui.Pane.new(columns, rows, 0)
  _ = pane.push(process.terminal_output())
  pane.frame(0).text().lines().map(line => line.trim_suffix("│").trim_end()).join("\n")
}

// Waits for the terminal to start with the recorded screen, and to have this in its status line.
pub fn expect_view(process: HostProcess, within: Duration, screen: Str, status: Str) {
  _ = becomes_true(within, () => terminal_of(process).contains(status))
  expect terminal_of(process).starts_with(screen) and terminal_of(process).contains(status)
}

// Sequences that would do harm, in parts that can be left unfinished or joined in other ways.
const hostile_parts: List<Str> = [
  "\x1b",
  "\x1b[",
  "\x1b]",
  "\x1bP",
  "\x1b_G",
  "\x1b\\",
  "\x07",
  "\x18",
  "\x05",
  "\x0e",
  "\x1b(0",
  "\u{9b}",
  "\u{9d}",
  "\u{202e}",
  "6n",
  "21t",
  "c",
  "?1003h",
  "?1049l",
  ">1u",
  "0;title",
  "52;c;cm0=",
  "3b",
  "8;;https://a.example",
  "8;;file:///etc/passwd",
  "$qm",
  "text",
  "日",
  "\r\n",
]

type HostilePart = Int where 0 <= it < hostile_parts.size
type Attack = part(HostilePart) | byte(u8) | next_event | narrow
type Attacks = List<Attack> where it.size <= 64

fn hostile_file(attacks: [Attack]) -> List<u8> {
  var events = List<Event>(), time = 0
  for attack in attacks {
    match attack {
      :part(index) => events.push(output(time, hostile_parts[index]))
      :byte(byte) => events.push(Event { time, change: :output([byte]) })
      :next_event => time += 20
      :narrow => events.push(resize(time, 3, 2))
    }
  }

  file_of(events + [end(time, 0)])
}

// The kinds of control that some output has: each sequence without its numbers, unless it sets a
// mode, and any other control character by itself.
fn controls_in(printed: Str) -> Set<Text> {
  var controls = Set<Text>()
  for char in printed.chars {
    if char.is_unsafe_to_print() { _ = controls.add("{char}") }
  }

  for rest in printed.split('\x1b').list()[1..] {
    size = rest.bytes[1..].find_where(byte => byte >= '@') else panic("a sequence is unfinished")
    is_mode = rest[size + 1] is 'h' | 'l' | 'u'
    _ = controls.add(
      if is_mode { copy rest[..size + 2] } else { "{Char(rest[0])}{Char(rest[size + 1])}" }
    )
  }

  controls
}

// What the viewer's terminal is sent while it plays the file to its end.
fn played(file: [u8]) -> Text {
  write_file("watched", file)
  process = start_command("play watched", has_terminal: true)
  wait(2s)
  process.type_text("q")
  expect process.wait_for_exit(1s) == 0
  process.terminal_output()
}

fn show_log(columns: Side, resizes: [Event], seconds: Int) -> Text {
  write_file("log", resized_log(columns, resizes))
  run_command("show log --at {seconds}").stdout
}

// Expects `show` and `play` to have this screen at the end of a recording of 60 columns by 10 rows.
fn expect_last_screen(events: [Event], screen: Str) {
  with_session(() => {
    write_file("old", file_in_window(60, 10, events))
    expect run_command("show old").stdout == "{screen}\n"

    process = start_command("play old", has_terminal: true)
    process.resize(80, 40)
    wait(200ms)
    expect terminal_of(process, 80, 40).starts_with("{screen}\n\n")
  })
}

// Prints the lines 1 to 30, and then this.
fn after_thirty_lines(printed: Str) -> Event {
  output(0, "{numbered_lines(1, 30, "\r\n")}\r\n{printed}")
}

// Runs a test's commands on a recording `f`, which ends a second after these events.
pub fn with_events(events: [Event], scene: fn(), columns: Side = 80, rows: Side = 24) {
  with_session(() => {
    last = events[events.size - 1].time
    write_file("f", file_in_window(columns, rows, events + [end(last + 1000, 0)]))
    scene()
  })
}

pub fn prints(lines: [Str]) -> CommandResult {
  CommandResult { stdout: lines.map(line => "{line}\n").join("") }
}

fn panes() -> List<Event> {
  [
    print(0, "\x1b[?1049hAAAA|1111\nBBBB|2222\nCCCC|3333"),
    output(1000, "\x1b[?69h\x1b[6;9s\x1b[3;6H\n"),
  ]
}

pub fn no_match() -> CommandResult { CommandResult { exit_code: 1 } }

test "show prints the screen at a moment, or at the end" {
  with_session(() => {
    expect run_command("show session --at 0.999") == CommandResult { stdout: "$\n" }
    expect run_command("show session --at 10:00") == CommandResult { stdout: "$ make\n" }
    expect run_command("show session") == CommandResult { stdout: "$ make\ndone\n" }
  })
}

test "show says when a recording is cut off" {
  with_session(() => {
    complete = file_of([output(0, "$ "), output(1000, "make\r\n")]).size
    write_file("torn", session()[..complete + 12])
    expect run_command("show torn") == CommandResult {
      stdout: "$ make\n",
      stderr: "rewind: the recording is cut off at 0:01.000, before 12 bytes that can't be read\n",
    }
  })
}

test "a file that can't be played is reported" {
  with_session(() => {
    write_file("notes", "milk")
    expect run_command("show notes")
      == CommandResult { exit_code: 1, stderr: "rewind: notes isn't a recording\n" }
    expect run_command("show missing")
      == CommandResult { exit_code: 1, stderr: "rewind: \"missing\": no such file or folder\n" }
    expect run_command("show session --at noon").exit_code == 2
  })
}

test "an older recording keeps its text in its background's color" {
  with_session(() => {
    write_file("older", file_of([output(0, "\x1b[30;40mhunter2"), end(0, 0)]))
    expect run_command("show older").stdout == "hunter2\n"
  })
}

test "a recording can't give commands to the viewer's terminal" {
  with_session(() => {
    commands = [
      "\x1b]52;c;cm0gLXJm\x07", "\x1b]0;title\x07", "\x1b[6n", "\x1b[?1003h", "\x1bP$qm\x1b\\",
    ]
    write_file("hostile", file_of([output(0, commands.join("") + "hello")]))
    process = start_command("play hostile", has_terminal: true)
    expect_view(process, 1s, "hello\n", "CUT OFF")
    expect not commands.any(command => process.terminal_output().contains(command))
    expect run_command("show hostile").stdout == "hello\n"
  })
}

test "no recording sends a kind of control that a harmless one doesn't" (attacks: Attacks) {
  with_session(() => {
    harmless =
      controls_in(played(file_of([output(0, "one 日"), output(500, "\r\x1b[K"), end(900, 0)])))
    expect controls_in(played(hostile_file(attacks))).difference(harmless).is_empty()
    expect controls_in(run_command("show watched").stdout) == Set.of([copy "\n"])
  })
}

test "a link in a recording is played as plain text" {
  with_session(() => {
    link = "\x1b]8;;{each("https://a.example", "file:///etc/passwd")}\x07click\x1b]8;;\x07"
    printed = played(file_of([output(0, link)]))
    expect printed.contains("click") and not printed.contains("\x1b]")
  })
}

test "a maximized window is filled with the lines that scrolled off" {
  with_session(() => {
    expect show_log(80, [resize(1000, 200, 50)], 1) == log_from(12)
  })
}

test "so is one that's only widened" {
  with_session(() => {
    expect show_log(80, [resize(1000, 200, 24)], 1) == log_from(38)
  })
}

test "a window that's narrowed and widened again has lost nothing" {
  with_session(() => {
    expect show_log(200, [resize(1000, 40, 24), resize(2000, 200, 24)], 2) == log_from(38)
  })
}

test "a later resize doesn't change an earlier screen, even if it's cut off" {
  with_session(() => {
    resizes = [resize(1000, 200, 24), resize(2000, 200, 60)]
    expect show_log(80, resizes, 1) == log_from(38)
    expect show_log(80, resizes, 2) == log_from(2)

    whole = resized_log(80, resizes)
    write_file("torn", whole[..whole.size - resizes[1].encode().size + 9])
    expect run_command(each("show torn --at 1", "show torn")) == CommandResult {
      stdout: log_from(38),
      stderr: "rewind: the recording is cut off at 0:01.000, before 9 bytes that can't be read\n",
    }
  })
}

test "a tmux window's title shows nothing, wherever it's split" {
  printed = "\x1bkann@db:~\x1b\\$ echo hi"
  at = each(0..=printed.size)
  expect_last_screen([output(0, printed[..at]), output(10, printed[at..])], "$ echo hi")
}

test "a resize doesn't refill a screen that was cleared" {
  cleared = after_thirty_lines(each("\x1b[H\x1b[J", "\x1b[H\x1b[2J") + "hi\r\n")
  expect_last_screen([cleared, each(resize(10, 70, 10), resize(10, 60, 14))], "hi")
}

test "rows that scroll off after that still come back" {
  lines = numbered_lines(101, 115, "\r\n")
  cleared = after_thirty_lines("{each("\x1b[H\x1b[J", "\x1b[H\x1b[2J")}{lines}\r\n")
  expect_last_screen([cleared, resize(10, 60, 30)], numbered_lines(101, 115, "\n"))
}

test "erasing part of the screen, or a full-screen program's own, doesn't count" {
  erased = after_thirty_lines(each("\x1b[J", "\x1b[?1049h\x1b[H\x1b[2J\x1b[?1049l"))
  expect_last_screen([erased, resize(10, 60, 14)], numbered_lines(18, 30, "\n"))
}

test "a pane that scrolls between margins leaves the one beside it alone" {
  with_events(each(panes(), byte_by_byte(panes())), columns: 9, rows: 3, scene: () => {
    expect run_command("show f --at 1") == prints(["AAAA|2222", "BBBB|3333", "CCCC|"])
    expect run_command("find f 3333") == prints(["0:00.000  CCCC|3333", "0:01.000  BBBB|3333"])
  })
}

test "a title between margins shows nothing, and isn't found" {
  with_events([output(0, "\x1b[?69h\x1b[1;4sab\x1bktitle\x1b\\cdef")], () => {
    expect run_command(each("show f", "text f")) == prints(["abcd", "ef"])
    expect run_command("find f title") == no_match()
  })
}

test "text and find print no control but the line break" (attacks: Attacks) {
  with_session(() => {
    write_file("f", hostile_file(attacks))
    for command in ["text f --times", "find f t"] {
      expect controls_in(run_command(command).stdout).difference(Set.of([copy "\n"])).is_empty()
    }
  })
}
