import extra/tui { Style }
import ./recording { Side }
import ./samples { file_in_window, new_session, output, recording_of, resize }

fn Seeker.text_at(edit self, moment: Millis) -> Text {
  @seek(moment)
  copy @screen().frame(0).text().trim_end()
}

test "a jump shows what had been printed by then" {
  var seeker = Seeker(recording_of([output(10, "one"), output(20, "\rtwo"), output(20, "!")]))
  expect seeker.text_at(99) == "two!"
  expect seeker.text_at(9) == ""
  expect seeker.text_at(20) == "two!"
  expect seeker.text_at(19) == "one"
}

test "a recording with no events is blank" {
  var seeker = Seeker(recording_of([]))
  expect seeker.has_all_snapshots() and seeker.text_at(5) == ""
}

test "a window that grows gets back the lines that scrolled off" {
  var seeker = Seeker(recording_of([output(0, "1\r\n2\r\n3\r\n4\r\n5"), resize(1, 20, 5)]))
  expect seeker.text_at(1) == "1\n2\n3\n4\n5"
  expect seeker.text_at(0) == "2\n3\n4\n5"
}

test "snapshots are spread evenly, so no jump replays much" {
  events = List.filled_by(100, time => output(time, "x".repeat(968)))
  var seeker = Seeker(recording_of(events), spacing: 20_000)
  while not seeker.has_all_snapshots() { seeker.add_snapshot() }
  expect seeker.snapshots.map(snapshot => snapshot.count) == [0, 20, 40, 60, 80, 100]
}

test "no jump replays many resizes, though they take few bytes" {
  var seeker = Seeker(recording_of(List.filled_by(24, time => resize(time, 40 + time, 4))))
  while not seeker.has_all_snapshots() { seeker.add_snapshot() }
  expect seeker.snapshots.map(snapshot => snapshot.count) == [0, 8, 16, 24]
}

test "no jump replays many starts of sessions" {
  var seeker = Seeker(recording_of(List.filled_by(24, time => new_session(time, 40, 4))))
  while not seeker.has_all_snapshots() { seeker.add_snapshot() }
  expect seeker.snapshots.map(snapshot => snapshot.count) == [0, 8, 16, 24]
}

test "no jump replays many scrolls between margins" {
  scrolls = List.filled_by(6, time => output(time, "\x1b[?69h\x1b[2s{"\x1b[S".repeat(200)}"))
  var seeker = Seeker(Recording.decode(file_in_window(100, 10, scrolls)), spacing: 10_000)
  while not seeker.has_all_snapshots() { seeker.add_snapshot() }
  expect seeker.snapshots.map(snapshot => snapshot.count) == [0, 2, 4, 6]
}

test "a jump keeps the margins, and what's on its way between them" {
  printed = "ab12\r\ncd34\x1b[?69h\x1b[3;4s\x1b[31m\x1b[4;3Hx日y\x1b[Tz\x1b[s\r\nend"
  events = List.filled_by(printed.size, at => Event { time: at, change: :output([printed[at]]) })
  var seeker = Seeker(recording_of(events), spacing: 100)
  for moment in reverse 0..printed.size {
    var grid = Grid(Window { columns: 20, rows: 4 }, 0)
    grid.push(printed.bytes[..moment + 1])
    expect_same_screen(seeker.frame_at(moment), grid.pane.frame(0))
  }
}

// Pieces of output that leave state behind, including halves of a sequence and of a character.
table Piece        | bytes: [u8] {
  word             | "word "
  line             | "a line that wraps around\r\n"
  red              | "\x1b[31m"
  home             | "\x1b[H"
  alternate_screen | "\x1b[?1049h"
  main_screen      | "\x1b[?1049l"
  up               | "\x1b[A"
  clear_screen     | "\x1b[2J"
  title_start      | "\x1bk"
  scroll_region    | "\x1b[1;2r"
  save_cursor      | "\x1b7"
  restore_cursor   | "\x1b8"
  repeat           | "\x1b[3b"
  sequence_start   | "\x1b[2"
  sequence_end     | "C"
  wide_start       | [0xe6, 0x97]
  wide_end         | [0xa5]
}

type Small = Int where 1 <= it <= 4
type Step = print(Piece) | set_size(Small, Small) | wait

fn events_of(steps: [Step]) -> List<Event> {
  var events = List<Event>(), time = 0
  for step in steps {
    match step {
      :print(piece) => events.push(Event { time, change: :output(piece.bytes) })
      :set_size(columns, rows) => events.push(resize(time, columns, rows))
      :wait => time += 1
    }
  }

  events
}

// A new size brings back one row at a time, for as long as the window's last row is unused.
fn resize_slowly(edit pane: Pane, columns: Side, rows: Side) {
  if (columns, rows) == (pane.columns, pane.rows) { return }

  pane.resize(columns, rows)
  while can_fill(pane) {
    pane.resize(columns, rows + 1)
    pane.resize(columns, rows)
  }
}

fn can_fill(pane: Pane) -> Bool {
  frame = pane.frame(0)
  (_, cursor_row) = frame.cursor else panic("no piece hides the cursor")
  last_row = frame.runs()[pane.rows - 1]
  pane.scrollback_size() > 0
    and cursor_row < pane.rows - 1
    and last_row.all(run => run.text.is_blank() and run.style == Style {})
}

// A piece as the emulator alone would have to be given it.
fn spelled_out(piece: [u8]) -> List<u8> {
  piece.replace("\x1b[2J", "\x1b[2J\x1b[3J").replace("\x1bk", "\x1b]0;")
}

test "any jumps show what playing from the start does" (steps: List<Step>, jumps: List<u8>) {
  events = [resize(0, 2, 2)] + events_of(steps)
  time = steps.count(step => step is :wait)

  // There's a snapshot every few events, or else none between the start and the end.
  var seeker = Seeker(recording_of(events), spacing: each(100, 1 << 30))
  for jump in jumps {
    moment = Int(jump) % (time + 2)
    var pane = Pane.new(20, 4, 1000)
    for event in events.filter(each => each.time <= moment) {
      if event.change is :output(bytes) { _ = pane.push(spelled_out(bytes)) }
      if event.change is :resize(window) { resize_slowly(edit pane, window.columns, window.rows) }
    }

    seeker.seek(moment)
    expect seeker.screen().snapshot(1000) == pane.snapshot(1000)
  }
}

fn Seeker.frame_at(edit self, moment: Millis) -> tui.Frame {
  @seek(moment)
  @screen().frame(0)
}

test "each session shows the screens that it would alone" (
  first: List<Step>,
  second: List<Step>,
  columns: Small,
  rows: Small,
) {
  earlier = [output(0, "1\r\n2\r\n3\r\n4\r\n5")] + events_of(first)
  later = [output(0, "a line that wraps around")] + events_of(second)
  start = earlier[earlier.size - 1].time + 2
  moved = later.map(event => Event { ..event, time: start + event.time })
  var whole =
    Seeker(recording_of(earlier + [new_session(start, columns, rows)] + moved), spacing: 100)

  var alone = Seeker(Recording.decode(file_in_window(columns, rows, later)))
  for moment in reverse 0..=alone.recording.length() {
    expect_same_screen(whole.frame_at(start + moment), alone.frame_at(moment))
  }

  var before = Seeker(recording_of(earlier))
  for moment in 0..start {
    expect_same_screen(whole.frame_at(moment), before.frame_at(moment))
  }
}

test "a recording that's cut off anywhere shows the whole one's screens" (steps: List<Step>) {
  // Some rows have scrolled off before the first step.
  var events = [output(0, "a line that wraps around")] + events_of(steps)

  // Each event has a moment of its own, so that no cut falls inside one.
  for index, edit event in events { event.time = index }

  // The larger window shows more of what happens before the first resize.
  (columns, rows) = each((1, 1), (5, 3))
  var whole = Seeker(Recording.decode(file_in_window(columns, rows, events)))
  for last in 0..events.size {
    var cut = Seeker(Recording.decode(file_in_window(columns, rows, events[..last + 1])))
    shown = cut.frame_at(last)
    expected = whole.frame_at(last)
    expect shown.runs() == expected.runs() and shown.cursor == expected.cursor
  }
}

// Expects the same screen after each piece of output, whether or not a resize comes after them all.
fn expect_no_sign_of_a_later_resize(pieces: [List<u8>]) {
  var events: List<Event> = [output(0, "1\r\n2\r\n3\r\n4\r\na line that wraps\r\n5")]
  for index, piece in pieces {
    events.push(Event { time: index + 1, change: :output(piece) })
  }

  var cut = Seeker(Recording.decode(file_in_window(6, 3, events)))
  var whole = Seeker(Recording.decode(file_in_window(6, 3, events + [resize(events.size, 9, 9)])))
  for moment in 0..events.size {
    shown = cut.frame_at(moment)
    expected = whole.frame_at(moment)
    expect shown.runs() == expected.runs() and shown.cursor == expected.cursor
  }
}

test "no control sequence shows the rows that are kept for a later resize" {
  (lead, trail) = each(("", ""), ("?", ""), (">", ""), ("", " "), ("", "+"), ("", "!"), ("", "$"))
  numbers = each("", "3", "99", "8;9;9")
  for last in '@'..='~' {
    sequence = "\x1b[H\x1b[{lead}{numbers}{trail}{last}"
    expect_no_sign_of_a_later_resize([concat([sequence]), concat(["x\x1bM\x1b[T"])])
  }
}

// Ways to scroll, move back, erase and switch screens.
const scrolling: List<Str> = [
  "word", "日本語", "\n", "\r", "\x08", "\t", "\x1bM", "\x1bD", "\x1bE", "\x1bc", "\x1b7", "\x1b8",
  "\x1b[H", "\x1b[9A", "\x1b[2S", "\x1b[2T", "\x1b[2L", "\x1b[2M", "\x1b[J", "\x1b[1J", "\x1b[2J",
  "\x1b[3J", "\x1b[1;2r", "\x1b[2;3r", "\x1b[r", "\x1b[99b", "\x1b[41m", "\x1b[?6h", "\x1b[?7l",
  "\x1b[?45h", "\x1b[?3h", "\x1b[?47h", "\x1b[?1049h", "\x1b[?1049l", "\x1bk", "\x1b[K", "\x1b[2K",
]

type Scrolling = Int where 0 <= it < scrolling.size
type Printed = sequence(Scrolling) | byte(u8)
type Printout = List<Printed> where it.size <= 64

test "no mix of scrolling and other output shows the rows that are kept for a resize" (
  printout: Printout,
) {
  expect_no_sign_of_a_later_resize(printout.map(printed => bytes_of([printed])))
}

// A slow model of a terminal that only prints whole lines, and forgets none of them.
data Paper { lines: List<Text> = [], columns: Side = 20, rows: Side = 4 }

fn Paper.wrapped(self) -> List<Text> {
  var rows = List<Text>()
  for line in @lines {
    for start in 0..max(line.size, 1) by @columns {
      rows.push(line[start..min(start + @columns, line.size)])
    }
  }

  rows
}

// The window has as many of the last rows as fit above the cursor's empty one.
fn Paper.screen(self) -> Text { copy @wrapped().last_items(@rows - 1).join("\n").trim_end() }

// A log has a line of each length from 1 to this, and then an empty one.
type Longest = Int where 4 <= it <= 10
type Extent = Int where 1 <= it <= 12

// Each of these clears the shell's screen, and leaves the cursor at the top left.
table Clearing            | text: Str {
  with_kept_rows          | "\x1b[H\x1b[2J\x1b[3J"
  whole                   | "\x1b[H\x1b[2J"
  whole_from_below        | "\x1b[2J\x1b[H"
  down                    | "\x1b[H\x1b[J"
  down_in_full            | "\x1b[1;1H\x1b[0J"
  down_after_moving_up    | "\r\x1b[99A\x1b[J"
  down_with_cursor_hidden | "\x1b[?25l\x1b[H\x1b[J\x1b[?25h"
  down_in_origin_mode     | "\x1b[?6h\x1b[J\x1b[?6l"
  after_an_editor         | "\x1b[?1049h\x1b[?1049l\x1b[H\x1b[J"
}

// None of these changes it.
table Keeping         | text: Str {
  editor_clears       | "\x1b[?1049h\x1b[2J\x1b[H\x1b[J\x1b[?1049l"
  older_editor_clears | "\x1b7\x1b[?47h\x1b[H\x1b[2J\x1b[?47l\x1b8"
  in_a_title          | "\x1bk[2J\x1b\\"
  canceled            | "\x1b[2\x18"
  looks_at_the_corner | "\x1b7\x1b[H\x1b8"
}

type LogStep = log(Longest) | drag(Extent, Extent) | clear(Clearing) | keep(Keeping)

// Even in one column, these take fewer than 1,000 rows.
type LogSteps = List<LogStep> where it.size <= 16

// Takes the step on paper, and returns the event for it.
fn Paper.take_step(edit self, step: LogStep, time: Millis) -> Event {
  match step {
    :log(longest) => {
      lines = List.filled_by(longest, index => copy "{time}abcdefghi"[..index + 1]) + [""]
      @lines.extend(lines)
      output(time, lines.join("\r\n") + "\r\n")
    }
    :drag(columns, rows) => {
      @columns = columns
      @rows = rows
      resize(time, columns, rows)
    }
    :clear(clearing) => {
      @lines.clear()
      output(time, clearing.text)
    }
    :keep(keeping) => output(time, keeping.text)
  }
}

test "after any resizes, the window is filled with the last lines" (steps: LogSteps) {
  var paper = Paper {}, events = List<Event>(), screens = List<Text>()
  for time, step in [LogStep.log(10)] + steps {
    events.push(paper.take_step(step, time))
    screens.push(paper.screen())
  }

  var seeker = Seeker(recording_of(events))
  for time, screen in reverse screens { expect seeker.text_at(time) == screen }
}

test "the last 1,000 rows that scrolled off can come back" {
  lines = List.filled_by(1500, number => "{number.zero_pad(4)}{"x".repeat(36)}")
  printed = output(0, lines.join("\r\n"))

  // Each line took two rows, and two lines were still on the screen.
  var seeker = Seeker(recording_of([printed, resize(1, 40, 502)]))
  expect seeker.text_at(1) == lines.last_items(502).join("\n")
}

test "lines come back while a progress display has the cursor above its last row" {
  printed = output(0, "one\r\ntwo\r\nthree\r\n{"=".repeat(50)}\r\n50%\r\n\x1b[2A")
  var seeker = Seeker(recording_of([printed, resize(1, 50, 4)]))
  expect seeker.text_at(1) == "two\nthree\n{"=".repeat(50)}\n50%"
}

// All that's on the screen or kept, with an @ where the command's next character would go.
fn marked_text(take pane: Pane) -> Text {
  _ = pane.push("\x18@")
  var text = ""
  for number in pane.lines_scrolled - pane.scrollback_size()..pane.lines_scrolled + pane.rows {
    for run in pane.row(number) { text.add(run.text) }
  }

  copy text.trim_end()
}

test "wherever the cursor is, a resize fills the window and harms no text" (
  pieces: List<Piece>,
  columns: Extent,
  rows: Extent,
) {
  printed =
    concat(["a line that wraps around\r\n".repeat(9), pieces.flat_map(piece => piece.bytes)])
  var seeker = Seeker(recording_of([
    Event { time: 0, change: :output(printed) },
    resize(1, columns * 3, rows),
  ]))
  seeker.seek(0)
  var unfilled = copy seeker.screen()
  unfilled.resize(columns * 3, rows)

  seeker.seek(1)
  expect not can_fill(seeker.screen())
  expect marked_text(seeker.screen()) == marked_text(unfilled)
}

test "a partly erased screen is filled too, but only by a new size and with rows that weren't erased" {
  printed = output(0, "1\r\n2\r\n3\r\n4\r\n5\r\n6\x1b[H$\x1b[J")
  events = [printed, resize(1, 20, 4), resize(2, 21, 4), output(3, "\x1b[H\x1b[2J\x1b[3J$")]
  var seeker = Seeker(recording_of(events + [resize(4, 22, 9)]))
  expect [1, 2, 4].map(moment => seeker.text_at(moment)) == ["$", "1\n2\n$", "$"]
}

test "an editor's screen is left alone, and the lines are back when it exits" {
  printed = output(0, "1\r\n2\r\n3\r\n4\r\n5\r\n\x1b[?1049h\x1b[Ha long line of text")
  var seeker = Seeker(recording_of([printed, resize(1, 6, 6), output(2, "\x1b[?1049l$")]))
  expect seeker.text_at(1) == "a long"
  expect seeker.text_at(2) == "1\n2\n3\n4\n5\n$"
}

test "a row of spaces makes room for lines that come back, but a colored bar doesn't" {
  lines = "1\r\n2\r\n3\r\n4\r\n5\r\n6\x1b[H$\x1b[J\r\n"
  for (below, screen) in [(" ".repeat(50), "1\n2\n$"), ("\n\n\x1b[41m\x1b[K", "$")] {
    var seeker = Seeker(recording_of([output(0, "{lines}{below}\x1b[H"), resize(1, 21, 4)]))
    expect seeker.text_at(1) == screen
  }
}

// The last screen of a recording that prints this in events of `size` bytes, and is then enlarged.
fn enlarged_after(printed: [u8], size: Size) -> tui.Frame {
  var events = printed.chunks(size).map(chunk => Event { time: 0, change: :output(chunk) })
  events.push(resize(1, 30, 40))
  var seeker = Seeker(recording_of(events), spacing: 100)
  seeker.frame_at(1)
}

fn expect_same_screen(first: tui.Frame, second: tui.Frame) {
  expect first.runs() == second.runs() and first.cursor == second.cursor
}

fn bytes_of(printout: [Printed]) -> List<u8> {
  printout.flat_map(printed => match printed {
    :sequence(index) => concat([scrolling[index]])
    :byte(byte) => concat([[byte]])
  })
}

// Sequences that the output may be in the middle of.
const unfinished: List<Str> = ["", "\x1b", "\x1b(", "\x1b[2", "\x1b]0;", "\x1bP", "\x1bk"]

test "no kind of title leaves a trace, whatever it says and wherever it comes" (
  printout: Printout,
  title: Text,
  event_size: Extent,
) {
  before = concat([bytes_of(printout), each(unfinished)])
  start = each("\x1bk", "\x1b\x00k", "\x1b]0;", "\x1b]2;", "\x1b_")
  words = title.bytes.filter(byte => byte is not 0x07 | 0x18 | 0x1a | 0x1b)
  expect_same_screen(
    enlarged_after(concat([before, start, words, each("\x1b\\", "\x07"), "ok"]), event_size),
    enlarged_after(concat([before, "\x1b\\ok"]), 1000),
  )
}

test "a k only starts a title just after an escape" {
  start = each(unfinished)
  for byte in 0..256 {
    printed = concat([start, [u8(byte)], "k1\x1b\\2"])
    var pane = Pane.new(20, 4, 1000)
    _ = pane.push(printed)
    resize_slowly(edit pane, 30, 40)

    // Most controls don't interrupt a sequence.
    is_passed_over = byte is 0..=0x17 | 0x19 | 0x1c..=0x1f | 0x7f
    is_title = byte == 0x1b
      or (start == "\x1b" and (byte == 'k' or is_passed_over))
      or (start == "\x1bk" and byte is not 0x07 | 0x18 | 0x1a)
    shown = enlarged_after(printed, 1)
    if is_title {
      expect shown.text().trim() == "2"
    } else {
      expect_same_screen(shown, pane.frame(0))
    }
  }
}

// Whether the first of these lines, which has scrolled off, comes back after the output.
fn keeps_rows(printed: [u8], event_size: Size) -> Bool {
  enlarged_after(concat(["first\r\n2\r\n3\r\n4\r\nxx", printed]), event_size)
    .text()
    .contains("first")
}

test "an erase loses the rows that scrolled off just when it covers the whole screen" {
  region = each("", "\x1b[2;3r", "\x1b[2;3r\x1b[?6h", "\x1b[1;3r\x1b[?6h")
  (row, column) = each((1, 1), (1, 2), (2, 1), (4, 20))
  is_in_corner = (row, column) == (1, 1) and region != "\x1b[2;3r\x1b[?6h"
  for kind in ["", "0", "1", "2"] {
    is_cleared = kind == "2" or (kind != "1" and is_in_corner)
    expect keeps_rows("{region}\x1b[{row};{column}H\x1b[{kind}J", 1) != is_cleared
  }
}

test "an erase loses the rows that scrolled off just when the grid obeys it, however it's spelled" {
  size = each(1, 1000)
  zeros = "0".repeat(95)
  for numbers in ["", "2", "02", "2;1", ";1", "2:1", "20", "4294967298", "{zeros}2", "0{zeros}2"] {
    for byte in "\x00\r\x18\x1a\x1b 0;?>K[\x7fé".bytes {
      for body in [concat([numbers]), concat([[byte], numbers]), concat([numbers, [byte]])] {
        printed = concat(["\x1b[H\x1b[", body, "J"])
        var pane = Pane.new(20, 4, 0)
        _ = pane.push(concat(["\r\n\r\n\r\nxx", printed]))
        expect keeps_rows(printed, size) != pane.frame(0).text().is_blank()
      }
    }
  }
}

test "the screen is the same however the output is split" (printout: Printout, event_size: Extent) {
  printed = concat(["1\r\n2\r\n3\r\n4\r\n5", bytes_of(printout)])
  expect_same_screen(enlarged_after(printed, event_size), enlarged_after(printed, 1000))
}
