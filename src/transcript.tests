import random
import ./recording { Event, Millis, Side }
import ./samples { file_in_window, new_session, output, print, resize }
import ./seeker { Seeker }

fn transcript_of(columns: Side, rows: Side, events: [Event]) -> Transcript {
  Transcript(Recording.decode(file_in_window(columns, rows, events)))
}

// The lines, with a | between them, in a window of 10 columns and 4 rows.
fn text_after(events: [Event]) -> Text {
  transcript_of(10, 4, events).lines.map(line => line.text).join("|")
}

fn text_of(printed: Str) -> Text { text_after([print(0, printed)]) }

test text_of {
  ""                                    => ""
  "\n\n"                                => ""
  "\na  \n\nb\n\n"                      => "|a||b"
  "1\n2\n3\n4\n5\n6"                    => "1|2|3|4|5|6"
  "ten chars!\nnext"                    => "ten chars!|next"
  "a line          that wraps\nnext"    => "a line          that wraps|next"
  "123456789日本"                       => "123456789日本"
  "10%\r50%\rdone"                      => "done"
  "a\x1b[8mb\x1b[m \x1b[30;40mc\x1b[md" => "a   d"
  "\x1b]0;title\x07\x1bktitle\x1b\\a"   => "a"
  "a\n\x1b[?1049h1\n2\n3\n4\n5\x1b[2J6" => "a"
  "a\n\x1b[?1049hb\x1b[?1049lc"         => "a|c"
  "a\n\x1b[?1049hb\x1bcc"               => "a|c"
}

test "what's wiped is kept once, and doesn't run into what follows" {
  wipe = each("\x1b[H\x1b[2J", "\x1b[2J\x1b[3J\x1b[H", "\x1b[3J\x1b[H\x1b[J", "\x1bc")
  expect text_of("1\n2\n3\n4\n5\n{wipe}{wipe}6") == "1|2|3|4|5|6"
  expect text_of("{"x".repeat(50)} {wipe}6") == "{"x".repeat(50)}|6"
}

test "what's erased in place is gone" {
  expect text_of("1\n2\n3\x1b[A\r\x1b[J4") == "1|4"
  expect text_of("1\n2\n3\x1b[A\x1b[2K") == "1||3"
  expect text_of("1\n2\n3\x1b[A\x1b[M") == "1|3"
}

test "a line stays whole when its start can no longer come back" {
  expect text_of("{"x".repeat(50)}\x1b[3Jyz") == "{"x".repeat(50)}yz"
}

test "a row that a resize brings back can still be rewritten" {
  expect text_after([print(0, "1\n2\n3\n4\n5"), resize(1, 10, 5), print(2, "\x1b[Hone")])
    == "one|2|3|4|5"
}

test "a window of one column loses no wide character" {
  events = [print(0, "日a本\n語\n"), resize(1, 1, 3), print(2, "b\n")]
  expect text_after(events + each([], [resize(3, 9, 9)])) == "日a本|語|b"
}

test "rows that scroll out of a region are kept in their place" {
  expect text_of("head\x1b[4Hfoot\x1b[2;3r\x1b[2H1\na line that wraps twice\n2\n3")
    == "head|1|a line that wraps twice|2|3|foot"
  expect text_of("\x1b[4Hfoot\x1b[1;3r1\n2\n3\n4\n5") == "1|2|3|4|5|foot"
}

test "rows that are pushed off the bottom are kept in their place, unless they're empty" {
  expect text_of("1\n2\n\n4\x1b[H\x1bMb\r\x1b[La\x1b[4H\n5") == "a|b|1|2||4|5"
  expect text_of("1\n2\x1b[H\x1bMb\r\x1b[La\x1b[4H\n3") == "a|b|1|2|3"
}

test "rows that a window gets too small for are kept, even in the middle of a line" {
  events = [print(0, "1\nbroken    in two\n3\x1b[H"), resize(1, each(10, 4), 2), resize(2, 20, 9)]
  expect text_after(events + [print(3, "one\n\n4")]) == "one|broken    in two|3|4"
}

test "rows that were lost outlive the row above them" {
  events = [print(0, "1\n2\n3\x1b[H"), resize(1, 10, 1)]
  expect text_after(events + [print(2, "\x1b[M")]) == "2|3"
  expect text_after(events + [print(1, "a line that wraps")]) == "a line that wraps|2|3"
  expect text_after(events + [print(2, "a line that wraps")]) == "2|3|a line that wraps"

  rewritten = print(3, "\na line that wraps\x1b[HA LONGER ONE")
  expect text_after(events + [resize(2, 10, 4), rewritten, resize(4, 20, 4)])
    == "2|3|A LONGER ONEline that wraps"
}

test "a row that left by a region's top stays after the row above it, when that's pushed off" {
  events = [print(1, "1\n2\n3\n4\x1b[3;4r\x1b[S\x1b[1;2r\x1b[T"), print(2, "a\nb")]
  expect text_after(events) == "2|3|a|b|4"
}

test "a lost line stops at an empty one that never had text" {
  expect text_after([print(1, "1\n\n3\n4\x1b[3H\x1b[L"), print(2, "\x1b[Ha\n\nb\nc")]) == "a||4|b|c"
}

test "a line keeps its spaces when its end is lost and its start is wrapped again" {
  line = "a{" ".repeat(20)}z"
  expect text_after([print(0, "{line}\x1b[H"), resize(1, 10, 2), resize(2, each(1..30), 2)]) == line
}

test "a lost line passes an empty row that a later line wrapped into, and then gave up" {
  paged = print(1, "1\n2\n3\n4\x1b[H\x1bM0\x1b[4H\x1b[K:")
  wrapped: List<Event> = each(
    [print(2, "\r$ ls -l -a -h")],
    [print(3, "\r$ ls -l -a ")],
    [print(2, "\r$ ls -l"), resize(2, 5, 4)],
  )
  shortened = [print(3, "\r\x1b[K"), print(each(3, 4), "\x1b[A\x1b[5G\x1b[K")]
  expect text_after([paged] + wrapped + shortened + [print(5, "\n\nhi")]) == "0|1|2|4|$ ls||hi"
}

// Each line and its time, after each piece is printed at a moment of its own, counting from 1.
fn times_of(pieces: [Str]) -> Text {
  events = List.filled_by(pieces.size, index => print(index + 1, pieces[index]))
  transcript_of(10, 4, events).lines.map(line => "{line.time} {line.text}").join("|")
}

test "a line's time is when its text last changed" {
  expect times_of(["a", "b", "\n", "c"]) == "2 ab|4 c"
  expect times_of(["ab", "\x08\x1b[K"]) == "2 a"
  expect times_of(["a\nb", "\x1b[H\x1b[K"]) == "2 |1 b"
  expect times_of(["a", "\r\x1b[K", "a"]) == "3 a"
  expect times_of(["a line that wraps", "\x1b[HA"]) == "2 A line that wraps"
}

test "cutting or joining lines changes their text" {
  expect times_of(["0123456789ab", each("\r\x1b[K", "\r\x1b[J", "\x1b[M")]) == "2 0123456789"
  expect times_of(["a{" ".repeat(20)}z", "\r\x1b[K"]) == "2 a"
  expect times_of(["a{" ".repeat(20)}z", "\x1b[L", "\x1b[H"]).starts_with("2 a|")
  expect times_of(["0123456789ab\n\n\n\x1b[3J", "\x1b[H\x1b[K"]) == "2 0123456789"
  expect times_of(["0123456789\nab", "\x1b[H0123456789ab"]) == "2 0123456789ab"
}

test "spaces at a line's end, colors and printing it again don't change its time" {
  expect times_of(["a", each("  ", " ".repeat(30), "\r\x1b[31ma", "\x1b[2K\ra")]) == "1 a"
  expect times_of(["\na line that wraps", "\x1b[A\r\x1b[Ja line that wraps"])
    == "0 |1 a line that wraps"

  expect times_of(["a\nb", "\r\x1b[K", "\x1b[1;10H  "]) == "1 a"

  events = [print(1, "a"), print(2, "\r\x1b[K"), print(2, "a")]
  expect transcript_of(10, 4, events).lines == [Line { text: "a", time: 1 }]
}

test "scrolling in any direction or region doesn't change a line's time" {
  scroll = each("\n\n\n\n\n", "\x1b[2T", "\x1b[2H\x1b[L", "\x1b[2;4r\x1b[S", "\x1b[1;3r\x1b[2S")
  lines =
    times_of(["a\n", "a line that wraps\n", "b", scroll]).split('|').filter(line => line != "0 ")
  expect lines.join("|") == "1 a|2 a line that wraps|3 b"
}

fn full_screen_rows_of(pieces: [Str]) -> Text {
  events = List.filled_by(pieces.size, index => print(index, pieces[index]))
  transcript_of(10, 4, events).full_screen_rows.map(row => "{row.time} {row.text}").join("|")
}

test "a full-screen program's row counts when it wasn't anywhere on the screen the moment before" {
  open = "\x1b[?1049h\x1b[H"
  expect full_screen_rows_of(["a\n{open}a\na", "\nb\nc\nd", "\x1b[2J\x1b[Hd\na"])
    == "0 a|0 a|1 b|1 c|1 d"
  expect full_screen_rows_of(["{open}a", "\rb", "\ra"]) == "0 a|1 b|2 a"
  expect full_screen_rows_of(["{open}a", "\x1b[?1049l", "{open}a"]) == "0 a|2 a"
  expect full_screen_rows_of(["{open}gone\ra line that wraps"]) == "0 a line tha|0 t wraps"
}

test "a session's lines follow the last one's, whatever that was in the middle of" {
  mess = each("", "\n\n", "\x1b[?1049hmenu", "\x1b[8m", "\x1b(0", "\x1b]0;", "\x1b[2", "\x1b[1;2r")
  events = [print(1, "one{mess}"), new_session(5, 10, 4), new_session(7, 2, 2), print(7, "two")]
  expect transcript_of(10, 4, events).lines
    == [Line { text: "one", time: 1 }, Line { text: "two", time: 7 }]
}

test "a full-screen row that the last session left is found again in the next" {
  menu = "\x1b[?1049hmenu"
  expect transcript_of(10, 4, [
    print(1, menu),
    new_session(2, 10, 4),
    print(2, menu),
  ]).full_screen_rows == [Line { text: "menu", time: 1 }, Line { text: "menu", time: 2 }]
}

const session_pieces: List<Str> = [
  "word", "a line that wraps", "\n", "\r", "\x1b[H", "\x1bM", "\x1b[K", "\x1b[2J", "\x1b[2;3r",
  "\x1b[?1049h", "\x1b[?1049l", "\x1b[8m", "\x1b]0;", "\x1b[",
]

fn random_session(start: Millis, edit rng: random.Rng) -> List<Event> {
  var events = List<Event>(), time = start
  for _ in 0..rng.below(30) {
    time += rng.below(2)
    events.push(
      if rng.below(10) == 0 {
        resize(time, 1 + rng.below(12), 1 + rng.below(6))
      } else {
        print(time, session_pieces[rng.below(session_pieces.size)])
      }
    )
  }

  events
}

test "carrying on adds just what the new session has alone, and changes nothing" (seed: u64) {
  var rng = random.new(seed), events = random_session(0, edit rng)
  for start in [100, 200, 300] {
    before = transcript_of(10, 4, events)
    (columns, rows) = (1 + rng.below(12), 1 + rng.below(6))
    added = random_session(start, edit rng)
    alone = transcript_of(columns, rows, added)

    events.extend([new_session(start, columns, rows)] + added)
    recording = Recording.decode(file_in_window(10, 4, events))
    expect Transcript(recording, to: start - 1) == before
    expect Transcript(recording) == Transcript {
      lines: before.lines + alone.lines,
      full_screen_rows: before.full_screen_rows + alone.full_screen_rows,
    }
  }
}

// A pager on the shell's own screen, in a window of 10 columns. It numbers all that it prints.
type Pager {
  height: Side,
  shown: Deque<Text> = Deque(),  // the rows above its prompt
  printed: Size = 0,
  erased: List<Text> = [],
}

// A row of the log, which may be empty or full.
fn Pager.next_row(edit self, edit rng: random.Rng) -> Text {
  if rng.below(5) == 0 { return "" }
  @printed += 1
  "<{@printed}>".pad_end(if rng.below(4) == 0 { 10 } else { 0 }, '.')
}

fn Pager.forward(edit self, count: Size, edit rng: random.Rng) -> Text {
  var text = "\r\x1b[K"
  for _ in 0..count {
    row = @next_row(edit rng)
    text.add(if row.size == 10 { "{row} \x08" } else { "{row}\n" })  // A full row wraps.
    @shown.push_back(row)
    if @shown.size == @height { @shown.pop_front() }
  }

  text + ":"
}

fn Pager.back(edit self, count: Size, edit rng: random.Rng) -> Text {
  var text = "\r\x1b[K"
  for _ in 0..count {
    row = @next_row(edit rng)
    text.add("\x1b[H\x1bM{row}\n")
    @shown.push_front(row)
  }

  @erased.push(@shown[@height - 1])
  while @shown.size >= @height { @shown.pop_back() }
  text + "\x1b[{@height}H\x1b[K:"
}

// Typing that wraps into this many more rows, and is erased from its end, from the time 21 on.
fn typo(rows: Size) -> List<Event> {
  erasing = List.filled_by(rows, row => print(22 + row, "\x1b[2K\x1b[A"))
  [print(21, "x".repeat(10 * rows))] + erasing + [print(22 + rows, "\x1b[K")]
}

fn without_empty_lines(text: Str) -> Text { text.lines().filter(line => line != "").join("\n") }

test "however I page, the pager's lines are there once, and none follows my next command" (
  seed: u64,
) {
  var rng = random.new(seed)
  for _ in 0..10 {
    var pager = Pager { height: 2 + rng.below(5) }
    var events: List<Event> = [print(1, "$ less\n{pager.forward(pager.height - 1, edit rng)}")]
    for time in 2..2 + rng.below(12) {
      count = 1 + rng.below(2 * pager.height)
      drawn = if rng.below(2) == 0 {
        pager.back(count, edit rng)
      } else {
        pager.forward(count, edit rng)
      }

      events.push(print(time, drawn))
    }

    events.push(print(20, "\r\x1b[K{["", "\n", "~/src\n"][rng.below(3)]}$"))
    (has_typo, is_resized) = (rng.below(2) == 0, rng.below(2) == 0)
    if has_typo { events.extend(typo(rows: 1 + rng.below(pager.height - 1))) }
    if is_resized { events.push(resize(28, 3 + rng.below(20), 1 + rng.below(8))) }
    command = ["cat f", "cat a name that wraps"][rng.below(2)]
    events.push(print(29, " {command}"))
    answer = List.filled_by(rng.below(9), _ => ["\nanswer", "\n"][rng.below(2)]).join("")
    events.push(print(30, "{answer}\n$ "))

    text = transcript_of(10, pager.height, events).lines.map(line => line.text).join("\n")
    ending = "$ {command}{answer}\n$"
    expect text.lines().has("$ {command}")

    // The resize can lose one of the typo's rows, which is then an empty line, and not the pager's.
    if has_typo and is_resized {
      expect without_empty_lines(text).ends_with(without_empty_lines(ending))
    } else {
      expect (if has_typo { text.trim_end() } else { text[..] }).ends_with(ending)
    }

    for number in 1..=pager.printed {
      is_erased = pager.erased.any(row => row.starts_with("<{number}>"))
      expect text.count("<{number}>") == Int(not is_erased)
    }
  }
}

// The lines of a transcript, which a window that's then made large enough has to show too.
fn expect_lines(events: [Event], lines: [Text]) {
  recording = Recording.decode(file_in_window(10, 4, events + [resize(1000, 99, 99)]))
  expect Transcript(recording).lines.map(line => line.text) == lines

  var seeker = Seeker(recording)
  seeker.seek(1000)
  expect seeker.screen().frame(0).text().trim_end() == lines.join("\n")
}

type RowCount = Int where 1 <= it <= 6
type Leftover = Int where 1 <= it <= 8

test "what replaces the last row of a wrapped line is a line of its own" (
  rows: RowCount,
  leftover: Leftover,
) {
  erase = each("\r\x1b[K", "\x1b[G\x1b[0K", "\x1b[2K\r", "\r\x1b[2K", "\r\x1b[J")

  // The row may be outside those that scroll.
  before = each("", "\x1b7\x1b[1;2r\x1b8", "\x1b7\x1b[3;4r\x1b8")
  kept = "x".repeat(10 * rows)
  events = [print(1, "{kept}{"y".repeat(leftover)}{before}"), print(2, "{erase}next")]
  expect_lines(events, [kept, "next"])
}

test "what replaces a wrapped line's last row at the top of the window is a line of its own" {
  kept = "x".repeat(10)
  expect_lines([print(1, "{kept}y\n\n\nz\x1b[H\x1b[Knext")], [kept, "next", "", "", "z"])
}

test "a line that's typed straight through, or drawn again whole, stays one line" (rows: RowCount) {
  at_edge = each("", " \r", " \x08", " \r\x1b[K")  // how a shell gets to the next row
  line = "x".repeat(10 * rows) + "y"
  expect_lines([print(1, "{"x".repeat(10)}{at_edge}".repeat(rows) + "y")], [line])

  shown = "x".repeat(25)
  expect_lines([print(1, shown), print(2, "\x1b[2K\x1b[A\x1b[2K\x1b[A\x1b[2K\r{line}")], [line])
}

// A slow model, which has every row that there ever was, from the top down.
type Model { rows: List<ModelRow> = [], written: Size = 0, now: Millis = 0 }

data ModelRow {
  line: Line,
  is_shown: Bool = true,
  fell_at: Millis? = none,  // when it left by a bottom edge, or the row that it stays after did
}

// The index of a row of the screen. Past the last of them, it's the end.
fn Model.index_of(self, row: Size) -> Size {
  shown = List.filled_by(@rows.size, index => index).filter(index => @rows[index].is_shown)
  shown.get(row) else @rows.size
}

fn Model.new_line(edit self) -> Line {
  @written += 1
  Line { text: "{@written}", time: @now }
}

fn Model.insert(edit self, row: Size) {
  @rows.insert(@index_of(row), ModelRow { line: @new_line() })
}

fn Model.rewrite(edit self, row: Size) {
  line = @new_line()
  @rows[@index_of(row)].line = line
}

fn Model.leave_by_top(edit self, row: Size) { @rows[@index_of(row)].is_shown = false }

fn Model.leave_by_bottom(edit self, row: Size) {
  for index in @index_of(row)..@index_of(row + 1) {
    @rows[index].is_shown = false
    @rows[index].fell_at = @rows[index].fell_at else @now
  }
}

// What puts the newest line on this row.
fn Model.drawing(self, row: Size) -> Text { "\x1b[r\x1b[{row + 1}H{@written}" }

fn Model.lines(self) -> List<Line> {
  var lines = List<Line>()
  for row in @rows {
    var place = lines.size
    if row.fell_at is some(moment) {
      while place > 0 and lines[place - 1].time > moment { place -= 1 }
    }

    lines.insert(place, row.line)
  }

  lines
}

test "a line that leaves by a bottom edge follows the last one above that's no later" (seed: u64) {
  var rng = random.new(seed)
  for _ in 0..10 {
    var model = Model {}, events = List<Event>(), height = 7
    for row in 0..height {
      model.insert(row)
      events.push(print(0, model.drawing(row)))
    }

    for _ in 0..40 {
      model.now += rng.below(2)
      top = rng.below(height - 1)
      end = top + 2 + rng.below(height - top - 1)
      region = "\x1b[{top + 1};{end}r"
      match rng.below(10) {
        0..=2 => {
          model.leave_by_bottom(end - 1)
          model.insert(top)
          events.push(print(model.now, "{region}\x1b[T{model.drawing(top)}"))
        }
        3..=4 => {
          model.insert(end)
          model.leave_by_top(top)
          events.push(print(model.now, "{region}\x1b[S{model.drawing(end - 1)}"))
        }
        5 if height > 2 => {
          height -= 1
          model.leave_by_bottom(height)
          events.extend([print(model.now, "\x1b[H"), resize(model.now, 10, height)])
        }
        else => {
          row = rng.below(height)
          model.rewrite(row)
          events.push(print(model.now, model.drawing(row)))
        }
      }
    }

    expect transcript_of(10, 7, events).lines == model.lines()
  }
}
