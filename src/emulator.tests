// Most of these tests give the same output to the emulator and to the player's grid.
import random
import ./grid { Grid, kept_rows }
import ./lexer { Lexer }
import ./recording { Event, Recording, Side }
import ./samples { file_in_window, output }
import ./seeker { Seeker }
import ./transcript { Transcript }

type Step = print(List<u8>) | resize(Window)

fn Emulator.take_step(edit self, step: Step, edit lexer: Lexer) {
  match step {
    :print(output) => lexer.read(output, token => @obey(token))
    :resize(window) => @resize(window)
  }
}

// Each row that's kept, as `tui.Pane.row` gives its text.
fn Emulator.kept_text(self) -> List<Text> {
  @page.rows.map(row => if row.wraps() { row.text() } else { "{row.text()}\n" })
}

fn rows_of(pane: tui.Pane) -> List<Text> {
  first = pane.lines_scrolled - pane.scrollback_size()
  List.filled_by(pane.scrollback_size() + pane.rows, index => {
    text = pane.row(first + index).map(run => run.text).join("")
    if text.ends_with("\n") { "{text.trim_end()}\n" } else { text }
  })
}

// Describes the first difference between the two, if there's one.
fn difference(window: Window, steps: [Step]) -> Text? {
  var grid = Grid(window, kept_rows), emulator = Emulator(window), lexer = Lexer()
  var history = "{window}"
  for step in steps {
    emulator.take_step(step, edit lexer)
    match step {
      :print(output) => {
        grid.push(output)
        history.add(" {output.percent_encode()}")
      }
      :resize(size) => {
        grid.resize(size)
        history.add(" {size.columns}x{size.rows}")
      }
    }

    (ours, theirs) = (emulator.kept_text(), rows_of(grid.pane))
    if ours != theirs { return "after {history}, it has {ours} and not {theirs}" }
  }

  none
}

// The same, without the steps that have nothing to do with it.
fn plainest_difference(window: Window, take steps: List<Step>) -> Text? {
  _ = try difference(window, steps)
  for index in reverse 0..steps.size {
    fewer = steps[..index] + steps[index + 1..]
    if difference(window, fewer) is not none { steps = fewer }
  }

  difference(window, steps)
}

const texts: List<Str> = [
  "a",
  "bc",
  "defgh",
  "ijklmnopqrs",
  " ",
  "   ",
  "é",
  "日",
  "本語",
  "\u{301}",
  "\u{200d}",
  "\u{fe0f}",
  "❤",
  "👩",
  "🏽",
  "🇩",
  "👩\u{200d}",
  "\u{202e}",
  "\u{9b}",
  "\r\n",
]

const commands: List<Str> = [
  "\r", "\n", "\x08", "\t", "\x0b", "\x0c", "\x1bD", "\x1bE", "\x1bH", "\x1b[m", "\x1b[31m",
  "\x1b[42m", "\x1b[8m", "\x1b[28m", "\x1b[0;38;5;8m", "\x1b[H", "\x1b]0;title\x07",
  "\x1bktitle\x1b\\", "\x1bM", "\x1b7", "\x1b8", "\x1bc", "\x1b[!p", "\x1b(0", "\x1b(B", "\x1b)0",
  "\x0e", "\x0f", "\x1b[?1049h", "\x1b[?1049l", "\x1b[?47h", "\x1b[?1047l", "\x1b[1;2r",
  "\x1b[2;4r", "\x1b[4h", "\x1b[4l", "\x1b[20h", "\x1b[4;20l", "\x1b[?6h", "\x1b[?6l", "\x1b[?7h",
  "\x1b[?25;7l",
]

const numbers: List<Str> = [
  "", "", "0", "1", "2", "3", "5", "99", "2;3", ";2", "1;2", "2:1", "99999",
]

// Any byte may follow one of these.
const unfinished: List<Str> = [
  "", "\x1b", "\x1b(", "\x1b((", "\x1b#", "\x1b[", "\x1b[2", "\x1b[?", "\x1b[?2", "\x1b[?7:1",
  "\x1b[>1", "\x1b[2 ", "\x1b[!", "\x1b[1!", "\x1b[4:1", "\x1b[8:1", "\x1b[38;2;8", "\x1b[38;8",
  "\x1b[?1048", "\x1b]0;", "\x1bP",
]

fn any_of(edit rng: random.Rng, choices: [Str]) -> Str { choices[rng.below(choices.size)] }

fn any_output(edit rng: random.Rng) -> List<u8> {
  lasts = "ABCDEFGHIJKLMPSTXZ@`abdefgrsu"
  match rng.below(10) {
    0..=2 => concat([any_of(edit rng, texts)])
    3..=5 => concat([any_of(edit rng, commands)])
    6..=8 => concat(["\x1b[", any_of(edit rng, numbers), [lasts[rng.below(lasts.size)]]])
    else => concat([any_of(edit rng, unfinished), [u8(rng.below(256))]])
  }
}

fn any_window(edit rng: random.Rng, min_columns: Side) -> Window {
  Window { columns: min_columns + rng.below(10), rows: 1 + rng.below(5) }
}

// A resize to one column makes the grid lose wide characters, which a transcript has to keep. So
// only a session that's all ASCII gets that narrow.
fn any_step(edit rng: random.Rng, is_ascii: Bool) -> Step {
  if rng.below(8) == 0 {
    return :resize(any_window(edit rng, if is_ascii { 1 } else { 2 }))
  }

  :print(any_output(edit rng).filter(byte => byte < 0x80 or not is_ascii))
}

fn any_difference(edit rng: random.Rng) -> Text? {
  window = any_window(edit rng, 1)
  is_ascii = rng.below(3) == 0
  plainest_difference(window, List.filled_by(40, _ => any_step(edit rng, is_ascii)))
}

test "the transcript's emulator has the same text as the grid, whatever is printed" (seed: u64) {
  var rng = random.new(seed)
  for _ in 0..20 { expect any_difference(edit rng) is none }
}

// The grid takes short cuts within one piece of output.
test "the transcript's emulator has the grid's text, however much comes at once" (seed: u64) {
  var rng = random.new(seed)
  for _ in 0..20 {
    pieces = List.filled_by(8, _ => List.filled_by(8, _ => any_output(edit rng)).join([]))
    steps = pieces.map(piece => Step.print(piece))
    expect plainest_difference(any_window(edit rng, 1), steps) is none
  }
}

const margin_commands: List<Str> = [
  "\x1b[?69h\x1b[2;4s", "\x1b[?69h\x1b[3s", "\x1b[?69h", "\x1b[?69l",
]

// The grid only gives a row's text, so when it scrolls between margins, it takes any two of these
// that are side by side for one emoji, even if they have cells of their own.
const emoji_parts: List<Str> = ["\u{200d}", "🏽", "🇩"]

test "the transcript's emulator has the grid's text between margins" (seed: u64) {
  var rng = random.new(seed)
  for _ in 0..20 {
    window = any_window(edit rng, 1)
    steps = List.filled_by(40, index => if index % 6 == 0 {
      Step.print(any_of(edit rng, margin_commands).bytes)
    } else {
      any_step(edit rng, is_ascii: false)
    })

    whole = steps.filter(
      step => not (step is :print(bytes) and emoji_parts.any(part => bytes.contains(part)))
    )
    expect plainest_difference(window, whole) is none
  }
}

test "the same rows come back as on the grid, when there are more than it keeps" {
  log = List.filled_by(400, number => "{number} {"x".repeat(number % 30)}\r\n").join("")
  var steps: List<Step> = [:print(log.bytes)]
  for (columns, rows) in [(3, 5), (40, 300), (7, 2), (2, 1200), (50, 9)] {
    steps.extend([:resize(Window { columns, rows }), :print(concat(["\x1b[Hmark\x1b[9999B", log]))])
  }

  expect difference(Window { columns: 10, rows: 4 }, steps) is none
}

// None of these writes over any text, or erases it in place.
const harmless: List<Str> = [
  "\n", "\x1bM", "\x1b[2S", "\x1b[2T", "\x1b[L", "\x1b[9L", "\x1b[2;4r", "\x1b[1;2r", "\x1b[r",
  "\x1b[H", "\x1b[9B", "\x1b[2J", "\x1b[3J", "\x1b[r\x1b[?1049h\x1b[Mown\x1b[1J", "\x1b[?1049l",
  "\x1bc",
]

// In the screen's order, before any lost line moves ahead of those that were rewritten later.
fn Emulator.written_lines(self) -> List<Line> {
  (copy self).into_lines().complete.filter(line => not line.text.is_empty())
}

// The same lines, in the transcript's order.
fn Emulator.transcript_lines(self) -> List<Line> {
  (copy self).into_lines().into_list().filter(line => not line.text.is_empty())
}

fn by_text(lines: [Line]) -> List<Line> { lines.sorted_by(line => (line.text[..], line.time)) }

fn letters_in(lines: [Line]) -> Text { lines.map(line => line.text.replace(" ", "")).join("") }

test "whatever was printed, no scroll, clear or resize loses, repeats or reorders it, or counts as a change" (
  seed: u64,
) {
  var rng = random.new(seed)
  for _ in 0..10 {
    var emulator = Emulator(any_window(edit rng, 1)), lexer = Lexer()
    for time in 0..40 {
      emulator.start_moment(time)
      emulator.take_step(any_step(edit rng, is_ascii: false), edit lexer)
    }

    emulator.take_step(:print([0x18]), edit lexer)  // It ends any unfinished sequence.
    for time in 40..55 {
      emulator.start_moment(2 * time)
      before = emulator.written_lines()
      emulator.take_step(:print(any_of(edit rng, harmless).bytes), edit lexer)

      // A row that's inserted can cut a line in two.
      scrolled = emulator.written_lines()
      expect letters_in(scrolled) == letters_in(before)
      if scrolled.map(line => line.text) == before.map(line => line.text) {
        // If it only cut off spaces, the time of an erase among them can go with them.
        for index, line in scrolled { expect line.time <= before[index].time }
      }

      transcript = emulator.transcript_lines()
      expect by_text(transcript) == by_text(scrolled)

      emulator.start_moment(2 * time + 1)
      if rng.below(3) == 0 { emulator.resize(any_window(edit rng, 1)) }
      expect emulator.written_lines() == scrolled
      expect emulator.transcript_lines() == transcript
    }
  }
}

// A slow model, which looks at all of the player's screen at each moment.
fn new_rows_in_player(recording: Recording) -> List<Line> {
  var seeker = Seeker(recording), rows = List<Line>(), before = List<Text>()
  for time in 0..=recording.length() {
    seeker.seek(time)
    var shown = seeker.screen().frame(0).text().lines().map(line => copy line)
    var asked = copy seeker.screen()
    if asked.push("\x18\x1b[?1049$p") != "\x1b[?1049;1$y" { shown.clear() }
    for text in shown {
      if not text.is_empty() and not before.has(text) { rows.push(Line { text, time }) }
    }

    before = shown
  }

  rows
}

test "a full-screen program's new rows are those that the player shows" (seed: u64) {
  var rng = random.new(seed)
  for _ in 0..10 {
    var events: List<Event> = [output(0, "\x1b[?1049h")], time = 0
    for _ in 0..40 {
      time += rng.below(2)
      events.push(Event {
        time,
        change: match any_step(edit rng, is_ascii: false) {
          :print(bytes) => :output(bytes)
          :resize(window) => :resize(window)
        },
      })
    }

    window = any_window(edit rng, 1)
    recording = Recording.decode(file_in_window(window.columns, window.rows, events))
    expect Transcript(recording).full_screen_rows == new_rows_in_player(recording)
  }
}
