// Compares the grid, and the transcript's emulator, with a slow model of xterm that has margins.
import random
import extra/tui { Frame }
import ./recording { Recording }
import ./samples { file_in_window, output }
import ./transcript { Transcript }

const width = 10
const height = 5

data Cell { char: Char = ' ', style: Style = Style {} }

// What ESC 7 saves.
data Cursor {
  x: Int = 0,
  y: Int = 0,
  style: Style = Style {},
  is_relative: Bool = false,
  draws_lines: Bool = false,
  conceals: Bool = false,
}

// The margins are the first and last columns and rows that are inside.
type Xterm {
  cells: List<List<Cell>> = List.filled(height, List.filled(width, Cell {})),
  cursor: Cursor = Cursor {},
  saved: Cursor = Cursor {},
  will_wrap: Bool = false,
  wraps: Bool = true,
  inserts: Bool = false,
  left: Int = 0,
  right: Int = width - 1,
  top: Int = 0,
  bottom: Int = height - 1,
}

fn Xterm.is_between(self) -> Bool { @left <= @cursor.x <= @right }

fn Xterm.blank(self) -> Cell {
  Cell { style: Style { background: @cursor.style.background } }
}

fn Xterm.go(edit self, x: Int, y: Int) {
  @cursor.x = x
  @cursor.y = y
  @will_wrap = false
}

fn Xterm.address(edit self, x: Int, y: Int) {
  if @cursor.is_relative {
    @go(min(@left + x, @right), min(@top + y, @bottom))
  } else {
    @go(min(x, width - 1), min(y, height - 1))
  }
}

// Each cell from this corner to the margins gets the one that's this far right of it and below it.
fn Xterm.pull(edit self, left: Int, top: Int, bottom: Int, across: Int, down: Int) {
  before = copy @cells
  for y in top..=bottom {
    for x in left..=@right {
      is_inside = left <= x + across <= @right and top <= y + down <= bottom
      @cells[y][x] = if is_inside { before[y + down][x + across] } else { @blank() }
    }
  }
}

// Goes down a row, or with a `step` of -1, up.
fn Xterm.index(edit self, step: Int) {
  is_at_edge = @cursor.y == if step > 0 { @bottom } else { @top }
  if is_at_edge and @is_between() { @pull(@left, @top, @bottom, 0, step) }
  @go(@cursor.x, if is_at_edge { @cursor.y } else { (@cursor.y + step).clamp(0, height - 1) })
}

fn Xterm.last_column(self) -> Int {
  if @cursor.x <= @right { @right } else { width - 1 }
}

fn Xterm.first_column(self) -> Int {
  if @cursor.x >= @left { @left } else { 0 }
}

fn Xterm.print(edit self, letter: Char) {
  if @will_wrap and @wraps {
    @index(1)
    @go(@left, @cursor.y)
  }

  (x, y) = (@cursor.x, @cursor.y)
  if @inserts and @is_between() { @pull(x, y, y, -1, 0) }
  char = if @cursor.draws_lines and letter == 'q' { '─' } else { letter }
  @cells[y][x] = Cell { char: if @cursor.conceals { ' ' } else { char }, style: @cursor.style }
  if x == @last_column() { @will_wrap = true } else { @cursor.x += 1 }
}

// Sets margins that leave some column out.
fn Xterm.set_margins(edit self, edit rng: random.Rng) -> Text {
  @left = rng.below(width - 1)
  @right = @left + 1 + rng.below(width - @left - 1 - Int(@left == 0))
  @address(0, 0)
  "\x1b[?69h\x1b[{@left + 1};{@right + 1}s"
}

// Does something at random, and returns the output that asks for it.
fn Xterm.take_step(edit self, edit rng: random.Rng) -> Text {
  (x, y, count, is_on) = (@cursor.x, @cursor.y, 1 + rng.below(4), rng.below(3) == 0)
  switch = if is_on { "h" } else { "l" }
  match rng.below(26) {
    0..=5 => {
      text = List.filled_by(2 * count, _ => "{Char("Aq3Z"[rng.below(4)])}").join("")
      for letter in text.chars { @print(letter) }
      text
    }
    6 => {
      for _ in 0..=count { @print('R') }
      "R\x1b[{count}b"
    }
    7..=8 => {
      @index(1)
      ["\n", "\x1bD", "\x0b"][rng.below(3)]
    }
    9 => {
      @index(-1)
      "\x1bM"
    }
    10 => {
      if is_on { @index(1) }
      @go(if @cursor.is_relative { @left } else { @first_column() }, @cursor.y)
      if is_on { "\x1bE" } else { "\r" }
    }
    11..=12 => {
      (column, row) = (rng.below(width), rng.below(height))
      @address(column, row)
      "\x1b[{row + 1};{column + 1}H"
    }
    13 => {
      @go(max(x - count, @first_column()), y)
      if is_on { "\x08".repeat(count) } else { "\x1b[{count}D" }
    }
    14 => {
      @go(if is_on { min(x / 8 * 8 + 8, @right) } else { min(x + count, @last_column()) }, y)
      if is_on { "\t" } else { "\x1b[{count}C" }
    }
    15 => {
      @pull(@left, @top, @bottom, 0, if is_on { -count } else { count })
      @go(x, y)
      "\x1b[{count}{if is_on { "T" } else { "S" }}"
    }
    16 => {
      is_inside = @is_between() and @top <= y <= @bottom
      if is_inside {
        @pull(@left, y, @bottom, 0, if is_on { -count } else { count })
      }

      @go(if is_inside { @left } else { x }, y)
      "\x1b[{count}{if is_on { "L" } else { "M" }}"
    }
    17 => {
      if @is_between() {
        @pull(x, y, y, if is_on { -count } else { count }, 0)
      }

      @go(x, y)
      "\x1b[{count}{if is_on { "@" } else { "P" }}"
    }
    18 => {
      for column in x..width { @cells[y][column] = @blank() }
      @go(x, y)
      "\x1b[K"
    }
    19 => {
      codes = ["0", "1;31", "44", "0;4;38;2;1;2;3", "8"][rng.below(5)]
      @cursor.style = @cursor.style.after_codes(codes)
      @cursor.conceals = codes == "8" or (@cursor.conceals and not codes.starts_with("0"))
      "\x1b[{codes}m"
    }
    20 => {
      @top = rng.below(height - 1)
      @bottom = @top + 1 + rng.below(height - @top - 1)
      @address(0, 0)
      "\x1b[{@top + 1};{@bottom + 1}r"
    }
    21 => @set_margins(edit rng)
    22 => {
      @cursor.is_relative = is_on
      @address(0, 0)
      "\x1b[?6{switch}"
    }
    23 => {
      @cursor.draws_lines = is_on
      if not is_on { "\x1b(B\x0f" } else if count > 2 { "\x1b(0\x0f" } else { "\x1b)0\x0e" }
    }
    24 => {
      @address(0, 0)
      if count > 2 { @inserts = is_on } else { @wraps = is_on }
      "\x1b[H\x1b[{if count > 2 { "4" } else { "?7" }}{switch}"
    }
    else => {
      @cursor.is_relative = false
      @address(x, y)
      if is_on { @saved = @cursor } else { @cursor = @saved }
      "\x1b[?6l\x1b[{y + 1};{x + 1}H\x1b{if is_on { "7" } else { "8" }}"
    }
  }
}

fn Xterm.frame(self) -> Frame {
  var frame = Frame.new((width, height))
  for y, row in @cells {
    for x, cell in row { frame.put(x, y, "{cell.char}", cell.style) }
  }

  frame
}

test "between margins, any output shows what xterm would, and searches agree" (seed: u64) {
  var rng = random.new(seed)
  for _ in 0..5 {
    var xterm = Xterm {}, grid = Grid(Window { columns: width, rows: height }, kept_rows)
    var printed = "\x1b[?1049h{xterm.set_margins(edit rng)}"
    grid.push(printed)
    for _ in 0..60 {
      step = xterm.take_step(edit rng)
      printed.add(step)
      for piece in step.bytes.chunks(1 + rng.below(9)) { grid.push(piece) }
      shown = grid.pane.frame(0)
      expect (printed, shown.runs(), shown.cursor)
        == (printed, xterm.frame().runs(), (xterm.cursor.x, xterm.cursor.y))
    }

    recording = Recording.decode(file_in_window(width, height, [output(0, printed)]))
    expect Transcript(recording).full_screen_rows.map(row => row.text)
      == xterm.frame().text().lines().filter(row => row != "").map(row => copy row)
  }
}

// The screen of 4 by 2 after this output, which follows margins around its two right columns.
fn after_margins(printed: Str) -> Text {
  var grid = Grid(Window { columns: 4, rows: 2 }, kept_rows)
  grid.push("ab12\r\ncd34\x1b[?69h\x1b[3;4s{printed}")
  grid.pane.frame(0).text().trim_end().replace("\n", "|")
}

test after_margins {
  "\x1b[S"                         => "ab34|cd"
  "\x1b[4;4s\x1b[S"                => "ab34|cd"
  "\x1b[3;99s\x1b[99T"             => "ab|cd"
  "\x1b[s\x1b[S"                   => "cd34"
  "\x1b[?69l\x1b[S"                => "cd34"
  "\x1b[?69l\x1b[3;4s\x1b[S"       => "cd34"
  "\x1b[!p\x1b[3;4s\x1b[S"         => "cd34"
  "\x1bc\x1b[3;4s\x1b[2Hxyz\x1b[S" => "xyz"
  "\x1b[2;2H日\x1b[S"              => "ab 4|c"
  "\x1b[2;3H日e\u{301}"            => "ab日|cde\u{301}"
  "\x1b[1;2sxy\u{301}z"            => "xy\u{301}12|zd34"
  "\x1b[20h\x1b[2;4H\nx"           => "ab34|cdx"
}

test "a resize takes the margins away, even in the middle of a sequence" {
  var grid = Grid(Window { columns: 4, rows: 2 }, kept_rows)
  grid.push("\x1b[?1049hab12\r\ncd34\x1b[?69h\x1b[3;4s\x1b[")
  grid.resize(Window { columns: 5, rows: 2 })
  grid.push("S")
  expect grid.pane.frame(0).text().trim_end() == "cd34"
}
