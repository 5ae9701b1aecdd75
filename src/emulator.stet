// A terminal that keeps only text, for the transcript. The player's grid can't serve for that. It
// doesn't say which rows changed or moved, it drops some without a trace, and reading all of its
// rows at each moment is far too slow. The tests check that the two always have the same text.
import unicode
import extra/tui { Style }
import ./cells { Cell }
import ./concealed { conceals_after }
import ./escapes { are_numbers, number_at, private_modes }
import ./grid { erases_whole_row }
import ./lexer { Token }
import ./lines { Line, Lines }
import ./margins { Margins, Screen }
import ./modes { Modes, Span, span_in }
import ./page { Page, Place }
import ./pen { Pen }
import ./recording { Millis, Window }

const usual_tab_width = 8

// The grid keeps no more than this on one character.
const max_marks = 15

// What the characters from _ to ~ are in the set that draws lines.
const line_drawing: List<Char> = " ◆▒␉␌␍␊°±␤␋┘┐┌└┼⎺⎻─⎼⎽├┤┴┬│≤≥π≠£·".char_list()

// The column is one past the last while the next character would wrap.
data Cursor {
  column: Size = 0,
  row: Size = 0,
  style: Style = Style {},
  is_concealing: Bool = false,
  counts_from_region: Bool = false,         // origin mode
  draws_lines: [Bool; 2] = [false, false],  // for each of the two character sets
  is_shifted: Bool = false,                 // whether it uses the second one
}

// The shell's screen, while a full-screen program's own is in front of it.
data Behind { page: Page, saved: Cursor }

pub type Emulator {
  page: Page,
  behind: Behind? = none,
  cursor: Cursor = Cursor {},
  saved: Cursor = Cursor {},
  last_char: Char = ' ',
  may_join: Bool = false,  // whether the next character can be more of an emoji
  modes: Modes,
  margins: Margins = Margins(),
  tab_stops: List<Bool>,  // by column
}

pub fn Emulator.new(window: Window) -> Emulator {
  Emulator {
    page: Page(window),
    modes: Modes(window.rows),
    tab_stops: List.filled_by(window.columns, is_usual_tab_stop),
  }
}

fn is_usual_tab_stop(column: Size) -> Bool { column % usual_tab_width == 0 }

// Ends the current moment. All that it's given from here on happens at `time`.
pub fn Emulator.start_moment(edit self, time: Millis) {
  @page.start_moment(time)
  if edit @behind is some(shell) { shell.page.start_moment(time) }
}

pub fn Emulator.obey(edit self, token: Token) {
  if not @margins.needs(token) { return @obey_without_margins(token) }

  var margins = @margins
  margins.obey(token, edit self)
  @margins = margins
}

Emulator is Screen {
  fn width(self) -> Size { @page.columns }
  fn current_modes(self) -> Modes { @modes }
  fn cursor_place(edit self) -> (Size, Size) { (@column(), @cursor.row) }
  fn counts_from_region(edit self) -> Bool { @cursor.counts_from_region }

  fn obey_without_margins(edit self, token: Token) {
    if token is not :char(_) { @modes.follow(token) }
    match token {
      :char(char) => @print(@in_current_set(char))
      :control(byte) => @obey_control(byte)
      :escape(body, last) => @obey_escape(body, last)
      :sequence(body, last) => if are_numbers(body) {
        @obey_sequence(body, last)
      } else if last is 'h' | 'l' {
        for mode in private_modes(body) { @set_private_mode(mode, last == 'h') }
      } else if body == "!" and last == 'p' {
        @reset_cursors()
      }
    }
  }

  fn scroll(edit self, rows: Span, columns: Span, distance: Int) {
    @page.rewrite_scrolled(rows, columns, distance, @has_background())
    @last_char = ' '
  }
}

// Ends the moment, and returns the rows of a full-screen program's own screen, if one is shown.
pub fn Emulator.full_screen_rows(edit self) -> List<Line> {
  if @page.is_shells { [] } else { @page.settled_rows() }
}

// All the lines of the shell's screen.
pub fn Emulator.into_lines(take self) -> Lines {
  @close_full_screen()
  @page.into_lines()
}

pub fn Emulator.resize(edit self, window: Window) {
  if (window.columns, window.rows) == (@page.columns, @page.height) { return }

  resize_page(edit @page, window, edit @cursor, edit @saved, is_in_front: true)
  if edit @behind is some(shell) {
    var unused = Cursor {}
    resize_page(edit shell.page, window, edit shell.saved, edit unused, is_in_front: false)
  }

  @modes.resize(window.rows)
  @margins.resize()
  @tab_stops =
    List.filled_by(window.columns, column => @tab_stops.get(column) else is_usual_tab_stop(column))
  @may_join = false
}

fn resize_page(
  edit page: Page,
  window: Window,
  edit cursor: Cursor,
  edit saved: Cursor,
  is_in_front: Bool,
) {
  var places = [
    Place { column: cursor.column, row: cursor.row },
    Place { column: saved.column, row: saved.row },
  ]
  page.resize(window, edit places)
  if is_in_front { page.fill(edit places) }
  cursor = Cursor { ..cursor, column: places[0].column, row: places[0].row }
  saved = Cursor { ..saved, column: places[1].column, row: places[1].row }
}

fn Emulator.in_current_set(self, char: Char) -> Char {
  if not @cursor.draws_lines[Int(@cursor.is_shifted)] { return char }
  line_drawing.get(Int(char) - Int('_')) else char
}

fn Emulator.print(edit self, char: Char) {
  if char.is_unsafe_to_print() or (char > '~' and @join(char)) { return }

  @put(char, width_of(char))
}

fn width_of(char: Char) -> Int {
  if char <= '~' { 1 } else { unicode.char_width(char) }
}

// An older recording can still have text in its background's color.
fn Emulator.conceals(self) -> Bool {
  @cursor.is_concealing or (Pen { style: @cursor.style }).is_invisible()
}

// Gives a character cells of its own.
fn Emulator.put(edit self, char: Char, width: Int, take marks: Text = "") {
  if width > @page.columns { return }

  if @cursor.column + width > @page.columns {
    if @modes.wraps { @wrap() } else { @cursor.column = @page.columns - width }
  }

  (column, is_styled) = (@cursor.column, @cursor.style != Style {})
  is_concealed = @conceals()
  columns = @page.columns
  edit cells = @page.cells(@cursor.row)
  if @modes.inserts { cells.insert(column, width, columns, false) }
  if is_concealed {
    for at in column..column + width { cells.put(at, Cell { is_styled }) }
  } else {
    cells.put(column, Cell {
      char,
      part: if width == 2 { :left } else { :whole },
      is_styled,
      marks,
    })
  }

  @cursor.column += width
  @last_char = char
  @may_join = true
}

// Adds an accent or a part of an emoji to the character before the cursor. Returns false if this
// character needs cells of its own.
fn Emulator.join(edit self, char: Char) -> Bool {
  is_mark = width_of(char) == 0
  if @cursor.column == 0 or not (is_mark or @may_join) { return is_mark }

  (is_concealed, columns) = (@conceals(), @page.columns)
  edit cells = @page.cells(@cursor.row)
  cells.pad_to(@cursor.column)
  start = cells.start_of(@cursor.column - 1)
  edit cell = cells.items[start]
  joined = "{cell.char}{cell.marks}{char}"
  width = unicode.display_width(joined)
  if not is_mark and (width > 2 or unicode.grapheme_count(joined) > 1) { return false }
  if is_concealed or cell.marks.char_count() == max_marks { return true }

  if width <= cell.width() {
    cell.marks.push_char(char)
  } else if @may_join and width <= columns {
    // It has become wide, so it may no longer fit on its row.
    (first, marks) = (cell.char, "{cell.marks}{char}")
    cell = Cell {}
    @cursor.column = start
    @put(first, width, marks)
  }

  true
}

fn Emulator.wrap(edit self) {
  // Below the region, the last row is written over again.
  has_next_row = @cursor.row < @page.height - 1 or @modes.region.end == @page.height
  leaves_gap = @cursor.column < @page.columns
  @line_feed()
  @cursor.column = 0
  if has_next_row { @page.continue_line(@cursor.row, leaves_gap) }
}

fn Emulator.obey_control(edit self, byte: u8) {
  match byte {
    '\x08' => @move_to(@column() - 1, @cursor.row)
    '\t' => if @cursor.column < @page.columns { @tab(1) }
    '\n' | '\x0b' | '\x0c' => {
      @line_feed()
      if @modes.line_feed_returns { @cursor.column = 0 }
    }
    '\r' => @move_to(0, @cursor.row)
    '\x0e' | '\x0f' => @cursor.is_shifted = byte == '\x0e'
    else => {}
  }
}

fn Emulator.obey_escape(edit self, body: [u8], last: u8) {
  if body is ['(' | ')'] { @cursor.draws_lines[Int(body == ")")] = last == '0' }
  if not body.is_empty() { return }

  match last {
    'D' => @line_feed()
    'E' => {
      @line_feed()
      @cursor.column = 0
    }
    'M' => @reverse_line_feed()
    'H' => @tab_stops[@column()] = true
    '7' => @saved = @cursor
    '8' => @restore_cursor()
    'c' => @reset()
    else => {}
  }
}

fn Emulator.obey_sequence(edit self, numbers: [u8], last: u8) {
  kind = number_at(numbers, 0)
  count = max(kind, 1)
  (column, row, columns) = (@column(), @cursor.row, @page.columns)
  cells = min(count, columns - column)
  if last is 'P' | 'S' | 'T' | 'X' | '@' or (last is 'J' | 'K' and kind <= 2) { @may_join = false }

  match last {
    'A' => @move_down(column, -count)
    'B' | 'e' => @move_down(column, count)
    'C' | 'a' => @move_to(column + count, row)
    'D' => @move_to(column - count, row)
    'E' => @move_down(0, count)
    'F' => @move_down(0, -count)
    'G' | '`' => @move_to(count - 1, row)
    'H' | 'f' => @place_cursor(number_at(numbers, 1) - 1, count - 1)
    'd' => @place_cursor(column, count - 1)
    'I' => @tab(count)
    'Z' => @tab(-count)
    'g' if kind == 0 => @tab_stops[column] = false
    'g' if kind == 3 => @tab_stops = List.filled(columns, false)
    'J' => @erase_in_window(kind)
    'K' => {
      if erases_whole_row(kind, column, columns) { @page.start_line_if_written(row) }
      @erase_in_row(kind)
    }
    'X' => @page.erase_cells(row, column, column + cells, @has_background())
    '@' => @page.cells(row).insert(column, cells, columns, @has_background())
    'P' => @page.cells(row).delete(column, cells, columns, @has_background())
    'L' | 'M' | 'S' | 'T' => @move_rows(last, count)
    'b' => for _ in 0..min(count, columns) { @print(@last_char) }
    's' => @saved = @cursor
    'u' => @restore_cursor()
    'r' if span_in(numbers, @page.height) is not none => @place_cursor(0, 0)
    'm' => {
      @cursor.style = @cursor.style.after_codes(numbers)
      @cursor.is_concealing = conceals_after(numbers, @cursor.is_concealing)
    }
    else => {}
  }
}

// The column that the cursor is shown in.
fn Emulator.column(self) -> Size { min(@cursor.column, @page.columns - 1) }

// What's erased gets the background's color.
fn Emulator.has_background(self) -> Bool { @cursor.style.background != :usual }

// The cursor stops at the window's edges.
fn Emulator.move_to(edit self, column: Int, row: Int) {
  @may_join = false
  @cursor.column = column.clamp(0, @page.columns - 1)
  @cursor.row = row.clamp(0, @page.height - 1)
}

// It doesn't cross the region's top on its way up, or the region's bottom on its way down.
fn Emulator.move_down(edit self, column: Int, rows: Int) {
  first = if @cursor.row >= @modes.region.start { @modes.region.start } else { 0 }
  end = if @cursor.row < @modes.region.end { @modes.region.end } else { @page.height }
  @move_to(column, (@cursor.row + rows).clamp(first, end - 1))
}

fn Emulator.place_cursor(edit self, column: Int, row: Size) {
  @move_to(
    column,
    if @cursor.counts_from_region {
      min(@modes.region.start + row, @modes.region.end - 1)
    } else {
      row
    },
  )
}

fn Emulator.line_feed(edit self) {
  if @cursor.row == @modes.region.end - 1 {
    @page.scroll_up(@modes.region.start, @modes.region.end, @has_background())
  }

  @move_down(@cursor.column, 1)
}

fn Emulator.reverse_line_feed(edit self) {
  if @cursor.row != @modes.region.start { return @move_down(@cursor.column, -1) }

  @page.scroll_down(@modes.region.start, @modes.region.end, @has_background())
  @may_join = false
}

// L and M insert and delete rows at the cursor, and S and T scroll the whole region.
fn Emulator.move_rows(edit self, command: u8, count: Size) {
  is_at_cursor = command is 'L' | 'M'
  (from, to) = (if is_at_cursor { @cursor.row } else { @modes.region.start }, @modes.region.end)
  if not @modes.region.start <= from < to { return }

  if is_at_cursor { @move_to(0, from) }
  for _ in 0..min(count, to - from) {
    match command {
      'M' => @page.delete_row(from, to, @has_background())
      'S' => @page.scroll_up(from, to, @has_background())
      else => @page.scroll_down(from, to, @has_background())
    }
  }
}

fn Emulator.set_private_mode(edit self, mode: Int, is_on: Bool) {
  match mode {
    escapes.origin_mode => {
      @cursor.counts_from_region = is_on
      @place_cursor(0, 0)
    }
    47 | 1047 | 1049 => if is_on { @open_full_screen() } else { @close_full_screen() }
    else => {}
  }
}

fn Emulator.restore_cursor(edit self) {
  @cursor = @saved
  @move_to(@saved.column, @saved.row)
  if @saved.column == @page.columns { @cursor.column = @saved.column }  // It was about to wrap.
  if @cursor.counts_from_region {
    @cursor.row = @cursor.row.clamp(@modes.region.start, @modes.region.end - 1)
  }
}

fn Emulator.open_full_screen(edit self) {
  if @behind is not none { return }

  blank = Page.full_screen(Window { columns: @page.columns, rows: @page.height }, @page.now)
  @behind = Behind { page: replace(edit @page, blank), saved: @cursor }
}

fn Emulator.close_full_screen(edit self) {
  Behind { page, saved } = @behind.take() else return
  @page = page
  @saved = saved
  @restore_cursor()
}

// A soft reset, which leaves the text and the cursor's place alone.
fn Emulator.reset_cursors(edit self) {
  @cursor = Cursor { column: @cursor.column, row: @cursor.row }
  @saved = Cursor {}
}

fn Emulator.reset(edit self) {
  @close_full_screen()
  @page.wipe(is_styled: false)
  @cursor = Cursor {}
  @reset_cursors()
  @tab_stops = List.filled_by(@page.columns, is_usual_tab_stop)
  @last_char = ' '
}

// Goes forward or back by this many tab stops.
fn Emulator.tab(edit self, count: Int) {
  var column = @column(), left = count.abs()
  while left > 0 and @tab_stops.get(column + count.sign()) is some(is_stop) {
    column += count.sign()
    if is_stop { left -= 1 }
  }

  @move_to(column, @cursor.row)
}

fn Emulator.erase_in_row(edit self, kind: Size) {
  (from, to) = match kind {
    0 => (@cursor.column, @page.columns)
    1 => (0, @column() + 1)
    2 => (0, @page.columns)
    else => return
  }

  @page.erase_cells(@cursor.row, from, to, @has_background())
}

fn Emulator.erase_in_window(edit self, kind: Size) {
  (column, row) = (@cursor.column, @cursor.row)
  is_styled = @has_background()
  if kind == 2 or (kind == 0 and (column, row) == (0, 0)) {
    @page.wipe(is_styled)
  } else if kind == 0 {
    @erase_in_row(0)
    @page.erase_rows(row + 1, @page.height, is_styled)
    if column == 0 { @page.start_line(row) }

    // In one column, the grid takes a cursor that's about to wrap to be in the corner.
    if (@column(), row) == (0, 0) { @page.keep_at_most(0) }
  } else if kind == 1 {
    @page.start_line(0)
    @page.erase_rows(0, row, is_styled)
    @erase_in_row(1)
  } else if kind == 3 {
    @page.keep_at_most(0)
  }
}
