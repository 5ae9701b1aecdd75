// One screen's rows, and the lines that have left it.
part page_resize

import ./cells { Cell, Cells }
import ./grid { kept_rows }
import ./lines { Line, Lines, Piece }
import ./recording { Side, Window }
import ./wrapping { Spot, Unwrapped }

// How a row ends. A wide character that doesn't fit leaves a gap, which isn't a space in the line.
type End = line_break | wrap | wrap_with_gap

data Row { cells: Cells = Cells {}, end: End = :line_break }

// Only the end of a line loses its spaces.
fn Row.text(self) -> Text {
  var text = @cells.text()
  if @end == :line_break { text.truncate(text.trim_end().size) }
  if @end == :wrap_with_gap and text.ends_with(" ") { _ = text.pop() }
  text
}

fn Row.wrap(edit self, columns: Side, leaves_gap: Bool) {
  @cells.pad_to(columns)
  @end = if leaves_gap { :wrap_with_gap } else { :wrap }
}

// Its methods count rows from the top of the window.
pub type Page {
  pub readonly columns: Side,
  pub readonly height: Size,
  is_shells: Bool = true,  // Otherwise it's a full-screen program's own, which keeps no other rows.
  rows: Deque<Row>,  // those that a resize can bring back, and then the window's
  finished: Lines = Lines(),  // all that's above those
}

pub fn Page.new(window: Window) -> Page {
  rows = Deque.of(List.filled(window.rows, Row {}))
  Page { columns: window.columns, height: window.rows, rows }
}

pub fn Page.full_screen(window: Window) -> Page { Page { ..Page(window), is_shells: false } }

// How many rows there are above the window.
fn Page.top(self) -> Size { @rows.size - @height }

fn Page.max_kept(self) -> Size {
  if @is_shells { kept_rows } else { 0 }
}

fn Page.blank_row(self, is_styled: Bool) -> Row {
  Row {
    cells: Cells { items: List.filled(if is_styled { @columns } else { 0 }, Cell { is_styled }) },
  }
}

pub fn Page.cells(edit self, row: Size) -> edit Cells { @rows[@top() + row].cells }

// Makes this row's line go on in the next row.
pub fn Page.wrap(edit self, row: Size, leaves_gap: Bool) {
  @rows[@top() + row].wrap(@columns, leaves_gap)
}

// Makes this row the start of a line.
pub fn Page.start_line(edit self, row: Size) {
  edit above = @rows.get(@top() + row - 1) else return @finished.end_line()
  above.end = :line_break
}

// An erase that reaches the end of a row ends its line there.
pub fn Page.erase_cells(edit self, row: Size, from: Size, to: Size, is_styled: Bool) {
  @cells(row).erase(from, to, is_styled)
  if from < to and to == @columns { @rows[@top() + row].end = :line_break }
}

pub fn Page.erase_rows(edit self, from: Size, to: Size, is_styled: Bool) {
  for row in from..to { @erase_cells(row, 0, @columns, is_styled) }
}

// Clears the window. Its lines are finished, and no row comes back after that.
pub fn Page.wipe(edit self, is_styled: Bool) {
  top = @top()
  while @rows.size > top and @rows[@rows.size - 1].cells.is_blank() { @rows.pop_back() }
  while not @rows.is_empty() { @finish_first_row() }
  @finished.end_line()
  for _ in 0..@height { @rows.push_back(@blank_row(is_styled)) }
}

// Leaves at most this many rows that can come back.
pub fn Page.keep_at_most(edit self, count: Size) {
  while @top() > count { @finish_first_row() }
}

fn Page.finish_first_row(edit self) {
  row = @rows.remove(0)
  if @is_shells {
    @finished.add(Piece { text: row.text(), goes_on: row.end != :line_break })
  }
}

pub fn Page.into_lines(take self) -> List<Line> {
  @wipe(is_styled: false)
  @finished.into_list()
}

// These three move the rows from `from` up to `to` by one, and leave the others where they are.
pub fn Page.scroll_up(edit self, from: Size, to: Size, is_styled: Bool) {
  @rows.insert(@top() + to, @blank_row(is_styled))
  if from == 0 { return @keep_at_most(@max_kept()) }

  // Only a row that leaves by the window's top can come back.
  @rows.remove(@top() - 1 + from)
  @start_line(from)
}

pub fn Page.scroll_down(edit self, from: Size, to: Size, is_styled: Bool) {
  @start_line(from)
  top = @top()
  @rows.insert(top + from, @blank_row(is_styled))
  @rows.remove(top + to)
  @start_line(to)
}

pub fn Page.delete_row(edit self, from: Size, to: Size, is_styled: Bool) {
  @start_line(from)
  top = @top()
  @rows.insert(top + to, @blank_row(is_styled))
  @rows.remove(top + from)
}

// Each row that's kept, as `tui.Pane.row` gives its text.
pub fn Page.kept_text(self) -> List<Text> {
  @rows.map(row => if row.end == :line_break { "{row.text()}\n" } else { row.text() })
}
