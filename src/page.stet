// One screen's rows, and the lines that have left it.
part page_resize

import ./cells { Cell, Cells }
import ./grid { kept_rows }
import ./lines { Line, Lines }
import ./modes { Span }
import ./recording { Millis, Side, Window }
import ./row { Row }
import ./wrapping { Spot, Unwrapped }

// Its methods count rows from the top of the window. The rows are boxed, since scrolling back in a
// tall window moves a thousand of them for each line.
pub type Page {
  pub readonly columns: Side,
  pub readonly height: Size,
  pub readonly is_shells: Bool = true,  // A full-screen program's page keeps only its window.
  pub readonly rows: Deque<Box<Row>>,   // those that a resize can bring back, and then the window's
  finished: Lines = Lines(),            // all that's above those
  pub readonly now: Millis = 0,
  first_touched: Size = 0,  // No row before this index has changed during this moment.
}

pub fn Page.new(window: Window) -> Page {
  rows = Deque.of(List.filled(window.rows, Box.of(Row {})))
  Page { columns: window.columns, height: window.rows, rows }
}

pub fn Page.full_screen(window: Window, now: Millis) -> Page {
  Page { ..Page(window), is_shells: false, now }
}

// How many rows there are above the window.
fn Page.top(self) -> Size { @rows.size - @height }

fn Page.max_kept(self) -> Size {
  if @is_shells { kept_rows } else { 0 }
}

fn Page.blank_row(self, is_styled: Bool) -> Box<Row> {
  items = List.filled(if is_styled { @columns } else { 0 }, Cell { is_styled })
  Box.of(Row { cells: Cells { items } })
}

// Ends the current moment. All that happens to the page from here on happens at `time`.
pub fn Page.start_moment(edit self, time: Millis) {
  @settle()
  @now = time
}

// Comparing whole moments means that text which is erased and printed again hasn't changed.
fn Page.settle(edit self) {
  for index in reverse 0..@rows.size {
    @settle_row(index, @now)

    // Text that comes or goes after a blank part of a line matters to the row above that too.
    if index < @first_touched and (@starts_line(index) or not @rows[index].cells.is_blank()) {
      break
    }
  }

  @first_touched = @rows.size
}

fn Page.starts_line(self, index: Size) -> Bool { index == 0 or not @rows[index - 1].wraps() }

fn Page.settle_row(edit self, index: Size, time: Millis) {
  is_continued = match @rows[index].end {
    :line_break => false
    :wrap | :wrap_with_gap => @rows.get(index + 1) is some(next) and next.has_more_text()
    :wrap_to_lost_row => @rows[index].settled.is_continued
  }

  is_first = @starts_line(index)
  edit row = @rows[index]
  row.settle(time, is_continued)

  // Whatever happened to spaces at the end of a line, it didn't change the line's text.
  if not is_first and not row.has_more_text() { row.time = 0 }
}

// Call this before a row, or how it's joined to the one above, changes. Returns its index.
fn Page.touch(edit self, row: Size) -> Size {
  index = @top() + row
  @first_touched = min(@first_touched, index)
  index
}

pub fn Page.cells(edit self, row: Size) -> edit Cells {
  index = @touch(row)
  @rows[index].is_touched = true
  @rows[index].cells
}

// Makes this row more of the line that's above it.
pub fn Page.continue_line(edit self, row: Size, leaves_gap: Bool) {
  index = @touch(row)
  edit above = @rows.get(index - 1) else return
  above.wrap(@columns, leaves_gap)
  if above.lost.is_empty() { return }

  // Lost rows can't be in the middle of a line, so they move to its end.
  above.cut_from_next()
  lost = above.take_lost()
  var last = index
  while @rows[last].wraps() { last += 1 }
  for passed in index..=last { @rows[passed].passed_at = @now }
  @rows[last].add_lost_before(lost)
}

// Makes this row the start of a line.
pub fn Page.start_line(edit self, row: Size) {
  index = @touch(row)
  edit above = @rows.get(index - 1) else return @finished.end_line()
  above.cut_from_next()
}

// Call this before a whole row is erased. What replaces its text, such as a pager's prompt, is a
// new line. A row that has none yet stays in its line, since zsh erases each one that it wraps
// into.
pub fn Page.start_line_if_written(edit self, row: Size) {
  index = @top() + row
  if @rows[index].cells.is_blank() { return }

  if index == 0 { @finished.cut_line(@now) } else { @start_line(row) }
}

// An erase that reaches the end of a row ends its line there.
pub fn Page.erase_cells(edit self, row: Size, from: Size, to: Size, is_styled: Bool) {
  @cells(row).erase(from, to, is_styled)
  if from < to and to == @columns { @rows[@top() + row].end = :line_break }
}

pub fn Page.erase_rows(edit self, from: Size, to: Size, is_styled: Bool) {
  for row in from..to { @erase_cells(row, 0, @columns, is_styled) }
}

// Clears the window. Its lines are finished, and no row comes back after that.
pub fn Page.wipe(edit self, is_styled: Bool) {
  @settle()
  top = @top()
  while @rows.size > top and @has_nothing_to_keep(@rows.size - 1) { @rows.pop_back() }
  while not @rows.is_empty() { @finish_first_row() }
  @finished.end_line()
  for _ in 0..@height { @rows.push_back(@blank_row(is_styled)) }
}

// An empty row still matters if it was the rest of a line whose start is finished or lost, since it
// has the time at which that rest was erased.
fn Page.has_nothing_to_keep(self, index: Size) -> Bool {
  if not @rows[index].is_empty() { return false }
  above = @rows.get(index - 1) else return @finished.unfinished is none
  above.lost.last()?.goes_on != true
}

// Leaves at most this many rows that can come back.
pub fn Page.keep_at_most(edit self, count: Size) {
  while @top() > count { @finish_first_row() }
}

fn Page.finish_first_row(edit self) {
  @settle_row(0, @now)
  @first_touched = max(@first_touched - 1, 0)
  row = @rows.remove(0)
  if @is_shells { row.finish(edit @finished) }
}

pub fn Page.into_lines(take self) -> Lines {
  @wipe(is_styled: false)
  take @finished
}

// These three move the rows from `from` up to `to` by one, and leave the others where they are.
pub fn Page.scroll_up(edit self, from: Size, to: Size, is_styled: Bool) {
  index = @touch(to)
  @rows.insert(index, @blank_row(is_styled))
  if from == 0 { return @keep_at_most(@max_kept()) }

  // Only a row that leaves by the window's top can come back.
  @lose(@top() - 1 + from, fell_at: none)
}

pub fn Page.scroll_down(edit self, from: Size, to: Size, is_styled: Bool) {
  @start_line(from)
  top = @top()
  @rows.insert(top + from, @blank_row(is_styled))
  @drop_off_bottom(top + to)
}

pub fn Page.delete_row(edit self, from: Size, to: Size, is_styled: Bool) {
  @start_line(from)
  top = @top()
  @rows.insert(top + to, @blank_row(is_styled))
  lost = @rows[top + from].take_lost()
  @rows.remove(top + from)
  if edit @rows.get(top + from - 1) is some(above) {
    above.add_lost(lost)
  } else {
    @finished.add_lost(lost)
  }
}

// Moves a rectangle's text up, or down if `distance` is negative. Its rows stay where they are.
pub fn Page.rewrite_scrolled(edit self, rows: Span, columns: Span, distance: Int, is_styled: Bool) {
  for step in 0..rows.size() {
    row = if distance > 0 { rows.start + step } else { rows.end - 1 - step }
    is_filled = rows.has(row + distance)
    @erase_cells(row, columns.start, columns.end, is_styled and not is_filled)
    if is_filled {
      moved = @rows[@top() + row + distance].cells.between(columns.start, columns.end)
      @cells(row).paste(columns.start, moved)
    }
  }
}

// Takes a row off the screen for good. Nothing erased it, so the row above keeps its text.
fn Page.lose(edit self, index: Size, fell_at: Millis?) {
  @settle_row(index, @now)
  @settle_row(index - 1, @now)
  @first_touched = min(@first_touched, index)
  row = @rows.remove(index)
  edit above = @rows[index - 1]
  if @is_shells { above.keep_lost(row, fell_at) } else { above.cut_from_next() }
}

// An empty row that's pushed down and out was never a line.
fn Page.drop_off_bottom(edit self, index: Size) {
  if @has_nothing_to_keep(index) { @rows.remove(index) } else { @lose(index, fell_at: @now) }
  @rows[index - 1].cut_from_next()
}

// Ends the moment, and returns the window's rows, each with the time that it last changed.
pub fn Page.settled_rows(edit self) -> List<Line> {
  @settle()
  top = @top()
  List.filled_by(@height, row => Line {
    text: @rows[top + row].settled.text,
    time: @rows[top + row].time,
  })
}
