// Changes a page's size, so that the same rows end up in the window as on the player's grid.
part of page

// A cursor's place in the window.
pub data Place { column: Size = 0, row: Size = 0 }

// The cursor, and the saved one.
pub type Places = [Place; 2]

// Each cursor stays with its text.
pub fn Page.resize(edit self, window: Window, edit places: Places) {
  @settle()
  if window.columns != @columns {
    if @is_shells {
      @wrap_again(window.columns, edit places)
    } else {
      @crop(window.columns, edit places)
    }
  }

  if window.rows > @height {
    @grow(window.rows, edit places)
  } else {
    @shrink(window.rows, edit places)
  }
}

// Trades the empty rows at the bottom for rows that had scrolled off, as `Grid.resize` does.
pub fn Page.fill(edit self, edit places: Places) {
  height = @height
  @grow(height + min(@empty_rows_at_bottom(), @top()), edit places)
  @shrink(height, edit places)
}

fn Page.empty_rows_at_bottom(self) -> Size {
  for count in 0..@height {
    cells = @rows[@rows.size - 1 - count].cells
    if not cells.text().is_blank() or cells.has_style() { return count }
  }

  @height
}

fn Page.grow(edit self, height: Size, edit places: Places) {
  returning = min(height - @height, @top())
  for _ in @height + returning..height { @rows.push_back(Box.of(Row {})) }
  for edit place in places { place.row += returning }
  @height = height
  @keep_at_most(@max_kept())
}

// The rows below the cursor go first, and then those at the top scroll off.
fn Page.shrink(edit self, height: Size, edit places: Places) {
  scrolled = max(places[0].row + 1 - height, 0)
  for _ in height + scrolled..@height { @drop_last_row() }
  for edit place in places { place.row = max(place.row - scrolled, 0) }
  @height = height
  @keep_at_most(@max_kept())
}

fn Page.drop_last_row(edit self) { @drop_off_bottom(@rows.size - 1) }

fn Page.crop(edit self, columns: Side, edit places: Places) {
  for row in 0..@height {
    @cells(row).erase(columns, max(columns, @columns), is_styled: false)
    @rows[row].end = :line_break
  }

  places[0].column = min(places[0].column, columns - 1)
  @columns = columns
}

// This can leave the window too high, since it never scrolls the cursor off.
fn Page.wrap_again(edit self, columns: Side, edit places: Places) {
  is_full = places[0].row == @height - 1 or not @is_last_row_spare()
  old_height = @height
  var marks = places.map(place => Place { ..place, row: @top() + place.row })
  marks.push(@top_left())
  @rows = wrapped_again(replace(edit @rows, Deque()).into_list(), columns, edit marks)
  @columns = columns

  // Each row has its line's time, which wrapping doesn't change.
  for index in reverse 0..@rows.size { @settle_row(index, @rows[index].time) }
  @first_touched = @rows.size

  // Spare rows at the bottom make room before any scroll off.
  (cursor_row, old_top) = (marks[0].row, marks[2].row)
  while @rows.size > max(old_top + @height, cursor_row + 1) and @is_last_row_spare() {
    @drop_last_row()
  }

  top = min(max(@rows.size - @height, if is_full { 0 } else { old_top }), cursor_row)
  while @rows.size < top + @height { @rows.push_back(Box.of(Row {})) }
  @height = @rows.size - top
  for index, edit place in places {
    // An earlier resize may have left the saved cursor below the window, with no text to follow.
    if place.row >= old_height { marks[index] = Place { ..place, row: old_top + place.row } }
    place = Place { ..marks[index], row: max(marks[index].row - top, 0) }
  }
}

fn Page.is_last_row_spare(self) -> Bool {
  cells = @rows[@rows.size - 1].cells
  cells.is_blank() and not cells.has_style()
}

// Where the window starts, counting from the first row that's kept. In the middle of a line, that's
// the end of the row above.
fn Page.top_left(self) -> Place {
  top = @top()
  if @starts_line(top) { return Place { row: top } }
  Place { column: @columns, row: top - 1 }
}

// Returns the same lines in rows of a new width, and moves each mark along with its text.
fn wrapped_again(
  take rows: List<Box<Row>>,
  columns: Side,
  edit marks: List<Place>,
) -> Deque<Box<Row>> {
  old_marks = copy marks
  var new_rows = Deque<Box<Row>>(), line = Unwrapped(), spots = List<(Size, Spot)>()
  var time: Millis = 0, passed_at: Millis = 0
  for index, row in take rows {
    (start, wraps) = (line.size(), row.wraps())
    time = max(time, row.time)

    // Lost rows stay at the line's end, so they pass each of its new rows.
    passed_at = if start == 0 { max(time, row.passed_at) } else { max(time, passed_at) }
    line.add(take row.cells, has_gap: row.end == :wrap_with_gap)
    for which, mark in old_marks {
      if mark.row == index {
        spots.push((which, line.spot(start + mark.column, goes_on: wraps)))
      }
    }

    if wraps { continue }

    wrapped = replace(edit line, Unwrapped()).wrapped(columns)
    for (which, spot) in replace(edit spots, []) {
      (column, row_in_line) = wrapped.place_of(spot)
      marks[which] = Place { column, row: new_rows.size + row_in_line }
    }

    last = wrapped.row_count() - 1
    for at in 0..last {
      var new_row = Row { cells: wrapped.row(at), time, passed_at, is_touched: true }
      new_row.wrap(columns, leaves_gap: new_row.cells.items.size < columns)
      new_rows.push_back(Box.of(new_row))
    }

    var last_row = Row { ..row.value, cells: wrapped.row(last), time, passed_at, is_touched: true }
    last_row.pass_on_spaces(wrapped.spaces_from_rows_above())
    new_rows.push_back(Box.of(last_row))
    time = 0
  }

  new_rows
}
