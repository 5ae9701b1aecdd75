// Wraps one line again for a new width, as the player's grid does.
import ./cells { Cell, Cells }
import ./recording { Side }

// A line's cells. Past `text_size` there are only spaces.
pub type Unwrapped { cells: List<Cell> = [], text_size: Size = 0 }

// A cursor's place in a line: some columns to the right of one of its cells.
pub data Spot { offset: Size, beyond: Size = 0 }

pub fn Unwrapped.new() -> Unwrapped { Unwrapped {} }

pub fn Unwrapped.size(self) -> Size { @cells.size }

pub fn Unwrapped.add(edit self, take row: Cells, has_gap: Bool) {
  if has_gap and row.text_size() < row.items.size { row.items.pop() }
  @text_size = @cells.size + row.text_size()
  @cells.append(row.items)
}

// A cursor that's past the end of a row that `goes_on` stays behind that row's last cell.
pub fn Unwrapped.spot(self, offset: Size, goes_on: Bool) -> Spot {
  last = max(@cells.size - 1, 0)
  if goes_on and offset > last {
    Spot { offset: last, beyond: offset - last }
  } else {
    Spot { offset }
  }
}

// `starts` has the first cell of each row.
pub type Wrapped { line: Unwrapped, columns: Side, starts: List<Size> }

pub fn Unwrapped.wrapped(take self, columns: Side) -> Wrapped {
  var starts: List<Size> = [0], start = 0
  while @text_size - start > columns {
    end = start + columns

    // In one column the grid loses a wide character, but here it gets a row that's too long.
    start = if @cells[end].part != :right { end } else if columns > 1 { end - 1 } else { end + 1 }
    if start < @text_size { starts.push(start) }
  }

  Wrapped { line: self, columns, starts }
}

pub fn Wrapped.row_count(self) -> Size { @starts.size }

// The last row keeps the spaces that fit on it.
pub fn Wrapped.row(self, index: Size) -> Cells {
  start = @starts[index]
  end = @starts.get(index + 1) else max(@line.text_size, min(@line.size(), start + @columns))
  Cells { items: @line.cells[start..end] }
}

// If the line used to end in a blank row, the spaces of the rows above that may now be at its end.
pub fn Wrapped.spaces_from_rows_above(self) -> Size {
  last = @row_count() - 1
  @line.text_size - @starts[last] - @row(last).text_size()
}

// Returns a column and a row. A cursor that's past the text stays on the last row, and is only
// about to wrap if the text fills that.
pub fn Wrapped.place_of(self, spot: Spot) -> (Size, Size) {
  row = @starts.partition_point(start => start <= spot.offset) - 1
  column = spot.offset - @starts[row]
  is_full = if spot.beyond > 0 {
    column + 1 == @columns
  } else {
    spot.offset >= @line.text_size and @line.text_size - @starts[row] >= @columns
  }

  (min(column + spot.beyond, if is_full { @columns } else { @columns - 1 }), row)
}
