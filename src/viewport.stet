// Fits the recorded window into the viewer's, which may be of any size. The recorded screen is
// never wrapped again, so what doesn't fit is cropped, and the viewer can move around it.
import extra/tui { Frame, Style }

// A cell of the recorded screen, which is shown at the top left.
pub data Origin { column: Int, row: Int }

// The room that there is for the recorded screen.
pub data Viewport { columns: Size, rows: Size }

pub fn Viewport.crops(self, recorded: Frame) -> Bool {
  recorded.columns > @columns or recorded.rows > @rows
}

// Shows the cursor, and as far as that allows, the last line that has text.
pub fn Viewport.following(self, recorded: Frame) -> Origin {
  last_row = recorded.text().trim_end().count("\n")
  (column, row) = recorded.cursor else (0, last_row)
  top = min(max(row, last_row) + 1 - @rows, row)
  @nearest(recorded, Origin { column: column + 1 - @columns, row: top })
}

// The nearest origin that wastes no room.
pub fn Viewport.nearest(self, recorded: Frame, wanted: Origin) -> Origin {
  Origin {
    column: wanted.column.clamp(0, max(recorded.columns - @columns, 0)),
    row: wanted.row.clamp(0, max(recorded.rows - @rows, 0)),
  }
}

pub fn Viewport.draw(self, edit frame: Frame, recorded: Frame, origin: Origin) {
  var visible = Frame.new((min(recorded.columns, @columns), min(recorded.rows, @rows)))
  for row, runs in recorded.runs() { visible.put_row(-origin.column, row - origin.row, runs) }
  frame.put_frame(0, 0, visible)
  draw_edges(edit frame, recorded)

  (column, row) = recorded.cursor else return
  (left, top) = (column - origin.column, row - origin.row)
  if 0 <= left < @columns and 0 <= top < @rows { frame.cursor = (left, top) }
}

// Marks where a smaller window ends, so that its resizes can be seen.
fn draw_edges(edit frame: Frame, recorded: Frame) {
  style = Style { dim: true }
  for row in 0..recorded.rows { frame.put(recorded.columns, row, "│", style) }
  frame.put(0, recorded.rows, "─".repeat(recorded.columns) + "┘", style)
}
