// The lines of a transcript, and how rows are joined into them.

pub data Line { text: Text }

// A row that can no longer change. If it `goes_on`, the next one is more of its line.
pub data Piece { text: Text, goes_on: Bool }

pub type Lines { complete: List<Line> = [], unfinished: Line? = none }

pub fn Lines.new() -> Lines { Lines {} }

pub fn Lines.add(edit self, take piece: Piece) {
  if edit @unfinished is some(line) {
    line.text.add(piece.text)
  } else {
    @unfinished = Line { text: take piece.text }
  }

  if not piece.goes_on { @end_line() }
}

pub fn Lines.end_line(edit self) {
  var line = @unfinished.take() else return
  line.text.truncate(line.text.trim_end().size)
  @complete.push(line)
}

pub fn Lines.into_list(take self) -> List<Line> {
  @end_line()
  take @complete
}
