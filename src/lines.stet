// The lines of a transcript, and how rows are joined into them.
import ./recording { Millis }

// `time` is the last moment at which the text changed.
pub data Line { text: Text, time: Millis }

// A row that can no longer change. If it `goes_on`, the next one is more of its line.
pub data Piece { text: Text, time: Millis, goes_on: Bool }

pub type Lines { complete: List<Line> = [], pub readonly unfinished: Line? = none }

pub fn Lines.new() -> Lines { Lines {} }

pub fn Lines.add(edit self, take piece: Piece) {
  if edit @unfinished is some(line) {
    line.text.add(piece.text)
    line.time = max(line.time, piece.time)
  } else {
    @unfinished = Line { text: take piece.text, time: piece.time }
  }

  if not piece.goes_on { @end_line() }
}

pub fn Lines.end_line(edit self) {
  var line = @unfinished.take() else return
  line.text.truncate(line.text.trim_end().size)
  @complete.push(line)
}

pub fn Lines.into_list(take self) -> List<Line> {
  @end_line()
  take @complete
}

// Lines can finish out of order, so some of those after the first may be earlier.
pub fn starting_at(lines: [Line], from: Millis) -> [Line] {
  claim result.size <= lines.size and result == lines[lines.size - result.size..]
  claim if result.size > 0 { result[0].time >= from }
  claim every line in lines[..lines.size - result.size] { line.time < from }

  lines[lines.find_where(line => line.time >= from) else lines.size..]
}
