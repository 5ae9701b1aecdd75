// The lines of a transcript, and how rows are joined into them.
import ./order { Placing }
import ./recording { Millis }

// `time` is the last moment at which the text changed.
pub data Line { text: Text, time: Millis }

// A row that can no longer change. If it `goes_on`, the next one is more of its line.
pub data Piece { text: Text, time: Millis, goes_on: Bool, passed_at: Millis, fall: Fall? = none }

// When a row left by a bottom edge, and how many lost rows it was keeping. Those come next.
pub data Fall { time: Millis, kept: Size }

pub type Lines {
  pub readonly complete: List<Line> = [],  // in the screen's order
  pub readonly unfinished: Line? = none,
  placings: List<Placing> = [],  // for each line, up to the last that needs one
}

pub fn Lines.new() -> Lines { Lines {} }

pub fn Lines.add(edit self, take piece: Piece, fell_at: Millis? = none) {
  if edit @unfinished is some(line) {
    line.text.add(piece.text)
    line.time = max(line.time, piece.time)
  } else {
    @unfinished = Line { text: take piece.text, time: piece.time }
    if fell_at is not none or piece.passed_at > piece.time {
      @placings.grow_to(@complete.size, Placing {})
      @placings.push(Placing { fell_at, passed_at: piece.passed_at })
    }
  }

  if not piece.goes_on { @end_line() }
}

// A row that left by the top of a region stays after the row that kept it, so it falls with that.
pub fn Lines.add_lost(edit self, take pieces: Deque<Piece>) {
  var keepers = List<(Size, Millis)>()  // the index of each one's last piece, and when it fell
  for index, piece in take pieces.into_list() {
    while keepers.last() is some((last, _)) and last < index { keepers.pop() }
    if piece.fall is some(fall) { keepers.push((index + fall.kept, fall.time)) }
    @add(piece, fell_at: keepers.last()?.1)
  }
}

pub fn Lines.end_line(edit self) {
  var line = @unfinished.take() else return
  line.text.truncate(line.text.trim_end().size)
  @complete.push(line)
}

// Ends any unfinished line, which lost the rest of its text at this time.
pub fn Lines.cut_line(edit self, time: Millis) {
  if edit @unfinished is some(line) { line.time = time }
  @end_line()
}

// The lines in the transcript's order.
pub fn Lines.into_list(take self) -> List<Line> {
  @end_line()
  order.rearranged(take @complete, @placings)
}

// Lines can finish out of order, so some of those after the first may be earlier.
pub fn starting_at(lines: [Line], from: Millis) -> [Line] {
  claim result.size <= lines.size and result == lines[lines.size - result.size..]
  claim if result.size > 0 { result[0].time >= from }
  claim every line in lines[..lines.size - result.size] { line.time < from }

  lines[lines.find_where(line => line.time >= from) else lines.size..]
}
