// One row of a page.
import ./cells { Cells }
import ./lines { Fall, Lines, Piece }
import ./recording { Millis, Side }

// How a row ends. A wide character that doesn't fit leaves a gap, which isn't a space in the line.
pub type End = line_break | wrap | wrap_with_gap | wrap_to_lost_row

// What a row gives its line: its text without any last spaces, and whether more text follows.
pub data Share { text: Text = "", is_continued: Bool = false }

// `lost` has rows that came next, and left the screen by some other way than its top. They can't be
// in the transcript until this row is.
pub data Row {
  cells: Cells = Cells {},
  end: End = :line_break,
  lost: Deque<Piece> = Deque(),
  settled: Share = Share {},  // as of the last moment that has ended
  time: Millis = 0,           // when that last changed
  is_touched: Bool = false,   // whether the cells may have changed since

  // Lost rows move to the end of a line that wraps, so any that fell before this moment may have
  // come from above this row. They go ahead of it if it starts a line again, whatever its time.
  passed_at: Millis = 0,
}

// Whether its line goes on in the screen's next row.
pub fn Row.wraps(self) -> Bool { @end is :wrap | :wrap_with_gap }

pub fn Row.is_empty(self) -> Bool { @cells.is_blank() and @lost.is_empty() }

// Whether its line has any text from here on.
pub fn Row.has_more_text(self) -> Bool { not @cells.is_blank() or @settled.is_continued }

// Only a row that wraps has spaces at its end.
pub fn Row.text(self) -> Text { @cells.text() + " ".repeat(@last_spaces()) }

fn Row.last_spaces(self) -> Size {
  if not @wraps() { return 0 }
  max(@cells.items.size - @cells.text_size() - Int(@end == :wrap_with_gap), 0)
}

// Gives the row this time if its share of its line has changed.
pub fn Row.settle(edit self, time: Millis, is_continued: Bool) {
  if not @is_touched and is_continued == @settled.is_continued { return }

  share = Share { text: @cells.text(), is_continued }
  if share != @settled { @time = time }
  @settled = share
  @is_touched = false
}

pub fn Row.wrap(edit self, columns: Side, leaves_gap: Bool) {
  @cells.pad_to(columns)
  @end = if leaves_gap { :wrap_with_gap } else { :wrap }
}

// Ends any line that runs into the screen's next row.
pub fn Row.cut_from_next(edit self) {
  if edit @lost.last() is some(piece) { piece.goes_on = false } else { @end = :line_break }
}

fn Row.piece(self) -> Piece {
  Piece { text: @text(), time: @time, goes_on: @end != :line_break, passed_at: @passed_at }
}

pub fn Row.finish(take self, edit lines: Lines) {
  lines.add(@piece())
  lines.add_lost(take @lost)
}

// Keeps the text of the screen's next row, which is leaving it. Only a bottom edge gives `fell_at`.
pub fn Row.keep_lost(edit self, take next: Row, fell_at: Millis?) {
  fall = fell_at.map(time => Fall { time, kept: next.lost.size })
  @lost.push_back(Piece { ..next.piece(), fall })
  @add_lost(take next.lost)
  if not @wraps() { return }

  spaces = @last_spaces()
  @end = :wrap_to_lost_row
  @pass_on_spaces(spaces)
}

// A row that doesn't wrap loses its last spaces, so any that are in the middle of a line go to the
// lost row that has the rest of it.
pub fn Row.pass_on_spaces(edit self, count: Size) {
  if @end == :wrap_to_lost_row { @lost[0].text.insert(0, " ".repeat(count)) }
}

pub fn Row.take_lost(edit self) -> Deque<Piece> { replace(edit @lost, Deque()) }

pub fn Row.add_lost(edit self, take pieces: Deque<Piece>) { @lost = joined(@take_lost(), pieces) }

pub fn Row.add_lost_before(edit self, take pieces: Deque<Piece>) {
  @end = :line_break
  @lost = joined(pieces, @take_lost())
}

// It moves the shorter one, or a long scroll would move the same rows again at each step.
fn joined(take first: Deque<Piece>, take second: Deque<Piece>) -> Deque<Piece> {
  if first.size < second.size {
    while first.pop_back() is some(piece) { second.push_front(piece) }
    return second
  }

  while second.pop_front() is some(piece) { first.push_back(piece) }
  first
}
