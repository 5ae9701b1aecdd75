// The settings that decide where a terminal's output goes, and that aren't saved with its cursor.
// The player's grid can't be asked for its own, so it and the transcript's emulator both keep
// these.
import ./escapes { are_numbers, insert_mode, new_line_mode, number_at, private_modes, wrap_mode }
import ./lexer { Token }

// Some rows or columns that are next to each other.
pub data Span { start: Size = 0, end: Size }

pub fn Span.size(self) -> Int { @end - @start }

pub fn Span.has(self, place: Int) -> Bool { @start <= place < @end }

pub type Modes {
  pub readonly height: Size,
  pub readonly region: Span,  // the rows that scroll
  pub readonly wraps: Bool = true,
  pub readonly inserts: Bool = false,
  pub readonly line_feed_returns: Bool = false,
}

pub fn Modes.new(height: Size) -> Modes { Modes { height, region: Span { end: height } } }

pub fn Modes.resize(edit self, height: Size) {
  @height = height
  @region = Span { end: height }
}

pub fn Modes.follow(edit self, token: Token) {
  if is_reset(token) {
    self = Modes { ..Modes(@height), line_feed_returns: @line_feed_returns }  // as on the grid
  }

  :sequence(body, last) = token else return
  if last == 'r' and span_in(body, @height) is some(region) { @region = region }
  if last is not 'h' | 'l' { return }

  if private_modes(body).has(wrap_mode) { @wraps = last == 'h' }
  if not are_numbers(body) { return }

  for mode in body.split(';') {
    if mode.to_int() == insert_mode { @inserts = last == 'h' }
    if mode.to_int() == new_line_mode { @line_feed_returns = last == 'h' }
  }
}

// A full reset, or a soft one.
pub fn is_reset(token: Token) -> Bool { token is :escape([], 'c') | :sequence(['!'], 'p') }

// Reads the first and the last of `size` rows or columns. A terminal ignores fewer than two.
pub fn span_in(numbers: [u8], size: Size) -> Span? {
  if not are_numbers(numbers) { return none }

  last = number_at(numbers, 1)
  span = Span {
    start: max(number_at(numbers, 0), 1) - 1,
    end: if last == 0 { size } else { min(last, size) },
  }

  if span.size() >= 2 { span } else { none }
}
