// Left and right margins, as xterm has them. tmux sets them to scroll a pane that's beside another.
// Neither emulator knows of them, so this stands in front of each, and turns what they affect into
// commands that it does know.
import unicode
import ./escapes { are_numbers, margins_mode, number_at, origin_mode, private_modes }
import ./lexer { Token }
import ./modes { Modes, Span, is_reset, span_in }

// An emulator. Its cursor's place counts from the window's top left corner.
pub trait Screen {
  width(self) -> Size
  current_modes(self) -> Modes
  cursor_place(edit self) -> (Size, Size)
  counts_from_region(edit self) -> Bool
  obey_without_margins(edit self, token: Token)

  // Moves the text in a rectangle up by a `distance` that's at most its height, or down if that's
  // negative, and erases what it leaves. The cursor keeps its row, and a repeat then gives spaces.
  scroll(edit self, rows: Span, columns: Span, distance: Int)
}

pub type Margins {
  is_allowed: Bool = false,  // Otherwise the sequence that sets them saves the cursor.
  span: Span? = none,        // unless it's the whole width
  will_wrap: Bool = false,   // The cursor stays on a row's last character until the next comes.
  last_char: Char? = none,
}

pub fn Margins.new() -> Margins { Margins {} }

pub fn Margins.are_set(self) -> Bool { @span is not none }

// While they aren't set, any other token can go straight to the screen.
pub fn Margins.needs(self, token: Token) -> Bool {
  @are_set()
    or token is :sequence(['?', ..], 'h')
    or (@is_allowed and (token is :sequence(_, 's' | 'l') or is_reset(token)))
}

pub fn Margins.resize(edit self) { self = Margins { is_allowed: @is_allowed } }

pub fn Margins.obey<S: Screen>(edit self, token: Token, edit screen: S) {
  if @is_allowed and token is :sequence(numbers, 's') and are_numbers(numbers) {
    span = span_in(numbers, screen.width()) else return
    self = Margins {
      is_allowed: true,
      span: if span.size() < screen.width() { span } else { none },
    }

    return place_cursor(:sequence("", 'H'), span, 0, edit screen)
  }

  if @span is some(span) {
    @obey_between(span, token, edit screen)
  } else {
    screen.obey_without_margins(token)
  }

  if is_reset(token) { self = Margins {} }
  if token is :sequence(body, last)
      and last is 'h' | 'l'
      and private_modes(body).has(margins_mode) {
    if last == 'h' { @is_allowed = true } else { self = Margins {} }
  }
}

fn Margins.obey_between<S: Screen>(edit self, span: Span, token: Token, edit screen: S) {
  if @will_wrap and moves_or_erases(token) {
    @will_wrap = false

    // At its own edge, the screen was about to wrap too.
    go_to(screen.cursor_place().0, edit screen)
  }

  match token {
    :char(char) => @print(char, span, edit screen)
    :control('\x08') => obey_sequence("", 'D', span, edit screen)
    :control('\t') => obey_sequence("", 'I', span, edit screen)
    :control('\r') => return_carriage(span, edit screen)
    :control('\n' | '\x0b' | '\x0c') => {
      index(1, span, edit screen)
      if screen.current_modes().line_feed_returns { return_carriage(span, edit screen) }
    }
    :escape([], 'D') => index(1, span, edit screen)
    :escape([], 'M') => index(-1, span, edit screen)
    :escape([], 'E') => {
      index(1, span, edit screen)
      return_carriage(span, edit screen)
    }
    :sequence(numbers, 'b') if are_numbers(numbers) => if @last_char is some(char) {
      for _ in 0..min(count_in(numbers), screen.width()) { @print(char, span, edit screen) }
    }
    :sequence(numbers, last) if are_numbers(numbers) =>
      obey_sequence(numbers, last, span, edit screen)
    :sequence(body, 'h' | 'l') if private_modes(body).has(origin_mode) => {
      @will_wrap = false
      place_cursor(token, span, 0, edit screen)
    }
    else => screen.obey_without_margins(token)
  }
}

fn moves_or_erases(token: Token) -> Bool {
  match token {
    :char(_) => false
    :control(byte) => byte is '\x08'..='\r'
    :escape(body, last) => body.is_empty() and last is 'D' | 'E' | 'M' | '8'
    :sequence(body, last) => are_numbers(body) and "@ABCDEFGHIJKLMPSTXZ`adefru".has(last)
  }
}

fn count_in(numbers: [u8]) -> Size { max(number_at(numbers, 0), 1) }

fn obey_sequence<S: Screen>(numbers: [u8], last: u8, span: Span, edit screen: S) {
  token = Token.sequence(numbers, last)
  if last == 'm' { return screen.obey_without_margins(token) }

  (column, row) = screen.cursor_place()
  count = count_in(numbers)
  region = screen.current_modes().region
  distance = if last is 'S' | 'M' { count } else { -count }
  match last {
    'C' => go_to(min(column + count, end_of_row(column, span, screen) - 1), edit screen)
    'D' => go_to(max(column - count, start_of_row(column, span)), edit screen)
    'E' | 'F' => {
      screen.obey_without_margins(:sequence(numbers, if last == 'E' { 'B' } else { 'A' }))
      return_carriage(span, edit screen)
    }
    'G' | '`' => place_cursor(token, span, count - 1, edit screen)
    'H' | 'f' => place_cursor(token, span, max(number_at(numbers, 1), 1) - 1, edit screen)
    'r' if span_in(numbers, screen.current_modes().height) is not none =>
      place_cursor(token, span, 0, edit screen)
    'I' | 'Z' | 'a' => {
      screen.obey_without_margins(token)
      (reached, _) = screen.cursor_place()
      if screen.counts_from_region() {
        go_to(reached.clamp(span.start, span.end - 1), edit screen)
      } else if last == 'I' {
        go_to(min(reached, span.end - 1), edit screen)
      }
    }
    'S' | 'T' => scroll(region, span, distance, column, edit screen)
    'L' | 'M' => if span.has(column) and region.has(row) {
      scroll(Span { ..region, start: row }, span, distance, span.start, edit screen)
    }

    // What's right of the margin moves one way, and then back.
    '@' | 'P' => if span.has(column) {
      cells = min(count, span.end - column)
      edge = span.end - cells
      shift('P', cells, if last == 'P' { column } else { edge }, edit screen)
      shift('@', cells, if last == 'P' { edge } else { column }, edit screen)
      go_to(column, edit screen)
    }
    else => screen.obey_without_margins(token)
  }
}

fn Margins.print<S: Screen>(edit self, char: Char, span: Span, edit screen: S) {
  if char.is_unsafe_to_print() { return }

  width = unicode.char_width(char)
  var column = screen.cursor_place().0
  is_at_end = @will_wrap and column == end_of_row(column, span, screen) - 1
  if width == 0 { return add_mark(char, column, is_at_end, edit screen) }

  modes = screen.current_modes()
  end = end_of_row(column, span, screen)
  if is_at_end or column + width > end {
    if modes.wraps { index(1, span, edit screen) }
    column = if modes.wraps { span.start } else { end - width }
    go_to(column, edit screen)
  } else if column == screen.width() - 1 {
    go_to(column, edit screen)  // The screen mustn't wrap by itself.
  }

  // The screen would push the whole row along. Outside the margins, nothing is pushed.
  if modes.inserts {
    shift('P', width, if span.has(column) { span.end - width } else { column }, edit screen)
    go_to(column, edit screen)
  }

  screen.obey_without_margins(:char(char))
  @last_char = char
  @will_wrap = column + width == end_of_row(column, span, screen)
  if @will_wrap and column + width < screen.width() { go_to(column + width - 1, edit screen) }
}

// An accent goes on the character before the cursor, which at a row's end is the one under it.
fn add_mark<S: Screen>(mark: Char, column: Size, is_at_end: Bool, edit screen: S) {
  if is_at_end and mark == '\u{fe0f}' { return }  // It could make that too wide.

  steps_out = is_at_end and column < screen.width() - 1
  if steps_out { go_to(column + 1, edit screen) }
  screen.obey_without_margins(:char(mark))
  if steps_out { go_to(column, edit screen) }
}

// A margin only stops a cursor that hasn't passed it.
fn start_of_row(column: Size, span: Span) -> Size {
  if column >= span.start { span.start } else { 0 }
}

fn end_of_row<S: Screen>(column: Size, span: Span, screen: S) -> Size {
  if column < span.end { span.end } else { screen.width() }
}

fn return_carriage<S: Screen>(span: Span, edit screen: S) {
  go_to(start_of_row(screen.cursor_place().0, span), edit screen)
}

// Goes down a row, or with a `step` of -1, up. Outside the margins, nothing scrolls.
fn index<S: Screen>(step: Int, span: Span, edit screen: S) {
  (column, row) = screen.cursor_place()
  region = screen.current_modes().region
  if span.has(column) and row == if step > 0 { region.end - 1 } else { region.start } {
    scroll(region, span, step, column, edit screen)
  } else {
    screen.obey_without_margins(:sequence("", if step > 0 { 'B' } else { 'A' }))
  }
}

// Leaves the cursor in this `column`.
fn scroll<S: Screen>(rows: Span, span: Span, distance: Int, column: Size, edit screen: S) {
  screen.scroll(rows, span, distance.clamp(-rows.size(), rows.size()))
  go_to(column, edit screen)
}

// Obeys a token that puts the cursor in this column, which origin mode counts from the left margin.
fn place_cursor<S: Screen>(token: Token, span: Span, column: Size, edit screen: S) {
  screen.obey_without_margins(token)
  if screen.counts_from_region() { go_to(min(span.start + column, span.end - 1), edit screen) }
}

// Deletes or inserts cells in the cursor's row.
fn shift<S: Screen>(command: u8, cells: Size, column: Size, edit screen: S) {
  go_to(column, edit screen)
  screen.obey_without_margins(:sequence("{cells}", command))
}

fn go_to<S: Screen>(column: Size, edit screen: S) {
  screen.obey_without_margins(:sequence("{column + 1}", 'G'))
}
