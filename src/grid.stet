// The player's grid of characters. It's extra/tui's emulator, with the rules that a recording adds.
import extra/tui { Pane, Style }
import ./recording { Window }

const escape = 0x1b
const cancel = 0x18
const substitute = 0x1a
const delete = 0x7f

// How many of the rows that scrolled off a resize can bring back.
pub const kept_rows = 1000

// The emulator skips a sequence whose numbers take up more.
const max_number_bytes = 96

// Where the output is, as far as those rules need to know. An escape starts a sequence anywhere.
type Place = elsewhere | after_escape | in_numbers

pub type Grid {
  pub readonly pane: Pane,
  place: Place = :elsewhere,
  numbers: List<u8> = [],  // what has followed ESC [
}

// It keeps `rows_to_keep` of the rows that scroll off.
pub fn Grid.new(window: Window, rows_to_keep: Size) -> Grid {
  Grid { pane: Pane.new(window.columns, window.rows, rows_to_keep) }
}

// Takes a command's output, which may be split anywhere.
pub fn Grid.push(edit self, output: [u8]) {
  var passed = 0, at = 0
  while at < output.size {
    if @place == :elsewhere { at += output[at..].find(escape) else break }

    byte = output[at]
    if @place == :after_escape and byte == 'k' {
      // The emulator doesn't know tmux's way to start a title, so it gets the usual one.
      @pass_on(output[passed..at])
      @pass_on("]2;")
      passed = at + 1
    } else if @place == :in_numbers and byte == 'J' {
      @pass_on(output[passed..at + 1])
      @follow_erase()
      passed = at + 1
    }

    @follow(byte)
    at += 1
  }

  @pass_on(output[passed..])
}

// The recorded terminal has already answered the command's queries, so replies are dropped.
fn Grid.pass_on(edit self, output: [u8]) { _ = @pane.push(output) }

fn Grid.follow(edit self, byte: u8) {
  if byte == escape {
    @place = :after_escape
  } else if byte == cancel or byte == substitute {
    @place = :elsewhere
  } else if byte < ' ' or byte == delete {
    // Other controls don't interrupt a sequence.
  } else if @place == :after_escape and byte == '[' {
    @place = :in_numbers
    @numbers.clear()
  } else if @place == :in_numbers
      and byte is '0'..='9' | ':' | ';'
      and @numbers.size < max_number_bytes {
    @numbers.push(byte)
  } else {
    @place = :elsewhere
  }
}

// Call this after ESC [ `numbers` J. If that cleared the whole screen, the rows that had scrolled
// off count as erased too. A full-screen program's own screen has none, so it leaves the shell's.
fn Grid.follow_erase(edit self) {
  if @pane.scrollback_size() == 0 { return }

  (first, _) = @numbers.cut(';').0.cut(':')
  kind = if first.is_empty() { 0 } else { first.to_int() }
  if kind == 2 or (kind == 0 and @is_cursor_in_corner()) { @pass_on("\x1b[3J") }
}

// Asking for the cursor's position is quick, but the answer may count from the top of a scroll
// region. A frame has the true position, as long as the cursor is shown.
fn Grid.is_cursor_in_corner(edit self) -> Bool {
  if @pane.push("\x1b[6n") != "\x1b[1;1R" { return false }

  var shown = copy @pane
  _ = shown.push("\x1b[?25h")
  shown.frame(0).cursor == (0, 0)
}

// Wraps the lines again, and fills the window with the rows that had scrolled off. A full-screen
// program's own screen has none of those.
pub fn Grid.resize(edit self, window: Window) {
  if (window.columns, window.rows) == (@pane.columns, @pane.rows) { return }

  @pane.resize(window.columns, window.rows)

  // That can leave empty rows below the cursor. A pane that grows gets rows back at the top, and
  // one that shrinks drops those below the cursor first, so doing both trades the one for the
  // other.
  spare_rows = min(empty_rows_at_bottom(@pane), @pane.scrollback_size())
  @pane.resize(window.columns, window.rows + spare_rows)
  @pane.resize(window.columns, window.rows)
}

// Spaces don't show, unless they have a style such as a background.
fn empty_rows_at_bottom(pane: Pane) -> Size {
  for count in 0..pane.rows {
    runs = pane.row(pane.lines_scrolled + pane.rows - 1 - count)
    if runs.any(run => not run.text.is_blank() or run.style != Style {}) { return count }
  }

  pane.rows
}
