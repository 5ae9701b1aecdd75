// The player's grid of characters. It's extra/tui's emulator, with the rules that a recording adds.
import extra/tui { Pane, Style }
import ./recording { Window }

const escape = 0x1b
const cancel = 0x18
const substitute = 0x1a
const delete = 0x7f

// Where the output is, as far as those rules need to know. An escape starts a sequence anywhere.
type Place = elsewhere | after_escape

pub type Grid { pub readonly pane: Pane, place: Place = :elsewhere }

// `kept_rows` is how many of the rows that scrolled off a resize can bring back.
pub fn Grid.new(window: Window, kept_rows: Size) -> Grid {
  Grid { pane: Pane.new(window.columns, window.rows, kept_rows) }
}

// Takes a command's output, which may be split anywhere.
pub fn Grid.push(edit self, output: [u8]) {
  var passed = 0, at = 0
  while at < output.size {
    if @place == :elsewhere { at += output[at..].find(escape) else break }

    byte = output[at]
    if @place == :after_escape and byte == 'k' {
      // The emulator doesn't know tmux's way to start a title, so it gets the usual one.
      @pass_on(output[passed..at])
      @pass_on("]2;")
      passed = at + 1
    }

    @follow(byte)
    at += 1
  }

  @pass_on(output[passed..])
}

// The recorded terminal has already answered the command's queries, so replies are dropped.
fn Grid.pass_on(edit self, output: [u8]) { _ = @pane.push(output) }

fn Grid.follow(edit self, byte: u8) {
  match byte {
    grid.escape => @place = :after_escape
    grid.cancel | grid.substitute => @place = :elsewhere
    0..=0x1f | grid.delete => {}  // Other controls don't interrupt a sequence.
    else => @place = :elsewhere
  }
}

// Wraps the lines again, and fills the window with the rows that had scrolled off. A full-screen
// program's own screen has none of those.
pub fn Grid.resize(edit self, window: Window) {
  if (window.columns, window.rows) == (@pane.columns, @pane.rows) { return }

  @pane.resize(window.columns, window.rows)

  // That can leave empty rows below the cursor. A pane that grows gets rows back at the top, and
  // one that shrinks drops those below the cursor first, so doing both trades the one for the
  // other.
  spare_rows = min(empty_rows_at_bottom(@pane), @pane.scrollback_size())
  @pane.resize(window.columns, window.rows + spare_rows)
  @pane.resize(window.columns, window.rows)
}

// Spaces don't show, unless they have a style such as a background.
fn empty_rows_at_bottom(pane: Pane) -> Size {
  for count in 0..pane.rows {
    runs = pane.row(pane.lines_scrolled + pane.rows - 1 - count)
    if runs.any(run => not run.text.is_blank() or run.style != Style {}) { return count }
  }

  pane.rows
}
