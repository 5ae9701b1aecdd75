// The player's grid of characters. It's extra/tui's emulator, with the rules that a recording adds.
part grid_margins

import unicode
import extra/tui { Pane, Run, Style }
import ./escapes { are_numbers, cancel, insert_mode, number_at, origin_mode, tmux_title }
import ./lexer { Lexer, Token }
import ./margins { Margins, Screen }
import ./modes { Modes, Span }
import ./recording { Window }
import ./skimmer { Skimmer }

const origin_mode_query = "\x1b[?{origin_mode}$p"
const origin_mode_is_on = "\x1b[?{origin_mode};1$y"

// How many of the rows that scrolled off a resize can bring back.
pub const kept_rows = 1000

pub type Grid {
  pub readonly pane: Pane,
  lexer: Lexer = Lexer(),
  is_lexing_all: Bool = false,  // If so, the emulator gets whole tokens, and not the output itself.
  modes: Modes,
  margins: Margins = Margins(),
  pub readonly cells_read: Int = 0,  // to scroll between margins, which is slow
}

// It keeps `rows_to_keep` of the rows that scroll off.
pub fn Grid.new(window: Window, rows_to_keep: Size) -> Grid {
  Grid { pane: Pane.new(window.columns, window.rows, rows_to_keep), modes: Modes(window.rows) }
}

// Takes a command's output, which may be split anywhere.
pub fn Grid.push(edit self, output: [u8]) {
  var lexer = replace(edit @lexer, Lexer()), at = 0
  while at < output.size {
    if @is_lexing_all {
      lexer.read(output[at..at + 1], token => @obey(token))
      at += 1
    } else {
      at += @push_in_bulk(output[at..], edit lexer)
    }

    @is_lexing_all = @margins.are_set() or (@is_lexing_all and not lexer.is_in_text())
  }

  @lexer = lexer
}

// The emulator is quickest with long stretches of output, so this only breaks in where it needs
// help. It stops once margins are set, and returns how much it took.
fn Grid.push_in_bulk(edit self, output: [u8], edit lexer: Lexer) -> Size {
  var skimmer = Skimmer(output), passed = 0
  while skimmer.next(lexer) is some(at) {
    if lexer.is_after_escape() and output[at] == tmux_title {
      @start_title(output[passed..at])
      passed = at + 1
    }

    lexer.read(output[at..at + 1], token => {
      if skimmer.passes_over(token) { return }
      if not @needs_help_with(token) { return @modes.follow(token) }

      @intercept(output[passed..at], token)
      passed = at + 1
    })

    if @margins.are_set() { return passed }
  }

  @pass_on(output[passed..])
  output.size
}

// The emulator doesn't know tmux's way to start a title, so after the escape, it gets the usual
// one.
fn Grid.start_title(edit self, up_to_escape: [u8]) {
  @pass_on(up_to_escape)
  @pass_on("]2;")
}

fn Grid.needs_help_with(self, token: Token) -> Bool {
  @margins.needs(token) or @is_erase_that_affects_resizes(token)
}

// The emulator may have had the start of this command already, so it gets all but the last byte,
// and is then told to forget it.
fn Grid.intercept(edit self, up_to_last_byte: [u8], command: Token) {
  @pass_on(up_to_last_byte)
  @pass_on([cancel])
  @obey(command)
}

fn Grid.obey(edit self, token: Token) {
  var margins = @margins
  margins.obey(token, edit self)
  @margins = margins
}

// An erase can start a new line, or drop the rows that had scrolled off, which the emulator doesn't
// do by itself. Only a resize can show either, and a session with none keeps no rows.
fn Grid.is_erase_that_affects_resizes(self, token: Token) -> Bool {
  @pane.max_scrollback_lines > 0 and token is :sequence(body, 'J' | 'K') and are_numbers(body)
}

// The recorded terminal has already answered the command's queries, so replies are dropped.
fn Grid.pass_on(edit self, output: [u8]) { _ = @pane.push(output) }

// If it clears the whole screen, the rows that had scrolled off count as erased too. A full-screen
// program's own screen has none, so it leaves the shell's.
fn Grid.erase_in_window(edit self, kind: Size) {
  @pass_on("\x1b[{kind}J")
  if @pane.scrollback_size() == 0 { return }

  if kind == 2 or (kind == 0 and @is_cursor_in_corner()) { @pass_on("\x1b[3J") }
}

// A row that had text, and is erased whole, is no longer the rest of the line above it.
fn Grid.erase_in_row(edit self, kind: Size) {
  (column, reported_row) = @reported_cursor()
  if not erases_whole_row(kind, column, @pane.columns) { return @pass_on("\x1b[{kind}K") }

  row = @origin() + reported_row
  is_cut_off = @continues_line(row) and @row(row).any(run => not run.text.trim().is_empty())
  @pass_on("\x1b[{kind}K")
  if is_cut_off { @start_line(row, column, reported_row) }
}

// Makes a row that's just been erased the start of a line, and puts the cursor back on it. The
// emulator has no command for that, but two others do it along the way.
fn Grid.start_line(edit self, row: Size, column: Size, reported_row: Size) {
  // Erasing from the top of the window parts its first row from those that scrolled off.
  if row == 0 { return @pass_on("\x1b[1J") }

  // Deleting a row ends the line above it. If it's the last of a region, no other row moves, and an
  // empty one takes its place. A region needs two rows, so this sets one from the row above, goes
  // down to its end, and deletes.
  @pass_on("\x1b[{row};{row + 1}r\x1b[{@pane.rows}B\x1b[M")

  // That replaced the command's region, and moved its cursor.
  region = @modes.region
  @pass_on("\x1b[{region.start + 1};{region.end}r\x1b[{reported_row + 1};{column + 1}H")
}

// Whether ESC [ `kind` K does. The last column is left out, since the emulator doesn't tell whether
// a cursor there is about to wrap.
pub fn erases_whole_row(kind: Size, column: Size, columns: Size) -> Bool {
  column < columns - 1 and (kind == 2 or (kind == 0 and column == 0))
}

// Counts from the top of the window.
fn Grid.row(self, row: Int) -> List<Run> { @pane.row(@pane.lines_scrolled + row) }

fn Grid.continues_line(self, row: Size) -> Bool {
  if row == 0 and @pane.scrollback_size() == 0 { return false }
  @row(row - 1).last()?.text.ends_with("\n") != true
}

// Returns its column, and its row as counted from the `origin`.
fn Grid.reported_cursor(edit self) -> (Size, Size) {
  report = @pane.push("\x1b[6n")
  numbers = report[2..report.size - 1]
  (number_at(numbers, 1) - 1, number_at(numbers, 0) - 1)
}

// The row that the cursor's place is counted from.
fn Grid.origin(edit self) -> Size {
  top = @modes.region.start
  if top > 0 and @is_in_origin_mode() { top } else { 0 }
}

fn Grid.is_in_origin_mode(edit self) -> Bool { @pane.push(origin_mode_query) == origin_mode_is_on }

fn Grid.is_cursor_in_corner(edit self) -> Bool { @reported_cursor() == (0, 0) and @origin() == 0 }

// Wraps the lines again, and fills the window with the rows that had scrolled off. A full-screen
// program's own screen has none of those.
pub fn Grid.resize(edit self, window: Window) {
  if (window.columns, window.rows) == (@pane.columns, @pane.rows) { return }

  @pane.resize(window.columns, window.rows)
  @modes.resize(window.rows)
  @margins.resize()

  // That can leave empty rows below the cursor. A pane that grows gets rows back at the top, and
  // one that shrinks drops those below the cursor first, so doing both trades the one for the
  // other.
  spare_rows = min(empty_rows_at_bottom(@pane), @pane.scrollback_size())
  @pane.resize(window.columns, window.rows + spare_rows)
  @pane.resize(window.columns, window.rows)
}

// Spaces don't show, unless they have a style such as a background.
fn empty_rows_at_bottom(pane: Pane) -> Size {
  for count in 0..pane.rows {
    runs = pane.row(pane.lines_scrolled + pane.rows - 1 - count)
    if runs.any(run => not run.text.is_blank() or run.style != Style {}) { return count }
  }

  pane.rows
}
