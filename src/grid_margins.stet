// The grid as the screen behind `margins`. The emulator can't scroll part of its width, so for that
// the text is read and printed again.
part of grid

Grid is Screen {
  fn width(self) -> Size { @pane.columns }
  fn current_modes(self) -> Modes { @modes }
  fn counts_from_region(edit self) -> Bool { @is_in_origin_mode() }

  fn obey_without_margins(edit self, token: Token) {
    @modes.follow(token)
    match token {
      :char(char) => @pass_on("{char}")
      :control(byte) => @pass_on([byte])
      :escape(body, last) => @pass_on(concat(["\x1b", body, [last]]))
      :sequence(body, 'J') if @is_erase_that_affects_resizes(token) =>
        @erase_in_window(number_at(body, 0))
      :sequence(body, 'K') if @is_erase_that_affects_resizes(token) =>
        @erase_in_row(number_at(body, 0))
      :sequence(body, last) => @pass_on(concat(["\x1b[", body, [last]]))
    }
  }

  fn cursor_place(edit self) -> (Size, Size) {
    (column, row) = @reported_cursor()
    (column, @origin() + row)
  }

  fn scroll(edit self, rows: Span, columns: Span, distance: Int) {
    (origin, (_, cursor_row)) = (@origin(), @reported_cursor())
    var moved = "\x1b[m", vacated = ""
    for row in rows.start..rows.end {
      erase = "\x1b[{row - origin + 1};{columns.start + 1}H\x1b[{columns.size()}X"
      if not rows.has(row + distance) {
        vacated.add("{erase} {erase}")  // That space is what a repeat gives.
      } else {
        moved.add(erase)
        moved.add(tui.format_runs(between(@row(row + distance), columns), :true_color))
      }
    }

    @cells_read += rows.size() * @pane.columns

    // Only one cursor can be saved, and that's the command's, so its pen is put back by hand.
    if @modes.inserts { @pass_on("\x1b[{insert_mode}l") }
    @pass_on("\x1b[{rows.start - origin + 1}H")
    pen = @take_pen(rows.start, columns.start)
    @pass_on("{moved}{pen}{vacated}\x1b[{cursor_row + 1}H")
    if @modes.inserts { @pass_on("\x1b[{insert_mode}h") }
  }
}

// Has the emulator print letters as they are, and returns what sets its style and its characters
// back. It only tells of those by printing, so this uses up a cell of the cursor's row.
fn Grid.take_pen(edit self, row: Size, column: Size) -> Text {
  is_concealing = @sample(row, column).text == " "
  @pass_on("\x1b[28m")
  sample = @sample(row, column)
  styled = tui.format_runs([Run { text: "q", style: sample.style }], :true_color)
  var pen = "\x1b[m{styled.cut('q').0}{if is_concealing { "\x1b[8m" } else { "" }}"
  if sample.text == "q" { return pen }

  // One of its two sets of characters is in use and draws lines, and the other has to be kept.
  var trial = copy self
  trial.pass_on("\x1b(B")
  set = if trial.sample(row, column).text == "q" { "(" } else { ")" }
  @pass_on("\x1b{set}B")
  pen + "\x1b{set}0"
}

// Prints a q, and returns how it came out.
fn Grid.sample(edit self, row: Size, column: Size) -> Run {
  @pass_on("\x1b[{column + 1}Gq")
  cell = between(@row(row), Span { start: column, end: column + 1 })
  cell.first() else Run { text: " " }
}

// The part of a row that's in these columns. A wide character that's only half in leaves a blank.
fn between(runs: [Run], columns: Span) -> List<Run> {
  var part = List<Run>(), column = 0
  for run in runs {
    var rest = run.text.trim_suffix("\n"), kept = ""
    while not rest.is_empty() and column < columns.end {
      (piece, width) = first_cells(rest)
      (from, to) = (max(columns.start - column, 0), min(columns.end - column, width))
      if (from, to) == (0, width) {
        kept.add(piece)
      } else if from < to {
        kept.add(if piece.is_ascii() { piece[from..to] } else { " ".repeat(to - from) })
      }

      column += width
      rest = rest[piece.size..]
    }

    if not kept.is_empty() { part.push(Run { text: kept, style: run.style }) }
  }

  part
}

// Returns one character as a person sees it, or a stretch of plain ASCII, and its width.
fn first_cells(text: Str) -> (Str, Int) {
  // The last of that stretch may have an accent.
  plain_size = (text.bytes.find_where(byte => byte > 0x7f) else text.size + 1) - 1
  if plain_size > 0 { return (text[..plain_size], plain_size) }

  char = unicode.graphemes(text).first() else panic("the text isn't empty")
  (char, unicode.display_width(char))
}
