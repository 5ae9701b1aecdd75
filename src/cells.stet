// The text of one row of a screen, cell by cell.

// A wide character has a `left` cell and a `right` one.
pub type Part = whole | left | right

pub data Cell {
  char: Char = ' ',
  part: Part = :whole,
  is_styled: Bool = false,  // A resize treats a colored space as something to keep.
  marks: Text = "",         // accents, or the rest of an emoji
}

pub fn Cell.is_space(self) -> Bool { @char == ' ' and @part != :right and @marks.is_empty() }

pub fn Cell.width(self) -> Size {
  if @part == :left { 2 } else { 1 }
}

// The row is blank after its last item, so a short line costs little in a wide window.
pub data Cells { items: List<Cell> = [] }

// It leaves out the spaces at the end.
pub fn Cells.text(self) -> Text {
  var text = ""
  size = @text_size()
  text.reserve(size)
  for cell in @items[..size] {
    if cell.part == :right { continue }
    text.push_char(cell.char)
    if not cell.marks.is_empty() { text.add(cell.marks) }
  }

  text
}

pub fn Cells.is_blank(self) -> Bool { @items.all(cell => cell.is_space()) }

pub fn Cells.has_style(self) -> Bool { @items.any(cell => cell.is_styled) }

// How many cells there are before the spaces at the end.
pub fn Cells.text_size(self) -> Size {
  (@items.find_last_where(cell => not cell.is_space()) else return 0) + 1
}

// Writes a `whole` cell, or a `left` one and its right half.
pub fn Cells.put(edit self, column: Size, take cell: Cell) {
  if column == @items.size and cell.part == :whole { return @items.push(cell) }

  end = column + cell.width()
  @split_at(column)
  @split_at(end)
  @pad_to(end)
  if cell.part == :left {
    @items[column + 1] = Cell { part: :right, is_styled: cell.is_styled }
  }

  @items[column] = cell
}

pub fn Cells.erase(edit self, from: Size, to: Size, is_styled: Bool) {
  @split_at(from)
  @split_at(to)
  if to >= @items.size and not is_styled { return @items.truncate(from) }

  @pad_to(to)
  for edit cell in @items[from..to] { cell = Cell { is_styled } }
}

// Inserts blanks, and loses what they push past the row's `columns`.
pub fn Cells.insert(edit self, column: Size, count: Size, columns: Size, is_styled: Bool) {
  require column + count <= columns

  @split_at(column)
  @erase(columns - count, columns, false)
  @pad_to(column)
  rest = @items.split_off(column)
  @items.grow_by(count, Cell { is_styled })
  @items.append(rest)
  @items.truncate(columns)
}

// Takes cells out, and adds blanks at the end of the row's `columns`.
pub fn Cells.delete(edit self, column: Size, count: Size, columns: Size, is_styled: Bool) {
  require column + count <= columns

  @split_at(column)
  @split_at(column + count)
  @pad_to(columns)
  @items.remove_range(column, column + count)
  @items.grow_by(count, Cell { is_styled })
}

// A wide character that's only half in the range leaves a blank.
pub fn Cells.between(self, from: Size, to: Size) -> List<Cell> {
  var part = copy @items[min(from, @items.size)..min(to, @items.size)]
  if part.first()?.part == :right { part[0] = Cell { is_styled: part[0].is_styled } }
  if edit part.last() is some(last) and last.part == :left {
    last = Cell { is_styled: last.is_styled }
  }

  part
}

// Writes whole characters over cells that have just been erased.
pub fn Cells.paste(edit self, column: Size, take cells: List<Cell>) {
  if cells.is_empty() { return }

  @pad_to(column + cells.size)
  for offset, cell in take cells { @items[column + offset] = cell }
}

// Returns the column at which the character that covers this one starts.
pub fn Cells.start_of(self, column: Size) -> Size {
  if @items.get(column)?.part == :right { column - 1 } else { column }
}

pub fn Cells.pad_to(edit self, columns: Size) { @items.grow_to(columns, Cell {}) }

// Blanks a wide character that has a half on each side of this column's left edge.
fn Cells.split_at(edit self, column: Size) {
  if @items.get(column)?.part != :right { return }

  for edit half in @items[column - 1..column + 1] { half = Cell { is_styled: half.is_styled } }
}
