// The colors that a terminal prints in, and whether they hide the text.
import extra/tui { Color, Style }

pub data Pen {
  style: Style = Style {},
  saved: [Style; 2] = [Style {}, Style {}],  // as saved with each screen's cursor
}

// Terminals brighten bold text in the first eight colors, so it stands out from its background.
pub fn Pen.is_invisible(self) -> Bool {
  if @style.background == :usual { return false }

  color = in_palette(@style.color)
  color == in_palette(@style.background) and not (@style.bold and color is :numbered(0..=7))
}

table in_palette(color: Color) -> Color {
  :black   => :numbered(0)
  :red     => :numbered(1)
  :green   => :numbered(2)
  :yellow  => :numbered(3)
  :blue    => :numbered(4)
  :magenta => :numbered(5)
  :cyan    => :numbered(6)
  :white   => :numbered(7)
  else     => color
}

// Obeys the sequence ESC [ `codes` m.
pub fn Pen.set_style(edit self, codes: [u8]) { @style = @style.after_codes(codes) }

pub fn Pen.save(edit self, is_on_alternate_screen: Bool) {
  @saved[Int(is_on_alternate_screen)] = @style
}

pub fn Pen.restore(edit self, is_on_alternate_screen: Bool) {
  @style = @saved[Int(is_on_alternate_screen)]
}
