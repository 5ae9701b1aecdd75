// Splits a command's output into characters and commands, just where the player's grid does. Titles
// and other strings give no token at all.
import ./escapes { bell, cancel, delete, escape, max_body_bytes, substitute }

const replacement = '\u{fffd}'

pub type Token =
  | char(Char)
  | control(u8)
  | escape(body: [u8], last: u8)    // such as ESC ( 0
  | sequence(body: [u8], last: u8)  // such as ESC [ 1;2 H

type Place = text | in_char | after_escape | in_escape | in_sequence | in_string

pub type Lexer {
  place: Place = :text,
  body: List<u8> = [],  // what has come of the character or the command
}

pub fn Lexer.new() -> Lexer { Lexer {} }

pub fn Lexer.is_in_text(self) -> Bool { @place == :text }

pub fn Lexer.is_after_escape(self) -> Bool { @place == :after_escape }

// If not, no command can come before the next escape.
pub fn Lexer.is_in_command(self) -> Bool { @place is :after_escape | :in_escape | :in_sequence }

// Takes output that may be split anywhere.
pub fn Lexer.read(edit self, output: [u8], handle: fn(Token)) {
  for byte in output {
    if @place == :in_char and byte is not 0x80..=0xbf {
      handle(:char(replacement))
      @place = :text
    }

    if @place == :text and ' ' <= byte < delete {
      handle(:char(Char(byte)))
    } else if byte == escape {
      @place = :after_escape
      @body.clear()
    } else if byte == cancel or byte == substitute {
      @place = :text
    } else if @place == :in_string {
      if byte == bell { @place = :text }
    } else if byte < ' ' {
      handle(:control(byte))  // It doesn't interrupt a sequence.
    } else if byte > delete {
      if @finish_char(byte) is some(char) { handle(:char(char)) }
    } else if byte != delete {
      @read_command(byte, handle)
    }
  }
}

// Returns the character that this byte ends, if it does. It cuts any sequence short.
fn Lexer.finish_char(edit self, byte: u8) -> Char? {
  if @place != :in_char { @body.clear() }
  @body.push(byte)
  size = match @body[0] {
    0xc2..=0xdf => 2
    0xe0..=0xef => 3
    0xf0..=0xf4 => 4
    else => 1
  }

  @place = if @body.size < size { :in_char } else { :text }
  if @place == :in_char { return none }
  (char, _) = @body.decode_char(0) else return replacement
  char
}

// A call for each byte would slow down output that's full of commands.
inline fn Lexer.read_command(edit self, byte: u8, handle: fn(Token)) {
  is_sequence = @place == :in_sequence
  if @place == :after_escape and byte == '[' {
    @place = :in_sequence
  } else if @place == :after_escape and byte is ']' | 'P' | 'X' | '^' | '_' | escapes.tmux_title {
    @place = :in_string
  } else if byte < '0' or (is_sequence and byte < '@') {
    if not is_sequence { @place = :in_escape }
    if @body.size <= max_body_bytes { @body.push(byte) }
  } else {
    @place = :text
    if @body.size > max_body_bytes { return }
    handle(if is_sequence { :sequence(@body, byte) } else { :escape(@body, byte) })
  }
}
