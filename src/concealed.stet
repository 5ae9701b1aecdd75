// Some password prompts leave echo on, and have the terminal conceal the text instead (ESC [8m, or
// `tput invis`). Those keys come back as output, so they're blanked here before it's saved.
import unicode

const escape = 0x1b
const bell = 0x07
const cancel = 0x18
const substitute = 0x1a
const delete = 0x7f

// This is far more than a terminal reads, and keeps an endless sequence from filling memory.
const max_parameter_bytes = 1024

// Where the output is, in the syntax of ECMA-48. A `string` is a title, a picture or the like.
type Place = text | after_escape | in_escape | in_control_sequence | in_string

// Follows a command's output, which may be split anywhere, as far as it decides what's concealed.
pub type Filter {
  place: Place = :text,
  is_concealing: Bool = false,
  is_on_alternate_screen: Bool = false,
  saved: [Bool; 2] = [false, false],  // `is_concealing`, as saved with each screen's cursor
  parameters: List<u8> = [],
  partial_char: List<u8> = [],
}

pub fn Filter.new() -> Filter { Filter {} }

// Returns the output, with each concealed character replaced by as many spaces as it takes up.
pub fn Filter.blank_concealed(edit self, output: [u8]) -> List<u8> {
  // Once text is concealed, none of it gets through until an escape sequence says otherwise.
  claim if (old self).is_in_concealed_text() and not output.has(escape) {
    every byte in result { byte == ' ' or is_control(byte) }
  }

  var kept = List<u8>()
  for byte in output {
    invariant if (old self).is_in_concealed_text() and not output.has(escape) {
      @is_in_concealed_text() and every each in kept { each == ' ' or is_control(each) }
    }

    if @is_in_concealed_text() and not is_control(byte) {
      kept.grow_by(@columns_completed_by(byte), ' ')
    } else {
      kept.push(byte)
      @follow(byte)
    }
  }

  kept
}

fn is_control(byte: u8) -> Bool { byte < ' ' or byte == delete }

fn Filter.is_in_concealed_text(self) -> Bool { @is_concealing and @place == :text }

// Returns the width of the character that this byte ends, or 0 if more of it is to come.
fn Filter.columns_completed_by(edit self, byte: u8) -> Size {
  is_continuation = byte is 0x80..=0xbf
  if not is_continuation { @partial_char.clear() }
  @partial_char.push(byte)
  if @partial_char.trim_partial_char().is_empty() { return 0 }

  // A terminal shows an invalid byte in one column.
  width = if @partial_char.decode_char(0) is some((char, _)) { unicode.char_width(char) } else { 1 }
  @partial_char.clear()
  width
}

fn Filter.follow(edit self, byte: u8) {
  if byte == escape {
    @place = :after_escape
  } else if byte == cancel or byte == substitute or (byte == bell and @place == :in_string) {
    @place = :text
  } else if not is_control(byte) {
    match @place {
      :text | :in_string => {}
      :after_escape => @follow_escape(byte)
      :in_escape => if byte >= '0' { @place = :text }
      :in_control_sequence => @follow_control_sequence(byte)
    }
  }
}

fn Filter.follow_escape(edit self, byte: u8) {
  @place = :text
  @parameters.clear()
  match byte {
    '[' => @place = :in_control_sequence
    ']' | 'P' | 'X' | '^' | '_' => @place = :in_string
    ' '..='/' => @place = :in_escape
    '7' => @save_cursor()
    '8' => @restore_cursor()
    'c' => self = Filter.new()
    else => {}
  }
}

fn Filter.follow_control_sequence(edit self, byte: u8) {
  if byte < '@' {
    if @parameters.size < max_parameter_bytes { @parameters.push(byte) }
    return
  }

  @place = :text
  match byte {
    'm' => @is_concealing = conceals_after(@parameters, @is_concealing)
    'p' if @parameters == "!" => {  // a soft reset
      @is_concealing = false
      @save_cursor()
    }
    's' if @parameters.is_empty() => @save_cursor()
    'u' if @parameters.is_empty() => @restore_cursor()
    'h' if @parameters == "?1049" => {
      @save_cursor()
      @is_on_alternate_screen = true
    }
    'l' if @parameters == "?1049" => {
      @is_on_alternate_screen = false
      @restore_cursor()
    }
    else => {}
  }
}

fn Filter.save_cursor(edit self) { @saved[Int(@is_on_alternate_screen)] = @is_concealing }
fn Filter.restore_cursor(edit self) { @is_concealing = @saved[Int(@is_on_alternate_screen)] }

// Whether text is concealed after the sequence ESC [ `parameters` m, which sets its style.
fn conceals_after(parameters: [u8], was_concealing: Bool) -> Bool {
  // With any other byte, as in ESC [>4;0m, it's some other command.
  if not parameters.all(byte => byte is '0'..='9' | ';' | ':') { return was_concealing }

  codes = parameters.split(';').map(code => if code.is_empty() { 0 } else { code.to_int() })
  var is_concealing = was_concealing, at = 0
  while at < codes.size {
    match codes[at] {
      some(0 | 28) => is_concealing = false
      some(8) => is_concealing = true
      // A color follows, as 5;INDEX or 2;RED;GREEN;BLUE, and its numbers aren't codes.
      some(38 | 48 | 58) => at += if codes.get(at + 1) is some(some(2)) { 4 } else { 2 }
      else => {}
    }

    at += 1
  }

  is_concealing
}
