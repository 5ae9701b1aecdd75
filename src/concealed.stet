// Some password prompts leave echo on, and have the terminal conceal the text instead (ESC [8m, or
// `tput invis`). Those keys come back as output, so they're blanked here before it's saved.
//
// Terminals differ over some rare sequences. One of those may start concealment here, but never
// ends it, since a blank in a recording does less harm than a password.
import unicode

const escape = 0x1b
const bell = 0x07
const cancel = 0x18
const substitute = 0x1a
const delete = 0x7f

// This is far more than a terminal reads, and keeps an endless sequence from filling memory.
const max_parameter_bytes = 1024

// The player's grid skips a sequence that has more, though other terminals may obey it.
const max_agreed_parameter_bytes = 96

// Where the output is, in the syntax of ECMA-48. A `string` is a title, a picture or the like.
type Place = text | after_escape | in_escape | in_control_sequence | in_string

// Follows a command's output, which may be split anywhere, as far as it decides what's concealed.
pub type Filter {
  place: Place = :text,
  is_concealing: Bool = false,
  is_on_alternate_screen: Bool = false,
  saved: [Bool; 2] = [false, false],  // `is_concealing`, as saved with each screen's cursor
  parameters: List<u8> = [],
  partial_char: List<u8> = [],
}

pub fn Filter.new() -> Filter { Filter {} }

// Returns the output, with each concealed character replaced by as many spaces as it takes up.
pub fn Filter.blank_concealed(edit self, output: [u8]) -> List<u8> {
  // Once text is concealed, none of it gets through until an escape sequence says otherwise.
  claim if (old self).is_in_concealed_text() and not output.has(escape) {
    every byte in result { byte == ' ' or is_control(byte) }
  }

  var kept = List<u8>()
  for byte in output {
    invariant if (old self).is_in_concealed_text() and not output.has(escape) {
      @is_in_concealed_text() and every each in kept { each == ' ' or is_control(each) }
    }

    // A character that isn't ASCII cuts a sequence short, and is printed. A space wouldn't do that.
    if byte > delete and @place is :after_escape | :in_escape | :in_control_sequence {
      @place = :text
      if @is_concealing { kept.push(cancel) }
    }

    if @is_in_concealed_text() and not is_control(byte) {
      kept.grow_by(@columns_completed_by(byte), ' ')
    } else {
      kept.push(byte)
      @follow(byte)
    }
  }

  kept
}

fn is_control(byte: u8) -> Bool { byte < ' ' or byte == delete }

fn Filter.is_in_concealed_text(self) -> Bool { @is_concealing and @place == :text }

// Returns the width of the character that this byte ends, or 0 if more of it is to come.
fn Filter.columns_completed_by(edit self, byte: u8) -> Size {
  is_continuation = byte is 0x80..=0xbf
  if not is_continuation { @partial_char.clear() }
  @partial_char.push(byte)
  if @partial_char.trim_partial_char().is_empty() { return 0 }

  // A terminal shows an invalid byte in one column.
  width = if @partial_char.decode_char(0) is some((char, _)) { unicode.char_width(char) } else { 1 }
  @partial_char.clear()
  width
}

fn Filter.follow(edit self, byte: u8) {
  if byte == escape {
    @place = :after_escape
  } else if byte == cancel or byte == substitute or (byte == bell and @place == :in_string) {
    @place = :text
  } else if not is_control(byte) {
    match @place {
      :text | :in_string => {}
      :after_escape => @follow_escape(byte)
      :in_escape => if byte >= '0' { @place = :text }
      :in_control_sequence => @follow_control_sequence(byte)
    }
  }
}

fn Filter.follow_escape(edit self, byte: u8) {
  @place = :text
  @parameters.clear()
  match byte {
    '[' => @place = :in_control_sequence
    ']' | 'P' | 'X' | '^' | '_' => @place = :in_string
    ' '..='/' => @place = :in_escape
    '7' => @save_cursor()
    '8' => @restore_cursor()
    'c' => self = Filter.new()
    else => {}
  }
}

fn Filter.follow_control_sequence(edit self, byte: u8) {
  if byte < '@' {
    if @parameters.size < max_parameter_bytes { @parameters.push(byte) }
    return
  }

  @place = :text
  match byte {
    'm' => @is_concealing = conceals_after(@parameters, @is_concealing)
    'p' if @parameters == "!" => {  // a soft reset
      @is_concealing = false
      @save_cursor()
    }
    's' if @parameters.is_empty() => @save_cursor()
    'u' if @parameters.is_empty() => @restore_cursor()
    's' if are_numbers(@parameters) => @perhaps_save_cursor()
    'u' if are_numbers(@parameters) => @perhaps_restore_cursor()
    'h' => for mode in private_modes(@parameters) { @set_mode(mode) }
    'l' => for mode in private_modes(@parameters) { @reset_mode(mode) }
    else => {}
  }
}

// xterm saves the cursor whenever it's sent 1048 or 1049. The grid saves it on any move to the
// alternate screen, which starts with the cursor that was saved before.
fn Filter.set_mode(edit self, mode: Int) {
  if mode is 47 | 1047 | 1049 and not @is_on_alternate_screen {
    @saved[1] = @saved[1] or @saved[0]
    if mode == 1049 { @save_cursor() } else { @perhaps_save_cursor() }
    @is_on_alternate_screen = true
  } else if mode is 1048 | 1049 {
    @perhaps_save_cursor()
  }
}

// Likewise, xterm restores it for 1048 or 1049, and the grid on any move back.
fn Filter.reset_mode(edit self, mode: Int) {
  if mode is 47 | 1047 | 1049 and @is_on_alternate_screen {
    @is_on_alternate_screen = false
    if mode == 1049 { @restore_cursor() } else { @perhaps_restore_cursor() }
  } else if mode is 1048 | 1049 {
    @perhaps_restore_cursor()
  }
}

fn Filter.save_cursor(edit self) { @saved[Int(@is_on_alternate_screen)] = @is_concealing }
fn Filter.restore_cursor(edit self) { @is_concealing = @saved[Int(@is_on_alternate_screen)] }

// These two are for a sequence that only some terminals obey.
fn Filter.perhaps_save_cursor(edit self) {
  if @is_concealing { @save_cursor() }
}

fn Filter.perhaps_restore_cursor(edit self) {
  if not @is_concealing { @restore_cursor() }
}

// The modes in a sequence such as ESC [?7;1049h.
fn private_modes(parameters: [u8]) -> List<Int> {
  numbers = parameters.strip_prefix("?") else return []
  if not are_numbers(numbers) or parameters.size > max_agreed_parameter_bytes { return [] }
  numbers.split(';').filter_map(number => number_in(number))
}

fn are_numbers(parameters: [u8]) -> Bool { parameters.all(byte => byte is '0'..='9' | ';' | ':') }

// Whether text is concealed after the sequence ESC [ `parameters` m, which sets its style.
fn conceals_after(parameters: [u8], was_concealing: Bool) -> Bool {
  // With any other byte, as in ESC [>4;0m, it's some other command.
  if not are_numbers(parameters) { return was_concealing }

  codes = parameters.split(';').list()
  var is_concealing = was_concealing, at = 0
  while at < codes.size {
    // A code may have details after a colon, as in 38:5:208.
    (code, details) = codes[at].cut(':')
    match number_in(code) {
      some(8) => is_concealing = true
      some(0 | 28) if details is none => is_concealing = false
      some(38 | 48 | 58) if details is none => at += color_size(codes.get(at + 1) else "")
      else => {}
    }

    at += 1
  }

  is_concealing or (was_concealing and parameters.size > max_agreed_parameter_bytes)
}

// How many numbers a color of this kind takes up, as in 5;INDEX or 2;RED;GREEN;BLUE.
fn color_size(kind: [u8]) -> Size {
  match number_in(kind) {
    some(5) => 2
    some(2) => 4
    else => 1
  }
}

fn number_in(parameter: [u8]) -> Int? {
  if parameter.is_empty() { 0 } else { parameter.to_int() }
}
