// The syntax of the controls and escape sequences in a command's output.

pub const bell = 0x07
pub const cancel = 0x18
pub const substitute = 0x1a
pub const escape = 0x1b
pub const delete = 0x7f

// After an escape, this starts the title of a tmux window.
pub const tmux_title = 'k'

// The player's grid skips a sequence whose body takes up more, though other terminals may obey it.
pub const max_body_bytes = 96

// ESC [ MODE h turns one of these on, and ESC [ MODE l turns it off.
pub const insert_mode = 4
pub const new_line_mode = 20  // A line feed returns the carriage too.

// These are private, so they come after a question mark, as in ESC [?7h.
pub const origin_mode = 6  // The cursor's place counts from the scroll region and the margins.
pub const wrap_mode = 7
pub const margins_mode = 69  // ESC [s sets left and right margins, and doesn't save the cursor.

// Whether a sequence's body has only numbers and their separators.
pub fn are_numbers(body: [u8]) -> Bool { body.all(byte => byte is '0'..='9' | ';' | ':') }

// Returns one of a sequence's numbers. One that's left out is 0. A number may have details after a
// colon, which only a style uses.
pub fn number_at(numbers: [u8], index: Size) -> Size {
  var number = 0
  for digit in (numbers.split(';').get(index) else return 0).cut(':').0 {
    number = min(number * 10 + Int(digit - '0'), 0xffff)  // No window is that large.
  }

  number
}

// Reads a number that has no details. One that's left out is 0.
pub fn number_in(digits: [u8]) -> Int? {
  if digits.is_empty() { 0 } else { digits.to_int() }
}

// The modes in a sequence such as ESC [?7;1049h.
pub fn private_modes(body: [u8]) -> List<Int> {
  numbers = body.strip_prefix("?") else return []
  if not are_numbers(numbers) or body.size > max_body_bytes { return [] }
  numbers.split(';').filter_map(number => number_in(number))
}
