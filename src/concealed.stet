// Some password prompts leave echo on, and have the terminal conceal the text instead (ESC [8m, or
// `tput invis`), or print it in its background's color. Those keys come back as output, so they're
// blanked here before it's saved.
//
// Terminals differ over some rare sequences. One of those may start concealment here, but never
// ends it, since a blank in a recording does less harm than a password.
import unicode
import ./escapes {
  are_numbers, bell, cancel, delete, escape, margins_mode, max_body_bytes, number_in, private_modes,
  substitute,
}
import ./pen { Pen }

// This is far more than a terminal reads, and keeps an endless sequence from filling memory.
const max_parameter_bytes = 1024

// Where the output is, in the syntax of ECMA-48. A `string` is a title, a picture or the like.
type Place = text | after_escape | in_escape | in_control_sequence | in_string

// Who obeys a sequence that terminals differ over.
type Reader = grid | xterm

// Follows a command's output as far as it decides what's concealed.
pub type Tracker {
  place: Place = :text,
  is_concealing: Bool = false,
  is_on_alternate_screen: Bool = false,
  allows_margins: Bool = false,
  saved: [Bool; 2] = [false, false],  // `is_concealing`, as saved with each screen's cursor
  pens: [Pen; 2] = [Pen {}, Pen {}],  // by Reader
  parameters: List<u8> = [],
}

pub fn Tracker.new() -> Tracker { Tracker {} }

// Takes a command's output, which may be split anywhere.
pub type Filter { pub readonly tracker: Tracker = Tracker {}, partial_char: List<u8> = [] }

pub fn Filter.new() -> Filter { Filter {} }

// Returns the output, with each concealed character replaced by as many spaces as it takes up.
pub fn Filter.blank_concealed(edit self, output: [u8]) -> List<u8> {
  // No output can crash or hang the recorder here, which would end the person's session.
  claim never panics
  claim terminates

  // Apart from blanks, the result has just the bytes that weren't concealed, in order.
  claim without_blanks(result) == without_blanks(unconcealed(old @tracker, output))
  claim @tracker == tracker_after(old @tracker, output)

  // Once text is concealed, none of it gets through until an escape sequence says otherwise.
  claim if (old @tracker).is_in_concealed_text() and not output.has(escape) {
    every byte in result { byte == ' ' or is_control(byte) }
  }

  var kept = List<u8>()
  for at, byte in output {
    invariant @tracker == tracker_after(old @tracker, output[..at])
    invariant without_blanks(kept) == without_blanks(unconcealed(old @tracker, output[..at]))
    invariant if (old @tracker).is_in_concealed_text() and not output.has(escape) {
      @tracker.is_in_concealed_text() and every each in kept { each == ' ' or is_control(each) }
    }

    if @tracker.hides(byte) {
      // The character may cut a sequence short, which a space wouldn't do.
      if @tracker.place != :text { kept.push(cancel) }
      kept.grow_by(columns_completed_by(edit @partial_char, byte), ' ')
    } else {
      kept.push(byte)
    }

    @tracker.follow(byte)
  }

  kept
}

pub spec fn without_blanks(bytes: [u8]) -> [u8] {
  bytes.filter(byte => byte != ' ' and byte != cancel)
}

pub spec fn tracker_after(start: Tracker, output: [u8]) -> Tracker {
  last = output.last() else return start
  followed(tracker_after(start, output[..output.size - 1]), last)
}

// The output, without the bytes that came while they'd be hidden.
pub spec fn unconcealed(start: Tracker, output: [u8]) -> [u8] {
  last = output.last() else return []
  before = output[..output.size - 1]
  unconcealed(start, before) + if tracker_after(start, before).hides(last) { [] } else { [last] }
}

// `follow` in the form that a claim can call.
fn followed(take tracker: Tracker, byte: u8) -> Tracker {
  tracker.follow(byte)
  tracker
}

// It makes no difference where the output is split.
pub proof fn pieces_add_up(start: Tracker, first: [u8], second: [u8]) {
  claim tracker_after(start, first + second) == tracker_after(tracker_after(start, first), second)
  claim unconcealed(start, first + second)
    == unconcealed(start, first) + unconcealed(tracker_after(start, first), second)

  if second.size > 0 { pieces_add_up(start, first, second[..second.size - 1]) }
}

// Wherever text is concealed, what's typed up to the next escape leaves only its controls, such as
// the line break. All that's kept is what would have been kept without the rest of it.
pub proof fn a_secret_leaves_no_trace(start: Tracker, before: [u8], secret: [u8], after: [u8]) {
  require tracker_after(start, before).is_in_concealed_text() and not secret.has(escape)

  claim unconcealed(start, before + secret + after)
    == unconcealed(start, before + controls_in(secret) + after)

  concealing = tracker_after(start, before)
  only_controls_pass(concealing, secret)
  only_controls_pass(concealing, controls_in(secret))
  pieces_add_up(start, before, secret)
  pieces_add_up(start, before + secret, after)
  pieces_add_up(start, before, controls_in(secret))
  pieces_add_up(start, before + controls_in(secret), after)
}

spec fn controls_in(text: [u8]) -> [u8] { text.filter(byte => byte < 0x20 or byte == 0x7f) }

proof fn only_controls_pass(start: Tracker, text: [u8]) {
  require start.is_in_concealed_text() and not text.has(escape)

  claim tracker_after(start, text) == start and unconcealed(start, text) == controls_in(text)

  if text.size > 0 { only_controls_pass(start, text[..text.size - 1]) }
}

// Whatever came before it, ESC [8m conceals the text that follows.
pub proof fn the_usual_sequence_conceals(start: Tracker) {
  claim followed(followed(followed(followed(start, escape), '['), '8'), 'm').is_in_concealed_text()
}

fn is_control(byte: u8) -> Bool { byte < ' ' or byte == delete }

fn Tracker.conceals(self) -> Bool {
  @is_concealing or @pens[0].is_invisible() or @pens[1].is_invisible()
}

fn Tracker.is_in_concealed_text(self) -> Bool { @conceals() and @place == :text }

fn Tracker.hides(self, byte: u8) -> Bool { @is_printed(byte) and @conceals() }

pub fn Tracker.is_after_escape(self) -> Bool { @place == :after_escape }

// A character that isn't ASCII cuts a sequence short, and is printed.
pub fn Tracker.is_printed(self, byte: u8) -> Bool {
  if byte > delete { @place != :in_string } else { @place == :text and not is_control(byte) }
}

// Returns the width of the character that this byte ends, or 0 if more of it is to come.
fn columns_completed_by(edit partial_char: List<u8>, byte: u8) -> Size {
  is_continuation = byte is 0x80..=0xbf
  if not is_continuation { partial_char.clear() }
  partial_char.push(byte)
  if partial_char.trim_partial_char().is_empty() { return 0 }

  // A terminal shows an invalid byte in one column.
  width = if partial_char.decode_char(0) is some((char, _)) { unicode.char_width(char) } else { 1 }
  partial_char.clear()
  width
}

pub fn Tracker.follow(edit self, byte: u8) {
  if @is_printed(byte) {
    @place = :text
  } else if byte == escape {
    @place = :after_escape
  } else if byte == cancel or byte == substitute or (byte == bell and @place == :in_string) {
    @place = :text
  } else if not is_control(byte) {
    match @place {
      :text | :in_string => {}
      :after_escape => @follow_escape(byte)
      :in_escape => if byte >= '0' { @place = :text }
      :in_control_sequence => @follow_control_sequence(byte)
    }
  }
}

fn Tracker.follow_escape(edit self, byte: u8) {
  @place = :text
  @parameters.clear()
  match byte {
    '[' => @place = :in_control_sequence
    ']' | 'P' | 'X' | '^' | '_' => @place = :in_string
    ' '..='/' => @place = :in_escape
    '7' => @save_cursor()
    '8' => @restore_cursor()
    'c' => self = Tracker {}
    else => {}
  }
}

fn Tracker.follow_control_sequence(edit self, byte: u8) {
  if byte < '@' {
    if @parameters.size < max_parameter_bytes { @parameters.push(byte) }
    return
  }

  @place = :text
  match byte {
    // With any other byte, as in ESC [>4;0m, it's some other command.
    'm' if are_numbers(@parameters) => @set_style()
    'p' if @parameters == "!" => {  // a soft reset
      @is_concealing = false
      for edit pen in @pens { pen.set_style("0") }
      @save_cursor()
    }
    's' if @parameters.is_empty() and not @allows_margins => @save_cursor()
    'u' if @parameters.is_empty() => @restore_cursor()
    's' if are_numbers(@parameters) => @perhaps_save_cursor(:grid)
    'u' if are_numbers(@parameters) => @perhaps_restore_cursor(:grid)
    'h' => for mode in private_modes(@parameters) { @set_mode(mode) }
    'l' => for mode in private_modes(@parameters) { @reset_mode(mode) }
    else => {}
  }
}

fn Tracker.set_style(edit self) {
  @is_concealing = conceals_after(@parameters, @is_concealing)
  if @parameters.size <= max_body_bytes { @pens[Int(Reader.grid)].set_style(@parameters) }
  if not has_stray_details(@parameters) { @pens[Int(Reader.xterm)].set_style(@parameters) }
}

// Only an underline or a color has details after a colon. The grid ignores them on other codes.
fn has_stray_details(parameters: [u8]) -> Bool {
  parameters.has(':') and parameters.split(';').any(code => {
    code.cut(':') is (number, some(_)) and number_in(number) is not some(4 | 38 | 48 | 58)
  })
}

// xterm saves the cursor whenever it's sent 1048 or 1049. The grid saves it on any move to the
// alternate screen, which starts with the cursor that was saved before.
fn Tracker.set_mode(edit self, mode: Int) {
  if mode == margins_mode { @allows_margins = true }
  if mode is 47 | 1047 | 1049 and not @is_on_alternate_screen {
    @saved[1] = @saved[1] or @saved[0]
    edit on_grid = @pens[Int(Reader.grid)]
    on_grid.saved[1] = on_grid.saved[0]
    if mode == 1049 { @save_cursor() } else { @perhaps_save_cursor(:grid) }
    @is_on_alternate_screen = true
  } else if mode is 1048 | 1049 {
    @perhaps_save_cursor(:xterm)
  }
}

// Likewise, xterm restores it for 1048 or 1049, and the grid on any move back.
fn Tracker.reset_mode(edit self, mode: Int) {
  if mode == margins_mode { @allows_margins = false }
  if mode is 47 | 1047 | 1049 and @is_on_alternate_screen {
    @is_on_alternate_screen = false
    if mode == 1049 { @restore_cursor() } else { @perhaps_restore_cursor(:grid) }
  } else if mode is 1048 | 1049 {
    @perhaps_restore_cursor(:xterm)
  }
}

fn Tracker.save_cursor(edit self) {
  @saved[Int(@is_on_alternate_screen)] = @is_concealing
  for edit pen in @pens { pen.save(@is_on_alternate_screen) }
}

fn Tracker.restore_cursor(edit self) {
  @is_concealing = @saved[Int(@is_on_alternate_screen)]
  for edit pen in @pens { pen.restore(@is_on_alternate_screen) }
}

// These two are for a sequence that only some terminals obey.
fn Tracker.perhaps_save_cursor(edit self, obeyed_by: Reader) {
  if @is_concealing { @saved[Int(@is_on_alternate_screen)] = true }
  @pens[Int(obeyed_by)].save(@is_on_alternate_screen)
}

fn Tracker.perhaps_restore_cursor(edit self, obeyed_by: Reader) {
  if @saved[Int(@is_on_alternate_screen)] { @is_concealing = true }
  @pens[Int(obeyed_by)].restore(@is_on_alternate_screen)
}

// Whether code 8 is in force after the sequence ESC [ `parameters` m, which sets its style.
pub fn conceals_after(parameters: [u8], was_concealing: Bool) -> Bool {
  codes = parameters.split(';').list()
  var is_concealing = was_concealing, at = 0
  while at < codes.size {
    // A code may have details after a colon, as in 38:5:208.
    (code, details) = codes[at].cut(':')
    match number_in(code) {
      some(8) => is_concealing = true
      some(0 | 28) if details is none => is_concealing = false
      some(38 | 48 | 58) if details is none => at += color_size(codes.get(at + 1) else "")
      else => {}
    }

    at += 1
  }

  is_concealing or (was_concealing and parameters.size > max_body_bytes)
}

// How many numbers a color of this kind takes up, as in 5;INDEX or 2;RED;GREEN;BLUE.
fn color_size(kind: [u8]) -> Size {
  match number_in(kind) {
    some(5) => 2
    some(2) => 4
    else => 1
  }
}
