// The keys that wait in the person's terminal while the recorder leaves it alone. Most are typed
// ahead for the command. But a prompt that gives up leaves what it hadn't read of a password there,
// and if the command's terminal echoed that, it would be saved.
import ./foreground { look_interval }

// A line is left for the others for this long, before it's taken for an answer to the command. One
// that has printed nothing has asked nothing, so the line may be for a prompt that's still to come.
const answer_delay = 100ms
const unasked_delay = 2s

// A prompt that's reading takes a line long before it has been seen this many times.
const max_looks_at_line = 5

// A terminal that's made raw gives this for each Ctrl-D that was waiting.
pub const end_mark = 0

// What can be seen of the terminal without reading a key. A line only counts as input once it's
// finished.
pub data Look { time: MonotonicTime, is_echo_off: Bool, has_input: Bool }

pub type Backlog {
  last_look: MonotonicTime? = none,
  was_echo_off: Bool = false,
  came_unwatched: Bool = false,   // whether what's waiting may have come while nobody looked
  looks_at_input: Int = 0,        // how often what's waiting has been seen
  looks_at_hidden_line: Int = 0,  // how often what's waiting has been seen while echo was off
}

pub fn Backlog.new() -> Backlog { Backlog {} }

// Call this at each `look_interval`.
pub fn Backlog.note(edit self, look: Look) {
  // A shell has its echo off while it reads the line that starts or resumes the recorder.
  was_watching = @last_look is some(last) and look.time - last <= answer_delay
  @last_look = look.time
  if look.is_echo_off { @was_echo_off = true }

  if look.has_input {
    if not was_watching { @came_unwatched = true }
    @looks_at_input += 1
    if look.is_echo_off { @looks_at_hidden_line += 1 }
  } else {
    self = Backlog { last_look: @last_look, was_echo_off: @was_echo_off }
  }
}

// Whether a line has waited so long that no other program wants it. One that does takes it at once.
pub fn Backlog.has_left_over_line(self, has_command_printed: Bool) -> Bool {
  look_interval * @looks_at_input > if has_command_printed { answer_delay } else { unasked_delay }
}

// Whether the person's terminal showed all that's waiting, as far as looking can tell.
pub fn Backlog.was_shown(self) -> Bool { not @was_echo_off and not @came_unwatched }

// How many of the keys that were waiting are safe to echo. The rest may be a password.
pub fn Backlog.safe_size(self, keys: [u8]) -> Size {
  if not @was_echo_off { return keys.size }
  if @looks_at_hidden_line > max_looks_at_line { return 0 }

  last_end = keys.find_last_where(key => key == '\n' or key == end_mark) else return 0
  last_end + 1
}

pub fn restore_end_keys(edit keys: [u8], end_key: u8) {
  for edit key in keys {
    if key == end_mark { key = end_key }
  }
}
