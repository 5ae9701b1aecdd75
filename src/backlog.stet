// The keys that wait in the person's terminal while the recorder leaves it alone. Most are typed
// ahead for the command. But a prompt that gives up leaves what it hadn't read of a password there,
// and if the command's terminal echoed that, it would be saved.

// A prompt that's reading takes a line long before it has been seen this many times.
const max_looks_at_line = 5

// A terminal that's made raw gives this for each Ctrl-D that was waiting.
pub const end_mark = 0

pub type Backlog {
  was_echo_off: Bool = false,
  came_unwatched: Bool = false,  // whether what's waiting may have come while nobody looked
  pub readonly looks_at_input: Int = 0,  // how often what's waiting has been seen
  looks_at_hidden_line: Int = 0,  // how often what's waiting has been seen while echo was off
}

pub fn Backlog.new() -> Backlog { Backlog {} }

// Takes what can be seen without reading a key. A line only counts as input once it's finished.
pub fn Backlog.look(edit self, is_echo_off: Bool, has_input: Bool, follows_gap: Bool = false) {
  if is_echo_off { @was_echo_off = true }
  @came_unwatched = has_input and (@came_unwatched or follows_gap)
  @looks_at_input = if has_input { @looks_at_input + 1 } else { 0 }
  if not has_input { @looks_at_hidden_line = 0 } else if is_echo_off { @looks_at_hidden_line += 1 }
}

// Whether the person's terminal showed all that's waiting, as far as looking can tell.
pub fn Backlog.was_shown(self) -> Bool { not @was_echo_off and not @came_unwatched }

// How many of the keys that were waiting are safe to echo. The rest may be a password.
pub fn Backlog.safe_size(self, keys: [u8]) -> Size {
  if not @was_echo_off { return keys.size }
  if @looks_at_hidden_line > max_looks_at_line { return 0 }

  last_end = keys.find_last_where(key => key == '\n' or key == end_mark) else return 0
  last_end + 1
}

pub fn restore_end_keys(edit keys: [u8], end_key: u8) {
  for edit key in keys {
    if key == end_mark { key = end_key }
  }
}
