// Tells whether a command has printed any text yet. Escape sequences, control characters and spaces
// aren't text.
import ./concealed { Tracker }
import ./escapes { tmux_title }

// One task sees the output, and another relays the keys.
pub shared port Printed = TextFinder { follow, has_text }

pub type TextFinder {
  is_found: Bool = false,
  tracker: Tracker = Tracker(),
  partial_char: List<u8> = [],
}

pub fn TextFinder.new() -> TextFinder { TextFinder {} }

pub fn TextFinder.has_text(self) -> Bool { @is_found }

// Takes the command's output, which may be split anywhere.
pub fn TextFinder.follow(edit self, output: [u8]) {
  for byte in output {
    if @is_found { return }
    if @tracker.is_printed(byte) { @follow_printed(byte) }

    // The tracker doesn't know tmux's way to start a title, so it gets the usual one.
    @tracker.follow(if byte == tmux_title and @tracker.is_after_escape() { ']' } else { byte })
  }
}

fn TextFinder.follow_printed(edit self, byte: u8) {
  @partial_char.push(byte)
  if @partial_char.trim_partial_char().is_empty() { return }

  // A byte that isn't UTF-8 shows as some character too.
  char = @partial_char.utf8_lossy()
  @is_found = not char.is_blank() and not char.has_controls()
  @partial_char.clear()
}
