// The lines at the bottom of the player, with the clock and the progress bar, and a match.
import time
import unicode
import extra/tui
import ./offset { Offset }
import ./player { Player }
import ./search { Query }

// Returns a line that's `columns` wide, or wider if even the clock doesn't fit.
pub fn line(player: Player, is_cropped: Bool, columns: Size) -> Text {
  clock = "{Offset { millis: player.now }} / {Offset { millis: player.length() }}"
  before = " {state(player).pad_end(7)} {player.speed.label}x  {clock}  {time_of_day(player)}  "
  after = if is_cropped { "  cropped  ? keys " } else { "  ? keys " }
  room = columns - tui.display_width(before) - after.size
  if room < 0 { return before.pad_end(columns) }
  before + progress_bar(player, room) + after
}

fn state(player: Player) -> Str {
  if player.is_playing() { return "playing" }
  if not player.is_at_end() { return "paused" }
  if player.seeker.recording.exit_code() is none { "CUT OFF" } else { "ended" }
}

// It's in UTC, as the viewer may not be where the recording was made.
fn time_of_day(player: Player) -> Text {
  at = time.time_of_day(player.time_of_day())
  "{at.hour.zero_pad(2)}:{at.minute.zero_pad(2)}:{at.second.zero_pad(2)} UTC"
}

// It's in playback time, so that one long silence doesn't take up the whole bar.
fn progress_bar(player: Player, width: Size) -> Text {
  total = player.timeline.playback_length()
  done = if total == 0 { width } else { width * player.timeline.playback_time(player.now) / total }
  "━".repeat(done) + "─".repeat(width - done)
}

// Returns the label, and then the part of the text that fits around the query. It may be wider than
// `columns`, with the rest of the text.
pub fn match_line(label: Str, text: Str, query: Query, columns: Size) -> Text {
  start =
    text.lower_ascii().bytes.find_bytes(query.lower_ascii()) else panic("a match has the query")
  room = columns - label.size
  room_before = max((room - tui.display_width(query)) / 2, room - tui.display_width(text[start..]))
  "{label}{unicode.truncate_start(text[..start], room_before, ellipsis: "")}{text[start..]}"
}
