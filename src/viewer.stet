// What the viewer sees, and what their commands do. It uses no ports.
import extra/tui { Frame, Style }
import ./keys { Command, Mode }
import ./lines { Line }
import ./player { Player }
import ./search { Query }
import ./status
import ./transcript { Transcript }
import ./viewport { Origin, Viewport }

const bar_style = Style { reverse: true }

const help: List<Text> = [
  "space       pause, or play",
  ", .         step back or forward by one change",
  "← →         skip 5 seconds",
  "↓ ↑         skip a minute",
  "- +         slower or faster",
  "g           go to a time",
  "/           search for a text",
  "n N         go to the next or previous match",
  "0 to 9      go to 0% to 90%",
  "Home End    go to the start or the end",
  "h j k l     move around a cropped screen",
  "f           follow the cursor again",
  "s           hide or show the status line",
  "q           quit",
]

// The latest search. The player is still paused at the `current` match, if there's one.
data Found { query: Query, matches: Frozen<List<Line>>, current: Size? = none }
  where (current else -1) < matches.size

pub type Viewer {
  pub player: Player,
  pub mode: Mode = :watching,
  columns: Size = 80,
  rows: Size = 24,
  shows_status: Bool = true,
  chosen_origin: Origin? = none,           // none while the view follows the cursor
  transcript: Frozen<Transcript>? = none,  // It's slow to make, so that waits for the first search.
  found: Found? = none,
  says_not_found: Bool = false,
}

pub fn Viewer.new(take player: Player) -> Viewer { Viewer { player } }

// Sets the size of the viewer's own terminal.
pub fn Viewer.resize(edit self, columns: Size, rows: Size) {
  @columns = columns
  @rows = rows
}

pub fn Viewer.obey(edit self, command: Command) {
  @says_not_found = false
  match command {
    :control(control) => {
      @player.control(control)
      if control is not :faster | :slower and edit @found is some(found) { found.current = none }
    }
    :search(query) => @search(query)
    :next_match => @go_to_match(:next)
    :previous_match => @go_to_match(:previous)
    :move_view(columns, rows) => @move_view(columns, rows)
    :follow_cursor => @chosen_origin = none
    :toggle_status => @shows_status = not @shows_status
    :suspend | :quit => {}  // These are for the terminal, and leave the view as it is.
  }
}

fn Viewer.search(edit self, query: Query) {
  // It has the matches that `find` prints, and goes to the first from the clock's time.
  spec matches =
    search.matches(old @transcript else Transcript(old @player.seeker.recording), query)
  claim @found is some(found) and found.matches == matches
  claim if matches.is_empty() {
    @says_not_found and @player.now == old @player.now
  } else {
    @is_paused_at(search.first_from(matches, old @player.now))
  }

  transcript = @transcript else Frozen.of(Transcript(@player.seeker.recording))
  @found = Found { query, matches: Frozen.of(search.matches(transcript, query)) }
  @transcript = transcript
  @go_to_match(:next)
}

type Direction = next | previous

// The player's own claims add that its screen is the one that playing from the start would show.
spec fn Viewer.is_paused_at(self, index: Int) -> Bool {
  @found is some(found)
    and found.current == index
    and 0 <= index < found.matches.size
    and @player.is_paused
    and @player.now == min(found.matches[index].time, @player.length())
}

fn Viewer.go_to_match(edit self, direction: Direction) {
  claim @found?.matches == old @found?.matches

  // With no match to go to, I keep my place.
  claim if old @found is some(found) and found.matches.is_empty() { @says_not_found }
  claim if (old @found?.matches.size else 0) == 0 {
    @player.now == old @player.now and @player.is_paused == old @player.is_paused
  }

  // From a match it goes to the very next or previous one, so pressing n again and again skips
  // none.
  claim if old @found is some(found) and found.matches.size > 0 {
    last = found.matches.size - 1
    @is_paused_at(match (direction, found.current) {
      (:next, some(current)) => if current == last { 0 } else { current + 1 }
      (:previous, some(current)) => if current == 0 { last } else { current - 1 }
      (:next, none) => search.first_from(found.matches, old @player.now)
      (:previous, none) => search.last_before(found.matches, old @player.now)
    })
  }

  edit found = @found else return
  count = found.matches.size
  if count == 0 {
    @says_not_found = true
    return
  }

  index = match (direction, found.current) {
    (:next, some(current)) => (current + 1) % count
    (:previous, some(current)) => (current + count - 1) % count
    (:next, none) => search.first_from(found.matches, @player.now)
    (:previous, none) => search.last_before(found.matches, @player.now)
  }

  found.current = index
  @player.control(:go_to(found.matches[index].time))
}

fn Viewer.has_search_row(self) -> Bool { @says_not_found or @found?.current is not none }

fn Viewer.search_row(self) -> Text {
  Found { query, matches, current: some(index) } = @found else return "Not found"
  status.match_line("{index + 1} of {matches.size}: ", matches[index].text, query, @columns)
}

fn Viewer.recorded_screen(self) -> Frame { @player.seeker.screen().frame(0) }

fn Viewer.viewport(self) -> Viewport {
  Viewport { columns: @columns, rows: max(@rows - Int(@shows_status) - Int(@has_search_row()), 0) }
}

fn Viewer.origin(self, recorded: Frame) -> Origin {
  chosen = @chosen_origin else return @viewport().following(recorded)
  @viewport().nearest(recorded, chosen)
}

fn Viewer.move_view(edit self, columns: Int, rows: Int) {
  from = @origin(@recorded_screen())
  @chosen_origin = Origin { column: from.column + columns, row: from.row + rows }
}

// Draws the viewer's whole terminal.
pub fn Viewer.frame(self) -> Frame {
  var frame = Frame.new((@columns, @rows))
  recorded = @recorded_screen()
  @viewport().draw(edit frame, recorded, @origin(recorded))
  if @shows_status {
    is_cropped = @viewport().crops(recorded)
    frame.put(0, @rows - 1, status.line(@player, is_cropped, @columns), bar_style)
  }

  if @has_search_row() {
    row = @rows - 1 - Int(@shows_status)
    frame.put(0, row, @search_row() + " ".repeat(@columns), bar_style)
  }

  match @mode {
    :watching => {}
    :reading_help => draw_help(edit frame)
    :typing_time(typed) => draw_prompt(edit frame, "Go to (such as 90 or 1:30): {typed}")
    :told_time_is_invalid(typed) => draw_prompt(edit frame, "Not a time. Try 90 or 1:30: {typed}")
    :typing_search(typed) => draw_prompt(edit frame, "Search for: {typed}")
  }

  frame
}

// It goes in the bottom right corner, above the status line.
fn draw_help(edit frame: Frame) {
  width = help.map(line => tui.display_width(line)).max() else panic("there is help")
  left = max(frame.columns - width - 2, 0)
  top = frame.rows - 1 - help.size
  for index, line in help {
    frame.put(left, top + index, " {line.pad_end(width)} ", bar_style)
  }

  frame.cursor = none
}

fn draw_prompt(edit frame: Frame, prompt: Str) {
  frame.put(0, frame.rows - 1, " {prompt}".pad_end(frame.columns), bar_style)
  frame.cursor = (1 + tui.display_width(prompt), frame.rows - 1)
}
