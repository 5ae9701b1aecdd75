// Works out the screen at any moment of a recording. It keeps a grid of characters, and copies of
// it at intervals, so a jump in either direction only replays the events since the nearest copy.
import extra/tui { Pane }
import ./grid { Grid, kept_rows }
import ./recording { Change, Event, Millis, Recording, Window }

// A jump replays about this much output at most, which takes some 10 ms.
const usual_spacing = 128 << 10

// In a large window, snapshots are further apart, so that they stay about as large as the file.
// The rows that scrolled off are packed, so their cells count as 1.
const spacing_per_cell = 8

// A resize wraps all the kept rows again, which can take milliseconds, so it counts as this much
// output. With more, a window that's dragged about would fill memory with snapshots. A new
// session counts the same, since it makes a whole grid.
const resize_cost = 16 << 10

// A few bytes can scroll a large rectangle between margins, so a snapshot also comes once that has
// read this many cells for each byte of the spacing.
const cells_per_byte = 32

// The grid after the first `count` events. A snapshot is a copy of the whole Grid, and not what
// `Pane.snapshot` returns, which leaves some of its state out.
data Position { count: Size, grid: Grid }

pub type Seeker {
  pub readonly recording: Recording,
  spacing: Size?,
  current: Frozen<Position>,
  snapshots: List<Frozen<Position>>,
}
  claim @snapshots.size > 0 and @snapshots[0].count == 0
  claim is_faithful(@current, @recording)
  claim every snapshot in @snapshots { is_faithful(snapshot, @recording) }

// The screen that playing the first `count` events, one after another, would show.
pub spec fn played_from_start(recording: Recording, count: Int) -> Grid {
  events = recording.events
  if not 0 < count <= events.size {
    return blank_screen(recording.header.window, has_resize(events, from: 0))
  }

  match events[count - 1].change {
    :new_session(header) => blank_screen(header.window, has_resize(events, from: count))
    else => applied(played_from_start(recording, count - 1), events[count - 1].change)
  }
}

// Whether there's a resize between the index `from` and the end of its session.
spec fn has_resize(events: [Event], from: Int) -> Bool {
  any at in max(from, 0)..events.size {
    events[at].change is :resize(_)
      and every i in max(from, 0)..at { events[i].change is not :new_session(_) }
  }
}

spec fn is_faithful(position: Position, recording: Recording) -> Bool {
  position.count <= recording.events.size
    and identical(position.grid, played_from_start(recording, position.count))
}

// Nothing that happens later changes a screen, so a recording that's cut off has the same screens
// as the whole one. This leaves out just a cut that loses every resize of its session. The two
// grids then keep different numbers of rows, and it's only tested that this can't be seen.
pub proof fn later_events_change_no_screen(cut: Recording, whole: Recording, count: Size) {
  require is_start_of(cut, whole) and count <= cut.events.size
  require every from in 0..=count {
    if begins_session(cut.events, from) and has_resize(whole.events, from) {
      has_resize(cut.events, from)
    }
  }

  claim identical(played_from_start(cut, count), played_from_start(whole, count))

  if count > 0 { later_events_change_no_screen(cut, whole, count - 1) }
}

// Carrying on changes no screen that the recording already showed.
pub proof fn carrying_on_changes_no_screen(before: Recording, after: Recording, count: Size) {
  require is_start_of(before, after) and count <= before.events.size < after.events.size
  require after.events[before.events.size].change is :new_session(_)

  claim identical(played_from_start(before, count), played_from_start(after, count))

  later_events_change_no_screen(before, after, count)
}

// Say that a session begins at the index `from`, and that `alone` is a recording of just that
// session. Then each of its screens is the same in both.
pub proof fn a_session_shows_what_it_would_alone(
  whole: Recording,
  from: Size,
  alone: Recording,
  count: Size,
) {
  require 0 < from <= whole.events.size - alone.events.size and count <= alone.events.size
  require whole.events[from - 1].change is :new_session(header) and header == alone.header
  require every i in 0..alone.events.size {
    identical(alone.events[i].change, whole.events[from + i].change)
      and alone.events[i].change is not :new_session(_)
  }

  require if whole.events.get(from + alone.events.size) is some(next) {
    next.change is :new_session(_)
  }

  claim identical(played_from_start(whole, from + count), played_from_start(alone, count))

  if count > 0 {
    a_session_shows_what_it_would_alone(whole, from, alone, count - 1)
  }
}

spec fn is_start_of(part: Recording, whole: Recording) -> Bool {
  part.header == whole.header
    and part.events.size <= whole.events.size
    and every i in 0..part.events.size { identical(part.events[i], whole.events[i]) }
}

spec fn begins_session(events: [Event], index: Int) -> Bool {
  index == 0 or (0 < index <= events.size and events[index - 1].change is :new_session(_))
}

// `spacing` is how many bytes of events lie between two snapshots. By default it suits the window.
pub fn Seeker.new(take recording: Recording, spacing: Size? = none) -> Seeker {
  claim result.recording == old recording

  grid = blank_screen(recording.header.window, is_resized(recording.events, from: 0))
  start = Frozen.of(Position { count: 0, grid })
  Seeker { recording, spacing, current: start, snapshots: [start] }
}

pub fn Seeker.screen(self) -> read Pane { @current.grid.pane }

// How many events the screen shows.
pub fn Seeker.shown(self) -> Size { @current.count }

pub fn Seeker.seek(edit self, moment: Millis) {
  // The screen shows every event up to that moment and none after it, wherever it was before.
  claim every i in 0..@recording.events.size {
    (i < @shown()) == (@recording.events[i].time <= moment)
  }

  claim identical(@screen(), played_from_start(@recording, @shown()).pane)
  claim @recording == old @recording

  count = @recording.events.partition_point(event => event.time <= moment)
  while @prepared() < count { @add_snapshot() }

  // The first snapshot has a count of 0, so there's always one that isn't too far on.
  nearest = @snapshots[@snapshots.partition_point(snapshot => snapshot.count <= count) - 1]
  if not nearest.count <= @current.count <= count { @current = nearest }
  if @current.count < count {
    @current = Frozen.of(played_to(copy @current.value, count, @recording))
  }
}

// How many events the snapshots cover so far.
fn Seeker.prepared(self) -> Size { @snapshots[@snapshots.size - 1].count }

pub fn Seeker.has_all_snapshots(self) -> Bool { @prepared() == @recording.events.size }

// Makes the next snapshot. A jump makes those that it needs, so call this when there's time to
// spare, and it won't have to.
pub fn Seeker.add_snapshot(edit self) {
  claim @recording == old @recording

  if @has_all_snapshots() { return }

  last = @snapshots[@snapshots.size - 1]
  spacing = @spacing else spacing_for(last.grid.pane)
  count = count_after(@recording.events, last.count, spacing)
  var next = played_to(last, last.count + 1, @recording)
  while next.count < count
      and (next.grid.cells_read - last.grid.cells_read) / cells_per_byte < spacing {
    next = played_to(next, next.count + 1, @recording)
  }

  @snapshots.push(Frozen.of(next))
}

fn spacing_for(pane: Pane) -> Int {
  max(usual_spacing, pane.columns * (pane.rows * spacing_per_cell + pane.max_scrollback_lines))
}

// Returns the count of events once `size` more bytes of them have been played, or all have.
fn count_after(events: [Event], count: Size, size: Int) -> Size {
  require count < events.size

  claim count < result <= events.size

  var played = 0
  for index in count..events.size {
    played += 32  // An event with little or no output still takes time to play.
    if events[index].change is :output(bytes) { played += bytes.size }
    if events[index].change is :resize(_) | :new_session(_) { played += resize_cost }
    if played >= size { return index + 1 }
  }

  events.size
}

fn played_to(take start: Position, count: Size, recording: Recording) -> Position {
  proved require is_faithful(start, recording) and start.count <= count <= recording.events.size

  claim is_faithful(result, recording) and result.count == count

  first = start.count
  var grid = take start.grid
  for index in first..count {
    invariant identical(grid, played_from_start(recording, index))

    change = recording.events[index].change
    if change is :new_session(header) {
      grid = blank_screen(header.window, is_resized(recording.events, from: index + 1))
    } else {
      apply(edit grid, change)
    }
  }

  Position { count, grid }
}

// The screen that a session starts on.
fn blank_screen(window: Window, will_be_resized: Bool) -> Grid {
  // Keeping the rows that scroll off is slow, and only a resize can show them. So a session with
  // no resize looks the same without them.
  Grid(window, if will_be_resized { kept_rows } else { 0 })
}

fn is_resized(events: [Event], from: Size) -> Bool {
  claim result == has_resize(events, from)

  for index in from..events.size {
    if events[index].change is :resize(_) { return true }
    if events[index].change is :new_session(_) { return false }
  }

  false
}

fn apply(edit grid: Grid, change: Change) {
  if change is :output(bytes) { grid.push(bytes) }
  if change is :resize(window) { grid.resize(window) }
}

// `apply` in the form that a claim can call.
fn applied(take grid: Grid, change: Change) -> Grid {
  apply(edit grid, change)
  grid
}
