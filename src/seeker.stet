// Works out the screen at any moment of a recording. It keeps a grid of characters, and copies of
// it at intervals, so a jump in either direction only replays the events since the nearest copy.
import extra/tui { Pane }
import ./grid { Grid, kept_rows }
import ./recording { Event, Millis, Recording, Window }

// A jump replays about this much output at most, which takes some 10 ms.
const usual_spacing = 128 << 10

// In a large window, snapshots are further apart, so that they stay about as large as the file.
// The rows that scrolled off are packed, so their cells count as 1.
const spacing_per_cell = 8

// A resize wraps all the kept rows again, which can take milliseconds, so it counts as this much
// output. With more, a window that's dragged about would fill memory with snapshots. A new
// session counts the same, since it makes a whole grid.
const resize_cost = 16 << 10

// The grid after the first `count` events. A snapshot is a copy of the whole Grid, and not what
// `Pane.snapshot` returns, which leaves some of its state out.
data Position { count: Size, grid: Grid }

pub type Seeker {
  pub readonly recording: Recording,
  spacing: Size?,
  current: Frozen<Position>,
  snapshots: List<Frozen<Position>>,
}
  claim @snapshots.size > 0 and @snapshots[0].count == 0
  claim is_faithful(@current, @recording)
  claim every snapshot in @snapshots { is_faithful(snapshot, @recording) }

// The screen that playing the first `count` events, one after another, would show.
pub spec fn played_from_start(recording: Recording, count: Int) -> Grid {
  if not 0 < count <= recording.events.size { return first_screen(recording) }
  applied(played_from_start(recording, count - 1), recording.events, count - 1)
}

spec fn is_faithful(position: Position, recording: Recording) -> Bool {
  position.count <= recording.events.size
    and identical(position.grid, played_from_start(recording, position.count))
}

// Nothing that happens later changes a screen, so a recording that's cut off has the same screens
// as the whole one. This leaves out just a cut that loses every resize. The two grids then keep
// different numbers of rows, and it's only tested that this can't be seen.
pub proof fn later_events_change_no_screen(cut: Recording, whole: Recording, count: Size) {
  require cut.header == whole.header and count <= cut.events.size <= whole.events.size
  require every i in 0..cut.events.size { identical(cut.events[i], whole.events[i]) }
  require if has_resize(whole) { has_resize(cut) }

  claim identical(played_from_start(cut, count), played_from_start(whole, count))

  if count > 0 { later_events_change_no_screen(cut, whole, count - 1) }
}

spec fn has_resize(recording: Recording) -> Bool {
  recording.events.any(event => event.change is :resize(_))
}

// `spacing` is how many bytes of events lie between two snapshots. By default it suits the window.
pub fn Seeker.new(take recording: Recording, spacing: Size? = none) -> Seeker {
  claim result.recording == old recording

  start = Frozen.of(Position { count: 0, grid: first_screen(recording) })
  Seeker { recording, spacing, current: start, snapshots: [start] }
}

pub fn Seeker.screen(self) -> read Pane { @current.grid.pane }

// How many events the screen shows.
pub fn Seeker.shown(self) -> Size { @current.count }

pub fn Seeker.seek(edit self, moment: Millis) {
  // The screen shows every event up to that moment and none after it, wherever it was before.
  claim every i in 0..@recording.events.size {
    (i < @shown()) == (@recording.events[i].time <= moment)
  }

  claim identical(@screen(), played_from_start(@recording, @shown()).pane)
  claim @recording == old @recording

  count = @recording.events.partition_point(event => event.time <= moment)
  while @prepared() < count { @add_snapshot() }

  // The first snapshot has a count of 0, so there's always one that isn't too far on.
  nearest = @snapshots[@snapshots.partition_point(snapshot => snapshot.count <= count) - 1]
  if not nearest.count <= @current.count <= count { @current = nearest }
  if @current.count < count { @current = Frozen.of(played_to(@current, count, @recording)) }
}

// How many events the snapshots cover so far.
fn Seeker.prepared(self) -> Size { @snapshots[@snapshots.size - 1].count }

pub fn Seeker.has_all_snapshots(self) -> Bool { @prepared() == @recording.events.size }

// Makes the next snapshot. A jump makes those that it needs, so call this when there's time to
// spare, and it won't have to.
pub fn Seeker.add_snapshot(edit self) {
  claim @recording == old @recording

  if @has_all_snapshots() { return }

  last = @snapshots[@snapshots.size - 1]
  spacing = @spacing else spacing_for(last.grid.pane)
  count = count_after(@recording.events, last.count, spacing)
  @snapshots.push(Frozen.of(played_to(last, count, @recording)))
}

fn spacing_for(pane: Pane) -> Int {
  max(usual_spacing, pane.columns * (pane.rows * spacing_per_cell + pane.max_scrollback_lines))
}

// Returns the count of events once `size` more bytes of them have been played, or all have.
fn count_after(events: [Event], count: Size, size: Int) -> Size {
  require count < events.size

  claim count < result <= events.size

  var played = 0
  for index in count..events.size {
    played += 32  // An event with little or no output still takes time to play.
    if events[index].change is :output(bytes) { played += bytes.size }
    if events[index].change is :resize(_) | :new_session(_) { played += resize_cost }
    if played >= size { return index + 1 }
  }

  events.size
}

fn played_to(start: Position, count: Size, recording: Recording) -> Position {
  proved require is_faithful(start, recording) and start.count <= count <= recording.events.size

  claim is_faithful(result, recording) and result.count == count

  var grid = copy start.grid
  for index in start.count..count {
    invariant identical(grid, played_from_start(recording, index))

    apply(edit grid, recording.events, index)
  }

  Position { count, grid }
}

fn first_screen(recording: Recording) -> Grid {
  blank_screen(recording.header.window, recording.events, from: 0)
}

// The screen that a session starts on. Its events begin at the index `from`.
fn blank_screen(window: Window, events: [Event], from: Size) -> Grid {
  // Keeping the rows that scroll off is slow, and only a resize can show them. So a session with
  // no resize looks the same without them.
  Grid(window, if is_resized(events, from) { kept_rows } else { 0 })
}

// Whether there's a resize between this index and the end of its session.
fn is_resized(events: [Event], from: Size) -> Bool {
  for index in from..events.size {
    if events[index].change is :resize(_) { return true }
    if events[index].change is :new_session(_) { return false }
  }

  false
}

fn apply(edit grid: Grid, events: [Event], index: Size) {
  match events[index].change {
    :output(bytes) => grid.push(bytes)
    :resize(window) => grid.resize(window)
    :end(_) => {}
    :new_session(header) => grid = blank_screen(header.window, events, from: index + 1)
  }
}

// `apply` in the form that a claim can call.
fn applied(take grid: Grid, events: [Event], index: Size) -> Grid {
  apply(edit grid, events, index)
  grid
}
