// Shows a Viewer on the terminal, and feeds it keys and time.
//
// A small file can take hours to work out. So all that depends on the recording is computed on
// another thread, and keys are read in a task of their own, which can end the player at any time.
import cores
import io
import queue
import tasks
import terminal
import extra/tui
import ./keys { Command, Mode }
import ./player { Player }
import ./recording { Millis, Recording }
import ./timeline { SilenceLimit }
import ./viewer { Viewer }

const input_size = 4096
const ctrl_c = 0x03

// How often the clock is redrawn while nothing else changes.
const clock_interval = 100ms

// A flood of output is drawn at about 60 frames a second.
const min_frame_interval = 15ms

// After a stall or Ctrl-Z, playback goes on from where it was, and doesn't rush to catch up.
const max_catch_up = 500ms

// What some keys asked for, and the mode that they left.
data Typed { commands: List<Command>, mode: Mode }

shared port Inbox = queue.Queue<Typed> { handle }

fn inbox(take request: queue.Request<Typed>) -> queue.Response<Typed> { Inbox.handle(request) }

// Runs until the viewer quits, the terminal goes away or a signal cancels it. It starts paused if
// it's given a moment to start `at`.
pub fn run(screen: terminal.Screen, recording: Recording, max_silence: SilenceLimit, at: Millis?) {
  // The queue never fills, or a q could be stuck behind other keys.
  with Inbox = queue.Queue<Typed>.new(Size.largest()) {
    tasks.cancel_when(() => {
      viewer = cores.compute(() => first_view(recording, max_silence, at)) else return
      keep_drawing(screen, viewer)
    }, read_keys)
  }
}

fn first_view(recording: Recording, max_silence: SilenceLimit, at: Millis?) -> Viewer {
  var viewer = Viewer(Player(recording, max_silence))
  if at is some(moment) { viewer.player.control(:go_to(moment)) }
  viewer
}

// Returns once the player should stop.
fn read_keys() {
  var parser = tui.InputParser.new(input_size), mode = Mode.watching
  loop {
    match tasks.limit_waits(parser.next_timeout() else forever, () => Stdin.read(input_size)) {
      // Ctrl-C works even in the middle of a sequence or a paste, as a terminal's own would.
      :ok(bytes) if bytes.has(ctrl_c) => return Signals.exit_with_signal(:int)
      :ok(bytes) => parser.push(bytes)
      // Only a wait tells the Esc key from the start of a longer sequence.
      :timed_out => parser.flush()
      :canceled | :closed | :failed(_) | :malformed => return
    }

    var commands = List<Command>()
    while parser.next() is some(event) {
      if event is :paste(text) { mode.paste(text) }
      if event is :key(key, mods) and mode.press(key, mods) is some(command) {
        if command is :quit { return }
        commands.push(command)
      }
    }

    _ = queue.put(inbox, Typed { commands, mode })
  }
}

// What has happened since the last frame.
data News { elapsed: Duration = 0s, typed: List<Typed> = [], is_idle: Bool = false }

fn keep_drawing(screen: terminal.Screen, take viewer: Viewer) {
  modes = tui.Modes { palette: terminal.palette(:output), narrow_box_chars: true }
  var display = tui.Display.new(modes), news = News {}, last_tick = Clock.monotonic()
  loop {
    (columns, rows) = screen.size()
    (next, frame) = cores.compute(() => caught_up(copy viewer, news, columns, rows)) else return
    viewer = next

    // The recording's own bytes never reach the terminal, so they can't give it commands.
    io.write_stdout(display.draw(frame)) catch _ { return }

    wait = time_to_wait(viewer)
    (input, was_resized, _) = tasks.race(
      () => queue.pop_many(inbox, Size.largest()),
      () => screen.wait_for_resize(),
      () => tasks.sleep(wait),
    )

    now = Clock.monotonic()
    typed = if input is :ok(all) { all } else { [] }
    news = News { elapsed: min(now - last_tick, max_catch_up), typed, is_idle: typed.is_empty() }
    last_tick = now

    is_suspended = typed.any(each => each.commands.has(:suspend))
    if is_suspended { screen.suspend() }
    if is_suspended or was_resized { display.invalidate() }
  }
}

fn caught_up(take viewer: Viewer, news: News, columns: Size, rows: Size) -> (Viewer, tui.Frame) {
  viewer.resize(columns, rows)
  viewer.player.advance(news.elapsed)
  if news.is_idle { viewer.player.prepare() }
  for typed in news.typed {
    for command in typed.commands { viewer.obey(command) }
    viewer.mode = typed.mode
  }

  frame = viewer.frame()
  (viewer, frame)
}

fn time_to_wait(viewer: Viewer) -> Duration {
  if not viewer.player.seeker.has_all_snapshots() { return 1ms }

  next_change = viewer.player.time_to_next_change() else return forever
  next_change.clamp(min_frame_interval, clock_interval)
}
