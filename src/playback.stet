// Shows a Viewer on the terminal, and feeds it keys and time.
import exec
import io
import net
import tasks
import terminal
import extra/tui
import ./viewer { Viewer }

const input_size = 4096

// How often the clock is redrawn while nothing else changes.
const clock_interval = 100ms

// A flood of output is drawn at about 60 frames a second.
const min_frame_interval = 15ms

// After a stall or Ctrl-Z, playback goes on from where it was, and doesn't rush to catch up.
const max_catch_up = 500ms

// Runs until the viewer quits, the terminal goes away or a signal cancels it.
pub fn run(screen: terminal.Screen, edit viewer: Viewer) {
  modes = tui.Modes { palette: terminal.palette(:output), narrow_box_chars: true }
  var display = tui.Display.new(modes), keys = tui.InputParser.new(input_size)
  var last_tick = Clock.monotonic(), last_input = last_tick
  own_terminal = if Exec.standard_stream(:input) is :ok(opened) { opened } else { none }
  let_ctrl_c_signal(own_terminal)
  while not viewer.has_quit and not tasks.is_canceled() {
    (columns, rows) = screen.size()
    viewer.resize(columns, rows)

    // The recording's own bytes never reach the terminal, so they can't give it commands.
    io.write_stdout(display.draw(viewer.frame())) catch _ { return }

    wait = min(time_to_wait(viewer), keys.next_timeout() else forever)
    (input, was_resized, _) = tasks.race(
      () => Stdin.read(input_size),
      () => screen.wait_for_resize(),
      () => tasks.sleep(wait),
    )

    // That's also true after a stop, which resets the terminal's modes.
    if was_resized {
      display.invalidate()
      let_ctrl_c_signal(own_terminal)
    }

    now = Clock.monotonic()
    viewer.player.advance(min(now - last_tick, max_catch_up))
    last_tick = now

    match input {
      :ok(bytes) => {
        keys.push(bytes)
        last_input = now
      }
      :timed_out | :canceled => {
        // Only a wait tells the Esc key from the start of a longer sequence.
        if keys.next_timeout() is some(timeout) and now - last_input >= timeout { keys.flush() }
        viewer.player.prepare()
      }
      :closed | :failed(_) | :malformed => return
    }

    while keys.next() is some(event) {
      match event {
        :key(:char('z'), :ctrl) => {
          screen.suspend()
          display.invalidate()
          let_ctrl_c_signal(own_terminal)
        }
        :key(key, mods) => if viewer.mode.press(key, mods) is some(command) { viewer.obey(command) }
        :paste(text) => viewer.mode.paste(text)
        else => {}
      }
    }
  }
}

// No key is read while a screen is worked out, and a small file can make that take hours. A signal
// ends the program even then, and the terminal is restored. If this fails, Ctrl-C comes as a key.
fn let_ctrl_c_signal(own_terminal: net.ConnId?) {
  connection = own_terminal else return
  :ok(found) = Exec.modes(connection) else return
  var modes = copy found

  // Without `noflsh`, the key would throw away output, perhaps in the middle of a sequence.
  modes.set([:isig, :noflsh], true)
  modes.set_character(:quit, 0)
  modes.set_character(:susp, 0)
  _ = Exec.set_modes(connection, modes)
}

fn time_to_wait(viewer: Viewer) -> Duration {
  if not viewer.player.seeker.has_all_snapshots() { return 1ms }

  next_change = viewer.player.time_to_next_change() else return forever
  next_change.clamp(min_frame_interval, clock_interval)
}
