// Relays keys from a terminal that other programs use too, as far as `turns` allows.
import exec
import net
import tasks
import ./echo { Echo }
import ./foreground { look_interval }
import ./terminal_modes { RawModes, shows_lines }
import ./turns { Turns }
import ./waiting_keys { WaitingKeys }

pub type SharedTerminal {
  own: net.ConnId,      // the person's terminal
  command: net.ConnId,  // the command's
  turns: Turns,
  raw_modes: RawModes,
  keys: WaitingKeys,
}

pub fn SharedTerminal.new(
  own: net.ConnId,
  command: net.ConnId,
  echo: Echo,
  take turns: Turns,
) -> SharedTerminal {
  SharedTerminal {
    own,
    command,
    turns,
    raw_modes: RawModes(own),
    keys: WaitingKeys(own, command, echo),
  }
}

// Relays keys for a moment if it's the command's turn, and otherwise leaves the terminal alone.
// Returns false if the terminal has gone, the recorder is in the background, or it's canceled.
pub fn SharedTerminal.step(edit self) -> Bool {
  // In the others' turn, no key is read, and the only change of modes is to let go.
  claim before Net.read(_) { false }
  claim before Exec.set_modes(_) { last Turns.turn returned :command | :lines_left_over }
  claim before Terminal.set_input_mode(mode) {
    last Turns.turn returned :command or (old @raw_modes.are_held and mode == :normal)
  }

  // Out of the command's turn, keys are never read while the person's terminal hides them.
  claim before Net.read_some(_) {
    last Turns.turn returned :command
      or last Turns.turn returned :lines_left_over and last shows_lines(old @own) returned true
  }

  claim if old @raw_modes.are_held and not @raw_modes.are_held {
    Terminal.set_input_mode(:normal) called
  }

  claim if @raw_modes.are_held and not foreground.is_in_background returned true {
    last Turns.turn returned :command
  }

  turn = @turns.turn(@command)
  if foreground.is_in_background(@own) { return false }

  if turn == :command {
    if not @raw_modes.hold() or not @keys.read_raw() { return false }
  } else {
    @raw_modes.let_go()
    @keys.watch()
    if turn == :lines_left_over and @keys.has_left_over_line() {
      @raw_modes.undo_if_stale()
      if shows_lines(@own) { @keys.read_left_over_line() }
    }

    if @keys.are_all_sent() and tasks.sleep(look_interval) != :woke { return false }
  }

  @keys.send_some()
  not tasks.is_canceled()
}

// Call this when the session ends. It works in a canceled task.
pub fn SharedTerminal.finish(edit self) {
  claim before Terminal.set_input_mode(mode) { old @raw_modes.are_held and mode == :normal }
  claim before Exec.set_modes(_) { last Turns.input_has_writers returned false }

  @raw_modes.let_go()
  if not tasks.uncanceled(forever, () => @turns.input_has_writers()) { @raw_modes.undo_if_stale() }
}
