// Reads a terminal's modes, and holds the person's raw for a turn at a time.
import exec
import net

// Whether it's in its usual modes, which no password prompt leaves it in.
pub fn shows_lines(terminal: net.Conn) -> Bool {
  claim if result { last Exec.modes returned :ok(modes) and modes.has(:echo) }

  Exec.modes(terminal) is :ok(modes) and modes.has(:echo) and modes.has(:icanon)
}

pub fn has_echo_off(terminal: net.Conn) -> Bool {
  Exec.modes(terminal) is :ok(modes) and not modes.has(:echo)
}

type ModeChange { found: exec.TerminalModes, raw: exec.TerminalModes }

pub type RawModes {
  own: net.ConnId,  // the person's terminal
  pub readonly are_held: Bool = false,
  last_change: ModeChange? = none,
}

pub fn RawModes.new(own: net.ConnId) -> RawModes { RawModes { own } }

// Makes the terminal raw, or raw again if a shell or another prompt has put back its own modes.
// Returns false if it has gone.
pub fn RawModes.hold(edit self) -> Bool {
  :ok(now) = Exec.modes(@own) else return false
  if @are_held and not now.has(:icanon) { return true }

  @undo_if_stale()
  :ok(found) = Exec.modes(@own) else return false
  if Terminal.set_input_mode(:raw) is :failed(_) { return false }

  @are_held = true
  if Exec.modes(@own) is :ok(raw) { @last_change = ModeChange { found, raw } }
  true
}

// Puts back the modes that this turn began with. That only fails if the terminal has gone.
pub fn RawModes.let_go(edit self) {
  if @are_held { _ = Terminal.set_input_mode(:normal) }
  @are_held = false
}

// A prompt that began during a turn, and ended after it, has put back the recorder's raw modes.
pub fn RawModes.undo_if_stale(self) {
  change = @last_change else return
  if Exec.modes(@own) is :ok(now) and now == change.raw { _ = Exec.set_modes(@own, change.found) }
}
