// Shares the person's terminal with the commands that are earlier in a pipeline. Any of those may
// ask for a password while it can still write to the pipe, so the recorded command has to take
// turns with them.
import exec
import net
import tasks
import unix
import ./backlog { Backlog, restore_end_keys }
import ./echo { Echo }
import ./foreground
import ./pipe { Pipe }
import ./printed { Printed }

// Nothing tells the recorder when a terminal's modes change, so it looks this often.
const look_interval = 20ms

type ModeChange { found: exec.TerminalModes, raw: exec.TerminalModes }

pub type Turns {
  own: read net.Conn,   // the person's terminal
  command: net.ConnId,  // the command's
  echo: read Echo,
  input: Pipe,
  is_holding: Bool = false,  // whether the recorder has made the person's terminal raw
  last_change: ModeChange? = none,
  backlog: Backlog? = none,  // if the terminal has been left alone since keys were last read
  keys: List<u8> = [],       // those that the command's terminal hasn't had room for
}

pub fn Turns.new(own: net.Conn, command: net.ConnId, echo: Echo, take input: Pipe) -> Turns {
  Turns { own, command, echo, input }
}

// Relays keys for a moment if it's the command's turn, and otherwise leaves the terminal alone.
// Returns false if the terminal has gone, the recorder is in the background, or it's canceled.
pub fn Turns.step(edit self) -> Bool {
  // Out of turn, no key is read, and the only change of modes is to let go.
  claim before Net.read(_) { last Turns.is_commands_turn returned true }
  claim before Net.read_some(_) { last Turns.is_commands_turn returned true }
  claim before Exec.set_modes(_) { last Turns.is_commands_turn returned true }
  claim before Terminal.set_input_mode(mode) {
    last Turns.is_commands_turn returned true or (old @is_holding and mode == :normal)
  }

  claim if old @is_holding and not @is_holding { Terminal.set_input_mode(:normal) called }
  claim if @is_holding and not foreground.is_in_background returned true {
    last Turns.is_commands_turn returned true
  }

  is_commands_turn = @is_commands_turn()
  if foreground.is_in_background(@own) { return false }

  if not is_commands_turn {
    @let_go()
    @watch_backlog()
    if tasks.sleep(look_interval) != :woke { return false }
  } else if not @hold() or not @read_keys() {
    return false
  }

  // A command that isn't reading mustn't keep the recorder from letting go.
  if not @keys.is_empty()
      and not tasks.limit_waits(look_interval, () => @echo.send(edit @keys, @command)) {
    @keys.clear()
  }

  not tasks.is_canceled()
}

// Call this when the session ends. It works in a canceled task.
pub fn Turns.finish(edit self) {
  claim before Terminal.set_input_mode(mode) { old @is_holding and mode == :normal }
  claim before Exec.set_modes(_) { last Pipe.has_writers returned false }

  @let_go()
  if not tasks.uncanceled(forever, () => @input.has_writers()) { @undo_stale_raw_modes() }
}

fn Turns.is_commands_turn(edit self) -> Bool {
  claim result
    == (@input.has_closed or (Printed.has_text returned true and has_echo_off returned true))

  // A key that an earlier command may want is never taken for a terminal that would echo it.
  claim if result and not @input.has_closed {
    last Exec.modes returned :ok(modes) and not modes.has(:echo)
  }

  not @input.has_writers() or (Printed.has_text() and has_echo_off(@command))
}

fn has_echo_off(terminal: net.Conn) -> Bool {
  Exec.modes(terminal) is :ok(modes) and not modes.has(:echo)
}

// Makes the terminal raw, or raw again if a shell or another prompt has put back its own modes.
fn Turns.hold(edit self) -> Bool {
  :ok(now) = Exec.modes(@own) else return false
  if @is_holding and not now.has(:icanon) { return true }

  @undo_stale_raw_modes()
  :ok(found) = Exec.modes(@own) else return false
  if Terminal.set_input_mode(:raw) is :failed(_) { return false }

  @is_holding = true
  if Exec.modes(@own) is :ok(raw) { @last_change = ModeChange { found, raw } }
  true
}

// Puts back the modes that this turn began with. That only fails if the terminal has gone.
fn Turns.let_go(edit self) {
  if @is_holding { _ = Terminal.set_input_mode(:normal) }
  @is_holding = false
}

// A prompt that began during a turn, and ended after it, has put back the recorder's raw modes.
fn Turns.undo_stale_raw_modes(self) {
  change = @last_change else return
  if Exec.modes(@own) is :ok(now) and now == change.raw { _ = Exec.set_modes(@own, change.found) }
}

fn Turns.watch_backlog(edit self) {
  var backlog = @backlog else Backlog()
  backlog.look(has_echo_off(@own), Net.peek(@own) is :has_input)
  @backlog = backlog
}

fn Turns.read_backlog(edit self, backlog: Backlog) {
  :ok(modes) = Exec.modes(@command) else return
  var waiting = List<u8>()
  _ = foreground.read_keys(@own, edit waiting)
  if modes.has(:echo) { waiting.truncate(backlog.safe_size(waiting)) }
  restore_end_keys(edit waiting, modes.character(:eof))
  @keys.append(waiting)
}

fn Turns.read_keys(edit self) -> Bool {
  if @backlog.take() is some(backlog) { @read_backlog(backlog) }
  if not @keys.is_empty() { return true }

  not tasks.limit_waits(look_interval, () => foreground.wait_for_keys(@own))
    or foreground.read_keys(@own, edit @keys)
}
