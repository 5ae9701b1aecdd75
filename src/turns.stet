// Shares the person's terminal with the commands that are earlier in a pipeline. Any of those may
// ask for a password while it can still write to the pipe, so the recorded command has to take
// turns with them.
import exec
import net
import tasks
import unix
import ./pipe { Pipe }
import ./printed { Printed }

const chunk_size = 4096

// Nothing tells the recorder when a terminal's modes change, so it looks this often.
const look_interval = 20ms

pub type Turns {
  own: read net.Conn,   // the person's terminal
  command: net.ConnId,  // the command's
  input: Pipe,
  is_holding: Bool = false,  // whether the recorder has made the person's terminal raw
  keys: List<u8> = [],       // those that the command's terminal hasn't had room for
}

pub fn Turns.new(own: net.Conn, command: net.ConnId, take input: Pipe) -> Turns {
  Turns { own, command, input }
}

// Relays keys for a moment if it's the command's turn, and otherwise leaves the terminal alone.
// Returns false if the terminal has gone, or if it's canceled.
pub fn Turns.step(edit self) -> Bool {
  if not @is_commands_turn() {
    @let_go()
    if tasks.sleep(look_interval) != :woke { return false }
  } else if not @hold() or not @read_keys() {
    return false
  }

  // A command that isn't reading mustn't keep the recorder from letting go.
  if not @keys.is_empty() {
    (ending, sent) =
      tasks.limit_waits(look_interval, () => net.write_counted(@command, @keys, forever))
    @keys.remove_range(0, if ending is :closed { @keys.size } else { sent })
  }

  not tasks.is_canceled()
}

fn Turns.is_commands_turn(edit self) -> Bool {
  not @input.has_writers() or (Printed.has_text() and has_echo_off(@command))
}

fn has_echo_off(terminal: net.Conn) -> Bool {
  Exec.modes(terminal) is :ok(modes) and not modes.has(:echo)
}

// A shell resets the terminal when it stops a job, so it may have to be made raw again.
fn Turns.hold(edit self) -> Bool {
  :ok(modes) = Exec.modes(@own) else return false
  if @is_holding and not modes.has(:icanon) { return true }
  if Terminal.set_input_mode(:raw) is :failed(_) { return false }

  @is_holding = true
  true
}

// Puts back the modes that this turn began with. That only fails if the terminal has gone.
fn Turns.let_go(edit self) {
  if @is_holding { _ = Terminal.set_input_mode(:normal) }
  @is_holding = false
}

fn Turns.read_keys(edit self) -> Bool {
  if not @keys.is_empty() { return true }

  tasks.limit_waits(look_interval, () => Net.read(@own, edit @keys, chunk_size)) is :ok(_)
    | :timed_out
}
