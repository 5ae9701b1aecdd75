// Decides whose turn it is at the person's terminal. The programs at the other ends of the
// command's pipes use it too, and any of those may ask for a password.
import exec
import net
import tasks
import ./foreground { look_interval }
import ./pipe { Pipe }
import ./printed { Printed }
import ./terminal_modes { has_echo_off, shows_lines }

// By then the recorder has looked whose turn it is, and acted.
const time_to_change = 2 * look_interval + 10ms

pub type Turn =
  | others           // The terminal is left alone.
  | lines_left_over  // So it is, but a line that none of the others reads goes to the command.
  | command          // The terminal is raw, and each key goes to the command.

pub type Turns {
  input: Pipe?,
  has_other_pipes: Bool,
  first_asker: Int? = none,  // the process group that first asked for single or hidden keys
}

pub fn Turns.new(take input: Pipe?, has_other_pipes: Bool) -> Turns {
  Turns { input, has_other_pipes }
}

// If not, it's always the command's turn.
pub fn Turns.are_needed(self) -> Bool { @input is not none or @has_other_pipes }

// While the terminal is left alone, Ctrl-C and Ctrl-\ come as signals. They're the command's,
// unless it's just the last in a pipeline.
pub fn Turns.key_signals_are_commands(self) -> Bool { @has_other_pipes }

pub fn Turns.input_has_writers(edit self) -> Bool {
  claim result == (@input is some(pipe) and not pipe.has_closed)

  edit @input is some(pipe) and pipe.has_writers()
}

// `command` is the command's terminal.
pub fn Turns.turn(edit self, command: net.Conn) -> Turn {
  // While the input has writers, only a command that has printed text and has its echo off gets any
  // keys. So one that an earlier command may want is never taken for a terminal that would echo it.
  claim if @input is some(pipe) and not pipe.has_closed {
    result != :lines_left_over
      and (result == :command) == (Printed.has_text returned true and has_echo_off returned true)
      and if result == :command { last Exec.modes returned :ok(modes) and not modes.has(:echo) }
  } else if @has_other_pipes {
    result != :others and if result == :command { Printed.has_text returned true }
  } else {
    result == :command
  }

  if @input_has_writers() {
    return if Printed.has_text() and has_echo_off(command) { :command } else { :others }
  }

  if not @has_other_pipes or (Printed.has_text() and @wants_each_key(command)) {
    :command
  } else {
    :lines_left_over
  }
}

// Whether the command is asking for hidden or single keys.
fn is_asking(command: net.Conn) -> Bool { Printed.has_text() and not shows_lines(command) }

// A shell that has asked goes on wanting them while it runs a job, so that Ctrl-C just stops that.
fn Turns.wants_each_key(edit self, command: net.Conn) -> Bool {
  asks = is_asking(command)
  :ok(group) = Exec.foreground(command) else return asks
  if asks and @first_asker is none { @first_asker = group }
  asks or (@first_asker is some(asker) and asker != group)
}

// Holds the command's output back while the turn changes. A prompt mustn't appear before the
// person's terminal hides their keys. Nor must what follows it reach another program, which may
// then ask, before the recorder has let go.
pub type Pacer { turns: read Turns, was_asking: Bool = false }

pub fn Pacer.new(turns: Turns) -> Pacer { Pacer { turns } }

// Call this before each piece of output is shown.
pub fn Pacer.wait_for_turn(edit self, command: net.Conn) {
  if not @turns.has_other_pipes { return }

  asks = is_asking(command)
  if asks != @was_asking { _ = tasks.sleep(time_to_change) }
  @was_asking = asks
}
