// Starts a command on a pseudo-terminal that's set up like the person's own terminal.
import error
import exec
import net
import tasks
import unix
import ./recording { Window, max_side }

pub const usual_window = Window { columns: 80, rows: 24 }
const chunk_size = 64 << 10

// How often a terminal that the command has closed is tried again.
const reopen_interval = 50ms

pub data Pty { child: exec.Child, terminal: net.ConnId }

// The size of the person's window, or as much of it as a recording can hold. The command is given
// this size, so what it draws always fits the recording. Returns none if no terminal gives a size,
// as when the window has just been closed.
pub fn own_window() -> Window? {
  for stream in [unix.Stream.output, :input] {
    if Terminal.size(stream) is :ok(columns, rows) and columns > 0 and rows > 0 {
      return Window { columns: min(columns, max_side), rows: min(rows, max_side) }
    }
  }

  none
}

pub fn Pty.start(
  program: Setting,
  arguments: [Text],
  window: Window,
  modes: exec.TerminalModes,
) -> Pty {
  options = exec.Start {
    // A terminal would cut long lines, change line endings and obey control characters.
    input: if Terminal.is_terminal(:input) { :terminal } else { :inherit },
    output: :terminal,
    error: :terminal,
    columns: window.columns,
    rows: window.rows,
    terminal_modes: modes,
    passes_inherited_fds: true,  // as for `diff <(a) <(b)`
    // If the recorder is killed, an editor or a shell can save its work, as when a window closes.
    parent_death_signal: :hup,
  }

  child = match exec.start(exec.any_program(program, arguments), options) {
    :started(started) => started
    :not_runnable => fail error.other("{program} isn't a program")
    :failed(cause) => fail error.other("{program} can't be run: {cause}")
  }

  // It's only given for the first stream that's on it.
  terminal = Exec.stream(child, :input)
    else Exec.stream(child, :output)
    else panic("the command has a terminal")
  Pty { child, terminal }
}

// Signals the command and the rest of its process group, unless it has ended.
pub fn Pty.signal(self, kind: unix.SignalKind) { _ = Exec.signal(@child, kind, group: true) }

// Waits until the command ends, or until it's canceled. A command that stops is resumed, since its
// terminal has no shell above it to do that, and the person's keys go nowhere else.
pub fn Pty.wait_for_end(self) -> exec.StopResult {
  loop {
    match Exec.wait(@child) {
      :stopped(_) => @signal(:cont)
      :exited(code) => return :exited(code)
      :killed(signal) => return :killed(signal)
      :closed | :malformed => return :gone
      :timed_out | :canceled => return :timed_out
    }
  }
}

// Waits until there's output to add, or until it's canceled. A command may close its terminal and
// run on, and even open /dev/tty later to ask for a password, so the output never ends.
pub fn Pty.wait_for_output(self, edit output: List<u8>) {
  while Net.read(@terminal, edit output, chunk_size) is :closed | :malformed {
    if tasks.sleep(reopen_interval) != :woke { return }
  }
}

// Adds output that has already arrived, and returns false if there's none.
pub fn Pty.read_waiting_output(self, edit output: List<u8>) -> Bool {
  Net.read_some(@terminal, edit output, chunk_size) is :ok(size) and size > 0
}
