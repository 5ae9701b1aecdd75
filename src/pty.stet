// The recorder's end of a command that runs on a pseudo-terminal, which is set up like the person's
// own. It starts the command, reads its output, passes on signals and learns of its exit. The
// command isn't the recorder's child, but its `leader`'s, so starting and ending it go through
// that.
import error
import exec
import net
import system
import tasks
import unix
import ./leader
import ./recording { Window, max_side }
import ./reports
import ./roles

pub const usual_window = Window { columns: 80, rows: 24 }
pub const chunk_size = 64 << 10

// A terminal's input has no lasting end, and a shell can miss a Ctrl-D that comes while it's
// changing modes, so that key is repeated.
pub const end_key_interval = 200ms

// How often a terminal that the command has closed is tried again.
const reopen_interval = 50ms

pub type Pty { leader: exec.Child, report_pipe: net.ConnId, pub readonly terminal: net.ConnId }

// The size of the person's window, or as much of it as a recording can hold. The command is given
// this size, so what it draws always fits the recording. Returns none if no terminal gives a size,
// as when the window has just been closed.
pub fn own_window() -> Window? {
  for stream in [unix.Stream.output, :input] {
    if Terminal.size(stream) is :ok(columns, rows) and columns > 0 and rows > 0 {
      return Window { columns: min(columns, max_side), rows: min(rows, max_side) }
    }
  }

  none
}

pub fn Pty.start(
  program: Setting,
  arguments: [Text],
  window: Window,
  modes: exec.TerminalModes,
) -> Pty {
  options = exec.Start {
    // A terminal would cut long lines, change line endings and obey control characters.
    input: if Terminal.is_terminal(:input) { :terminal } else { :inherit },
    output: :terminal,
    error: :pipe,
    columns: window.columns,
    rows: window.rows,
    terminal_modes: modes,
    passes_inherited_fds: true,  // as for `diff <(a) <(b)`
  }

  // It outlives a recorder that's killed, so that an editor or a shell can save its work, as when a
  // window closes.
  words = ["{program}"] + arguments
  child = match exec.start_detached(roles.command(:lead_session, words), options) {
    :started(id) => id.into_owner()
    :not_runnable => panic("this program is running")
    :failed(cause) => fail error.other("{program} can't be run: {cause}")
  }

  // It's only given for the first stream that's on it.
  terminal = Exec.stream(child, :input)
    else Exec.stream(child, :output)
    else panic("the command has a terminal")
  report_pipe = Exec.stream(child, :error) else panic("the leader has a pipe")
  match tasks.uncanceled(forever, () => reports.receive(report_pipe)) {
    some(:started) => Pty { leader: child, report_pipe, terminal }
    some(:cannot_start(reason)) => fail error.other("{program} {system.unquoted_line(reason)}")
    some(:exited(_)) | none => fail error.other("{program} can't be run")
  }
}

// Returns the command's exit code, or none if it's canceled first.
pub fn Pty.wait_for_exit(self) -> u8? {
  if reports.receive(@report_pipe) is some(:exited(code)) { return code }
  if tasks.is_canceled() { none } else { leader.wait_for_exit(@leader) }
}

// Has the leader end the command, which may take it `leader.hang_up_grace`.
pub fn Pty.hang_up(self) {
  for kind in [unix.SignalKind.hup, :cont] { _ = Exec.signal(@leader, kind, group: false) }
}

// Passes on SIGINT or SIGQUIT, as the key for it would. That key's echo would end the session if
// the signal had ended the output's reader too, so it's only for a command such as sudo.
pub fn interrupt(terminal: net.ConnId, kind: unix.SignalKind) {
  :ok(group) = Exec.foreground(terminal) else return
  if group > 1
      and ProcessControl.signal_group(group, kind) is :failed(:denied)
      and Exec.modes(terminal) is :ok(modes) {
    _ = Net.write(terminal, [modes.character(if kind == :int { :intr } else { :quit })])
  }
}

// Waits until it has gone, and returns its exit code.
pub fn Pty.kill_leader(self) -> u8 { leader.kill(@leader) }

// Waits until there's output to add, or until it's canceled. A command may close its terminal and
// run on, and even open /dev/tty later to ask for a password, so the output never ends.
pub fn Pty.wait_for_output(self, edit output: List<u8>) {
  while Net.read(@terminal, edit output, chunk_size) is :closed | :malformed {
    if tasks.sleep(reopen_interval) != :woke { return }
  }
}

// Once the command has ended, the output does end, when no job has the terminal. Returns false
// then, or if nothing comes in time.
pub fn Pty.wait_for_jobs_output(self, edit output: List<u8>, patience: Duration) -> Bool {
  patience > 0s
    and tasks.limit_waits(patience, () => Net.read(@terminal, edit output, chunk_size)) is :ok(_)
}

// The terminal is `closed` once neither the command nor any of its jobs has it.
pub type Waiting = some_output | nothing | closed

// Adds output that has already arrived.
pub fn Pty.read_waiting_output(self, edit output: List<u8>) -> Waiting {
  :ok(size) = Net.read_some(@terminal, edit output, chunk_size) else return :closed
  if size > 0 { :some_output } else { :nothing }
}
