// Shares the person's terminal with the programs at the other ends of the command's pipes. Any of
// those may ask for a password, so the recorded command has to take turns with them.
import exec
import net
import tasks
import unix
import ./backlog { Backlog, Look, end_mark, restore_end_keys }
import ./echo { Echo }
import ./foreground { look_interval }
import ./pipe { Pipe }
import ./printed { Printed }

// By then it has looked, and acted.
pub const time_to_change = 2 * look_interval + 10ms

type Turn = others | lines_left_over | command

type ModeChange { found: exec.TerminalModes, raw: exec.TerminalModes }

pub type Turns {
  own: net.ConnId,      // the person's terminal
  command: net.ConnId,  // the command's
  echo: read Echo,
  input: Pipe?,
  has_other_pipes: Bool,
  first_asker: Int? = none,  // the process group that first asked for single or hidden keys
  is_holding: Bool = false,  // whether the recorder has made the person's terminal raw
  last_change: ModeChange? = none,
  backlog: Backlog? = none,       // if the terminal has been left alone since keys were last read
  keys: List<u8> = [],            // those that the command's terminal hasn't had room for
  were_keys_shown: Bool = false,  // by the person's terminal, as they were typed
}

pub fn Turns.new(
  own: net.ConnId,
  command: net.ConnId,
  echo: Echo,
  take input: Pipe?,
  has_other_pipes: Bool,
) -> Turns {
  Turns { own, command, echo, input, has_other_pipes }
}

// Relays keys for a moment if it's the command's turn, and otherwise leaves the terminal alone.
// Returns false if the terminal has gone, the recorder is in the background, or it's canceled.
pub fn Turns.step(edit self) -> Bool {
  // In the others' turn, no key is read, and the only change of modes is to let go.
  claim before Net.read(_) { false }
  claim before Exec.set_modes(_) { last Turns.turn returned :command | :lines_left_over }
  claim before Terminal.set_input_mode(mode) {
    last Turns.turn returned :command or (old @is_holding and mode == :normal)
  }

  // Out of the command's turn, keys are never read while the person's terminal hides them.
  claim before Net.read_some(_) {
    last Turns.turn returned :command
      or last Turns.turn returned :lines_left_over and last shows_lines(old @own) returned true
  }

  claim if old @is_holding and not @is_holding { Terminal.set_input_mode(:normal) called }
  claim if @is_holding and not foreground.is_in_background returned true {
    last Turns.turn returned :command
  }

  turn = @turn()
  if foreground.is_in_background(@own) { return false }

  if turn != :command {
    @let_go()
    @watch_backlog()
    if turn == :lines_left_over { @read_left_over_lines() }
    if @keys.is_empty() and tasks.sleep(look_interval) != :woke { return false }
  } else if not @hold() or not @read_keys() {
    return false
  }

  // A command that isn't reading mustn't keep the recorder from letting go.
  if not @keys.is_empty() and not tasks.limit_waits(look_interval, () => @send_keys()) {
    @keys.clear()
  }

  not tasks.is_canceled()
}

fn Turns.send_keys(edit self) -> Bool {
  if @were_keys_shown {
    echo.send_without_showing(edit @keys, @command)
  } else {
    @echo.send(edit @keys, @command)
  }
}

// Call this when the session ends. It works in a canceled task.
pub fn Turns.finish(edit self) {
  claim before Terminal.set_input_mode(mode) { old @is_holding and mode == :normal }
  claim before Exec.set_modes(_) { last Turns.input_has_writers returned false }

  @let_go()
  if not tasks.uncanceled(forever, () => @input_has_writers()) { @undo_stale_raw_modes() }
}

fn Turns.input_has_writers(edit self) -> Bool {
  claim result == (@input is some(pipe) and not pipe.has_closed)

  edit @input is some(pipe) and pipe.has_writers()
}

fn Turns.turn(edit self) -> Turn {
  // While the input has writers, only a command that has printed text and has its echo off gets any
  // keys. So one that an earlier command may want is never taken for a terminal that would echo it.
  claim if @input is some(pipe) and not pipe.has_closed {
    result != :lines_left_over
      and (result == :command) == (Printed.has_text returned true and has_echo_off returned true)
      and if result == :command { last Exec.modes returned :ok(modes) and not modes.has(:echo) }
  } else if @has_other_pipes {
    result != :others and if result == :command { Printed.has_text returned true }
  } else {
    result == :command
  }

  if @input_has_writers() {
    return if Printed.has_text() and has_echo_off(@command) { :command } else { :others }
  }

  if not @has_other_pipes or (Printed.has_text() and @wants_each_key()) {
    :command
  } else {
    :lines_left_over
  }
}

// Whether the command is asking for hidden or single keys.
pub fn is_asking(command: net.Conn) -> Bool { Printed.has_text() and not shows_lines(command) }

// A shell that has asked goes on wanting them while it runs a job, so that Ctrl-C just stops that.
fn Turns.wants_each_key(edit self) -> Bool {
  asks = is_asking(@command)
  :ok(group) = Exec.foreground(@command) else return asks
  if asks and @first_asker is none { @first_asker = group }
  asks or (@first_asker is some(asker) and asker != group)
}

// Whether it's in its usual modes, which no password prompt leaves it in.
fn shows_lines(terminal: net.Conn) -> Bool {
  claim if result { last Exec.modes returned :ok(modes) and modes.has(:echo) }

  Exec.modes(terminal) is :ok(modes) and modes.has(:echo) and modes.has(:icanon)
}

fn has_echo_off(terminal: net.Conn) -> Bool {
  Exec.modes(terminal) is :ok(modes) and not modes.has(:echo)
}

// Makes the terminal raw, or raw again if a shell or another prompt has put back its own modes.
fn Turns.hold(edit self) -> Bool {
  :ok(now) = Exec.modes(@own) else return false
  if @is_holding and not now.has(:icanon) { return true }

  @undo_stale_raw_modes()
  :ok(found) = Exec.modes(@own) else return false
  if Terminal.set_input_mode(:raw) is :failed(_) { return false }

  @is_holding = true
  if Exec.modes(@own) is :ok(raw) { @last_change = ModeChange { found, raw } }
  true
}

// Puts back the modes that this turn began with. That only fails if the terminal has gone.
fn Turns.let_go(edit self) {
  if @is_holding { _ = Terminal.set_input_mode(:normal) }
  @is_holding = false
}

// A prompt that began during a turn, and ended after it, has put back the recorder's raw modes.
fn Turns.undo_stale_raw_modes(self) {
  change = @last_change else return
  if Exec.modes(@own) is :ok(now) and now == change.raw { _ = Exec.set_modes(@own, change.found) }
}

fn Turns.watch_backlog(edit self) {
  var backlog = @backlog else Backlog()
  backlog.note(Look {
    time: Clock.monotonic(),
    is_echo_off: has_echo_off(@own),
    has_input: Net.peek(@own) is :has_input,
  })

  @backlog = backlog
}

fn Turns.read_left_over_lines(edit self) {
  backlog = @backlog else return
  if not @keys.is_empty() or not backlog.has_left_over_line(Printed.has_text()) { return }

  @undo_stale_raw_modes()
  if not shows_lines(@own) { return }

  // A read gives one line, which has no line break if Ctrl-D ended it.
  var line = List<u8>()
  has_ended = not foreground.read_keys(@own, edit line)
  if has_ended or line.last() is some(last) and last is not '\n' | '\r' { line.push(end_mark) }
  @take_waiting(line, backlog)
  @were_keys_shown = backlog.was_shown()
}

// Takes keys that were typed while the terminal was left alone.
fn Turns.take_waiting(edit self, take waiting: List<u8>, backlog: Backlog) {
  :ok(modes) = Exec.modes(@command) else return
  if modes.has(:echo) { waiting.truncate(backlog.safe_size(waiting)) }
  restore_end_keys(edit waiting, modes.character(:eof))
  @keys.append(waiting)
}

fn Turns.read_keys(edit self) -> Bool {
  @were_keys_shown = false
  if @backlog.take() is some(backlog) {
    var waiting = List<u8>()
    _ = foreground.read_keys(@own, edit waiting)
    @take_waiting(waiting, backlog)
  }

  not @keys.is_empty()
    or not tasks.limit_waits(look_interval, () => foreground.wait_for_keys(@own))
    or foreground.read_keys(@own, edit @keys)
}
