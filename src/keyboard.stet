// Passes the person's keys to the command. In the recorder, only `Keyboard.relay` sees them.
import error
import exec
import net
import sockets
import tasks
import unix
import ./echo { Echo }
import ./foreground
import ./pipe { Pipe }
import ./pty { end_key_interval }
import ./shared_terminal { SharedTerminal }
import ./turns { Turns }

// If standard input is the command's data, keys come from the terminal that the recorder runs on.
type Source = standard_input(net.ConnId) | own_terminal(net.Conn) | nowhere

pub type Keyboard {
  source: Source,
  echo: Echo = Echo.unneeded(),
  pub readonly turns: Turns = Turns(input: none, has_other_pipes: false),
}
  claim @source is not :nowhere or not @is_shared()

fn Keyboard.is_shared(self) -> Bool { @turns.are_needed() }

// `arguments` are the command's.
pub fn Keyboard.open(arguments: [Text]) -> Keyboard {
  claim never uses network.io

  // Input that isn't a terminal is never taken for keys.
  claim if succeeds and result.source is :standard_input(_) {
    Terminal.is_terminal(:input) returned true
  }

  if Terminal.is_terminal(:input) {
    return match Exec.standard_stream(:input) {
      :ok(input) => Keyboard {
        source: :standard_input(input),
        echo: Echo.open(input),
        turns: Turns(input: none, has_other_pipes: pipe.has_other_pipes(arguments)),
      }
      :failed(cause) => fail error.other("the terminal can't be opened: {cause}")
    }
  }

  if is_background_job_of_script() { return Keyboard { source: :nowhere } }

  :ok(opened) = Exec.open_stream("/dev/tty", :reads) else return Keyboard { source: :nowhere }
  (echo, has_other_pipes) = (Echo.open(opened), pipe.has_other_pipes(arguments))
  Keyboard { source: :own_terminal(opened), echo, turns: Turns(Pipe.of_input(), has_other_pipes) }
}

// A script's `&` leaves a job in the foreground group, and only has it ignore these two signals.
// Catching leaves out those that are ignored, and it's undone at once, so any grace period will do.
fn is_background_job_of_script() -> Bool {
  :held(level, caught) = Signals.catch([:int, :quit], false, 1000) else return false
  _ = Signals.release(level, false)
  caught.is_empty()
}

fn Keyboard.terminal(self) -> net.ConnId? {
  match @source {
    :standard_input(input) => input
    :own_terminal(own) => own.id()
    :nowhere => none
  }
}

pub fn Keyboard.is_in_background(self) -> Bool {
  @terminal() is some(own) and foreground.is_in_background(own)
}

// Whether what the person types is meant for the command. Standard input may be some other terminal
// than the one that the recorder runs on, and then it has no foreground.
fn Keyboard.has_keys(self) -> Bool {
  match @source {
    :standard_input(_) => not @is_in_background()
    :own_terminal(own) =>
      Exec.foreground(own) is :ok(group) and group == Process.identity().process_group
    :nowhere => false
  }
}

// Whether keys can still come, after `fg`.
fn Keyboard.has_keys_later(self) -> Bool { @source is :standard_input(_) and @is_in_background() }

// The modes for the command's terminal. Call this before the person's is made raw.
pub fn Keyboard.modes(self) -> exec.TerminalModes {
  claim never uses network.io

  // Nobody is typing, so the keys that end its input shouldn't show.
  if @source is not :standard_input(_) and not @has_keys() {
    var modes = exec.TerminalModes {}
    modes.set([:echo], false)
    return modes
  }

  if @terminal() is some(own) and Exec.modes(own) is :ok(modes) {
    return if not @is_shared() and @has_keys() { modes } else { without_prompt(modes) }
  }

  fail error.other("the terminal's modes can't be read")
}

// Undoes what a prompt in the pipeline, or the shell's own, may have done to the person's modes.
// One that reads raw keys also changes how Enter, Ctrl-C and line breaks work.
fn without_prompt(take modes: exec.TerminalModes) -> exec.TerminalModes {
  claim result.has(:echo) and result.has(:icanon)

  if modes.has(:echo) and modes.has(:icanon) { return modes }

  modes.set(
    [:echo, :echoe, :echok, :echoctl, :icanon, :iexten, :isig, :icrnl, :opost, :onlcr],
    true,
  )
  modes.set([:echonl, :inlcr, :igncr], false)
  modes.set_character(:min, 1)
  modes.set_character(:time, 0)
  modes
}

// Has each key, even Ctrl-C, come as a byte with no echo, so that the command's terminal decides
// what it does. If the terminal is shared, `relay` does that when it's the command's turn.
pub fn Keyboard.make_raw(self) {
  claim before Terminal.set_input_mode(_) { not @is_shared() }

  if @is_shared() { return }
  if @has_keys() and Terminal.set_input_mode(:raw) is :failed(cause) {
    fail error.other("the terminal's mode can't be set: {cause}")
  }
}

// This only fails if the terminal has gone.
pub fn Keyboard.restore(self) {
  claim before Terminal.set_input_mode(_) { not @is_shared() }

  if not @is_shared() and @has_keys() { _ = Terminal.set_input_mode(:normal) }
}

// Runs until it's canceled. `end_key` is the key that ends input, which is usually Ctrl-D.
pub fn Keyboard.relay(self, terminal: net.ConnId, end_key: u8) {
  claim never uses files

  // Standard error may be a file too.
  claim never uses Stderr
  claim never uses Log

  // If the terminal is shared, keys are only read by taking turns.
  claim never uses Net.read except [SharedTerminal.step, Keyboard.relay_while_there_are_keys]
  claim before Keyboard.relay_while_there_are_keys(_) { not @is_shared() }
  claim (Keyboard.relay_in_turns called) == @is_shared()

  if @is_shared() {
    @relay_in_turns(terminal, end_key)
  } else {
    @relay_every_key(terminal, end_key)
  }
}

fn Keyboard.relay_in_turns(self, terminal: net.ConnId, end_key: u8) {
  own = @terminal() else panic("only a terminal can be shared")
  var shared = SharedTerminal(own, terminal, @echo, @turns)
  loop {
    while @has_keys() and shared.step() {}
    if not @pause_without_keys(terminal, end_key) { break }
  }

  if @has_keys() { shared.finish() }
}

fn Keyboard.relay_every_key(self, terminal: net.ConnId, end_key: u8) {
  loop {
    @relay_while_there_are_keys(terminal)
    if not @pause_without_keys(terminal, end_key) { break }
  }
}

// If keys may come later, the command's reads wait, as they would unrecorded. Otherwise this ends
// them. Returns false if it's canceled.
fn Keyboard.pause_without_keys(self, terminal: net.ConnId, end_key: u8) -> Bool {
  if @has_keys_later() { return tasks.sleep(foreground.look_interval) == :woke }

  _ = Net.write(terminal, [end_key])
  tasks.sleep(end_key_interval) == :woke
}

fn Keyboard.relay_while_there_are_keys(self, terminal: net.ConnId) {
  own = @terminal() else return
  if not @has_keys() { return }

  @make_raw() catch _ { return }
  tasks.cancel_when(() => @copy_keys(own, terminal), () => @wait_for_background())
}

fn Keyboard.copy_keys(self, from: net.Conn, to: net.ConnId) {
  var keys = List<u8>()
  while foreground.wait_for_keys(from) and foreground.read_keys(from, edit keys) {
    while not keys.is_empty() {
      if not @echo.send(edit keys, to) or tasks.is_canceled() { return }
    }
  }
}

fn Keyboard.wait_for_background(self) {
  while @has_keys() and tasks.sleep(end_key_interval) == :woke {}
}
