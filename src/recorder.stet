// Runs a command on a pseudo-terminal, and shows and records all that it prints.
import exec
import io
import sockets
import system
import tasks
import unix
import ./concealed { Filter }
import ./echo
import ./foreground
import ./journal { Journal }
import ./keeper
import ./keyboard { Keyboard }
import ./leader
import ./printed { Printed, TextFinder }
import ./pty { Pty }
import ./recording { Event, Header, Recording, Window, max_side }
import ./shared_terminal { SharedTerminal }
import ./turns { Pacer }

// More than a pseudo-terminal can hold. A job that outlives the command could print forever.
const max_leftover_bytes = 1 << 20

// How long the jobs that the command leaves are still recorded.
const jobs_grace = 1s

// How long the leader gets to end the command when the recorder is told to stop.
const leader_grace = leader.hang_up_grace + 1s

// How long the recorder then gets before the signal ends it. Waiting for the command and showing
// its last output take up to 5 seconds, three writes to a slow terminal may each overrun by 2, and
// the rest is for the last sync.
const stop_limit = 15s

pub data Outcome {
  exit_code: u8,
  failure: io.Error?,      // why the recording stopped before the session did
  lost_output: io.Error?,  // why some output couldn't be shown
}

// If it `appends`, a recording that's already at the path is carried on.
pub fn record(path: Path, appends: Bool, program: Setting, arguments: [Text]) -> Outcome {
  // Only `Keyboard.relay` reads keys, and it can't reach a file. The others can't read them.
  claim never uses Stdin
  claim never uses Exec.standard_stream except [Keyboard.open]
  claim never uses Exec.open_stream except [Keyboard.open]
  claim never uses network.io except [
    Keyboard.relay,
    Pty.start,
    Pty.wait_for_exit,
    Pty.wait_for_output,
    Pty.wait_for_jobs_output,
    Pty.read_waiting_output,
    pty.interrupt,
  ]

  // These say when they may change the modes of the person's terminal.
  claim never uses Terminal.set_input_mode except [
    Keyboard.make_raw,
    Keyboard.restore,
    SharedTerminal.step,
    SharedTerminal.finish,
  ]
  claim never uses Exec.set_modes except [SharedTerminal.step, SharedTerminal.finish]

  // Input that isn't a terminal is the command's own, and the recorder reads none of it.
  claim before exec.start_detached(_, options) {
    options.input is :inherit or Terminal.is_terminal(:input) returned true or Pty.start returned _
  }

  // There's no way to show output but the one that saves it first.
  claim never uses Stdout except [Session.pass_on]

  // All that's written is a header or an event, and an event's output is what the filter last gave.
  claim before io.File.add(_, written) {
    last Header.encode returned header and header == written
      or last Event.encode returned frame and frame == written
  }

  claim before Event.encode(event) {
    if event.change is :output(saved) {
      last Filter.blank_concealed returned kept and kept == saved
    }
  }

  // A resize is only saved with a size that the person's terminal has just given.
  claim before Journal.add_resize(_, window) {
    last Terminal.size returned :ok(columns, rows)
      and window.columns == min(columns, max_side)
      and window.rows == min(rows, max_side)
  }

  // There's one filter, so it never forgets that text is concealed.
  claim Filter.new.calls.size <= 1
  claim never uses Filter.blank_concealed except [Journal.add_output]

  // The recorder replaces no file, and only removes one that it made. Its command is free to.
  claim never uses files except [
    io.create_new,
    io.open_to_write,
    io.File.add,
    io.File.lock,
    io.File.read_all,
    io.File.resize,
    io.File.stat,
    io.File.size,
    io.File.sync,
    io.list_names,
    io.read_text,
    io.stat,
    io.sync_parent,
    io.remove,
    system.private_file_modes,
    exec.start_detached,
    Exec.open_stream,
  ]

  // All that it opens as a stream to write to is a pipe, or the person's terminal to show keys on.
  claim before Exec.open_stream(opened, direction) {
    direction == :reads
      or last echo.where_to_show_keys returned some(terminal) and terminal == opened
      or last io.stat(checked) returned some(input)
        and checked == opened
        and input.kind is :pipe | :socket
  }

  claim before io.remove(removed, _) {
    any io.create_new(made, _) returned _ { made == removed }
  }

  // It only opens or cuts a file that was already there if it's told to carry on.
  claim if not appends {
    io.open_to_write never called and io.File.resize never called
  }

  // It then cuts off nothing that could be read, and only while it has the file to itself.
  claim before io.File.resize(_, size) {
    io.File.lock returned _
      and last io.File.read_all returned contents
      and last Recording.decode returned recording
      and size >= contents.size - recording.unread_bytes
  }

  // The command only runs once a file that's new, or is a recording, has taken a write.
  claim before exec.start_detached(_, _) {
    (io.create_new returned _ or Recording.decode returned _)
      and io.File.add returned _
      and io.File.sync returned _
  }

  keyboard = Keyboard.open(arguments)

  var stops: List<unix.SignalKind> = [:term, :hup], relayed: List<unix.SignalKind> = []
  edit key_signals = if keyboard.turns.key_signals_are_commands() { relayed } else { stops }
  key_signals.extend([:int, :quit])

  // Signals are caught first, so that no change of size is missed.
  (outcome, _) = sockets.until_signal(stops, stop_limit, () => {
    sockets.receive_signals(relayed, interrupts => {
      sockets.receive_signals([:winch, :cont], signals => with Printed = TextFinder() {
        run(path, appends, program, arguments, keyboard, signals, interrupts)
      })
    })
  })

  outcome
}

fn run(
  path: Path,
  appends: Bool,
  program: Setting,
  arguments: [Text],
  keyboard: Keyboard,
  signals: sockets.SignalQueue,
  interrupts: sockets.SignalQueue,
) -> Outcome {
  window = pty.own_window() else pty.usual_window
  modes = keyboard.modes()
  opened = if appends {
    journal.create_or_reopen(path, window)
  } else {
    journal.create(path, window)
  }

  command = Pty.start(program, arguments, window, modes) catch e {
    if opened.old_size is none { io.remove(path) }
    fail e
  }

  io.print_error("rewind: recording to {opened.file.name} until {program} exits")
  var session = Session {
    command,
    keyboard,
    signals,
    window,
    journal: Journal(opened),
    pacer: Pacer(keyboard.turns),
  }

  terminal = session.command.terminal
  keyboard.make_raw()
  if opened.old_size is some(size) { session.carry_on(size) }
  ending = tasks.cancel_when(
    () => session.run(),
    () => {
      _ = tasks.all(
        () => keyboard.relay(terminal, modes.character(:eof)),
        () => while interrupts.next() is some(kind) { pty.interrupt(terminal, kind) },
        () => journal.keep_synced(opened.file),
      )
    },
  )

  if ending.was_its_own { session.see_off_jobs() }
  session.journal.finish(ending.exit_code)
  keyboard.restore()
  Outcome {
    exit_code: ending.exit_code,
    failure: session.journal.failure,
    lost_output: session.lost_output,
  }
}

data Ending { exit_code: u8, was_its_own: Bool }

// Output is passed on in each of these.
type Stage = running | hanging_up | only_jobs(deadline: MonotonicTime)

// What a wait for output says of its stage.
type News = goes_on | exited(code: u8) | is_over

type Session {
  command: Pty,
  keyboard: read Keyboard,
  signals: read sockets.SignalQueue,
  window: Window,
  journal: Journal,
  pacer: Pacer,
  is_in_background: Bool = false,
  has_warned: Bool = false,
  lost_output: io.Error? = none,
}
  // Whatever stops the recording, the person is told before the session goes on.
  claim every method {
    if old @has_warned or (old @journal.failure is none and @journal.failure is not none) {
      @has_warned
    }
  }
  claim every method {
    if @has_warned and not old @has_warned { Stderr.write called }
  }
  // A failure to show output is always noted, and never forgotten.
  claim every method {
    if @lost_output is none {
      old @lost_output is none
        and every io.write_stdout failed e { e.reason is :closed | :canceled }
    }
  }

fn Session.carry_on(edit self, old_size: Size) {
  @journal.carry_on(old_size, @window)
  @warn_once_of_failure()
}

fn Session.run(edit self) -> Ending {
  @is_in_background = @keyboard.is_in_background()
  if @pass_on_during(:running) is some(exit_code) { return Ending { exit_code, was_its_own: true } }

  Ending { exit_code: @hang_up(), was_its_own: false }
}

// Passes on output until the stage is over, or it's canceled. Returns the command's exit code, if
// that's what ended it.
fn Session.pass_on_during(edit self, stage: Stage) -> u8? {
  var output = List<u8>()
  while not tasks.is_canceled() {
    output.clear()
    news = match stage {
      :running => @wait_while_running(edit output)
      :hanging_up => @wait_while_hanging_up(edit output)
      :only_jobs(deadline) => @wait_for_jobs(edit output, deadline)
    }

    if news == :is_over { break }

    was_shown = @pass_on(output)
    if news is :exited(code) { return code }

    // A command that's saving its work is still recorded, even if the window has closed.
    if not was_shown and stage != :hanging_up { break }
  }

  none
}

// It also follows the person's window, and the recorder's moves to the background and back.
fn Session.wait_while_running(edit self, edit output: List<u8>) -> News {
  // In the background, no signal tells of a resize, or of being brought back.
  patience = if @is_in_background { foreground.look_interval } else { forever }
  (_, exit_code, signal) = tasks.race(
    () => @command.wait_for_output(edit output),
    () => @command.wait_for_exit(),
    () => @signals.next(patience),
  )

  // The person's window has already changed, so this output will be shown at the new size.
  if signal is not none or @is_in_background { @follow_window() }

  // A shell resets the terminal when it stops a job.
  if signal is some(:cont) or @is_in_background {
    @is_in_background = @keyboard.is_in_background()
    @keyboard.make_raw() catch _ { return :is_over }
  }

  if exit_code is some(code) { :exited(code) } else { :goes_on }
}

fn Session.wait_while_hanging_up(self, edit output: List<u8>) -> News {
  (_, exit_code) =
    tasks.race(() => @command.wait_for_output(edit output), () => @command.wait_for_exit())

  if exit_code is some(code) { :exited(code) } else { :goes_on }
}

fn Session.wait_for_jobs(self, edit output: List<u8>, deadline: MonotonicTime) -> News {
  patience = deadline - Clock.monotonic()
  if @command.wait_for_jobs_output(edit output, patience) { :goes_on } else { :is_over }
}

fn Session.follow_window(edit self) {
  window = pty.own_window() else return
  if window == @window { return }

  @window = window
  @journal.add_resize(window)
  @warn_once_of_failure()

  // This only fails if the command's terminal has gone.
  _ = Exec.resize(@command.terminal, window.rows, window.columns)
}

// Saves the output and then shows it, so that a crash can't lose anything that the person saw.
// Returns false if it couldn't be shown.
fn Session.pass_on(edit self, output: [u8]) -> Bool {
  claim before io.write_stdout(shown) { Journal.add_output(_, shown) returned _ }

  // It's shown just as it came, even once the recording has failed.
  claim before io.write_stdout(shown) { shown == output }
  claim if not output.is_empty() { io.write_stdout called }

  if output.is_empty() { return true }

  Printed.follow(output)
  @journal.add_output(output)
  @warn_once_of_failure()
  @pacer.wait_for_turn(@command.terminal)
  io.write_stdout(output) catch e {
    if e.reason is not :closed | :canceled { @lost_output = e }
    return false
  }

  true
}

// The person shouldn't go on working in the belief that it's all being recorded.
fn Session.warn_once_of_failure(edit self) {
  if @has_warned { return }

  failure = @journal.failure else return
  @has_warned = true
  _ = Stderr.write("\r\nrewind: no longer recording: {failure}\r\n")
}

// Records the command's last output, and that of its jobs for a moment, and leaves them running.
fn Session.see_off_jobs(edit self) {
  _ = @pass_on_during(:only_jobs(Clock.monotonic() + jobs_grace))
  @pass_on_leftovers()

  // What they print from here on is dropped.
  var dropped = List<u8>()
  has_jobs = @command.read_waiting_output(edit dropped) != :closed
  if has_jobs and not tasks.uncanceled(1s, () => keeper.hand_over(@command.terminal)) {
    _ = Stderr.write("\r\nrewind: the jobs that are left can no longer print\r\n")
  }

  // The leader only stayed so that the jobs could open /dev/tty. The command's use of the processor
  // doesn't count as the recorder's until the leader has been waited for.
  _ = @command.kill_leader()
}

// Passes on the output that's waiting.
fn Session.pass_on_leftovers(edit self) {
  var output = List<u8>()
  while output.size < max_leftover_bytes
    and @command.read_waiting_output(edit output) == :some_output {}
  _ = @pass_on(output)
}

// Ends the command as closing its window would, and returns its exit code.
fn Session.hang_up(edit self) -> u8 {
  @command.hang_up()
  exit_code =
    tasks.uncanceled(leader_grace, () => @pass_on_during(:hanging_up)) else @command.kill_leader()
  tasks.uncanceled(1s, () => @pass_on_leftovers())
  exit_code
}
