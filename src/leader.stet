// Leads the session of the command's terminal, in a process between the recorder and the command.
// When a session's leader exits, Linux hangs up on the group that's in the foreground, which would
// end the jobs that the command left there. So the command runs as a job of this process, as it
// would in a shell.
//
// Standard output is that terminal, and standard error carries its `reports` to the recorder. If
// the command is hung up on, its exit code isn't reported, and is this process's own.
import exec
import net
import sockets
import tasks
import unix
import ./reports
import ./roles

// How long the command gets to save its work when the recorder is told to stop.
pub const hang_up_grace = 2s

// A command's pager tidies up before it stops itself too, and nothing tells when it has. So after a
// stop, the command's group is resumed a few more times.
const later_resumptions = 4
const resume_interval = 250ms

type CannotStart { reason: Text }

pub fn lead(words: [Text]) -> u8 {
  // The command gets this process's input, and all of it.
  claim before exec.start(_, options) { options.input is :inherit }
  claim never uses Stdin

  :ok(terminal) = Exec.standard_stream(:output) else return refuse("has no terminal")
  sockets.receive_signals([:hup, :term, :int, :quit], signals => {
    command = start(words) catch e { return refuse(e.reason) }
    reports.send(:started)
    (own_code, signal) = tasks.race(() => wait_for_exit(command), () => signals.next())
    exit_code = own_code else return hang_up(command, terminal)
    if signal is not none { return exit_code }

    step_back(terminal)
    reports.send(:exited(exit_code))

    // The jobs can only open /dev/tty while their session has a leader.
    _ = signals.next()
    exit_code
  })
}

fn refuse(reason: Str) -> u8 {
  reports.send(:cannot_start(reason))
  1
}

fn start(words: [Text]) -> exec.Child {
  options = exec.Start {
    input: :inherit,
    output: :inherit,
    error: :pipe,
    group: :new_group,
    passes_inherited_fds: true,
    parent_death_signal: :hup,
  }

  command = match exec.start(roles.command(:become_command, words), options) {
    :started(started) => started
    :not_runnable => panic("this program is running")
    :failed(cause) => fail CannotStart { reason: "can't be run: {cause}" }
  }

  // If the command starts, the pipe just closes as it takes that process's place.
  pipe = Exec.stream(command, :error) else panic("it has a pipe")
  if reports.receive(pipe) is some(:cannot_start(reason)) { fail CannotStart { reason } }

  command
}

// Runs in the command's own process, so that the command is in the foreground from its first
// instruction. It only returns if the command can't start.
pub fn become_command(words: [Text]) -> u8 {
  claim before exec.replace(_, options) { options.input is :inherit }
  claim never uses Stdin

  [program, ..] = words else return refuse("isn't a program")
  :ok(terminal) = Exec.standard_stream(:output) else return refuse("has no terminal")
  if Exec.reclaim_foreground(terminal) is :failed(cause) { return refuse("can't be run: {cause}") }

  options = exec.Start {
    input: :inherit,
    output: :conn(terminal),
    error: :same_as_output,
    passes_inherited_fds: true,
  }

  cause = exec.replace(exec.any_program(program, words[1..]), options)
  refuse(if cause == :invalid { "isn't a program" } else { "can't be run: {cause}" })
}

// Puts the command's jobs in the background, where no hang-up reaches them, and closes the terminal
// so that the recorder can tell whether any of them has it.
fn step_back(terminal: net.ConnId) {
  _ = Exec.reclaim_foreground(terminal)  // This only fails if the terminal has gone.
  Net.close(terminal)
  if Exec.standard_stream(:input) is :ok(input) { Net.close(input) }
}

// Ends the command as closing its window would, and returns its exit code.
fn hang_up(command: exec.Child, terminal: net.ConnId) -> u8 {
  // If the recorder was killed, its terminal went with it, and the command can take its time.
  is_recorded = Exec.modes(terminal) is :ok(_)
  _ = Exec.signal(command, :hup, group: is_recorded)
  _ = Exec.signal(command, :cont, group: true)
  grace = if is_recorded { hang_up_grace } else { forever }

  // A script can exit while its editor is still saving, so its group is only killed if it hasn't.
  tasks.limit_waits(grace, () => wait_for_exit(command)) else kill(command)
}

// Kills a child and its group, and returns its exit code.
pub fn kill(child: exec.Child) -> u8 {
  exit_code_of(exec.stop(child, :kill, 0s)) else unix.SignalKind.kill.exit_code()
}

// Returns a child's exit code, or none if it's canceled first. One that stops is resumed, since its
// terminal has no shell above it to do that, and the person's keys go nowhere else.
pub fn wait_for_exit(child: exec.Child) -> u8? {
  var resumptions_left = 0
  loop {
    patience = if resumptions_left > 0 { resume_interval } else { forever }
    match tasks.limit_waits(patience, () => Exec.wait(child)) {
      :stopped(_) => resumptions_left = later_resumptions
      :timed_out if resumptions_left > 0 => resumptions_left -= 1
      :exited(code) => return exit_code_of(:exited(code))
      :killed(signal) => return exit_code_of(:killed(signal))
      :closed | :malformed | :timed_out | :canceled => return none
    }

    _ = Exec.signal(child, :cont, group: true)
  }
}

// The code that a shell would report.
fn exit_code_of(ending: exec.StopResult) -> u8? {
  match ending {
    :exited(code) => u8(code)
    :killed(signal) => u8(128 + signal)
    :gone | :timed_out => none
  }
}
