// The keys that are on their way from a shared terminal to the command. They wait in the person's
// terminal while that's left alone, and then here until the command's has room for them.
import exec
import net
import tasks
import ./backlog { Backlog, Look, end_mark, restore_end_keys }
import ./echo { Echo }
import ./foreground { look_interval }
import ./printed { Printed }
import ./terminal_modes { has_echo_off }

pub type WaitingKeys {
  own: net.ConnId,      // the person's terminal
  command: net.ConnId,  // the command's
  echo: read Echo,
  backlog: Backlog? = none,  // if the terminal has been left alone since keys were last read
  unsent: List<u8> = [],
  were_shown: Bool = false,  // by the person's terminal, as they were typed
}

pub fn WaitingKeys.new(own: net.ConnId, command: net.ConnId, echo: Echo) -> WaitingKeys {
  WaitingKeys { own, command, echo }
}

pub fn WaitingKeys.are_all_sent(self) -> Bool { @unsent.is_empty() }

// Looks at the person's terminal, and reads nothing.
pub fn WaitingKeys.watch(edit self) {
  var backlog = @backlog else Backlog()
  backlog.note(Look {
    time: Clock.monotonic(),
    is_echo_off: has_echo_off(@own),
    has_input: Net.peek(@own) is :has_input,
  })

  @backlog = backlog
}

pub fn WaitingKeys.has_left_over_line(self) -> Bool {
  @are_all_sent() and @backlog is some(backlog) and backlog.has_left_over_line(Printed.has_text())
}

pub fn WaitingKeys.read_left_over_line(edit self) {
  backlog = @backlog else return

  // A read gives one line, which has no line break if Ctrl-D ended it.
  var line = List<u8>()
  has_ended = not foreground.read_keys(@own, edit line)
  if has_ended or line.last() is some(last) and last is not '\n' | '\r' { line.push(end_mark) }
  @add_from_backlog(line, backlog)
  @were_shown = backlog.was_shown()
}

// Reads a raw terminal, and waits a moment if there's nothing to send. Returns false if it has
// gone, or the recorder is in the background.
pub fn WaitingKeys.read_raw(edit self) -> Bool {
  @were_shown = false
  if @backlog.take() is some(backlog) {
    var typed = List<u8>()
    _ = foreground.read_keys(@own, edit typed)
    @add_from_backlog(typed, backlog)
  }

  not @are_all_sent()
    or not tasks.limit_waits(look_interval, () => foreground.wait_for_keys(@own))
    or foreground.read_keys(@own, edit @unsent)
}

// Takes keys that were typed while the terminal was left alone.
fn WaitingKeys.add_from_backlog(edit self, take typed: List<u8>, backlog: Backlog) {
  :ok(modes) = Exec.modes(@command) else return
  if modes.has(:echo) { typed.truncate(backlog.safe_size(typed)) }
  restore_end_keys(edit typed, modes.character(:eof))
  @unsent.append(typed)
}

// It only waits a moment, since a command that isn't reading mustn't keep the recorder from letting
// go. If a terminal has gone, the keys are dropped.
pub fn WaitingKeys.send_some(edit self) {
  if @are_all_sent() { return }

  is_open = tasks.limit_waits(look_interval, () => if @were_shown {
    echo.send_without_showing(edit @unsent, @command)
  } else {
    @echo.send(edit @unsent, @command)
  })

  if not is_open { @unsent.clear() }
}
