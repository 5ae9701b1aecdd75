// Hands keys to the command's terminal. What that echoes is saved, so if the output goes elsewhere
// than the person's terminal, the recorder shows those keys there itself.
import error
import exec
import net
import tasks
import ./escapes { delete }

// Time for a command to make room, or to turn its echo back on after a hidden line.
const pause = 5ms

pub type Echo { own: net.Conn? = none }  // the person's terminal, unless the output goes there

pub fn Echo.unneeded() -> Echo { Echo {} }

// `own` is the terminal that keys come from, which may only be open for reading.
pub fn Echo.open(own: net.Conn) -> Echo {
  claim never uses network.io

  path = where_to_show_keys(own) else return Echo {}
  match Exec.open_stream(path, :writes) {
    :ok(opened) => Echo { own: opened }
    :failed(cause) => fail error.other("your typing can't be shown: {cause}")
  }
}

// A name for that terminal, unless the output already shows keys there. If the recorder doesn't run
// on it, it can only be the standard input.
fn where_to_show_keys(own: net.Conn) -> Path? {
  if gets_output(own) { none } else if is_controlling(own) { "/dev/tty" } else { "/dev/stdin" }
}

fn is_controlling(terminal: net.Conn) -> Bool { Exec.foreground(terminal) is :ok(_) }

fn gets_output(own: net.Conn) -> Bool {
  if not Terminal.is_terminal(:output) { return false }

  // This only fails with no descriptor left, and then the command can't start.
  :ok(output) = Exec.standard_stream(:output) else return true
  if is_controlling(own) { return is_controlling(output) }

  Exec.terminal_name(own) == Exec.terminal_name(output)
}

// Moves some of the keys to the command's terminal, unless it's canceled first. Returns false if
// either terminal has gone.
pub fn Echo.send(self, edit keys: List<u8>, command: net.ConnId) -> Bool {
  own = @own else return send_without_showing(edit keys, command)

  // Its echo may change during a wait for room, so this only sends what fits at once.
  :ok(modes) = Exec.modes(command) else return false
  :sent(count) = Net.write_some(command, keys) else return false
  sent = copy keys[..count]
  keys.remove_range(0, count)
  if count > 0 and modes.has(:echo) {
    return tasks.uncanceled(2s, () => Net.write(own, as_shown(sent, modes))) is :sent
  }

  if count == 0 or sent.any(key => key is '\r' | '\n') { _ = tasks.sleep(pause) }
  true
}

// The same, for keys that the person sees anyway.
pub fn send_without_showing(edit keys: List<u8>, command: net.ConnId) -> Bool {
  (ending, count) = net.write_counted(command, keys, forever)
  keys.remove_range(0, count)
  ending is not :closed
}

// Much as a terminal with these modes would echo them.
fn as_shown(keys: [u8], modes: exec.TerminalModes) -> List<u8> {
  var shown = List<u8>()
  for key in keys {
    if key is '\r' | '\n' {
      shown.extend("\r\n")
    } else if modes.has(:icanon) and key == modes.character(:erase) {
      shown.extend("\x08 \x08")
    } else if (key < ' ' and key != '\t') or key == delete {
      shown.extend(['^', key ^ 0x40])
    } else {
      shown.push(key)
    }
  }

  shown
}

expect as_shown("é\tb\x7f\x1b[A\r", exec.TerminalModes {}) == "é\tb\x08 \x08^[[A\r\n"
