// Passes the person's keys to the command. This is the only part of the recorder that sees them.
import net
import tasks

// A terminal's input has no lasting end, and a shell can miss a Ctrl-D that comes while it's
// changing modes, so that key is repeated.
const end_key_interval = 200ms

// Runs until it's canceled. `end_key` is the key that ends input, which is usually Ctrl-D.
pub fn relay(terminal: net.ConnId, end_key: u8) {
  claim never uses files

  // Standard error may be a file too.
  claim never uses Stderr
  claim never uses Log

  while Terminal.is_terminal(:input) and Stdin.read(4096) is :ok(keys) {
    if Net.write(terminal, keys) is not :sent { break }
  }

  while tasks.sleep(end_key_interval) == :woke { _ = Net.write(terminal, [end_key]) }
}
