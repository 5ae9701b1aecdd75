// In the background, keys are for the person's shell. Reading one there, or setting a mode, would
// stop the recorder while its command runs on. It may be moved there during any wait.
import exec
import net
import tasks
import unix

const chunk_size = 4096

// Nothing tells the recorder when a shell brings it to the foreground, or when a terminal's modes
// change, so it looks this often.
pub const look_interval = 20ms

// Only the terminal that the recorder runs on has a background.
pub fn is_in_background(terminal: net.Conn) -> Bool {
  Exec.foreground(terminal) is :ok(group) and group != Process.identity().process_group
}

// Returns false if it's canceled first.
pub fn wait_for_keys(terminal: net.Conn) -> Bool {
  match Exec.wait_for_any([:readable(terminal.id())]) {
    :ready(_) => true
    :unknown => tasks.sleep(look_interval) == :woke
    :timed_out | :canceled | :malformed => false
  }
}

// Adds any keys that are waiting, which is one chunk at most. Returns false if the terminal has
// gone, or the recorder is in the background.
pub fn read_keys(terminal: net.Conn, edit keys: List<u8>) -> Bool {
  not is_in_background(terminal) and Net.read_some(terminal, edit keys, chunk_size) is :ok(_)
}
