// Keeps the command's terminal open for the jobs that outlive the recording. If it closed, their
// next print would fail, which ends most programs.
import exec
import net
import tasks
import ./pty { chunk_size, end_key_interval }
import ./roles

// Returns false if the terminal will close with the recorder.
pub fn hand_over(terminal: net.ConnId) -> Bool {
  options = exec.Start { extra_fds: [terminal], group: :new_session }
  exec.start_detached(roles.command(:keep_terminal), options) is :started(_)
}

// Drops all that the jobs print, and ends their reads, until none of them has the terminal.
pub fn keep() -> u8 {
  :ok(terminal) = Exec.inherited("3") else return 1
  tasks.cancel_when(() => drop_output(terminal), () => end_reads(terminal))
  0
}

fn drop_output(terminal: net.Conn) {
  var output = List<u8>()
  while Net.read(terminal, edit output, chunk_size) is :ok(_) { output.clear() }
}

fn end_reads(terminal: net.Conn) {
  while tasks.sleep(end_key_interval) == :woke {
    if Exec.modes(terminal) is :ok(modes) { _ = Net.write(terminal, [modes.character(:eof)]) }
  }
}
