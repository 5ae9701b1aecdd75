// The pipe that's the recorder's standard input, and so the command's. Nothing here reads or writes
// any of its data.
import error
import exec
import io
import net
import tasks

pub type Pipe { stream: net.ConnId, pub readonly has_closed: Bool = false }

// Returns none if the input is something else, such as a file or /dev/null.
pub fn Pipe.of_input() -> Pipe? {
  claim never uses network.io

  // Some shells, such as ksh, join a pipeline with sockets.
  if io.stat("/dev/stdin")?.kind is not some(:pipe | :socket) { return none }

  stream = match Exec.standard_stream(:input) {
    :ok(opened) => opened
    :failed(cause) => fail error.other("the input can't be watched: {cause}")
  }

  // That opens the pipe anew, and Linux only tells a new reader that a named pipe has closed once
  // it has seen a writer. They may all have finished already, so this one comes and goes.
  _ = Exec.open_stream("/dev/stdin", :writes)
  Pipe { stream }
}

// Whether anything can still write to it, however much is waiting to be read.
pub fn Pipe.has_writers(edit self) -> Bool {
  claim never uses network.io except [Net.wait_for_close]
  claim @has_closed == (old @has_closed or Net.wait_for_close returned :closed)
  claim result == not @has_closed

  if not @has_closed {
    @has_closed = tasks.limit_waits(1ms, () => Net.wait_for_close(@stream)) is :closed
  }

  not @has_closed
}
