// The pipes that join the command to other programs, above all the one that's its standard input.
// Nothing here reads or writes any of their data.
import error
import exec
import io
import net
import tasks

// Linux describes each of a process's descriptors here.
const descriptions: Path = "/proc/self/fdinfo"

// Some of the flags that one may have.
const read_only = 0x0
const write_only = 0x1
const non_blocking = 0x800

pub type Pipe { stream: net.ConnId, pub readonly has_closed: Bool = false }

// Returns none if the input is something else, such as a file or /dev/null.
pub fn Pipe.of_input() -> Pipe? {
  claim never uses network.io

  if not is_pipe("/dev/stdin") { return none }

  stream = match Exec.standard_stream(:input) {
    :ok(opened) => opened
    :failed(cause) => fail error.other("the input can't be watched: {cause}")
  }

  // That opens the pipe anew, and Linux only tells a new reader that a named pipe has closed once
  // it has seen a writer. They may all have finished already, so this one comes and goes.
  _ = Exec.open_stream("/dev/stdin", :writes)
  Pipe { stream }
}

// Whether the command has a pipe besides its input, as in `COMMAND | tee log` or `diff <(a) <(b)`.
pub fn has_other_pipes(arguments: [Text]) -> Bool {
  if is_pipe("/dev/stdout") { return true }

  input = description_of("0")
  numbers = io.list_names(descriptions) catch io.Error { reason: :missing, .. } { return false }
  numbers.any(number => {
    description = description_of(number)
    description != input and match pipes_end(description) {
      none => false
      some(:reads) => true

      // Whatever started the person's shell may have left one of these open, for its log.
      some(_) => arguments.any(argument => argument.contains("/fd/{number}"))
    }
  })
}

// Some shells, such as ksh, join a pipeline with sockets.
fn is_pipe(stream: Path) -> Bool { io.stat(stream)?.kind is some(:pipe | :socket) }

// It's empty for a descriptor that's closed, as the listing's own is by now.
fn description_of(number: Str) -> Text {
  io.read_text("{descriptions}/{number}") catch io.Error { reason: :missing, .. } { "" }
}

// Only a pipe's end goes one way and has no other flag, since whatever is opened by its name gets
// O_LARGEFILE. Asking `io.stat` would need the right to read any file.
fn pipes_end(description: Str) -> exec.Direction? {
  line = try description.lines().first_where(line => line.starts_with("flags:"))
  flags = try line.trim_prefix("flags:").trim().parse_digits(8)
  match flags & ~non_blocking {
    pipe.read_only => :reads
    pipe.write_only => :writes
    else => none
  }
}

test pipes_end {
  "pos:\t0\nflags:\t00\nmnt_id:\t15\n"      => :reads
  "pos:\t0\nflags:\t04001\nmnt_id:\t15\n"   => :writes
  "pos:\t0\nflags:\t02\nmnt_id:\t9\n"       => none
  "pos:\t0\nflags:\t0100000\nmnt_id:\t22\n" => none
  ""                                        => none
}

// Whether anything can still write to it, however much is waiting to be read.
pub fn Pipe.has_writers(edit self) -> Bool {
  claim never uses network.io except [Net.wait_for_close]
  claim @has_closed == (old @has_closed or Net.wait_for_close returned :closed)
  claim result == not @has_closed

  if not @has_closed {
    @has_closed = tasks.limit_waits(1ms, () => Net.wait_for_close(@stream)) is :closed
  }

  not @has_closed
}
