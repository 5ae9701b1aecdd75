// What a helper process tells its parent of the command. Each report is one line on the helper's
// standard error, which is a pipe.
import net
import tasks

pub type Report =
  | started
  | cannot_start(reason: Text)  // It follows the command's name in a message.
  | exited(code: u8)            // by itself, and not because it was hung up on

pub fn send(report: Report) { _ = Stderr.write("{report.line()}\n") }

// Waits for the next report. Returns none if the pipe closes or it's canceled first, and a cancel
// never loses a part of one.
pub fn receive(pipe: net.ConnId) -> Report? {
  var line = List<u8>()
  if Net.read(pipe, edit line, 1) is not :ok(_) { return none }

  tasks.uncanceled(forever, () => {
    while not line.ends_with("\n") and Net.read(pipe, edit line, 1) is :ok(_) {}
  })

  Report.from_line((try line.strip_suffix("\n")).utf8_lossy())
}

fn Report.line(self) -> Text {
  match self {
    :started => ""
    :cannot_start(reason) => reason
    :exited(code) => "{code}"
  }
}

fn Report.from_line(line: Str) -> Report {
  if line.is_empty() { return :started }
  if line.to_int() is some(number) and u8.of(number) is some(code) { return :exited(code) }
  :cannot_start(line)
}
