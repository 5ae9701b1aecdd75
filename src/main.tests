// Helpers for the tests in commands/, which run the real main on a simulated machine.
import exec { Script }
import server/scenarios { CommandResult, HostProcess, becomes_true, read_file_bytes, write_file }
import ./recording { Event, Side }
import ./samples { end, file_in_window, file_of, output }

with scenarios

// Runs a test's commands on a machine that has a recording in the file `session`.
pub fn with_session(scene: fn()) {
  scenarios.run(main, autostart: false, () => {
    write_file("session", session())
    scene()
  })
}

pub fn session() -> List<u8> {
  file_of([output(0, "$ "), output(1000, "make\r\n"), output(601_000, "done"), end(601_500, 0)])
}

// A script plays the session's leader, and the command below it. The real one is in test/.
fn register_leader(program: Str, script: Script) {
  Exec.register("/proc/self/exe", script, ["--lead-session", program])
}

pub fn register(program: Str, script: Script) {
  register_leader(program, Script {
    ..script,
    steps: [exec.ScriptStep.stderr("\n")] + script.steps,
  })
}

pub fn register_missing(program: Str) {
  refusal = "can't be run: no such file or folder\n"
  register_leader(program, Script { code: 1, steps: [:stderr(refusal)] })
}

// The commands that leaders were given.
pub fn commands_run() -> List<List<Text>> { Exec.calls.map(words => copy words[2..]) }

pub fn new_recording() -> Recording {
  Recording.decode(read_file_bytes("new") else panic("the recording exists"))
}

// What the viewer's terminal shows, without the outline of the recorded window.
pub fn terminal_of(process: HostProcess, columns: Side = 80, rows: Side = 24) -> Text {
  var pane = tui.Pane.new(columns, rows, 0)
  _ = pane.push(process.terminal_output())
  pane.frame(0).text().lines().map(line => line.trim_suffix("│").trim_end()).join("\n")
}

// Waits for the terminal to start with the recorded screen, and to have this in its status line.
pub fn expect_view(process: HostProcess, within: Duration, screen: Str, status: Str) {
  _ = becomes_true(within, () => terminal_of(process).contains(status))
  expect terminal_of(process).starts_with(screen) and terminal_of(process).contains(status)
}

// Runs a test's commands on a recording `f`, which ends a second after these events.
pub fn with_events(events: [Event], scene: fn(), columns: Side = 80, rows: Side = 24) {
  with_session(() => {
    last = events[events.size - 1].time
    write_file("f", file_in_window(columns, rows, events + [end(last + 1000, 0)]))
    scene()
  })
}

pub fn prints(lines: [Str]) -> CommandResult {
  CommandResult { stdout: lines.map(line => "{line}\n").join("") }
}

pub fn no_match() -> CommandResult { CommandResult { exit_code: 1 } }
