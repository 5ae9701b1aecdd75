// These tests run the real main on a simulated machine.
import server/scenarios { CommandResult, run_command, write_file }
import ./samples { end, file_of, output }

with scenarios

// Runs a test's commands on a machine that has a recording in the file `session`.
fn with_session(scene: fn()) {
  scenarios.run(main, autostart: false, () => {
    write_file("session", session())
    scene()
  })
}

fn session() -> List<u8> {
  file_of([output(0, "$ "), output(1000, "make\r\n"), output(601_000, "done"), end(601_500, 0)])
}

test "show prints the screen at a moment, or at the end" {
  with_session(() => {
    expect run_command("show session --at 0.999") == CommandResult { stdout: "$\n" }
    expect run_command("show session --at 10:00") == CommandResult { stdout: "$ make\n" }
    expect run_command("show session") == CommandResult { stdout: "$ make\ndone\n" }
  })
}

test "show says when a recording is cut off" {
  with_session(() => {
    complete = file_of([output(0, "$ "), output(1000, "make\r\n")]).size
    write_file("torn", session()[..complete + 12])
    expect run_command("show torn") == CommandResult {
      stdout: "$ make\n",
      stderr: "rewind: the recording is cut off at 0:01.000, before 12 bytes that can't be read\n",
    }
  })
}

test "a file that can't be played is reported" {
  with_session(() => {
    write_file("notes", "milk")
    expect run_command("show notes")
      == CommandResult { exit_code: 1, stderr: "rewind: notes isn't a recording\n" }
    expect run_command("show missing")
      == CommandResult { exit_code: 1, stderr: "rewind: \"missing\": no such file or folder\n" }
    expect run_command("show session --at noon").exit_code == 2
  })
}
