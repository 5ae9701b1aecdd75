// Tests `rewind record`.
import exec { Script }
import server/scenarios {
  CommandResult, HostProcess, count_writes_containing, power_loss, read_file_bytes, run_command,
  set_disk_fault, start_command, wait,
}
import ../main { commands_run, new_recording, register, register_missing, session, with_session }
import ../recording { Event, Window }
import ../samples { end, output, resize }

with scenarios

// Starts to record a command that follows this script, in the file `new`.
fn start_recording(script: Script) -> HostProcess {
  Exec.terminal = exec.TerminalModes {}
  register("job", script)
  start_command("record new job --flag", has_terminal: true)
}

// Records a prompt that prints a password in this style, and returns the last screen.
fn screen_with_password_in(style: Str) -> Text {
  printed = "Password: {style}hunter2\r\n\x1b[0mok"
  process = start_recording(Script { steps: [:stdout(printed)] })
  expect process.wait_for_exit(1s) == 0 and process.terminal_output().contains(printed)
  run_command("show new").stdout
}

// Expects a recording to give the time of day at which its output appeared, to a tenth of a second.
fn expect_true_time_of_day(sync_time: Duration, silence: Duration) {
  with_session(() => {
    set_disk_fault(:slow(sync_time))
    process = start_recording(Script { steps: [:sleep(silence), :stdout("ping"), :sleep(1h)] })
    for _ in 0..1000 {
      if process.terminal_output().contains("ping") { break }
      wait(20ms)
    }

    seen = Clock.now()
    recording = new_recording()
    saved = recording.header.started + Duration.from_ms(recording.events[0].time)
    expect 0s <= seen - saved < 100ms
  })
}

type Delay = Int where 1 <= it <= 4000

test "record relays keys and output, and saves the output, the resizes and the exit code" {
  with_session(() => {
    process = start_recording(Script {
      code: 3,
      steps: [:stdout("Password: "), :read_until("hunter2\r"), :stdout("welcome")],
    })

    wait(2s)
    process.resize(100, 30)
    wait(3s)
    process.type_text("hunter2\r")
    expect process.wait_for_exit(1s) == 3
    expect process.terminal_output().contains("Password: welcome")
    expect commands_run() == [["job", "--flag"]]
    expect Exec.resize.calls.map(call => (call.args.columns, call.args.rows)) == [(100, 30)]

    recording = new_recording()
    expect recording.header.window == Window { columns: 80, rows: 24 }
    expect recording.events.map(event => Event { ..event, time: (event.time + 500) / 1000 })
      == [output(0, "Password: "), resize(2, 100, 30), output(5, "welcome"), end(5, 3)]
    expect count_writes_containing("welcome") == 1 and count_writes_containing("hunter2") == 0
  })
}

test "concealed text is shown but never written, across pieces, resizes and the command's end" {
  with_session(() => {
    process = start_recording(Script {
      steps: [
        :stdout("Password: \x1b["),
        :sleep(1s),
        :stdout("8mhunter"),
        :sleep(2s),
        :stdout("swordfish"),
      ],
    })

    wait(2s)
    process.resize(100, 30)
    expect process.wait_for_exit(5s) == 0
    expect process.terminal_output().contains("Password: \x1b[8mhunterswordfish")
    expect count_writes_containing("Password") == 1
    expect count_writes_containing("hunter") == 0 and count_writes_containing("swordfish") == 0
  })
}

test "a password in its background's color is never written" {
  style = each("\x1b[30;40m", "\x1b[31m\x1b[48;5;1m", "\x1b[97;107m", "\x1b[38;2;9;9;9;48;2;9;9;9m")
  with_session(() => {
    expect screen_with_password_in(style) == "Password:\nok\n"
    expect count_writes_containing("hunter2") == 0
  })
}

test "text that's only hard to see is saved" {
  style = each("\x1b[30m", "\x1b[31;40m", "\x1b[1;30;40m", "\x1b[30;40m\x1b[39m")
  with_session(() => {
    expect screen_with_password_in(style) == "Password: hunter2\nok\n"
  })
}

test "a disk that's slow to create the file doesn't shift the time of day" {
  expect_true_time_of_day(sync_time: 2s, silence: 0s)
}

test "the time of day is right, whatever the delays" (sync_ms: Delay, silence_ms: Delay) {
  expect_true_time_of_day(Duration.from_ms(sync_ms), Duration.from_ms(silence_ms))
}

test "the command may follow a --, and is the person's shell by default" {
  with_session(() => {
    for program in ["job", "zsh", "/bin/sh"] { register(program, Script {}) }
    for line in ["record a -- job -- x", "SHELL=zsh record b", "record c --"] {
      expect run_command(line).exit_code == 0
    }

    expect commands_run() == [["job", "--", "x"], ["zsh"], ["/bin/sh"]]
  })
}

test "a kill or a power cut leaves a recording that plays" {
  with_session(() => {
    process = start_recording(Script { steps: [:stdout("working"), :sleep(1h)] })
    wait(2s)
    if each(true, false) { process.signal(:kill) } else { power_loss() }
    shown = run_command("show new")
    expect shown.stdout == "working\n" and shown.stderr.contains("cut off")
  })
}

test "a request to stop hangs up on the command, and ends the recording" {
  with_session(() => {
    process = start_recording(Script { steps: [:stdout("working"), :sleep(1h)] })
    wait(1s)
    process.signal(each(:term, :hup))
    expect process.wait_for_exit(10s) == 129
    expect new_recording().exit_code() == 129
  })
}

test "a command that ignores the hang-up is still recorded, and a leader that's stuck is killed" {
  with_session(() => {
    process = start_recording(Script {
      ignores_signals: true,
      steps: [:sleep(2s), :stdout("saving"), :sleep(1h)],
    })

    wait(1s)
    process.signal(:term)
    expect process.wait_for_exit(2900ms) is none
    expect process.terminal_output().contains("saving")
    expect process.wait_for_exit(200ms) == 137
    expect run_command("show new") == CommandResult { stdout: "saving\n" }
  })
}

test "the session goes on when the disk fills up" {
  with_session(() => {
    process = start_recording(Script {
      steps: [:stdout("one"), :sleep(2s), :stdout("two"), :sleep(2s), :stdout("three")],
    })

    wait(1s)
    set_disk_fault(:full)
    wait(2s)
    expect process.terminal_output().contains("no longer recording")
    set_disk_fault(:ok)
    expect process.wait_for_exit(5s) == 1
    expect process.terminal_output().contains("three")
    expect process.terminal_output().contains("the recording stopped early")
    expect run_command("show new").stdout == "one\n"
  })
}

test "a resize that can't be saved is reported at once" {
  with_session(() => {
    process = start_recording(Script { steps: [:sleep(1h)] })
    wait(1s)
    set_disk_fault(:full)
    process.resize(100, 30)
    wait(100ms)
    expect process.terminal_output().contains("no longer recording")
  })
}

test "record doesn't replace a file, or leave one if the command can't start" {
  with_session(() => {
    register_missing("job")
    expect run_command("record session job").exit_code == 1
    expect read_file_bytes("session") == session()
    expect run_command("record new job") == CommandResult {
      exit_code: 1,
      stderr: "rewind: \"job\" can't be run: no such file or folder\n",
    }

    expect read_file_bytes("new") is none
  })
}
