// Tests `rewind record --append`.
import exec { Script }
import time
import extra/tui
import server/scenarios {
  CommandResult, check_concurrent, count_writes_containing, main_host, power_loss, read_file_bytes,
  run_command, set_disk_fault, start_command, wait, write_file,
}
import ../main {
  commands_run, expect_view, new_recording, prints, register, register_missing, session,
  terminal_of, with_session,
}
import ../offset { Offset }
import ../recording { Header, Recording, Window, max_millis }
import ../samples { end, file_of, print }
import ./sessions { numbered_lines }

with scenarios

// Records a command that prints this. Here \n stands for a carriage return and a line feed.
fn record_printing(arguments: Str, printed: Str, code: Int = 0) -> CommandResult {
  register("job", Script { code, steps: [:stdout(printed.replace("\n", "\r\n"))] })
  run_command("record {arguments} job")
}

// Writes a recording `f` that began at this time, printed a line at 1 s, and ended at 2 s.
fn write_begun_at(started: Moment) {
  header = Header { started, window: Window { columns: 80, rows: 24 } }
  write_file("f", header.encode() + print(1000, "one\n").encode() + end(2000, 0).encode())
}

// The status line's time of day, to the minute.
fn minute_of(moment: Moment) -> Text { "  {time.format(moment)[11..16]}:" }

// Expects `record --append` to refuse a file that has these bytes, and to run nothing.
fn expect_refusal(contents: [u8], message: Str, then: fn() = nothing_more) {
  with_session(() => {
    write_file("f", contents)
    then()
    result = record_printing("--append f", "two\n")
    expect result.exit_code == 1 and result.stderr.contains(message)
    expect read_file_bytes("f") == contents and Exec.calls.is_empty()
  })
}

fn nothing_more() {}

test "a session is added to a recording, and record exits with the new command's code" {
  with_session(() => {
    _ = record_printing("f", "one\n")
    second = record_printing("--append f", "two\n", code: 3)
    expect second.stdout == "two\r\n" and second.exit_code == 3
    expect run_command("text f") == prints(["one", "two"])
    expect run_command("show f") == prints(["two"])
  })
}

test "an hour's break is a silence like any other" {
  with_session(() => {
    ran = Clock.now()
    write_begun_at(ran - 1h)
    _ = record_printing("--append f", "two\n")
    expect run_command("find f one") == prints(["0:01.000  one"])
    found = run_command("find f two").stdout
    expect found.starts_with("1:00:00.") and found.lines().size == 1
    expect run_command("show f --at 30:00") == prints(["one"])
    expect run_command("text f --from 30:00") == prints(["two"])

    process = start_command("play f", has_terminal: true)
    expect_view(process, 6s, "two\n\n", "ended")
    expect terminal_of(process).contains(minute_of(ran))
  })
}

test "a session follows the old end, with its own time of day, even if the date was set back" {
  with_session(() => {
    ran = Clock.now()
    write_begun_at(ran + each(-2s, 0s, 90m, forever))
    _ = record_printing("--append f", "two\n")
    expect run_command("show f --at 2") == prints(["one"])
    expect run_command("text f") == prints(["one", "two"])

    process = start_command("play f", has_terminal: true)
    expect_view(process, 3s, "two\n\n", "ended   1x  0:02.")
    expect terminal_of(process).contains(minute_of(ran))
  })
}

test "the new session has its own window" {
  with_session(() => {
    (xs, ys) = ("x".repeat(50), "y".repeat(50))
    _ = record_printing("new", "{xs}\n")
    first_end = Offset { millis: new_recording().length() }

    Exec.terminal = exec.TerminalModes {}
    register("job", Script { steps: [:sleep(1s), :stdout("{ys}\r\n")] })
    process = start_command("record --append new job", has_terminal: true)
    process.resize(40, 10)
    expect process.wait_for_exit(2s) == 0
    expect run_command("show new") == prints([ys[..40], ys[40..]])
    expect run_command("show new --at {first_end}") == prints([xs])
    expect run_command("text new") == prints([xs, ys])
  })
}

test "a new session doesn't inherit the old one's style or full screen" {
  with_session(() => {
    _ = record_printing("f", "one\n\x1b[?1049h\x1b[31mmenu")
    _ = record_printing("--append f", "two\n")
    expect run_command("show f") == prints(["two"])
    expect run_command("text f") == prints(["one", "two"])
    expect run_command("find f menu").stdout.lines().size == 1

    process = start_command("play f", has_terminal: true)
    expect_view(process, 3s, "two\n", "ended")
    var pane = tui.Pane.new(80, 24, 0)
    _ = pane.push(process.terminal_output())
    expect pane.frame(0).runs()[0].all(run => run.style == tui.Style {})
  })
}

test "margins end with their session" {
  with_session(() => {
    _ = record_printing("f", "\x1b[?69h\x1b[1;4sabcdef")
    expect run_command("show f") == prints(["abcd", "ef"])
    _ = record_printing("--append f", "abcdef\n")
    expect run_command("show f") == prints(["abcdef"])
    expect run_command("text f") == prints(["abcd", "ef", "abcdef"])
  })
}

test "an old session's lines don't come back when the new session's window grows" {
  with_session(() => {
    hundred = numbered_lines(1, 100, "\n")
    _ = record_printing("f", "{hundred}\n")

    Exec.terminal = exec.TerminalModes {}
    register("job", Script { steps: [:stdout("two\r\n"), :sleep(2s)] })
    process = start_command("record --append f job", has_terminal: true)
    wait(1s)
    process.resize(80, 40)
    expect process.wait_for_exit(2s) == 0
    expect run_command("show f") == prints(["two"])
    expect run_command("text f") == prints([hundred, "two"])
  })
}

test "--append creates a file, can be used again, and is the command's own after the name" {
  with_session(() => {
    for printed in ["one", ""] { expect record_printing("--append f", printed).exit_code == 0 }
    register("echo", Script { steps: [:stdout("--append\r\n")] })
    expect run_command("record --append f echo --append").exit_code == 0
    expect commands_run().last() == ["echo", "--append"]
    expect run_command("text f") == prints(["one", "--append"])
  })
}

test "concealed text isn't written in an added session" {
  with_session(() => {
    _ = record_printing("--append session", "Password: \x1b[8mhunter2")
    expect count_writes_containing("Password") == 1 and count_writes_containing("hunter2") == 0
  })
}

test "--append refuses a file that isn't a recording" {
  (contents, message) = each(("hello\n", "f isn't a recording"), ("", "before the session began"))
  expect_refusal(contents, message)
}

test "--append refuses a file that can't be written" {
  contents = copy session()[..session().size - each(0, 3)]
  expect_refusal(contents, "\"f\": ", () => {
    match each(0..3) {
      0 => main_host().edit_disk(disk => disk.denied.push("f"))
      1 => set_disk_fault(:full)
      else => main_host().edit_disk(disk => { disk.max_file_size = contents.size + 5 })
    }
  })
}

test "--append refuses a recording whose clock would run out" {
  started = Moment.epoch() - Duration.from_ms(max_millis)
  long_ago = Header { started, window: Window { columns: 20, rows: 4 } }
  expect_refusal(each(long_ago.encode(), file_of([end(max_millis, 0)])), "no time left")
}

test "a command that can't start leaves an old recording as it was, and no new one" {
  with_session(() => {
    register_missing("no-such-command")
    write_file("torn", session()[..session().size - 3])
    for name in ["session", "torn", "new"] {
      expect run_command("record --append {name} no-such-command").exit_code == 1
    }

    expect read_file_bytes("session") == session() and read_file_bytes("new") is none
    expect read_file_bytes("torn") == session()[..session().size - 3]
  })
}

test "the refusal of a name that's taken mentions --append" {
  with_session(() => {
    expect record_printing("session", "two\n") == CommandResult {
      exit_code: 1,
      stderr: "rewind: session already exists. To carry on a recording, use record --append\n",
    }
  })
}

test "a recording that's still being made is refused, until its recorder has gone" {
  with_session(() => {
    _ = record_printing("old", "")
    register("slow", Script { steps: [:stdout("one\r\n"), :sleep(1h)] })
    (arguments, name) = each(("f", "f"), ("--append f", "f"), ("--append old", "old"))
    first = start_command("record {arguments} slow", piped_input: "")
    wait(2s)
    before = read_file_bytes(name)
    expect record_printing("--append {name}", "two\n")
      == CommandResult { exit_code: 1, stderr: "rewind: {name} is still being recorded\n" }
    expect read_file_bytes(name) == before

    first.signal(each(:term, :kill))
    wait(1s)
    expect record_printing("--append {name}", "three\n").exit_code == 0
    expect run_command("text {name}") == prints(["one", "three"])
  })
}

test "two recorders that carry on at once lose no session" {
  with_session(() => {
    for word in ["one", "two"] { register(word, Script { steps: [:stdout(word)] }) }
    name = each("session", "new")
    check_concurrent(
      "record --append {name} one",
      "record --append {name} two",
      reads: ["text {name}"],
      busy: ["still being recorded", "before the session began"],
    )
  })
}

test "no session is lost with a file that another recorder made, and then removes" {
  with_session(() => {
    register_missing("no-such-command")
    register("job", Script { steps: [:stdout("one")] })
    check_concurrent(
      "record new no-such-command",
      "record --append new job",
      reads: ["text new"],
      busy: ["still being recorded", "before the session began"],
    )
  })
}

test "a disk with no locks can still hold a recording, but it can't be carried on" {
  with_session(() => {
    main_host().edit_disk(disk => { disk.has_flock = false })
    expect record_printing("f", "one\n").exit_code == 0
    expect record_printing("--append f", "two\n").exit_code == 1
    expect run_command("text f") == prints(["one"])
  })
}

test "a cut-off recording is carried on from its last complete event" {
  with_session(() => {
    last = print(2000, "torn {"x".repeat(200)}").encode()
    tail: List<u8> = each([], copy last[..3], copy last[..last.size - 1], List.filled(5000, u8(0)))
    write_file("f", file_of([print(1000, "one\n")]) + tail)
    expect record_printing("--append f", "two\n").exit_code == 0
    expect run_command("text f") == prints(["one", "two"])
    expect Recording.decode(read_file_bytes("f") else panic("it's there")).unread_bytes == 0
  })
}

test "--append refuses a recording that has whole events after a damaged one" {
  var contents = session()
  contents[file_of([]).size + each(0, 3, 12)] ^= 1
  expect_refusal(contents + each([], [u8(7)]), "f is damaged")
}

test "a kill or a power cut in an added session loses no earlier one" {
  with_session(() => {
    _ = record_printing("f", "one\n")
    register("slow", Script { steps: [:stdout("two\r\n"), :sleep(1h)] })
    process = start_command("record --append f slow", piped_input: "")
    wait(2s)
    if each(true, false) { process.signal(:kill) } else { power_loss() }
    text = run_command("text f")
    expect text.stdout == "one\ntwo\n" and text.stderr.contains("cut off")

    _ = record_printing("--append f", "three\n")
    expect run_command("text f") == prints(["one", "two", "three"])
  })
}
