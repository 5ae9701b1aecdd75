// rewind: records a terminal session, and plays it back.
import cli
import error
import exec
import io
import terminal
import extra/tui
import ./journal { Refusal }
import ./keeper
import ./leader
import ./lines { Line, starting_at }
import ./offset { Offset }
import ./playback
import ./player { Player }
import ./recorder
import ./recording { Recording, Unreadable, max_millis }
import ./roles { Role }
import ./search { Query }
import ./seeker { Seeker }
import ./transcript { Transcript }
import ./viewer { Viewer }

// Records a terminal session, and plays it back.
type Rewind =
  // record a command, or your shell
  | record(file: cli.File, command: cli.Rest, Record)
  | play(file: cli.File, Play)         // play a recording
  | show(file: cli.File, Show)         // print the screen at one moment, as plain text
  | text(file: cli.File, Excerpt)      // print every line, including those that scrolled off
  | find(file: cli.File, text: Query)  // print each line that has this text, and its time

data Record {
  append: Bool,  // add this session to the recording in FILE, if there's one
}

data Play {
  at: Offset?,                   // start paused at this time into the recording, such as 1:30
  max_silence: MaxSilence = 2s,  // shorten longer silences to this
}

type MaxSilence = Duration where 1ms <= it <= Duration.from_ms(max_millis), "has to be at least 1ms"

data Show {
  at: Offset?,  // the time into the recording, such as 1:30 (default: the end)
}

data Excerpt {
  times: Bool,    // put the time at which each line last changed before it
  from: Offset?,  // start at the first line whose time is this or later
  to: Offset?,    // act as if the recording had ended at this time
} where (from?.millis else 0) <= (to?.millis else max_millis), "--from is later than --to"

Rewind is cli.Cli
Record is cli.Cli
Play is cli.Cli { at as "--at TIME", max_silence as "--max-silence DURATION" }
Show is cli.Cli { at as "--at TIME" }
Excerpt is cli.Cli { from as "--from TIME", to as "--to TIME" }

// Returns the command's own exit code, unless the recording or the output is incomplete.
fn record(file: cli.File, command: cli.Rest, options: Record) -> u8 {
  // Output to a file or a pipe is never lost without a word, unless its reader has gone or the
  // recorder was stopped.
  claim if succeeds and not Terminal.is_terminal(:output) returned true {
    every io.write_stdout failed e { e.reason is :closed | :canceled }
  }

  // Options end at FILE, so a -- isn't needed, but many people write one.
  var words = command.settings()
  if command.texts() is ["--", ..] { _ = words.remove(0) }
  program = if words.is_empty() { Env.get("SHELL") else "/bin/sh" } else { words.remove(0) }

  // A write to a terminal only fails once its window has closed, which just ends the session.
  is_on_terminal = Terminal.is_terminal(:output)
  arguments = words.map(word => "{word}")
  outcome = recorder.record(file.path(), options.append, program, arguments) catch e {
    match e {
      io.Error { reason: :exists, .. } =>
        fail error.other("{file} already exists. To carry on a recording, use record --append")
      Unreadable(problem) => fail error.other("{file} {problem.message}")
      Refusal(problem) => fail error.other("{file} {problem.message}")
      else => fail e
    }
  }

  if outcome.failure is some(e) { fail error.other("the recording stopped early: {e}") }

  io.print_error("rewind: saved {file}")
  if not is_on_terminal and outcome.lost_output is some(e) {
    fail error.other("output was lost: {e}")
  }

  outcome.exit_code
}

fn load(file: cli.File) -> Recording {
  contents = io.read(file.path())
  Recording.decode(contents) catch problem { fail error.other("{file} {problem.message}") }
}

// Tells the viewer that the session went on for longer than the recording does.
fn warn_if_cut_off(recording: Recording) {
  if recording.exit_code() is not none { return }

  var warning = "rewind: the recording is cut off at {Offset { millis: recording.length() }}"
  if recording.unread_bytes > 0 {
    warning.add(", before {recording.unread_bytes.with_noun("byte", "bytes")} that can't be read")
  }

  io.print_error(warning)
}

fn play(file: cli.File, options: Play) -> u8 {
  claim never uses files except [files.read]
  claim never uses programs
  claim never uses network

  // Only std's full screen sets the terminal's modes, and it puts them back.
  claim never uses Terminal.set_input_mode except [
    terminal.full_screen,
    terminal.Screen.suspend,
    terminal.Screen.wait_for_resize,
  ]

  // Whatever is in the file, the terminal only gets characters and sequences that draw. The rest is
  // std's own switching of screens, and a warning that has only numbers from the file.
  claim before io.write_stdout(written) {
    last tui.Display.draw returned drawing and drawing == written and tui.is_drawing_only(drawing)
  }

  claim never uses Stdout except [
    io.write_stdout,
    terminal.full_screen,
    terminal.Screen.suspend,
    terminal.Screen.wait_for_resize,
  ]
  claim never uses Stderr except [warn_if_cut_off]
  claim never uses Terminal.set_exit_sequence

  recording = load(file)
  (_, signal) = terminal.full_screen(2s, screen => {
    playback.run(screen, recording, options.max_silence.ms(), options.at?.millis)
  })

  if signal is some(received) { Signals.exit_with_signal(received) }
  warn_if_cut_off(recording)
  0
}

fn show(file: cli.File, options: Show) -> u8 {
  claim never uses files except [files.read]
  claim never uses programs

  // Whatever is in the file, the only control character that's printed is the line break.
  claim before Console.print(text) {
    every char in text.chars { char == '\n' or not char.is_unsafe_to_print() }
  }

  // It only succeeds if what it printed was written, or is just waiting for a slow reader.
  claim if succeeds { last Stdout.flush returned :done | :failed(:busy) }
  claim after Console.print(_) returned _ { Stdout.flush called }

  claim never uses Stdout except [Console.print, Stdout.flush]
  claim never uses Stderr except [warn_if_cut_off]

  var seeker = Seeker(load(file))
  seeker.seek(options.at?.millis else seeker.recording.length())
  Console.print(without_controls(seeker.screen().frame(0).text().trim_end()))
  finish_printing()
  warn_if_cut_off(seeker.recording)
  0
}

fn print_transcript(file: cli.File, options: Excerpt) -> u8 {
  claim never uses files except [files.read]
  claim never uses programs
  claim never uses Stdout except [print_lines]
  claim never uses Stderr except [warn_if_cut_off]

  recording = load(file)
  transcript = Transcript(recording, options.to?.millis else max_millis)
  print_lines(starting_at(transcript.lines, options.from?.millis else 0), options.times)
  warn_if_cut_off(recording)
  0
}

// Exits with 1 if there's no match, as grep does.
fn find(file: cli.File, query: Query) -> u8 {
  claim never uses files except [files.read]
  claim never uses programs
  claim never uses Stdout except [print_lines]
  claim never uses Stderr except [warn_if_cut_off]

  recording = load(file)
  matches = search.matches(Transcript(recording), query)
  print_lines(matches, with_times: true)
  warn_if_cut_off(recording)
  if matches.is_empty() { 1 } else { 0 }
}

fn print_lines(lines: [Line], with_times: Bool) {
  // Whatever is in the file, the only control character that's printed is the line break.
  claim before Console.print(text) {
    every char in text.chars { char == '\n' or not char.is_unsafe_to_print() }
  }

  // It only succeeds if what it printed was written, or is just waiting for a slow reader.
  claim if succeeds { last Stdout.flush returned :done | :failed(:busy) }
  claim after Console.print(_) returned _ { Stdout.flush called }

  claim never uses Stdout except [Console.print, Stdout.flush]

  for line in lines {
    has_time = with_times and not line.text.is_empty()
    text = if has_time { "{Offset { millis: line.time }}  {line.text}" } else { copy line.text }
    Console.print(without_controls(text))
  }

  finish_printing()
}

// A print doesn't say if it fails. If nothing asks, the program ends with 101, as if it had
// crashed.
fn finish_printing() {
  if Stdout.flush() is :failed(cause) and cause != :busy {
    fail error.other("the output couldn't be written: {cause}")
  }
}

// The grid and the transcript are only tested to hold no control characters, so this makes sure.
fn without_controls(screen: Str) -> Text {
  claim every char in result.chars { char == '\n' or not char.is_unsafe_to_print() }

  var text = ""
  for char in screen.chars {
    if char == '\n' or not char.is_unsafe_to_print() { text.push_char(char) }
  }

  text
}

fn main() -> u8 {
  arguments: List<Text> = Env.args().map(word => "{word}")
  if arguments is [flag, ..] and Role.from_flag(flag) is some(role) {
    return match role {
      :lead_session => leader.lead(arguments[1..])
      :become_command => leader.become_command(arguments[1..])
      :keep_terminal => keeper.keep()
    }
  }

  command = cli.read<Rewind>("rewind") catch e { return cli.report(e) }
  match command {
    :record(file, words, options) => record(file, words, options)
    :play(file, options) => play(file, options)
    :show(file, options) => show(file, options)
    :text(file, options) => print_transcript(file, options)
    :find(file, query) => find(file, query)
  } catch e {
    io.report(1, "rewind: {e}")
  }
}
