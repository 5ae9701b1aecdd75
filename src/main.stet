// rewind: records a terminal session, and plays it back.
import cli
import error
import exec
import io
import terminal
import ./offset { Offset }
import ./playback
import ./player { Player }
import ./recorder
import ./recording { Recording, max_millis }
import ./seeker { Seeker }
import ./viewer { Viewer }

// Records a terminal session, and plays it back.
type Rewind =
  // record a command, or your shell
  | record(file: cli.File, command: cli.Rest)
  | play(file: cli.File, Play)  // play a recording
  | show(file: cli.File, Show)  // print the screen at one moment, as plain text

data Play {
  at: Offset?,                   // start paused at this time into the recording, such as 1:30
  max_silence: MaxSilence = 2s,  // shorten longer silences to this
}

type MaxSilence = Duration where 1ms <= it <= Duration.from_ms(max_millis), "has to be at least 1ms"

data Show {
  at: Offset?,  // the time into the recording, such as 1:30 (default: the end)
}

Rewind is cli.Cli
Play is cli.Cli { at as "--at TIME", max_silence as "--max-silence DURATION" }
Show is cli.Cli { at as "--at TIME" }

// Returns the command's own exit code, unless the recording is incomplete.
fn record(file: cli.File, command: cli.Rest) -> u8 {
  // Options end at FILE, so a -- isn't needed, but many people write one.
  var words = command.settings()
  if command.texts() is ["--", ..] { _ = words.remove(0) }
  program = if words.is_empty() { Env.get("SHELL") else "/bin/sh" } else { words.remove(0) }

  outcome = recorder.record(file.path(), program, words.map(word => "{word}"))
  if outcome.failure is some(e) { fail error.other("the recording stopped early: {e}") }

  io.print_error("rewind: saved {file}")
  outcome.exit_code
}

fn load(file: cli.File) -> Recording {
  contents = io.read(file.path())
  Recording.decode(contents) catch problem { fail error.other("{file} {problem.message}") }
}

// Tells the viewer that the session went on for longer than the recording does.
fn warn_if_cut_off(recording: Recording) {
  if recording.exit_code() is not none { return }

  var warning = "rewind: the recording is cut off at {Offset { millis: recording.length() }}"
  if recording.unread_bytes > 0 {
    warning.add(", before {recording.unread_bytes.with_noun("byte", "bytes")} that can't be read")
  }

  io.print_error(warning)
}

fn play(file: cli.File, options: Play) -> u8 {
  claim never uses files except [files.read]

  // These start nothing. They let Ctrl-C signal, and nothing is sent on the stream that they open.
  claim never uses programs except [Exec.standard_stream, Exec.modes, Exec.set_modes]
  claim before Exec.standard_stream(stream) { stream == :input }
  claim never uses network

  var viewer = Viewer(Player(load(file), options.max_silence.ms()))
  if options.at is some(at) { viewer.player.control(:go_to(at.millis)) }

  (_, signal) = terminal.full_screen(2s, screen => playback.run(screen, edit viewer))
  if signal is some(received) { Signals.exit_with_signal(received) }
  warn_if_cut_off(viewer.player.seeker.recording)
  0
}

fn show(file: cli.File, options: Show) -> u8 {
  claim never uses files except [files.read]
  claim never uses programs

  var seeker = Seeker(load(file))
  seeker.seek(options.at?.millis else seeker.recording.length())
  Console.print(seeker.screen().frame(0).text().trim_end())
  warn_if_cut_off(seeker.recording)
  0
}

fn main() -> u8 {
  command = cli.read<Rewind>("rewind") catch e { return cli.report(e) }
  match command {
    :record(file, words) => record(file, words)
    :play(file, options) => play(file, options)
    :show(file, options) => show(file, options)
  } catch e {
    io.report(1, "rewind: {e}")
  }
}
