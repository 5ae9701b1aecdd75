// Everything that a recording printed.
import ./emulator { Emulator }
import ./lexer { Lexer }
import ./lines { Line }
import ./recording { Millis, Recording, max_millis }

pub data Transcript {
  lines: List<Line>,  // of the shell's screen, in order
}

// It's as if the recording had ended at the time `to`.
pub fn Transcript.new(recording: Recording, to: Millis = max_millis) -> Transcript {
  var lexer = Lexer(), emulator = Emulator(recording.header.window)
  for moment in recording.events.chunks_by(event => event.time) {
    if moment[0].time > to { break }

    emulator.start_moment(moment[0].time)
    for event in moment {
      match event.change {
        :output(bytes) => lexer.read(bytes, token => emulator.obey(token))
        :resize(window) => emulator.resize(window)
        :end(_) => {}
      }
    }
  }

  Transcript { lines: emulator.into_lines() }
}
