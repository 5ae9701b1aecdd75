// Everything that a recording printed.
import ./emulator { Emulator }
import ./lexer { Lexer }
import ./lines { Line }
import ./recording { Recording }

pub data Transcript {
  lines: List<Line>,  // of the shell's screen, in order
}

pub fn Transcript.new(recording: Recording) -> Transcript {
  var lexer = Lexer(), emulator = Emulator(recording.header.window)
  for event in recording.events {
    match event.change {
      :output(bytes) => lexer.read(bytes, token => emulator.obey(token))
      :resize(window) => emulator.resize(window)
      :end(_) => {}
    }
  }

  Transcript { lines: emulator.into_lines() }
}
