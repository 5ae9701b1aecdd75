// Everything that a recording printed.
import ./emulator { Emulator }
import ./lexer { Lexer }
import ./lines { Line }
import ./recording { Millis, Recording, max_millis }

pub data Transcript {
  lines: List<Line>,  // of the shell's screen, in order, for each session in turn

  // Each row of a full-screen program that wasn't anywhere on its screen the moment before.
  full_screen_rows: List<Line>,
}

// It's as if the recording had ended at the time `to`.
pub fn Transcript.new(recording: Recording, to: Millis = max_millis) -> Transcript {
  var lexer = Lexer(), emulator = Emulator(recording.header.window)
  var lines = List<Line>(), full_screen_rows = List<Line>(), before = List<Line>()
  for moment in recording.events.chunks_by(event => event.time) {
    time = moment[0].time
    if time > to { break }

    emulator.start_moment(time)
    for event in moment {
      match event.change {
        :output(bytes) => lexer.read(bytes, token => emulator.obey(token))
        :resize(window) => emulator.resize(window)
        :end(_) => {}
        :new_session(header) => {
          add_lines(edit lines, replace(edit emulator, Emulator(header.window)))
          emulator.start_moment(time)
          lexer = Lexer()
          before.clear()
        }
      }
    }

    shown = emulator.full_screen_rows()
    for row in shown {
      has_changed = row.time == time and not row.text.is_empty()
      if has_changed and not before.any(each => each.text == row.text) {
        full_screen_rows.push(row)
      }
    }

    before = shown
  }

  add_lines(edit lines, emulator)
  Transcript { lines, full_screen_rows }
}

// Appending to an empty list would hold a long session's lines in memory twice.
fn add_lines(edit lines: List<Line>, take session: Emulator) {
  added = session.into_lines().into_list()
  if lines.is_empty() { lines = added } else { lines.append(added) }
}
