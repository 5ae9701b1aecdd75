// Tests that no recording can take over the terminal of someone who plays, reads or searches it.
import server/scenarios { run_command, start_command, wait, write_file }
import ../main { expect_view, with_session }
import ../recording { Event }
import ../samples { end, file_of, output, resize }

with scenarios

// Sequences that would do harm, in parts that can be left unfinished or joined in other ways.
const hostile_parts: List<Str> = [
  "\x1b",
  "\x1b[",
  "\x1b]",
  "\x1bP",
  "\x1b_G",
  "\x1b\\",
  "\x07",
  "\x18",
  "\x05",
  "\x0e",
  "\x1b(0",
  "\u{9b}",
  "\u{9d}",
  "\u{202e}",
  "6n",
  "21t",
  "c",
  "?1003h",
  "?1049l",
  ">1u",
  "0;title",
  "52;c;cm0=",
  "3b",
  "8;;https://a.example",
  "8;;file:///etc/passwd",
  "$qm",
  "text",
  "日",
  "\r\n",
]

type HostilePart = Int where 0 <= it < hostile_parts.size
type Attack = part(HostilePart) | byte(u8) | next_event | narrow
type Attacks = List<Attack> where it.size <= 64

fn hostile_file(attacks: [Attack]) -> List<u8> {
  var events = List<Event>(), time = 0
  for attack in attacks {
    match attack {
      :part(index) => events.push(output(time, hostile_parts[index]))
      :byte(byte) => events.push(Event { time, change: :output([byte]) })
      :next_event => time += 20
      :narrow => events.push(resize(time, 3, 2))
    }
  }

  file_of(events + [end(time, 0)])
}

// The kinds of control that some output has: each sequence without its numbers, unless it sets a
// mode, and any other control character by itself.
fn controls_in(printed: Str) -> Set<Text> {
  var controls = Set<Text>()
  for char in printed.chars {
    if char.is_unsafe_to_print() { _ = controls.add("{char}") }
  }

  for rest in printed.split('\x1b').list()[1..] {
    size = rest.bytes[1..].find_where(byte => byte >= '@') else panic("a sequence is unfinished")
    is_mode = rest[size + 1] is 'h' | 'l' | 'u'
    _ = controls.add(
      if is_mode { copy rest[..size + 2] } else { "{Char(rest[0])}{Char(rest[size + 1])}" }
    )
  }

  controls
}

// What the viewer's terminal is sent while it plays the file to its end.
fn played(file: [u8]) -> Text {
  write_file("watched", file)
  process = start_command("play watched", has_terminal: true)
  wait(2s)
  process.type_text("q")
  expect process.wait_for_exit(1s) == 0
  process.terminal_output()
}

test "a recording can't give commands to the viewer's terminal" {
  with_session(() => {
    commands = [
      "\x1b]52;c;cm0gLXJm\x07", "\x1b]0;title\x07", "\x1b[6n", "\x1b[?1003h", "\x1bP$qm\x1b\\",
    ]
    write_file("hostile", file_of([output(0, commands.join("") + "hello")]))
    process = start_command("play hostile", has_terminal: true)
    expect_view(process, 1s, "hello\n", "CUT OFF")
    expect not commands.any(command => process.terminal_output().contains(command))
    expect run_command("show hostile").stdout == "hello\n"
  })
}

test "no recording sends a kind of control that a harmless one doesn't" (attacks: Attacks) {
  with_session(() => {
    harmless =
      controls_in(played(file_of([output(0, "one 日"), output(500, "\r\x1b[K"), end(900, 0)])))
    expect controls_in(played(hostile_file(attacks))).difference(harmless).is_empty()
    expect controls_in(run_command("show watched").stdout) == Set.of([copy "\n"])
  })
}

test "a link in a recording is played as plain text" {
  with_session(() => {
    link = "\x1b]8;;{each("https://a.example", "file:///etc/passwd")}\x07click\x1b]8;;\x07"
    printed = played(file_of([output(0, link)]))
    expect printed.contains("click") and not printed.contains("\x1b]")
  })
}

test "text and find print no control but the line break" (attacks: Attacks) {
  with_session(() => {
    write_file("f", hostile_file(attacks))
    for command in ["text f --times", "find f t"] {
      expect controls_in(run_command(command).stdout).difference(Set.of([copy "\n"])).is_empty()
    }
  })
}
