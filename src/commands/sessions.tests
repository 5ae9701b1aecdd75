// Sessions that the tests of several commands use.
import server/scenarios { write_file }
import ../recording { Event, Side }
import ../samples { file_in_window, output, print, resize }

pub fn log_line(number: Int) -> Text { "{number.zero_pad(2)} {"x".repeat(190)}" }

// The log from this line to its end, with each line whole on one row.
pub fn log_from(first: Int) -> Text {
  var text = ""
  for number in first..=60 { text.add("{log_line(number)}\n") }
  text
}

// A log of 60 long lines is printed in a window of 24 rows, which is then resized.
pub fn resized_log(columns: Side, resizes: [Event]) -> List<u8> {
  file_in_window(columns, 24, [output(0, log_from(1).replace("\n", "\r\n"))] + resizes)
}

pub fn numbered_lines(first: Int, last: Int, separator: Str) -> Text {
  List.filled_by(last + 1 - first, index => "{first + index}").join(separator)
}

// The lines 1 to 3,000, with this as the 137th.
pub fn flood(odd_one: Str) -> Text {
  List.filled_by(3000, at => if at == 136 { "{odd_one}\n" } else { "line {at + 1}\n" }).join("")
}

pub fn flooded() -> List<Event> { [print(1000, flood("\x1b[31mError\x1b[0m: db refused"))] }

// Writes a recording `f` that has a title and concealed text, and is cut off in its second event.
pub fn write_torn_secrets() {
  events = [print(1000, "\x1b]0;token\x1b\\a\x1b[8mtoken\x1b[0mb\n"), print(2000, "late\n")]
  write_file("f", file_in_window(80, 24, events[..1]) + events[1].encode()[..12])
}

pub const torn_warning =
  "rewind: the recording is cut off at 0:01.000, before 12 bytes that can't be read\n"

pub fn progress() -> List<Event> {
  [
    print(1000, "$ make\n"),
    print(2000, "10%"),
    print(3000, "\r50%"),
    print(4000, "\rdone\n\n"),
    print(65_000, "$ "),
  ]
}

pub fn wraps_and_resizes() -> List<Event> {
  [
    print(1000, "abcdefghijKLMNOPQRSTuv\n0123456789\nend\n"),
    resize(2000, 40, 10),
    resize(3000, 5, 2),
    resize(4000, 10, 3),
    print(5000, "x".repeat(100_000)),
    resize(6000, 30, 8),
    print(7000, "x".repeat(100_000) + "\n"),
  ]
}

pub fn pulls() -> List<Event> {
  [
    print(1000, "a: waiting\nb: waiting\n"),
    print(2000, "\x1b[A\x1b[2Kb: pulled\n"),
    print(3000, "\x1b[2A\x1b[2Ka: pulled\n\n"),
  ]
}

pub fn paging() -> List<Event> {
  [
    print(1000, "$ less log\n"),
    print(2000, "\x1b[?1049h\x1b[Hok\ndisk full"),
    print(3000, "\x1b[H\x1b[2Jdisk full\nDisk full again"),
    print(4000, "\x1b[?1049l$ echo disk\ndisk\n"),
  ]
}

pub fn byte_by_byte(events: [Event]) -> List<Event> {
  events.flat_map(event => {
    :output(bytes) = event.change else panic("it's all output")
    bytes.map(byte => Event { time: event.time, change: :output([byte]) })
  })
}
