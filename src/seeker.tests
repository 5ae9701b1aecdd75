import ./samples { output, recording_of, resize }

fn Seeker.text_at(edit self, moment: Millis) -> Text {
  @seek(moment)
  copy @screen().frame(0).text().trim_end()
}

test "a jump shows what had been printed by then" {
  var seeker = Seeker(recording_of([output(10, "one"), output(20, "\rtwo"), output(20, "!")]))
  expect seeker.text_at(99) == "two!"
  expect seeker.text_at(9) == ""
  expect seeker.text_at(20) == "two!"
  expect seeker.text_at(19) == "one"
}

test "a recording with no events is blank" {
  var seeker = Seeker(recording_of([]))
  expect seeker.has_all_snapshots() and seeker.text_at(5) == ""
}

test "a window that grows gets back the lines that scrolled off" {
  var seeker = Seeker(recording_of([output(0, "1\r\n2\r\n3\r\n4\r\n5"), resize(1, 20, 5)]))
  expect seeker.text_at(1) == "1\n2\n3\n4\n5"
  expect seeker.text_at(0) == "2\n3\n4\n5"
}

test "snapshots are spread evenly, so no jump replays much" {
  events = List.filled_by(100, time => output(time, "x".repeat(968)))
  var seeker = Seeker(recording_of(events), spacing: 20_000)
  while not seeker.has_all_snapshots() { seeker.add_snapshot() }
  expect seeker.snapshots.map(snapshot => snapshot.count) == [0, 20, 40, 60, 80, 100]
}

// Pieces of output that leave state behind, including halves of a sequence and of a character.
table Piece        | bytes: [u8] {
  word             | "word "
  line             | "a line that wraps around\r\n"
  red              | "\x1b[31m"
  home             | "\x1b[H"
  alternate_screen | "\x1b[?1049h"
  main_screen      | "\x1b[?1049l"
  scroll_region    | "\x1b[1;2r"
  save_cursor      | "\x1b7"
  restore_cursor   | "\x1b8"
  repeat           | "\x1b[3b"
  sequence_start   | "\x1b[2"
  sequence_end     | "C"
  wide_start       | [0xe6, 0x97]
  wide_end         | [0xa5]
}

type Small = Int where 1 <= it <= 4
type Step = print(Piece) | set_size(Small, Small) | wait

test "any jumps show what playing from the start does" (steps: List<Step>, jumps: List<u8>) {
  // The window is tiny, so that there's a snapshot every few events.
  var events = [resize(0, 2, 2)] + List<Event>(), time = 0
  for step in steps {
    match step {
      :print(piece) => events.push(Event { time, change: :output(piece.bytes) })
      :set_size(columns, rows) => events.push(resize(time, columns, rows))
      :wait => time += 1
    }
  }

  var seeker = Seeker(recording_of(events), spacing: 0)
  for jump in jumps {
    moment = Int(jump) % (time + 2)
    var pane = Pane.new(20, 4, 4)
    for event in events.filter(each => each.time <= moment) {
      if event.change is :output(bytes) { _ = pane.push(bytes) }
      if event.change is :resize(window) { pane.resize(window.columns, window.rows) }
    }

    seeker.seek(moment)
    expect seeker.screen().snapshot(4) == pane.snapshot(4)
  }
}
