import ./recording { Millis }

fn line(time: Millis, text: Str) -> Line { Line { text, time } }

fn is_found(query: Query, text: Str) -> Bool {
  matches(Transcript { lines: [line(0, text)], full_screen_rows: [] }, query).size == 1
}

test is_found {
  "error", "An ERROR here" => true
  "ERROR", "error"         => true
  "é", "É"                 => false
  "É", "CAFÉ"              => true
  "a.c", "abc"             => false
  "[*", "a[*b"             => true
  "[", "\{"                => false
  "a b", "a  b"            => false
}

test "matches come in order of time, and ties go to the transcript first" {
  transcript = Transcript {
    lines: [line(2, "x4"), line(1, "x2"), line(0, "no"), line(2, "x3 x")],
    full_screen_rows: [line(0, "x9"), line(2, "x1"), line(2, "x0")],
  }

  expect matches(transcript, "X").map(each => each.text) == ["x9", "x2", "x4", "x3 x", "x1", "x0"]
}
