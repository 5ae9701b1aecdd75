import ./recording { Event }
import ./samples { end, output, recording_of }

fn viewer_of(events: [Event]) -> Viewer { Viewer(Player(recording_of(events), max_silence: 2000)) }

fn counting() -> Viewer {
  viewer_of([output(0, "one"), output(90_000, " two"), end(100_000, 0)])
}

fn Viewer.type_keys(edit self, keys: Str) {
  for char in keys.chars {
    @press(if char == '\r' { :enter } else { :char(char) }, :plain)
  }
}

fn Viewer.lines(self, columns: Size = 80, rows: Size = 24) -> List<Text> {
  @frame(columns, rows).text().lines().map(line => copy line)
}

test "g jumps to a typed time, and pauses there" {
  var viewer = counting()
  viewer.type_keys("g1:30")
  expect viewer.lines()[23] == " Go to (such as 90 or 1:30): 1:30"
  viewer.type_keys("\r")
  expect viewer.lines()[0] == "one two"
  expect viewer.lines()[23]
    == " paused  1x  1:30.000 / 1:40.000  14:01:30 UTC  ━━━━━━━━━━━────────────  ? keys"
}

test "a mistyped time can be mended or dropped" {
  var viewer = counting()
  viewer.type_keys("g95q\r")
  expect viewer.lines()[23].contains("Not a time") and not viewer.has_quit
  viewer.press(:backspace, :plain)
  viewer.type_keys("\r")
  expect viewer.player.now == 95_000

  viewer.type_keys("g1")
  viewer.press(:escape, :plain)
  expect viewer.player.now == 95_000 and viewer.lines()[23].contains("paused")
}

test "the next key closes the help, and does its job" {
  var viewer = counting()
  viewer.type_keys("?")
  expect viewer.lines().any(line => line.contains("go to a time"))
  viewer.type_keys(".")
  expect viewer.lines()[0] == "one two" and viewer.lines()[1..23].all(line => line.is_empty())
}

type Small = Int where 1 <= it <= 100

test "any keys can be pressed at any size" (keys: List<Key>, columns: Small, rows: Small) {
  var viewer = counting()
  for key in keys {
    viewer.press(key, :plain)
    frame = viewer.frame(columns, rows)
    expect (frame.columns, frame.rows) == (columns, rows)
  }
}
