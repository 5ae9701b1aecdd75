import extra/tui { Key, Mods }
import ./recording { Event, Header, Millis }
import ./samples { end, header, output, recording_of }

fn viewer_of(events: [Event]) -> Viewer { Viewer(Player(recording_of(events), max_silence: 2000)) }

fn counting() -> Viewer {
  viewer_of([output(0, "one"), output(90_000, " two"), end(100_000, 0)])
}

fn Viewer.press(edit self, key: Key, mods: Mods) {
  if @mode.press(key, mods) is some(command) { @obey(command) }
}

fn Viewer.type_keys(edit self, keys: Str) {
  for char in keys.chars {
    command = @mode.press(if char == '\r' { :enter } else { :char(char) }, :plain) else continue
    expect command != :quit
    @obey(command)
  }
}

fn Viewer.lines(self) -> List<Text> { @frame().text().lines().map(line => copy line) }

test "g jumps to a typed time, and pauses there" {
  var viewer = counting()
  viewer.type_keys("g1:30")
  expect viewer.lines()[23] == " Go to (such as 90 or 1:30): 1:30"
  viewer.type_keys("\r")
  expect viewer.lines()[0] == "one two             │"
  expect viewer.lines()[23]
    == " paused  1x  1:30.000 / 1:40.000  14:01:30 UTC  ━━━━━━━━━━━────────────  ? keys"
}

test "each session has its own machine's time of day, even if that's behind the last one's" {
  behind = Header { ..header(), started: header().started - 1h }
  var viewer =
    viewer_of([end(2000, 0), Event { time: 5000, change: :new_session(behind) }, end(9000, 0)])

  for (time, shown) in [("5", "13:00:00"), ("4.999", "14:00:04"), ("8", "13:00:03")] {
    viewer.type_keys("g{time}\r")
    expect viewer.lines()[23].contains("{shown} UTC")
  }
}

test "a mistyped time can be mended or dropped" {
  var viewer = counting()
  viewer.type_keys("g95q\r")
  expect viewer.lines()[23].contains("Not a time")
  viewer.press(:backspace, :plain)
  viewer.type_keys("\r")
  expect viewer.player.now == 95_000

  viewer.type_keys("g1")
  viewer.press(:escape, :plain)
  expect viewer.player.now == 95_000 and viewer.lines()[23].contains("paused")
}

test "the next key closes the help, and does its job" {
  var viewer = counting()
  viewer.type_keys("?")
  expect viewer.lines().any(line => line.contains("go to a time"))
  viewer.type_keys(".")
  expect viewer.lines()[0] == "one two             │"
    and viewer.lines()[5..23].all(line => line.is_empty())
}

// The recorded window has 20 columns and 4 rows.
fn viewer_at_size(printed: Str, columns: Size, rows: Size) -> Viewer {
  var viewer = viewer_of([output(0, printed)])
  viewer.resize(columns, rows)
  viewer
}

test "a smaller window is outlined" {
  viewer = viewer_at_size("\x1b[31mred", 22, 6)
  expect viewer.lines()[..5] == [
    "red                 │",
    "                    │",
    "                    │",
    "                    │",
    "────────────────────┘",
  ]
  expect viewer.frame().cursor == (3, 0)
  expect viewer.frame().runs()[0][0] == tui.Run { text: "red", style: Style { color: :red } }
}

test "a window of the viewer's own size shows its newest lines, or all without the status" {
  var viewer = viewer_at_size("1\r\n2\r\n3\r\n4" + each("", "\x1b[?25l"), 80, 4)
  expect viewer.lines().map(line => copy line.first_bytes(1)) == ["2", "3", "4", " "]
  expect viewer.lines()[3].contains("cropped")
  viewer.type_keys("s")
  expect viewer.lines().map(line => copy line.first_bytes(1)) == ["1", "2", "3", "4"]
}

test "the viewer can move around a larger window" {
  var viewer = viewer_at_size("abcdefghijklmnopqrst\r\n2\r\n3\r\n4\x1b[H", 10, 3)
  expect viewer.lines()[..2] == ["abcdefghij", "2"]
  viewer.type_keys("lllkk")
  expect viewer.lines()[..2] == ["klmnopqrst", ""] and viewer.frame().cursor is none
  viewer.type_keys("hhjjjj")
  expect viewer.lines()[..2] == ["3", "4"]
  viewer.type_keys("f")
  expect viewer.lines()[..2] == ["abcdefghij", "2"]
}

type Small = Int where 1 <= it <= 100

test "any keys can be pressed at any size" (keys: List<Key>, columns: Small, rows: Small) {
  var viewer = counting()
  viewer.resize(columns, rows)
  for key in keys {
    viewer.press(key, :plain)
    frame = viewer.frame()
    expect (frame.columns, frame.rows) == (columns, rows)
  }
}

// There's an x at the start, two at 2 s and one at 4 s.
fn searching() -> Viewer {
  viewer_of([output(0, "x1\r\n"), output(2000, "x2\r\nX3\r\n"), output(4000, "x4"), end(5000, 0)])
}

// The clock, and the row above the status line.
fn after_keys(keys: Str) -> (Millis, Text) {
  var viewer = searching()
  viewer.type_keys(keys)
  (viewer.player.now, viewer.lines()[22])
}

test after_keys {
  "/x\r"          => (0, "1 of 4: x1")
  "g1\r/x\r"      => (2000, "2 of 4: x2")
  "g2\r/x\rn"     => (2000, "3 of 4: X3")
  "g2\r/x\rn/x\r" => (2000, "2 of 4: x2")
  "g4.5\r/x\r"    => (0, "1 of 4: x1")
  "/x\rN"         => (4000, "4 of 4: x4")
  "/x\rNn"        => (0, "1 of 4: x1")
  "/x\rNN"        => (2000, "3 of 4: X3")
  "/x\r."         => (2000, "")
  "/x\r "         => (0, "")
  "/x\r.n"        => (2000, "2 of 4: x2")
  "/x\r.N"        => (0, "1 of 4: x1")
  "/x\rg3\rN"     => (2000, "3 of 4: X3")
  "/x\r0N"        => (4000, "4 of 4: x4")
  "/x\r+-hjklfn"  => (2000, "2 of 4: x2")
  "/x\r+jf/\r"    => (0, "1 of 4: x1")
  "/x\rn/q\r"     => (2000, "Not found")
  "/x\rn/q\r+"    => (2000, "")
  "/x\rn/q\r+N"   => (2000, "Not found")
  "nN"            => (0, "")
}

test "a match pauses the player, and a search that finds nothing doesn't" {
  var viewer = searching()
  viewer.type_keys("/y\r")
  expect viewer.player.is_playing() and viewer.lines()[23].contains("playing")
  viewer.type_keys("/x\r")
  expect viewer.lines()[23].contains("paused")
}

test "a search can be mended, pasted or dropped" {
  var viewer = searching()
  viewer.type_keys("/xq")
  expect viewer.lines()[23] == " Search for: xq"
  viewer.press(:backspace, :plain)
  viewer.mode.paste(" 4\n")
  viewer.type_keys("\r")
  expect viewer.lines()[22] == "1 of 1: x4"

  viewer.type_keys("/x1")
  viewer.press(:escape, :plain)
  expect viewer.player.now == 4000 and viewer.lines()[22] == "1 of 1: x4"
}

test "a match has a row of its own, with or without the status line" {
  var viewer = viewer_at_size("1\r\n2\r\n3\r\n4", 80, 4)
  viewer.type_keys("/1\r")
  expect viewer.lines().map(line => copy line.first_bytes(2)) == ["3 ", "4 ", "1 ", " C"]
  viewer.type_keys("s")
  expect viewer.lines().map(line => copy line.first_bytes(2)) == ["2 ", "3 ", "4 ", "1 "]
}

// The match's row in a terminal that leaves 10 columns for the line.
fn shown_around(line: Str) -> Text {
  var viewer = viewer_at_size(line, 18, 9)
  viewer.type_keys("/ab\r")
  copy viewer.lines()[7].trim_prefix("1 of 1: ")
}

test shown_around {
  "12345678AB"             => "12345678AB"
  "ab3456789012"           => "ab34567890"
  "123456789ab"            => "23456789ab"
  "123456789ab123456789"   => "6789ab1234"
  "一二三四五ab六七八九十" => "四五ab六七"
}

test "the help lists the keys for searching" {
  var viewer = counting()
  viewer.type_keys("?")
  expect viewer.lines().any(line => line.contains("/           search"))
  expect viewer.lines().any(line => line.contains("n N"))
}

test "a match can be shown at any size" (columns: Small, rows: Small, indent: Small) {
  var viewer = viewer_at_size("{"日".repeat(indent)}needle{"é".repeat(99)}", columns, rows)
  viewer.type_keys("/NEEDLE\r")
  expect viewer.frame().text().contains("needle") or columns < 14 or rows < 2
}
