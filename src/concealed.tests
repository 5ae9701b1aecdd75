import extra/tui { Pane }

// Filters the output whole and a byte at a time, which have to agree.
fn filtered(output: Str) -> Text {
  var whole = Filter(), bytewise = Filter(), pieces = List<u8>()
  for byte in output.bytes { pieces.append(bytewise.blank_concealed([byte])) }
  expect whole.blank_concealed(output) == pieces
  pieces.utf8_lossy()
}

test filtered {
  "Password: \x1b[8mhunter2\r\n\x1b[0mok" => "Password: \x1b[8m       \r\n\x1b[0mok"
  "\x1b[1;08ma\x1b[31mb\x1b[28mc"         => "\x1b[1;08m \x1b[31m \x1b[28mc"
  "\x1b[8mé日\x1b(B\x1b[mé"               => "\x1b[8m   \x1b(B\x1b[mé"
  "\x1b[8m\x1b]0;title\x07a"              => "\x1b[8m\x1b]0;title\x07 "
  "\x1b[8;38;2;0;0;0ma\x1b[>4;0mb"        => "\x1b[8;38;2;0;0;0m \x1b[>4;0m "
  "\x1b[38;5;8ma\x1b[48:5:8mb"            => "\x1b[38;5;8ma\x1b[48:5:8m "
  "\x1b[38;5;8ma\x1b[39;48:5:8mb"         => "\x1b[38;5;8ma\x1b[39;48:5:8mb"
  "\x1b7\x1b[8ma\x1b8b"                   => "\x1b7\x1b[8m \x1b8b"
  "\x1b[8ma\x1bcb"                        => "\x1b[8m \x1bcb"
  "\x1b[8m\x1b7\x1b[!p\x1b8a"             => "\x1b[8m\x1b7\x1b[!p\x1b8a"
}

test "switching screens saves the cursor's style, in place of the one saved before" {
  output = "\x1b[8m\x1b7\x1b[28m\x1b[?1049h\x1b[?1049l\x1b8shown"
  expect filtered(output) == output
}

test "output that conceals nothing is saved unchanged" (output: List<u8>) {
  // Concealing takes an 8, or else a color, which has a 3 or a 9, and a background, with a 4 or
  // a 1.
  left_out = each("839", "841")
  without_conceal = output.filter(byte => not left_out.bytes.has(byte))
  var filter = Filter()
  expect filter.blank_concealed(without_conceal) == without_conceal
}

table Piece          | text: Str {
  word               | "word"
  wide               | "日"
  new_line           | "\r\n"
  conceal            | "\x1b[8m"
  conceal_in_color   | "\x1b[38;5;0;8m"
  reveal_text        | "\x1b[28m"
  plain              | "\x1b[m"
  gray               | "\x1b[38;2;8;8;8m"
  save_cursor        | "\x1b7"
  restore_cursor     | "\x1b8"
  reset              | "\x1bc"
  soft_reset         | "\x1b[!p"
  title              | "\x1b]0;[8m\x1b\\"
  visit_other_screen | "\x1b[?1049h\x1b[8mword\x1b[?1049l"
}

fn screen_after(output: Str) -> Text {
  var pane = Pane.new(40, 10, 0)
  _ = pane.push(output)
  pane.frame(0).text()
}

test "exactly what a terminal wouldn't show is blanked" (pieces: List<Piece>) {
  output = pieces.map(piece => piece.text).join("")
  saved = filtered(output)
  expect screen_after(saved) == screen_after(output)

  // Nothing more appears on a terminal that's made to show concealed text.
  expect screen_after(saved.replace("[8m", "[1m").replace("0;8m", "0;1m")) == screen_after(output)
}

// What becomes of a character that's printed next. One that's `unprinted` is part of a sequence.
type Fate = shown | hidden | unprinted

// The filter and the player's grid, after the same output.
data Pair { filter: Filter = Filter(), grid: Pane = Pane.new(4, 1, 0) }

fn Pair.after(take self, output: [u8]) -> Pair {
  _ = @filter.blank_concealed(output)
  _ = @grid.push(output)
  self
}

// The grid doesn't say whether it's concealing, so this prints the character at the left edge and
// looks. A hidden one moves the cursor, and leaves a blank or can't be told from its background.
fn Pair.fate_on_grid(self, char: Str) -> Fate {
  frame = @frame_after("\r{char}")
  if frame.cursor == @frame_after("\r").cursor { return :unprinted }
  if frame.text().starts_with(char) and not blends_in(frame.runs()[0][0].style) {
    :shown
  } else {
    :hidden
  }
}

fn blends_in(style: tui.Style) -> Bool {
  basic: List<tui.Color> = [:black, :red, :green, :yellow, :blue, :magenta, :cyan, :white]
  [color, background] = [style.color, style.background].map(color => {
    if basic.find(color) is some(number) { tui.Color.numbered(u8(number)) } else { color }
  }) else panic("there are two")

  is_brightened = style.bold and color is :numbered(0..=7)
  color != :usual and color == background and not is_brightened
}

// It ends any sequence, and shows the cursor.
fn Pair.frame_after(self, output: Str) -> tui.Frame {
  var grid = copy @grid
  _ = grid.push("{output}\x18\x1b[?25h")
  grid.frame(0)
}

// What's saved if the character is printed next, without any controls.
fn Pair.saved_for(self, char: Str) -> List<u8> {
  var filter = copy @filter
  filter.blank_concealed("\r{char}").filter(byte => byte >= ' ')
}

fn Pair.leaks(self) -> Bool {
  ["Z", "é"].any(char => @fate_on_grid(char) == :hidden and @saved_for(char) != " ")
}

fn Pair.agrees(self) -> Bool {
  ["Z", "é"].all(
    char => @saved_for(char) == if @fate_on_grid(char) == :hidden { " " } else { char }
  )
}

// Every list of up to `most` items, joined by the separator.
fn joinings(items: [Str], most: Size, separator: Str) -> List<Text> {
  if most == 0 { return [] }
  shorter = joinings(items, most - 1, separator)
  items.flat_map(item => [copy item] + shorter.map(rest => "{item}{separator}{rest}"))
}

test "the filter and the grid read a style's codes alike" {
  start = Pair {}.after(each("", "\x1b[8m"))
  codes = ["", "8", "028", "38", "58", "2", "5", "8:1", "5:1", "48:5:8", "4294967304"]
  lists =
    joinings(codes, 3, ";") + joinings(["0", "8", "48", "2", "5"], 4, ";").map(rest => "38;{rest}")
  expect lists.filter(list => not start.after("\x1b[{list}m").agrees()) == []
}

// Each way to give a palette number as the color, if `base` is 30, or the background, if it's 40.
fn spellings(number: Int, base: Int) -> List<Text> {
  var codes: List<Text> = ["{base + 8};5;{number}", "{base + 8}:5:{number}"]
  if number < 8 { codes.push("{base + number}") }
  if 8 <= number < 16 { codes.push("{base + 52 + number}") }
  codes
}

test "text is blanked just when it has its background's palette number, unless bold brightens it" {
  color = each(0..256)
  for background in [color, color ^ 1, color ^ 8, color ^ 128] {
    for (weight, is_bold) in [("22", false), ("1", true), ("1;22", false), ("2;7", false)] {
      is_hidden = color == background and not (is_bold and color < 8)
      for first in spellings(color, 30) {
        for second in spellings(background, 40) {
          saved = filtered("\x1b[{weight};{first}m\x1b[{second}mZ")
          expect saved.ends_with(if is_hidden { " " } else { "Z" })
        }
      }
    }
  }
}

test "text is blanked just when it has its background's red, green and blue" (
  red: u8,
  green: u8,
  blue: u8,
) {
  color =
    each("38;2;{red};{green};{blue}", "1;38:2:{red}:{green}:{blue}", "38:2::{red}:{green}:{blue}")
  expect filtered("\x1b[{color};48;2;{red};{green};{blue}mZ").ends_with(" ")
  for other in [
    "{red ^ 1};{green};{blue}",
    "{red};{green ^ 1};{blue}",
    "{red};{green};{blue ^ 1}",
  ] {
    expect filtered("\x1b[{color};48;2;{other}mZ").ends_with("Z")
  }
}

test "the filter and the grid read colors alike" {
  start = Pair {}.after(each("", "\x1b[30;40m"))
  codes = ["", "1", "22", "30", "39", "40", "49", "38;5;0", "48;2;0;0;0", "58;5;1", "4:3"]
  expect joinings(codes, 3, ";").filter(list => not start.after("\x1b[{list}m").agrees()) == []
}

test "the filter and the grid agree on what any byte does to an unfinished sequence" {
  unfinished =
    each("", "\x1b", "\x1b(", "\x1b[", "\x1b[8", "\x1b[8 ", "\x1b]0;", "\x1bP", "\x1b_\x1b")
  before = each("", "\x1b[8m") + unfinished
  for byte in 0..256 {
    for ending in ["", "m"] {
      output = concat([before, [u8(byte)], ending])
      pair = Pair {}.after(output)

      // Terminals differ over these two, so the filter goes on concealing.
      is_disputed = output.starts_with("\x1b[8m\x1b[8u") or output == "\x1b[8m\x1b[:m"
      expect pair.agrees() != is_disputed and not pair.leaks()
    }
  }
}

// Whether the filter and the grid, in that order, take the next character to be concealed.
fn verdicts(output: Str) -> (Bool, Bool) {
  pair = Pair {}.after(output)
  (pair.saved_for("Z") == " ", pair.fate_on_grid("Z") == :hidden)
}

test "a style that terminals may read differently can conceal, but can't reveal" {
  expect verdicts("\x1b[8m\x1b[{each("0:1", "28:1", ":")}m") == (true, false)
}

test "colors that terminals may read differently can conceal, but can't reveal" {
  expect verdicts("\x1b[30;40m\x1b[{each("0:1", "39:1", "1:1", ":")}m") == (true, false)
  expect verdicts("\x1b[30;40m\x1b[{"0".repeat(97)}m") == (true, true)
  expect verdicts("\x1b[{"3;".repeat(48)}30;40m") == (true, false)
}

test "a style of over 96 bytes, which the grid skips, can conceal but can't reveal" {
  zeros = each(95, 96, 97, 2000)
  expect verdicts("\x1b[8m\x1b[{"0".repeat(zeros)}m") == (zeros > 96, zeros > 96)
  expect verdicts("\x1b[{"1;".repeat(each(48, 500))}8m") == (true, false)
}

test "a concealed character that cuts a sequence short is blanked, and takes up its columns" {
  output = "\x1b[8m{each("\x1b", "\x1b(", "\x1b[1")}日x\x1b[m|"
  saved = filtered(output)
  expect saved.is_ascii() and not saved.contains("x") and screen_after(saved).trim_end() == "   |"
}

// Tries the sequences in every order and any number of times, until no new state turns up. Returns
// the shortest output after which the check fails.
fn first_to_fail(sequences: [Str], check: fn(Pair) -> Bool) -> Text? {
  var seen = Set<(Filter, List<u8>)>(), waiting = Deque<Text>()
  waiting.push_back("")
  while waiting.pop_front() is some(output) {
    pair = Pair {}.after(output)
    if not check(pair) { return output }

    // This clears the filter's last parameters, which would only multiply the states.
    state = (pair.after("\x1b\\").filter, pair.grid.snapshot(0))
    if not seen.add(state) { continue }
    for sequence in sequences { waiting.push_back(output + sequence) }
  }

  none
}

const agreed_sequences: List<Str> = [
  "\x1b[8m", "\x1b[m", "\x1b7", "\x1b8", "\x1b[s", "\x1b[u", "\x1b[!p", "\x1bc",
]

test "the filter and the grid agree after any saves, restores, resets and visits to the other screen" {
  visits: List<Str> = ["\x1b[?1049h\x1b[8m\x1b[?1049l", "\x1b[?7;1049h\x1b[m\x1b[?01049;7l"]
  expect first_to_fail(agreed_sequences + visits, pair => pair.agrees()) is none
}

test "setting margins doesn't replace a saved cursor that conceals" {
  style = each("\x1b[8m", "\x1b[30;40m")
  var filter = Filter()
  expect not filter.blank_concealed("{style}\x1b7\x1b[m\x1b[?69h\x1b[s\x1b8hunter2")
    .contains("hunter2")
}

test "the filter and the grid agree when colors are saved, restored and reset" {
  colors: List<Str> = ["\x1b[30m", "\x1b[40m", "\x1b[1m", "\x1b[?1049h\x1b[m\x1b[?1049l"]
  expect first_to_fail(agreed_sequences + colors, pair => pair.agrees()) is none
}

test "nothing that the grid hides is saved, whichever way the cursor is saved and restored" {
  disputed: List<Str> = [
    "\x1b[?47h", "\x1b[?47l", "\x1b[?1047h", "\x1b[?1047l", "\x1b[?1048h", "\x1b[?1048l",
    "\x1b[?1049h", "\x1b[?1049l", "\x1b[1;2s", "\x1b[1u",
  ]
  expect first_to_fail(agreed_sequences + disputed, pair => not pair.leaks()) is none

  // Here the color is saved and restored, and the background only comes afterward.
  colored: List<Str> = ["\x1b[30m"] + agreed_sequences[1..] + disputed
  expect first_to_fail(colored, pair => not pair.after("\x1b[40m").leaks()) is none
}

test "what xterm would hide is blanked too, though the grid shows it" {
  output = each(
    "\x1b[8m\x1b[?1048h\x1b[m\x1b[?1048l",
    "\x1b[8m\x1b7\x1b[m\x1b[?1049l",
    "\x1b[?47h\x1b[8m\x1b[?47l",
    "\x1b[8m\x1b7\x1b[m\x1b[?47h\x1b[?47l\x1b8",
    "\x1b[?1049h\x1b[8m\x1b7\x1b[?1049l\x1b[?1049h\x1b8",
  )
  expect verdicts(output.replace("[8m", each("[8m", "[30;40m"))) == (true, false)
}

// Parts of sequences, which join up in ways that no list of whole ones would think of.
const fragments: List<Str> = [
  "\x1b", "\x1b[", "\x1b[?", "\x1b[8m", "\x1b[m", "\x1b]", "\x1bP", "\x07", "\x18", "\n", "0", "2",
  "5", "7", "8", "28", "38", "47", "1049", ";", ":", " ", "!", "m", "h", "l", "s", "u", "p", "c",
  "é", "\x1b[30;40m", "30", "40", "48", "1",
]

type Fragment = Int where 0 <= it < fragments.size
type Step = print(Fragment) | print_byte(u8) | resize(is_wide: Bool)
type Steps = List<Step> where it.size <= 100

test "nothing that the grid hides is saved, whatever is printed" (steps: Steps) {
  var pair = Pair {}.after(each("", "\x1b[8m"))
  for step in steps {
    match step {
      :print(index) => pair = pair.after(fragments[index])
      :print_byte(byte) => pair = pair.after([byte])
      :resize(is_wide) => pair.grid.resize(if is_wide { 6 } else { 3 }, 1)
    }

    expect not pair.leaks()
  }

  // Nor can anything leave the rest of a recording blank.
  expect pair.after("\x1b[m").saved_for("Z") == "Z"
}
