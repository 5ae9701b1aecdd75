import extra/tui { Pane }

// Filters the output whole and a byte at a time, which have to agree.
fn filtered(output: Str) -> Text {
  var whole = Filter(), bytewise = Filter(), pieces = List<u8>()
  for byte in output.bytes { pieces.append(bytewise.blank_concealed([byte])) }
  expect whole.blank_concealed(output) == pieces
  pieces.utf8_lossy()
}

test filtered {
  "Password: \x1b[8mhunter2\r\n\x1b[0mok" => "Password: \x1b[8m       \r\n\x1b[0mok"
  "\x1b[1;08ma\x1b[31mb\x1b[28mc"         => "\x1b[1;08m \x1b[31m \x1b[28mc"
  "\x1b[8mé日\x1b(B\x1b[mé"               => "\x1b[8m   \x1b(B\x1b[mé"
  "\x1b[8m\x1b]0;title\x07a"              => "\x1b[8m\x1b]0;title\x07 "
  "\x1b[8;38;2;0;0;0ma\x1b[>4;0mb"        => "\x1b[8;38;2;0;0;0m \x1b[>4;0m "
  "\x1b[38;5;8ma\x1b[48:5:8mb"            => "\x1b[38;5;8ma\x1b[48:5:8mb"
  "\x1b7\x1b[8ma\x1b8b"                   => "\x1b7\x1b[8m \x1b8b"
  "\x1b[8ma\x1bcb"                        => "\x1b[8m \x1bcb"
  "\x1b[8m\x1b7\x1b[!p\x1b8a"             => "\x1b[8m\x1b7\x1b[!p\x1b8a"
}

test "switching screens saves the cursor's style, in place of the one saved before" {
  output = "\x1b[8m\x1b7\x1b[28m\x1b[?1049h\x1b[?1049l\x1b8shown"
  expect filtered(output) == output
}

test "output that conceals nothing is saved unchanged" (output: List<u8>) {
  without_conceal = output.filter(byte => byte != '8')
  var filter = Filter()
  expect filter.blank_concealed(without_conceal) == without_conceal
}

table Piece          | text: Str {
  word               | "word"
  wide               | "日"
  new_line           | "\r\n"
  conceal            | "\x1b[8m"
  conceal_in_color   | "\x1b[38;5;0;8m"
  reveal_text        | "\x1b[28m"
  plain              | "\x1b[m"
  gray               | "\x1b[38;2;8;8;8m"
  save_cursor        | "\x1b7"
  restore_cursor     | "\x1b8"
  reset              | "\x1bc"
  soft_reset         | "\x1b[!p"
  title              | "\x1b]0;[8m\x1b\\"
  visit_other_screen | "\x1b[?1049h\x1b[8mword\x1b[?1049l"
}

fn screen_after(output: Str) -> Text {
  var pane = Pane.new(40, 10, 0)
  _ = pane.push(output)
  pane.frame(0).text()
}

test "exactly what a terminal wouldn't show is blanked" (pieces: List<Piece>) {
  output = pieces.map(piece => piece.text).join("")
  saved = filtered(output)
  expect screen_after(saved) == screen_after(output)

  // Nothing more appears on a terminal that's made to show concealed text.
  expect screen_after(saved.replace("[8m", "[1m").replace("0;8m", "0;1m")) == screen_after(output)
}
