import ./grid { Grid }
import ./recording { Window }

// Follows the output whole and a byte at a time, which have to agree.
fn finds_text(output: [u8]) -> Bool {
  var whole = TextFinder(), bytewise = TextFinder()
  whole.follow(output)
  for byte in output { bytewise.follow([byte]) }
  expect whole.has_text() == bytewise.has_text()
  whole.has_text()
}

const blanks: List<Str> = [
  " ",
  "\u{a0}\u{3000}",
  "\r\n\t\x07\x08\x00\x7f",
  "\u{85}",
  "\x1b[?1049h\x1b[?1h",
  "\x1b[38;5;1m",
  "\x1b[2 q",
  "\x1b=",
  "\x1b(B",
  "\x1b]0;tïtle\x07",
  "\x1b]8;;https://a.example\x1b\\",
  "\x1bktitle\x1b\\",
  "\x1bP+q544e\x1b\\",
  "\x1b_Gi=1\x1b\\",
]

type Blank = Int where 0 <= it < blanks.size

fn joined(indexes: [Blank]) -> Text { indexes.map(index => blanks[index]).join("") }

test "there's text just if the player would show some" (before: List<Blank>, after: List<Blank>) {
  text = each("", "k", ":", "é", "日")
  var grid = Grid(Window { columns: 20, rows: 4 }, 0)
  grid.push(joined(before) + text)
  expect grid.pane.frame(0).text().is_blank() == text.is_empty()
  expect finds_text(joined(before) + text + joined(after)) == not text.is_empty()
}

test "text counts even if it's erased, concealed or not UTF-8" {
  expect finds_text("a\r\x1b[K") and finds_text("\x1b[8ma") and finds_text([0xe9, ' '])
}

test "half a sequence or a character isn't text yet" {
  expect not finds_text("\x1b[?10") and not finds_text("\x1b]0;title") and not finds_text([0xc2])
}
