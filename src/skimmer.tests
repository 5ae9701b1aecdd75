// The last byte of each sequence that isn't passed over.
fn sequences_found(output: [u8]) -> Text {
  var skimmer = Skimmer(output), lexer = Lexer(), found = ""
  while skimmer.next(lexer) is some(at) {
    lexer.read(output[at..at + 1], token => {
      if not skimmer.passes_over(token) and token is :sequence(_, last) {
        found.push_char(Char(last))
      }
    })
  }

  found
}

test sequences_found {
  "plain"                   => ""
  "a\x1b[Hb\x1b[2J"         => "HJ"
  "\x1b[31mred\x1b[m\x1b[K" => ""
  "red\r\x1b[m\x1b[K"       => "K"
  "red\x1b[2K"              => "K"
  "red\x1b[H\x1b[K"         => "HK"
  "\x1b]0;title\x1b[K"      => "K"
}
