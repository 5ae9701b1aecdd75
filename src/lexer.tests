fn spelled(token: Token) -> Text {
  match token {
    :char(char) => "{char}"
    :control(byte) => "<{byte}>"
    :escape(body, last) => "<ESC {body.utf8_lossy()}{Char(last)}>"
    :sequence(body, last) => "<CSI {body.utf8_lossy()}{Char(last)}>"
  }
}

fn tokens_in_pieces(output: [u8], size: Size) -> Text {
  var lexer = Lexer(), text = ""
  for piece in output.chunks(size) { lexer.read(piece, token => text.add(spelled(token))) }
  text
}

fn tokens(output: [u8]) -> Text { tokens_in_pieces(output, 1000) }

test tokens {
  "a日\x7f\r\n"           => "a日<13><10>"
  "\x1b[1;2Ha\x1b(0\x1b7" => "<CSI 1;2H>a<ESC (0><ESC 7>"
  "\x1b[1\r;2H"           => "<13><CSI 1;2H>"
  "\x1b[1\x18H\x1b[1éH"   => "HéH"
  "a\x1b]0;tí\ntle\x07b"  => "ab"
  "a\x1bktitle\x1b\\b"    => "a<ESC \\>b"
  [0xe6, 0x97, 'a', 0xff] => "\u{fffd}a\u{fffd}"
}

test "a sequence that's too long is skipped whole" {
  expect tokens("\x1b[{"0".repeat(96)}Ha") == "<CSI {"0".repeat(96)}H>a"
  expect tokens("\x1b[{"0".repeat(97)}Ha") == "a"
}

test "the tokens are the same however the output is split" (output: List<u8>) {
  expect tokens_in_pieces(output, 1) == tokens(output)
}
