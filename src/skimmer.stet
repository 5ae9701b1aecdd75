// Finds the commands in a piece of output that the grid may have to act on. It leaves the text
// between them unread, since the grid's emulator is about to read all of it anyway.
import ./escapes { escape }
import ./lexer { Lexer, Token }

pub type Skimmer {
  output: [u8],
  at: Size = 0,
  is_past_text: Bool = false,  // If so, the cursor is surely not in the first column.
}

pub fn Skimmer.new(output: [u8]) -> Skimmer { Skimmer { output } }

// Returns the place of the next byte that's part of a command. The `lexer` has to read each one.
pub inline fn Skimmer.next(edit self, lexer: Lexer) -> Size? {
  if @at == @output.size { return none }

  if not lexer.is_in_command() {
    skipped = try @output[@at..].find(escape)
    @at += skipped
    if skipped > 0 {
      @is_past_text = lexer.is_in_text() and @output[@at - 1] is ' '..='~'
    }
  }

  @at += 1
  @at - 1
}

// Takes each token that the lexer finds. A style can be passed over, and so can an erase of just
// the rest of a row. Colored logs are full of both, and asking where the cursor is takes time.
pub inline fn Skimmer.passes_over(edit self, token: Token) -> Bool {
  if token is :sequence(_, 'm') or (@is_past_text and token is :sequence([], 'K')) { return true }

  @is_past_text = false
  false
}
