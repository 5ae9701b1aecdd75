// A time into a recording, as people read and write it.
import ./recording { Millis }

pub data Offset { millis: Millis }

pub Offset is Shown, FromText {
  misfit = "must be a time into the recording, such as 90, 1:30 or 1:02:03.5"

  fn text(self) -> Text {
    seconds = @millis / 1000
    fraction = "{(seconds % 60).zero_pad(2)}.{(@millis % 1000).zero_pad(3)}"
    if seconds < 3600 { return "{seconds / 60}:{fraction}" }
    "{seconds / 3600}:{(seconds / 60 % 60).zero_pad(2)}:{fraction}"
  }

  // Reads [[HOURS:]MINUTES:]SECONDS[.FRACTION]. Only the first number may be 60 or more.
  fn read(text: Str) -> Offset? {
    (whole, fraction) = text.cut('.')
    var seconds: Millis = 0
    for index, part in whole.split(':').list() {
      number = try Millis.of(try part.parse_digits(10))
      if index > 2 or (index > 0 and number >= 60) { return none }
      seconds = try Millis.of(seconds * 60 + number)
    }

    thousandths = if fraction is some(digits) { try read_thousandths(digits) } else { 0 }
    Offset { millis: try Millis.of(seconds * 1000 + thousandths) }
  }
}

fn read_thousandths(digits: Str) -> Int? {
  if not 1 <= digits.size <= 3 { return none }
  Int(try digits.pad_end(3, '0').parse_digits(10))
}
