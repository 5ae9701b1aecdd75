// Finds a text in all that a recording printed.
import ./lines { Line }
import ./recording { Millis }
import ./transcript { Transcript }

pub type Query = Text where not it.is_empty(), "can't be empty"

// The letters A to Z match in either case, and everything else only matches itself.
spec fn has_text(line: Line, query: Query) -> Bool {
  line.text.lower_ascii().contains(query.lower_ascii())
}

pub spec fn is_by_time(lines: [Line]) -> Bool {
  every j in 0..lines.size {
    every i in 0..j { lines[i].time <= lines[j].time }
  }
}

pub fn matches(transcript: Transcript, query: Query) -> List<Line> {
  // It misses no line that has the text, and invents none.
  spec wanted = transcript.lines.filter(line => has_text(line, query))
    + transcript.full_screen_rows.filter(row => has_text(row, query))
  claim is_permutation(result, wanted)

  // They come in order of time, and ties stay in the transcript's order, ahead of full-screen rows.
  claim is_by_time(result)
  claim keeps_ties(result, wanted, (first, second) => first.time < second.time)

  lower = query.lower_ascii()
  var found = transcript.lines.filter(line => line.text.lower_ascii().contains(lower))
  found.append(transcript.full_screen_rows.filter(row => row.text.lower_ascii().contains(lower)))
  found.sort_by_int(line => line.time)
  found
}

// Returns the index of the first match at or after this time, or else wraps around to the first.
pub fn first_from(matches: [Line], time: Millis) -> Size {
  require matches.size > 0

  claim result < matches.size
  claim if matches.any(each => each.time >= time) {
    matches[result].time >= time and every each in matches[..result] { each.time < time }
  } else {
    result == 0
  }

  matches.find_where(each => each.time >= time) else 0
}

// Returns the index of the last match before this time, or else wraps around to the last.
pub fn last_before(matches: [Line], time: Millis) -> Size {
  require matches.size > 0

  claim result < matches.size
  claim if matches.any(each => each.time < time) {
    matches[result].time < time and every each in matches[result + 1..] { each.time >= time }
  } else {
    result == matches.size - 1
  }

  matches.find_last_where(each => each.time < time) else matches.size - 1
}
