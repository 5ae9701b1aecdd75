// Where a line goes in the transcript once it has fallen, which is to leave by the bottom of the
// screen or of a scroll region, or to be lost by a shrinking window.
import sorted { Entry, SortedMap }
import ./lines { Line }
import ./recording { Millis, max_millis }

// A line that fell before `passed_at` may have been above this one, so it goes ahead of it.
pub data Placing { fell_at: Millis? = none, passed_at: Millis = 0 }

// Takes the lines from the top down, and puts each one that fell just after the last line above it
// whose time is no later than its fall, or else first. The last lines may have no placing.
pub fn rearranged(take lines: List<Line>, placings: [Placing]) -> List<Line> {
  if placings.is_empty() { return lines }

  // The lines so far, as a linked list of their indexes. A line may have to pass millions of
  // others, so it looks its place up among the anchors, which are the lines that only later ones
  // follow.
  var first: Size? = none, next: List<Size?> = List.filled(lines.size, none)
  var anchors: SortedMap<Millis, Size> = SortedMap.new()
  for index, line in lines {
    placing = placings.get(index) else Placing {}
    (time, latest) = (max(line.time, placing.passed_at), placing.fell_at else max_millis)
    edit link = if last_until(anchors, latest) is some(anchor) { next[anchor.value] } else { first }
    following = replace(edit link, index)
    next[index] = following

    // `remove_range` would take far longer for each line.
    while last_until(anchors, latest) is some(anchor) and anchor.key > time {
      _ = anchors.remove(anchor.key)
    }

    _ = anchors.put(time, index)
  }

  var result = List<Line>()
  while first is some(index) {
    result.push(replace(edit lines[index], Line { text: "", time: 0 }))
    first = next[index]
  }

  result
}

fn last_until(anchors: SortedMap<Millis, Size>, latest: Millis) -> Entry<Millis, Size>? {
  var earlier = anchors.iter().at_most(latest).descending()
  earlier.next()
}
