// Where a line goes in the transcript once it has fallen, which is to leave by the bottom of the
// screen or of a scroll region, or to be lost by a shrinking window.
import sorted { SortedMap }
import ./lines { Line }
import ./recording { Millis, max_millis }

// Takes the lines from the top down, and puts each one that fell just after the last line above it
// whose time is no later than its fall, or else first. `fell_at` may end at the last that fell.
pub fn rearranged(take lines: List<Line>, fell_at: [Millis?]) -> List<Line> {
  if fell_at.is_empty() { return lines }

  // The lines so far, as a linked list of their indexes. A line may have to pass millions of
  // others, so it looks its place up among the anchors, which are the lines that only later ones
  // follow.
  var first: Size? = none, next: List<Size?> = List.filled(lines.size, none)
  var anchors: SortedMap<Int, Size> = SortedMap.new()
  for index, line in lines {
    latest = (fell_at.get(index) else none) else max_millis
    var earlier = anchors.iter().at_most(latest).descending()
    edit link = if earlier.next() is some(anchor) { next[anchor.value] } else { first }
    following = replace(edit link, index)
    next[index] = following
    anchors.remove_range(line.time, latest + 1)
    _ = anchors.put(line.time, index)
  }

  var result = List<Line>()
  while first is some(index) {
    result.push(replace(edit lines[index], Line { text: "", time: 0 }))
    first = next[index]
  }

  result
}
