// A note, such as "Correction: 1:50 Salt", may stand among the chapters. It then heads no other
// line.

import ../read/entry { Entry }
import ../read/headings { heading_on }
import ../read/side_lists { Head, SideList, is_timed_line }
import ../scan { Span }

// Says whether a head is the last of some notes that stand directly between two timed lines, with
// all their times rising. The others are in `earlier`, since each ends at the next one's heading.
pub fn stands_alone(
  text: Str,
  head: Head,
  earlier: [SideList],
  time_first: [Entry],
  time_last: [Entry],
) -> Bool {
  proved require head.is_in(text), every list in earlier { list.is_in(text) }
  claim never panics
  claim terminates

  if not is_note(text, head.span.from) { return false }
  below = neighbor_at(text, head.span.to + 1, time_first, time_last) else return false

  last = head.first.pick(false).stamp.seconds
  var top = head.span.from, first = last
  for list in reverse earlier {
    if list.span.to + 1 < top { break }
    [line] = list.lines else return false
    if not is_note(text, list.span.from) or line.stamp.seconds >= first { return false }
    (top, first) = (list.span.from, line.stamp.seconds)
  }

  above = neighbor_at(text, top - 1, time_first, time_last) else return false
  above.seconds_beside(below) < first and last < below.seconds_beside(above)
}

// A timed line's seconds, in each layout that it fits.
type Neighbor = time_first(Int) | time_last(Int) | either(Int, Int)

// A line that fits both is read as the other is, and in a tie as starting with its time.
fn Neighbor.seconds_beside(self, other: Neighbor) -> Int {
  match self {
    :time_first(seconds) | :time_last(seconds) => seconds
    :either(first, last) => if other is :time_last(_) { last } else { first }
  }
}

// Returns none unless there's a timed line at a position.
fn neighbor_at(text: Str, at: Int, time_first: [Entry], time_last: [Entry]) -> Neighbor? {
  claim never panics
  claim terminates

  if at < 0 or at > text.size { return none }
  line = scan.line_around(text, at)
  match (seconds_on(line, time_first), seconds_on(line, time_last)) {
    (some(first), some(last)) => :either(first, last)
    (some(first), none) => :time_first(first)

    // "2. 1:32" has such an entry too, but no title of its own.
    (none, some(last)) if is_timed_line(text, line) => :time_last(last)
    else => none
  }
}

fn seconds_on(line: Span, entries: [Entry]) -> Int? {
  entry = try entries.get(entries.partition_point(entry => entry.time.from < line.from))
  if entry.time.from < line.to { Int(entry.seconds) } else { none }
}

// A side list's heading is on the line at `from`.
fn is_note(text: Str, from: Size) -> Bool {
  require text.is_boundary(from)

  heading_on(text, from) is some(heading) and heading.starts_note
}
