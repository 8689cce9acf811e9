// A note, such as "Correction: 1:50 Salt", may stand among the chapters. It then heads no other
// line.

import ../read/entry { Entry }
import ../read/headings { heading_on }
import ../read/side_lists { Head, SideList, readings_around, vote_of }
import ../read/stamps { Stamp }

// Says whether a head is the last of some notes that stand directly between two timed lines, with
// all their times rising. The others are in `earlier`, since each ends at the next one's heading.
pub fn stands_alone(text: Str, head: Head, earlier: [SideList], time_last: [Entry]) -> Bool {
  proved require head.is_in(text), every list in earlier { list.is_in(text) }
  claim never panics
  claim terminates

  if not is_note(text, head.span.from) { return false }
  below = readings_around(text, head.span.to + 1) else return false

  last = head.first.pick(false).stamp.seconds
  var top = head.span.from, first = last
  for list in reverse earlier {
    if list.span.to + 1 < top { break }
    [line] = list.lines else return false
    if not is_note(text, list.span.from) or line.stamp.seconds >= first { return false }
    (top, first) = (list.span.from, line.stamp.seconds)
  }

  above = readings_around(text, top - 1) else return false
  ends_in_time = vote_of(above) + vote_of(below) > 0
  start_of(above.pick(ends_in_time).stamp, time_last) < first
    and last < start_of(below.pick(ends_in_time).stamp, time_last)
}

// The entries know if the stamp is the end of a range.
fn start_of(stamp: Stamp, time_last: [Entry]) -> Int {
  next = time_last.get(time_last.partition_point(entry => entry.time.to < stamp.span.to))
  if next is some(entry) and entry.time.to == stamp.span.to { entry.seconds } else { stamp.seconds }
}

// A side list's heading is on the line at `from`.
fn is_note(text: Str, from: Size) -> Bool {
  require text.is_boundary(from)

  heading_on(text, from) is some(heading) and heading.starts_note
}
