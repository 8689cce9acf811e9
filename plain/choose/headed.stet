// Says whether a list begins directly under a chapters heading.

import ../read/entries { title_line }
import ../read/entry { Entry }
import ../read/headings { heading_above }
import ../read/titles { is_list_number }
import ../scan

pub fn is_headed(text: Str, first: Entry) -> Bool {
  proved require first.is_in(text)
  claim never panics
  claim terminates

  // Of several lists on one line, only the first is under the heading.
  from = scan.start_of_timeless_line(text, min(first.time.from, first.title.from)) else return false
  if is_under_heading(text, from) { return true }

  // The readings of "1. 0:00" are ranked alike, since the first has to be judged before the second.
  is_list_number(text, first.title)
    and title_line(text, from - 1) is not none
    and is_under_heading(text, scan.start_of_line(text, from - 1))
}

fn is_under_heading(text: Str, from: Size) -> Bool {
  require text.is_boundary(from)
  claim never panics
  claim terminates

  heading_above(text, from) is some(heading) and heading.side is none
}
