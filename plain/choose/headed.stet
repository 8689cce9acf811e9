// Says whether a list begins directly under a chapters heading.

import ../../terms/text as terms { is_line_feed_at }
import ../read/entries { title_line }
import ../read/entry { Entry }
import ../read/headings { end_of_words, is_gap, is_under_chapters_heading }
import ../read/side_lists { SideList }
import ../read/titles { is_list_number }
import ../scan { Span }
import ./set_aside { are_side_lists_in, last_before }

pub fn is_headed(text: Str, first: Entry, side_lists: [SideList]) -> Bool {
  proved require first.is_in(text), are_side_lists_in(side_lists, text)
  claim never panics
  claim terminates

  // Of several lists on one line, only the first is under the heading.
  from = scan.start_of_timeless_line(text, min(first.time.from, first.title.from)) else return false
  if is_under_heading(text, from, side_lists) { return true }

  // The readings of "1. 0:00" are ranked alike, since the first has to be judged before the second.
  is_list_number(text, first.title)
    and title_line(text, from - 1) is not none
    and is_under_heading(text, scan.start_of_line(text, from - 1), side_lists)
}

// Side lists count as blank lines.
fn is_under_heading(text: Str, from: Size, side_lists: [SideList]) -> Bool {
  proved require from <= text.size,
    is_line_feed_at(text, from - 1),
    are_side_lists_in(side_lists, text)
  claim never panics
  claim terminates

  var top = from
  while last_before(side_lists, top) is some(list)
      and list.span.to < top
      and end_of_words(text, top) <= list.span.to
      and is_gap(text, Span { from: list.span.to, to: top }) {
    top = list.span.from
  }

  is_under_chapters_heading(text, top)
}
