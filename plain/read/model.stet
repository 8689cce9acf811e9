// Says which entries a description has, as recursions over the plain rules for one stamp or title.
// Each scan's loops are proved to give just these. None of this is built.

import ../../terms/text as terms {
  colon_from, has_no_colon, is_colon_at, is_line, is_line_feed_at, line_feeds_in, line_start,
  stop_from,
}
import ../scan { Span }
import ./entries { ends_with_separator, has_words, title_line }
import ./entry { Entry, Layout, Line }
import ./links { is_in_link }
import ./places { place_of }
import ./ranges { forms_range }
import ./stamps { Stamp, stamp_at }
import ./titles { trimmed, without_list_number }

pub spec fn all_entries(text: Str, layout: Layout) -> [Entry] {
  entries_before(text, text.size + 1, layout)
}

pub spec fn has_times(text: Str) -> Bool { has_times_before(text, text.size + 1) }

pub spec fn entries_before(text: Str, at: Int, layout: Layout) -> [Entry] {
  opaque

  require starts_line(text, at)
  decreases at

  if at == 0 { return [] }
  line = line_before(text, at)
  entries_before(text, line.from, layout)
    + entries_of(text, line, stamps_of(text, line.span()), layout)
}

pub spec fn has_times_before(text: Str, at: Int) -> Bool {
  opaque

  require starts_line(text, at)
  decreases at

  if at == 0 { return false }
  line = line_before(text, at)
  has_times_before(text, line.from) or not stamps_of(text, line.span()).is_empty()
}

pub spec fn starts_line(text: Str, at: Int) -> Bool {
  0 <= at <= text.size + 1 and is_line_feed_at(text, at - 1)
}

pub spec fn line_before(text: Str, at: Int) -> Line {
  require starts_line(text, at), at > 0

  from = line_start(text, at - 1)
  Line { from, to: at - 1, number: line_number(text, from) }
}

pub spec fn line_number(text: Str, at: Int) -> Int { line_feeds_in(text, top_of(text), at) }
pub spec fn top_of(text: Str) -> Int { line_start(text, colon_from(text, 0)) }

pub spec fn entries_of(text: Str, line: Line, stamps: [Stamp], layout: Layout) -> [Entry] {
  require are_stamps_of(text, line.span(), stamps)

  if stamps.is_empty() { return [] }
  (first, last) = (stamps[0], stamps[stamps.size - 1])
  place = place_of(text, line, first)
  match layout {
    :time_first if place is :start | :either => [
      Entry(first, trimmed(text, line.after(first)), line.number),
    ]
    :time_last if place_of(text, line, last) is :end | :either | :numbered => {
      [Entry(last, without_list_number(text, trimmed(text, line.before(last))), line.number)]
    }
    :time_above if place is :alone | :numbered and title_line(text, line.to + 1) is some(title) => [
      Entry(first, title, line.number),
    ]
    :time_below
      if place is :alone | :numbered and title_line(text, line.from - 1) is some(title) => [
        Entry(first, title, line.number),
      ]
    :one_line if place is :start | :either and stamps.size >= 3 => one_line_list(text, line, stamps)
    else => []
  }
}

pub spec fn one_line_list(text: Str, line: Line, stamps: [Stamp]) -> [Entry] {
  opaque

  require are_stamps_of(text, line.span(), stamps)

  if are_items(text, line, stamps, stamps.size) {
    items(text, line, stamps, stamps.size)
  } else {
    []
  }
}

// The first `count` times of a list on one line each have a title and a separator.
pub spec fn are_items(text: Str, line: Line, stamps: [Stamp], count: Int) -> Bool {
  require are_stamps_of(text, line.span(), stamps), count <= stamps.size

  every i in 0..count { is_item(text, line, stamps, i) }
}

pub spec fn is_item(text: Str, line: Line, stamps: [Stamp], i: Int) -> Bool {
  require are_stamps_of(text, line.span(), stamps), 0 <= i < stamps.size

  words = words_after(text, line, stamps, i)
  has_words(text, words) and (i + 1 == stamps.size or ends_with_separator(text, words))
}

pub spec fn items(text: Str, line: Line, stamps: [Stamp], count: Int) -> [Entry] {
  opaque

  require are_stamps_of(text, line.span(), stamps),
    0 <= count <= stamps.size,
    are_items(text, line, stamps, count)
  decreases count

  if count == 0 { return [] }
  items(text, line, stamps, count - 1) + [item(text, line, stamps, count - 1)]
}

pub spec fn item(text: Str, line: Line, stamps: [Stamp], i: Int) -> Entry {
  require are_stamps_of(text, line.span(), stamps),
    0 <= i < stamps.size,
    is_item(text, line, stamps, i)

  Entry(stamps[i], trimmed(text, words_after(text, line, stamps, i)), line.number)
}

pub spec fn words_after(text: Str, line: Line, stamps: [Stamp], i: Int) -> Span {
  require are_stamps_of(text, line.span(), stamps), 0 <= i < stamps.size
  claim result.is_in(text), line.from <= result.from, result.to <= line.to

  Span {
    from: stamps[i].span.to,
    to: if i + 1 < stamps.size { stamps[i + 1].span.from } else { line.to },
  }
}

pub spec fn stamps_of(text: Str, line: Span) -> [Stamp] {
  require is_line(text, line)

  stamps_from(text, line, line.from, [])
}

// Returns a line's stamps, given those that were found before `at`.
pub spec fn stamps_from(text: Str, line: Span, at: Int, found: [Stamp]) -> [Stamp] {
  opaque

  require are_stamps_before(text, line, at, found)
  decreases line.to - at

  colon = stop_from(text, at)
  if not is_colon_at(text, colon) { return found }
  stamp = unlinked_stamp_at(text, colon) else return stamps_from(text, line, colon + 1, found)
  stamps_from(text, line, stamp.span.to, with_stamp(text, line, found, stamp))
}

pub spec fn unlinked_stamp_at(text: Str, colon: Int) -> Stamp? {
  require is_colon_at(text, colon)

  stamp = try stamp_at(text, colon)
  if is_in_link(text, stamp.span.from) { none } else { stamp }
}

pub spec fn with_stamp(text: Str, line: Span, found: [Stamp], stamp: Stamp) -> [Stamp] {
  opaque

  require are_stamps_of(text, line, found), is_stamp_of(text, line, stamp)
  require every earlier in found { earlier.span.to < stamp.span.from }
  claim are_stamps_before(text, line, stamp.span.to, result)

  if found.last() is some(start) and forms_range(text, start, stamp, found[0]) {
    found[..found.size - 1] + [start.until(stamp)]
  } else {
    found + [stamp]
  }
}

pub spec fn are_stamps_before(text: Str, line: Span, at: Int, stamps: [Stamp]) -> Bool {
  line.from <= at <= line.to
    and are_stamps_of(text, line, stamps)
    and (every stamp in stamps { stamp.span.to <= at })
}

pub spec fn are_stamps_of(text: Str, line: Span, stamps: [Stamp]) -> Bool {
  is_line(text, line)
    and (every stamp in stamps { is_stamp_of(text, line, stamp) })
    and (every j in 0..stamps.size {
      every i in 0..j { stamps[i].span.to < stamps[j].span.from }
    })
}

pub spec fn is_stamp_of(text: Str, line: Span, stamp: Stamp) -> Bool {
  is_line(text, line)
    and stamp.is_in(text)
    and stamp.span.is_in(text)
    and line.from <= stamp.span.from
    and stamp.span.to <= line.to
    and not is_in_link(text, stamp.span.from)
}

proof fn finds_stamps_of_line(text: Str, line: Span, at: Int, found: [Stamp]) {
  require are_stamps_before(text, line, at, found)
  decreases line.to - at

  about stamps_from(text, line, at, found)
  claim are_stamps_of(text, line, stamps_from(text, line, at, found))

  colon = stop_from(text, at)
  if not is_colon_at(text, colon) { return }
  if unlinked_stamp_at(text, colon) is some(stamp) {
    finds_stamps_of_line(text, line, stamp.span.to, with_stamp(text, line, found, stamp))
  } else {
    finds_stamps_of_line(text, line, colon + 1, found)
  }
}

pub proof fn reads_line(text: Str, line: Line) {
  require is_line(text, line.span()),
    top_of(text) <= line.from,
    line.number == line_number(text, line.from)

  spec stamps = stamps_of(text, line.span())
  claim every layout: Layout {
    entries_before(text, line.to + 1, layout)
      == entries_before(text, line.from, layout) + entries_of(text, line, stamps, layout)
  }

  claim has_times_before(text, line.to + 1)
    == (has_times_before(text, line.from) or not stamps.is_empty())
  claim line.to == text.size or line_number(text, line.to + 1) == line.number + 1

  terms.line_feeds_add_up(text, top_of(text), line.from, line.to)
}

pub proof fn skips_lines(text: Str, from: Int, to: Int) {
  require starts_line(text, from), starts_line(text, to), from <= to, has_no_colon(text, from, to)
  decreases to
  claim every layout: Layout {
    entries_before(text, to, layout) == entries_before(text, from, layout)
  }

  claim has_times_before(text, to) == has_times_before(text, from)

  if from < to {
    line = line_before(text, to)
    skips_lines(text, from, line.from)
  }
}
