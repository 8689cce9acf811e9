// Joins times into ranges, such as 1:32 - 4:10.
//
// By itself, "Mark 1:32 - 4:10" is a verse and a start. It's a range if its list opens with a range
// from 0:00. So `forms_range` is told the list's opening, and each kind of list has a way to give
// it that: `stamps_in` for one on a single line, `stamps_in_list` for a side list, and `reread` for
// one whose opening isn't known until all of its lines have been read.

part proofs/ranges

import ../../terms/text as terms {
  ink_from, is_digit_at, is_ink_at, is_line, is_on_one_line, line_start, stop_from,
}
import ../../terms/times { has_word_after }
import ../choose/blocks
import ../scan { Span }
import ./entry { Entry, are_in }
import ./links { LineLinks, link_at }
import ./lookalikes
import ./model { are_stamps_before, are_stamps_of, stamps_from, stamps_of, with_stamp }
import ./sound { are_sound, end_their_lines, ends_in_time, is_sound }
import ./stamps { Stamp, outside, stamp_at }
import ./titles { trimmed }

// Says whether two neighbors are the ends of a range, in a list whose first stamp is `opening`.
pub fn forms_range(text: Str, start: Stamp, end: Stamp, opening: Stamp) -> Bool {
  proved require are_neighbors(text, start, end)
  claim if result { start.until(end).is_in(text) }
  claim never panics
  claim terminates

  proof dashes_are_not_words(text, start.span.to, end.span.from)
  gap = Span { from: start.span.to, to: end.span.from }
  (has_dash(text, gap) or has_linked_dash(text, gap))
    and start.seconds < end.seconds
    and not start.is_range
    and (opens_ranges(opening) or lookalikes.of(text, start) != :scripture)
    and lookalikes.of(text, end) != :time_of_day
}

pub inline fn opens_ranges(opening: Stamp) -> Bool { opening.is_range and opening.seconds == 0 }

// Reads a line by itself, so that its own first stamp is the opening.
pub fn stamps_in(text: Str, line: Span) -> List<Stamp> {
  require line.is_in(text), line.to == text.size or text[line.to] == '\n'
  proved require is_line(text, line)
  claim result == stamps_of(text, line)
  claim never panics
  claim terminates

  var stamps = List<Stamp>(), links = LineLinks {}, from = line.from
  loop {
    decreases text.size - from
    invariant are_stamps_before(text, line, from, stamps) and links.are_around(text, line.from)
    invariant stamps_from(text, line, from, stamps) == stamps_of(text, line)

    colon = scan.first_colon(text, Span { from, to: line.to }) else return stamps
    prove colon == stop_from(text, from)
    stamp = outside(edit links, text, stamp_at(text, colon)) else {
      scan.advance(edit from, colon + 1)
      continue
    }

    scan.advance(edit from, stamp.span.to)
    spec expected = with_stamp(text, line, stamps, stamp)
    if stamps.last() is some(start) and forms_range(text, start, stamp, stamps[0]) {
      stamps[stamps.size - 1] = start.until(stamp)
    } else {
      stamps.push(stamp)
    }

    prove stamps == expected
  }
}

// Reads a later line of a list. Only its last two times can have been kept apart by a word that
// would end its title.
pub fn stamps_in_list(text: Str, line: Span, opening: Stamp) -> List<Stamp> {
  require line.is_in(text), line.to == text.size or text[line.to] == '\n'
  proved require is_line(text, line)
  claim are_stamps_of(text, line, result)
  claim never panics
  claim terminates

  var stamps = stamps_in(text, line)
  if not opens_ranges(opening) { return stamps }
  if stamps is [.., start, end] and not end.is_range and forms_range(text, start, end, opening) {
    range = start.until(end)
    stamps.truncate(stamps.size - 2)
    stamps.push(range)
  }

  stamps
}

// Takes entries that end in their times, and reads those in a list of ranges again.
pub fn reread(text: Str, take entries: List<Entry>) -> List<Entry> {
  proved require are_in(entries, text)
  spec given = old entries
  claim are_in(result, text), result.size == given.size
  claim every i, entry in result { is_reading_of(text, entry, given[i]) }
  claim result == given or (any entry in given { opens_ranges(entry.stamp()) })
  claim never panics
  claim terminates

  var opening: Stamp? = none
  for i in 0..entries.size {
    invariant (entries == given and opening is none)
      or (any entry in given { opens_ranges(entry.stamp()) })

    stamp = entries[i].stamp()
    if stamp.seconds == 0 {
      opening = if opens_ranges(stamp) { stamp } else { none }
    } else if opening is some(first) {
      if blocks.must_start_list(entries, i) {
        opening = none
      } else if not stamp.is_range {
        entries[i] = in_list(text, entries[i], first)
      }
    }
  }

  entries
}

fn in_list(text: Str, entry: Entry, opening: Stamp) -> Entry {
  proved require entry.is_in(text)
  claim result.is_in(text), is_reading_of(text, result, entry)
  claim never panics
  claim terminates

  line = scan.line_around(text, entry.time.from)
  last = stamps_in_list(text, line, opening).last() else return entry
  if not last.is_range or last.span.from <= entry.title.from { return entry }
  Entry(last, trimmed(text, Span { from: entry.title.from, to: last.span.from }), entry.line)
}

inline fn has_dash(text: Str, gap: Span) -> Bool {
  proved require gap.is_in(text)

  dash = dash_in(text, gap)
  is_dash(text.bytes[dash.from..dash.to])
}

// Recognizes the gap in "[1:00](https://a.example) - [2:30]".
pub inline fn has_linked_dash(text: Str, gap: Span) -> Bool {
  proved require gap.is_in(text)
  claim if result { not has_word_after(text, gap.from) }
  claim never panics
  claim terminates

  if text.bytes[gap.from..gap.to] is not [']', '(', .., '['] { return false }
  to = gap.to - 1
  link = link_at(text, Span { from: gap.from + 2, to }) else return false
  link.to < to and text[link.to] == ')' and has_dash(text, Span { from: link.to + 1, to })
}

// Arrows, tildes and "to" count as a range's dash too.
inline fn is_dash(dash: [u8]) -> Bool {
  dash is "-" | "--" | "－" | "~" | "〜" | "～" | "to" | "->" | "-->" | "→"
    or dash is [0xe2, 0x80, 0x90..=0x95]  // The hyphens and dashes from ‐ to ―
}

// Trims the gap between two stamps of its padding, and of the brackets in "[1:00] - [2:30]". One
// pair of those would set its time apart, as in "Song (3:45) - 12:10".
pub fn dash_in(text: Str, gap: Span) -> Span {
  require gap.is_in(text)
  claim gap.from <= result.from, result.to <= gap.to
  claim every at in gap.from..result.from { not is_ink_at(text, at) }
  claim every at in result.to..gap.to { not is_ink_at(text, at) }
  claim if text.bytes[gap.from..gap.to] is " - " | "-" { text.bytes[result.from..result.to] == "-" }
  claim never panics
  claim terminates

  brackets = Int(text.bytes[gap.from..gap.to] is [')', .., '('] | [']', .., '['])
  var from = gap.from + brackets, to = gap.to - brackets, rest = text[from..to]
  while rest.next_char() is some(c) and is_padding(c) {
    invariant gap.from <= from <= to and text.is_boundary(from) and rest == text.bytes[from..to]
    invariant every at in gap.from..from { not is_ink_at(text, at) and text[at] != '-' }

    from += c.utf8_size()
  }

  rest = text[from..to]
  while rest.next_back() is some(c) and is_padding(c) {
    invariant from <= to <= gap.to and text.is_boundary(to) and rest == text.bytes[from..to]
    invariant every at in to..gap.to { not is_ink_at(text, at) and text[at] != '-' }

    to -= c.utf8_size()
  }

  Span { from, to }
}

// Pasted times often have a zero-width space or a direction mark beside them.
fn is_padding(c: Char) -> Bool { scan.is_space(c) or c == '\t' or Int(c) is 0x200b..=0x200f }
