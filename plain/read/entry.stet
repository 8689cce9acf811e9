// What both scans make of a line that could belong to a chapter list.

import ../scan { Span }
import ./stamps { Stamp, seconds_limit }

// `title` has no decoration at its ends, and `line` counts from the first line that has a colon
// between digits. The stamp's fields are spelled out, since that packs them closer.
pub data Entry {
  time: Span,
  title: Span,
  line: Size,
  seconds: u32,
  has_hours: Bool,
  is_range: Bool,
} where seconds < seconds_limit

pub inline fn Entry.new(stamp: Stamp, title: Span, line: Size) -> Entry {
  Entry {
    time: stamp.span,
    title,
    line,
    seconds: u32(stamp.seconds),
    has_hours: stamp.has_hours,
    is_range: stamp.is_range,
  }
}

pub inline fn Entry.stamp(self) -> Stamp {
  Stamp { span: @time, seconds: @seconds, has_hours: @has_hours, is_range: @is_range }
}

pub spec fn Entry.is_in(self, text: Str) -> Bool { @time.is_in(text) and @title.is_in(text) }

pub spec fn are_in(entries: [Entry], text: Str) -> Bool {
  entries.size <= text.size and (every entry in entries { entry.is_in(text) })
}

pub spec fn are_among(some_of: [Entry], entries: [Entry]) -> Bool {
  every entry in some_of { entries.has(entry) }
}

pub spec fn is_part_of(part: [Entry], entries: [Entry]) -> Bool {
  any from in 0..entries.size - part.size + 1 { is_part_at(part, entries, from) }
}

spec fn is_part_at(part: [Entry], entries: [Entry], from: Int) -> Bool {
  opaque
  0 <= from and from + part.size <= entries.size and part == entries[from..from + part.size]
}

pub proof fn slice_is_part(entries: [Entry], from: Int, to: Int) {
  require 0 <= from <= to <= entries.size
  claim is_part_of(entries[from..to], entries)
}

pub proof fn part_of_part(inner: [Entry], part: [Entry], entries: [Entry]) {
  require is_part_of(inner, part), is_part_of(part, entries)
  claim is_part_of(inner, entries)

  prove every first in 0..entries.size + 1 {
    every second in 0..part.size + 1 {
      if is_part_at(part, entries, first) and is_part_at(inner, part, second) {
        is_part_at(inner, entries, first + second)
      }
    }
  }
}

pub proof fn parts_are_in(text: Str, part: [Entry], entries: [Entry]) {
  require is_part_of(part, entries), are_in(entries, text)
  claim are_in(part, text), are_among(part, entries)
}

// An uploader keeps to one layout in a list, so each layout's entries are judged apart. A line such
// as "0:00 John 3:16" is in two of them.
pub type Layout = time_first | time_last | time_above | time_below | one_line

pub data Line { from: Size, to: Size, number: Size } where from <= to

pub spec fn Line.span(self) -> Span { Span { from: @from, to: @to } }

pub fn Line.before(self, stamp: Stamp) -> Span {
  require @from <= stamp.span.from

  Span { from: @from, to: stamp.span.from }
}

pub fn Line.after(self, stamp: Stamp) -> Span {
  require stamp.span.to <= @to

  Span { from: stamp.span.to, to: @to }
}
