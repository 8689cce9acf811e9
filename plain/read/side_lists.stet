// Reads the lists that are headed as corrections, music or highlights.

part proofs/side_lists

import ../../terms/text as terms {
  are_whole_lines, has_no_colon, has_no_digit, ink_from, is_line, is_line_feed_at, line_end,
  line_start,
}
import ../choose/blocks { max_lines_between }
import ../scan { Span }
import ./entry { Line }
import ./headings { SideKind, heading_on, side_heading_above }
import ./links { is_in_link }
import ./model { are_stamps_of, is_stamp_of, starts_line }
import ./places { place_of }
import ./ranges { stamps_in, stamps_in_list }
import ./stamps { Stamp }
import ./titles { is_title }

// `title` has no decoration at its ends.
pub data TimedLine { stamp: Stamp, title: Span }

// The span runs from the start of the heading's line to the end of the last timed line.
pub data SideList { kind: SideKind, span: Span, lines: List<TimedLine> }

// The span holds a side list's heading and its first timed line, which has these readings.
pub data Head { kind: SideKind, span: Span, first: Readings }

// "Part 2 1:30 (Soup)" can be read either way.
pub type Readings = time_first(TimedLine) | time_last(TimedLine) | either(TimedLine, TimedLine)

pub fn Readings.pick(self, ends_in_time: Bool) -> TimedLine {
  match self {
    :time_first(line) | :time_last(line) => line
    :either(first, last) => if ends_in_time { last } else { first }
  }
}

// Returns a head if the line that starts at `from` is the first timed line of a side list.
pub fn head_at(text: Str, from: Size) -> Head? {
  require from <= text.size, from == 0 or text[from - 1] == '\n'
  claim if result is some(head) { head.is_found_at(text, from) }
  claim never panics
  claim terminates

  head_on(text, from) else head_above(text, from)
}

// The line has the heading too, as in "Correction: 5:12 I meant grams".
pub fn head_on(text: Str, from: Size) -> Head? {
  proved require from <= text.size, is_line_feed_at(text, from - 1)
  claim if result is some(head) { head.is_found_at(text, from) }
  claim never panics
  claim terminates

  heading = try heading_on(text, from)
  head_of(text, try heading.side, from, heading.span.to)
}

pub fn head_above(text: Str, from: Size) -> Head? {
  proved require from <= text.size, is_line_feed_at(text, from - 1)
  claim if result is some(head) { head.is_found_at(text, from) }
  claim never panics
  claim terminates

  heading = try side_heading_above(text, from)
  if head_on(text, from) is not none { return none }
  head_of(text, try heading.side, heading.span.from, from)
}

fn head_of(text: Str, kind: SideKind, from: Size, first_at: Size) -> Head? {
  proved require from <= first_at, text.is_boundary(first_at), is_line_feed_at(text, from - 1)
  proved require has_no_digit(text, from, first_at)
  claim if result is some(head) { head.is_found_at(text, line_start(text, first_at)) }
  claim never panics
  claim terminates

  line = Span { from: scan.start_of_line(text, first_at), to: scan.end_of_line(text, first_at) }
  first = try readings_of(text, stamps_in(text, line), Span { from: first_at, to: line.to })
  Head { kind, span: Span { from, to: line.to }, first }
}

pub fn is_timed_line(text: Str, line: Span) -> Bool {
  proved require is_line(text, line)
  claim never panics
  claim terminates

  readings_of(text, stamps_in(text, line), line) is not none
}

// Returns none unless this part of a line starts or ends with a time, and holds its own title.
fn readings_of(text: Str, stamps: [Stamp], part: Span) -> Readings? {
  proved require text.is_boundary(part.from), part.to == line_end(text, part.from)
  proved require are_stamps_of(
    text,
    Span { from: line_start(text, part.from), to: part.to },
    stamps,
  )
  claim if result is some(readings) { readings.are_in(text, part) }
  claim never panics
  claim terminates

  first = try stamps.first_where(stamp => stamp.span.from >= part.from)
  (line, last) = (Line { from: part.from, to: part.to, number: 0 }, stamps[stamps.size - 1])
  first_place = place_of(text, line, first)
  match (first_place, if last == first { first_place } else { place_of(text, line, last) }) {
    (:start | :either, :end | :either) =>
      :either(titled_after(text, line, first), titled_before(text, line, last))
    (:start | :either, _) => :time_first(titled_after(text, line, first))
    (_, :end | :either) => :time_last(titled_before(text, line, last))
    else => none
  }
}

fn titled_after(text: Str, line: Line, stamp: Stamp) -> TimedLine {
  proved require is_stamp_in_part(text, line.span(), stamp), ink_from(text, stamp.span.to) < line.to
  claim result.is_in(text, line.span())
  claim never panics
  claim terminates

  TimedLine { stamp, title: titles.trimmed(text, line.after(stamp)) }
}

fn titled_before(text: Str, line: Line, stamp: Stamp) -> TimedLine {
  proved require is_stamp_in_part(text, line.span(), stamp),
    ink_from(text, line.from) < stamp.span.from
  claim result.is_in(text, line.span())
  claim never panics
  claim terminates

  words = titles.trimmed(text, line.before(stamp))
  TimedLine { stamp, title: titles.without_list_number(text, words) }
}

// Reads the list that a head begins. It ends before `limit`, where the next one's heading is.
pub fn list_of(text: Str, head: Head, limit: Size) -> SideList {
  require head.span.is_in(text), limit <= text.size + 1
  require head.span.to == text.size or text[head.span.to] == '\n'
  proved require head.is_in(text), starts_line(text, limit), head.span.to < limit
  claim result.is_in(text), result.span.from == head.span.from, result.span.to < limit
  claim never panics
  claim terminates

  // A line that can be read either way is read as most of the others are.
  (list, ends_in_time) = read_as(text, head, limit, false)
  if ends_in_time { read_as(text, head, limit, true).0 } else { list }
}

// Also says whether more of the list's lines end in a time than start with one.
fn read_as(text: Str, head: Head, limit: Size, ends_in_time: Bool) -> (SideList, Bool) {
  proved require head.is_in(text), starts_line(text, limit), head.span.to < limit
  claim result.0.is_in(text), result.0.span.from == head.span.from, result.0.span.to < limit
  claim never panics
  claim terminates

  var lines: List<TimedLine> = [head.first.pick(ends_in_time)], votes = vote_of(head.first)
  var end = head.span.to, at: Size = end + 1, untimed = 0
  while at < limit and untimed <= max_lines_between {
    invariant head.span.to <= end < limit and end < at and starts_line(text, at)
    invariant is_line_feed_at(text, end) and not lines.is_empty() and lines.size <= end + 1
    invariant -end - 1 <= votes <= end + 1

    line = Span { from: at, to: scan.end_of_line(text, at) }
    scan.advance(edit at, line.to + 1)
    stamps = stamps_in_list(text, line, lines[0].stamp)
    readings = readings_of(text, stamps, line) else {
      if is_chapters_heading(text, line) or is_bare_opening(text, stamps, line) { break }
      untimed += 1
      continue
    }

    timed = readings.pick(ends_in_time)
    earliest = if untimed > 0 { lines[lines.size - 1].stamp.seconds + 1 } else { 1 }
    if timed.stamp.seconds < earliest { break }
    lines.push(timed)
    (end, untimed, votes) = (line.to, 0, votes + vote_of(readings))
  }

  (SideList { kind: head.kind, span: Span { from: head.span.from, to: end }, lines }, votes > 0)
}

table vote_of(readings: Readings) -> Int {
  :time_first(_) => -1
  :time_last(_)  => 1
  :either(_, _)  => 0
}

fn is_chapters_heading(text: Str, line: Span) -> Bool {
  require line.is_in(text)

  heading_on(text, line.from) is some(heading) and heading.is_alone and heading.side is none
}

// Recognizes the "0:00" or "1. 0:00" of a list whose titles have their own lines.
fn is_bare_opening(text: Str, stamps: [Stamp], line: Span) -> Bool {
  proved require are_stamps_of(text, line, stamps)
  claim never panics
  claim terminates

  stamps is [stamp]
    and stamp.seconds == 0
    and place_of(text, Line { from: line.from, to: line.to, number: 0 }, stamp) is not :middle
}
