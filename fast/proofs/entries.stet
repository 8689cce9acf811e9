part of entries

// The lines before `at` have been read, and the line there has this number.
spec fn is_read_to(layouts: Layouts, text: Str, at: Int, number: Int) -> Bool {
  model.top_of(text) <= at
    and model.starts_line(text, at)
    and (at > text.size or number == model.line_number(text, at))
    and layouts.has_times() == model.has_times_before(text, at)
    and (every layout: Layout {
      layouts.lists[Int(layout)] == entries_before(text, at, layout)
    })
}

spec fn adds_line(before: Layouts, after: Layouts, text: Str, line: Line, stamps: [Stamp]) -> Bool {
  require are_stamps_of(text, line.span(), stamps)

  after.has_times() == (before.has_times() or not stamps.is_empty())
    and (every layout: Layout {
      after.lists[Int(layout)] == before.lists[Int(layout)] + entries_of(text, line, stamps, layout)
    })
}

spec fn adds_entries(before: Layouts, after: Layouts, layout: Layout, added: [Entry]) -> Bool {
  after.may_have_other_times == before.may_have_other_times
    and after.lists[Int(layout)] == before.lists[Int(layout)] + added
    and (every other in 0..5 {
      other == Int(layout) or after.lists[other] == before.lists[other]
    })
}

// The index covers the line, and any line on each side of it.
spec fn is_indexed(index: Index, line: Line) -> Bool {
  is_line(index.text, line.span())
    and index.covers(max(line.from - 1, 0))
    and index.covers(min(line.to + 1, index.text.size))
}

spec fn is_first_colon(text: Str, from: Int, colon: Int) -> Bool {
  colon == stop_from(text, from) and is_colon_at(text, colon)
}

// The window starts with the span, and reaches past its end.
spec fn shows(window: Window, index: Index, span: Span) -> Bool {
  window.is_at(index, span.from)
    and span.to < span.from + 64 - span.from % 8
    and index.covers(span.to)
}

proof fn lines_are_covered(index: Index, from: Int) {
  require model.starts_line(index.text, from), model.top_of(index.text) <= from <= index.last_colon

  spec line = Line { from, to: line_end(index.text, from), number: 0 }
  claim is_indexed(index, line)
}

proof fn finds_stop(index: Index, window: Window, at: Int) {
  require index.covers(at), window.is_at(index, at)

  spec size = window.stops.trailing_zeros()
  claim size == 64 or (size < 64 - at % 8 and at + size == stop_from(index.text, at))
  claim (window.colons.trailing_zeros() == size)
    == (size == 64 or is_colon_at(index.text, at + size))

  bits.ends(window.stops)
  bits.ends(window.colons)
  stop = stop_from(index.text, at)
  prove stop <= index.to()
  prove has_bit(window.stops, stop - at) == (stop - at < 64 - at % 8)
}

proof fn trims_ink(index: Index, window: Window, span: Span, mask: u64) {
  require shows(window, index, span), mask == window.ink & bits.lowest(span.to - span.from)

  spec first = ink_from(index.text, span.from)
  spec end = ink_before(index.text, span.to)
  claim (mask != 0) == (first < span.to)
  claim mask == 0
    or (first == span.from + mask.trailing_zeros() and end == span.from + mask.bit_width())

  bits.ends(mask)
  prove every k in 0..64 {
    has_bit(mask, k) == (k < span.to - span.from and has_bit(window.ink, k))
  }

  prove first >= span.to
    or (has_bit(mask, first - span.from) and has_bit(mask, end - 1 - span.from))
}

proof fn has_one_stamp(text: Str, line: Span, colon: Size, stamp: Stamp) {
  require is_stamp_of(text, line, stamp), is_first_colon(text, line.from, colon)
  require model.unlinked_stamp_at(text, colon) == stamp, stop_from(text, stamp.span.to) == line.to
  claim stamps_of(text, line) == [stamp]
}

spec fn joined(earlier: [Stamp], latest: Stamp?) -> [Stamp] {
  if latest is some(stamp) { earlier + [stamp] } else { earlier }
}

proof fn passes_to_stop(text: Str, line: Span, at: Int, found: [Stamp]) {
  require are_stamps_before(text, line, at, found)
  claim stop_from(text, at) <= line.to
  claim stamps_from(text, line, stop_from(text, at), found) == stamps_from(text, line, at, found)
}

proof fn is_read_past(before: Layouts, after: Layouts, text: Str, line: Line) {
  require is_read_to(before, text, line.from, line.number), is_line(text, line.span())
  require adds_line(before, after, text, line, stamps_of(text, line.span()))
  claim is_read_to(after, text, line.to + 1, line.number + 1)

  model.reads_line(text, line)
}

proof fn ascii_is_a_char(text: Str, at: Int) {
  require 0 <= at < text.size
  claim if text[at] is '!'..='~' { not text.is_blank() }

  if text[at] is not '!'..='~' { return }
  (before, rest) = (text.bytes[..at], text.bytes[at..])
  utf8_chars_join(before, rest)
}

// These are the heads before the line at `at`, and any whose heading is above that line.
spec fn heads_to(text: Str, at: Int) -> [Head] {
  opaque

  require model.starts_line(text, at)

  heads_before(text, at) + if at > text.size { [] } else { listed(head_above(text, at)) }
}

proof fn skips_to_head(text: Str, from: Int, to: Int) {
  require model.starts_line(text, from), model.starts_line(text, to), from <= to
  require terms.has_no_colon(text, from, to), from < to or to > text.size
  claim heads_to(text, to)
    == heads_to(text, from) + if to > text.size { [] } else { listed(head_above(text, to)) }
  claim to <= text.size or heads_to(text, to) == all_heads(text)

  side_lists.skips_heads(text, from, to)
}

proof fn passes_head(text: Str, from: Int, colon: Int) {
  require model.starts_line(text, from), is_first_colon(text, from, colon)
  claim heads_to(text, line_end(text, from) + 1)
    == heads_to(text, from) + listed(head_on(text, from))

  // The line may be a head itself, but with a time in it, it heads no later line.
  side_lists.reads_head(text, from)
  side_lists.time_is_no_heading(text, colon)
}

proof fn leaves_no_room(index: Index, window: Window, from: Int) {
  spec stop = window.stops.trailing_zeros()

  require index.covers(from), model.starts_line(index.text, from), window.is_at(index, from)
  require stop < 64 - from % 8, is_first_colon(index.text, from, from + stop)

  claim window.ink.trailing_zeros() + 3 < stop or head_on(index.text, from) is none

  bits.ends(window.ink)
}
