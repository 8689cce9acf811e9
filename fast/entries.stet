// Finds the lines that could belong to a chapter list, in one pass over the text.

import hint
import ../read/entries as plain { Entry, Layouts, Line, Place }
import ../read/stamps { Stamp }
import ../scan/scan { Span }
import ./index { Index, reach }
import ./search
import ./stamps as fast_stamps { forms_range, stamp_at }
import ./titles { without_list_number }

const room_for_most_lists = 48

// Returns none if the text has no times at all.
pub simd fn by_layout(index: Index, first_colon: Size) -> Layouts? {
  hint.no_inline()

  text = index.text
  var layouts = Layouts {}, others = List<Stamp>(), has_times = false
  var line_from = search.line_start(text, first_colon), number: Size = 0, at = first_colon
  while at <= index.last_colon {
    // Pass over the lines before the next colon, or as far as one read of the index reaches.
    colons = index.colons_from(at)
    step = (colons | (1 << reach)).trailing_zeros()
    line_feeds = index.stops_from(at) & ((u64(1) << step) - 1)
    number += line_feeds.count_ones()
    line_from = max(line_from, (at + line_feeds.bit_width()) * Int(line_feeds != 0))
    at += step
    if step == reach { continue }

    var first = stamp_at(text, at) else {
      at += 1
      continue
    }

    has_times = true

    // Read the line's other stamps, of which there are usually none.
    var line_to = index.next_stop(first.span.to)
    others.clear()
    while line_to < text.size and text[line_to] == ':' {
      stamp = stamp_at(text, line_to) else {
        line_to = index.next_stop(line_to + 1)
        continue
      }

      line_to = index.next_stop(stamp.span.to)
      if others.is_empty() {
        if forms_range(text, first, stamp) {
          first = as_range(first, stamp)
          continue
        }
      } else if forms_range(text, others[others.size - 1], stamp) {
        others[others.size - 1] = as_range(others[others.size - 1], stamp)
        continue
      }

      push(edit others, stamp)
    }

    line = Line { span: Span { from: line_from, to: line_to }, number }
    if others.is_empty() {
      add_line(edit layouts, index, line, first)
    } else {
      add_crowded_line(edit layouts, index, line, first, others)
    }

    (at, line_from, number) = (line_to + 1, line_to + 1, number + 1)
  }

  if has_times { layouts } else { none }
}

inline fn as_range(start: Stamp, end: Stamp) -> Stamp {
  Stamp { ..start, span: Span { from: start.span.from, to: end.span.to }, is_range: true }
}

inline fn push<T>(edit list: List<T>, take item: T) {
  if list.is_empty() { list.reserve(room_for_most_lists) }
  list.push(item)
}

inline fn add_line(edit layouts: Layouts, index: Index, line: Line, stamp: Stamp) {
  match place_of(index, line, stamp) {
    :start =>
      push(edit layouts.time_first, Entry { stamp, words: line.after(stamp), line: line.number })
    :end => add_time_last(edit layouts, index, line, stamp)
    :alone => add_neighbors(edit layouts, index, line, stamp)
    :middle => {}
  }
}

simd fn add_crowded_line(
  edit layouts: Layouts,
  index: Index,
  line: Line,
  first: Stamp,
  others: [Stamp],
) {
  require not others.is_empty()

  hint.no_inline()

  last = others[others.size - 1]
  if place_of(index, line, last) is :end { add_time_last(edit layouts, index, line, last) }
  if place_of(index, line, first) is not :start { return }
  push(edit layouts.time_first, Entry { stamp: first, words: line.after(first), line: line.number })
  if others.size < 2 { return }

  // A list on one line needs a title for every time, with a separator before the next time.
  size_before = layouts.one_line.size
  layouts.one_line.reserve(others.size + 1)
  var stamp = first
  for i in 0..=others.size {
    words = Span {
      from: stamp.span.to,
      to: if i < others.size { others[i].span.from } else { line.span.to },
    }

    end = index.skip_decoration_back(words.to)
    if end == words.from or (i < others.size and is_blank(index.text[end..words.to])) {
      layouts.one_line.truncate(size_before)
      return
    }

    layouts.one_line.push(Entry { stamp, words, line: line.number })
    if i < others.size { stamp = others[i] }
  }
}

inline fn is_blank(margin: [u8]) -> Bool {
  not margin.any(byte => byte is '!'..='~')
    and (margin.utf8() else panic("a margin is made of whole characters")).is_blank()
}

inline fn add_time_last(edit layouts: Layouts, index: Index, line: Line, stamp: Stamp) {
  words = without_list_number(index, line.before(stamp))
  push(edit layouts.time_last, Entry { stamp, words, line: line.number })
}

// Offers the line on each side of a bare time as its title, if it has words but no time.
inline fn add_neighbors(edit layouts: Layouts, index: Index, line: Line, stamp: Stamp) {
  if line.span.to < index.text.size and title_line(index, line.span.to + 1) is some(words) {
    push(edit layouts.time_above, Entry { stamp, words, line: line.number })
  }

  if line.span.from > 0
      and title_line(index, search.line_start(index.text, line.span.from - 1)) is some(words) {
    push(edit layouts.time_below, Entry { stamp, words, line: line.number })
  }
}

inline fn title_line(index: Index, from: Size) -> Span? {
  to = index.next_stop(from)
  if index.text.get(to) == ':' or index.skip_decoration(from) == to { return none }
  without_list_number(index, Span { from, to })
}

inline fn place_of(index: Index, line: Line, stamp: Stamp) -> Place {
  before = index.skip_decoration(line.span.from)
  after = index.skip_decoration(stamp.span.to)
  if before == stamp.span.from {
    return if after == line.span.to { :alone } else { :start }
  }

  if after == line.span.to { return :end }
  place_among_words(index, stamp, before, Span { from: after, to: line.span.to })
}

// The stamp has words on both sides, which start at `before` and at `after.from`.
simd fn place_among_words(index: Index, stamp: Stamp, before: Size, after: Span) -> Place {
  hint.no_inline()

  text = index.text
  if plain.is_remark(text[stamp.span.to..after.from], text[after.from..after.to]) { return :end }

  end = index.skip_decoration_back(stamp.span.from)
  is_numbered = text[end - 1].is_digit() and text[before..end].count(byte => byte == ' ') <= 1
  is_heading = stamp.seconds == 0 and text[end..stamp.span.from].has(':')
  if is_numbered or is_heading { :start } else { :middle }
}
