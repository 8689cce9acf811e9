// Finds the lines that could belong to a chapter list, in one pass over the index.
//
// The main loop only handles a short line with one time in a usual form, which it reads from masks
// in registers. Everything else is in functions of its own.

import ../plain/read/entries as plain { Place }
import ../plain/read/entry { Entry, Layout }
import ../plain/read/stamps { Stamp }
import ../plain/scan { Span }
import ./index { Index, Window }
import ./stamps as fast_stamps { forms_range, stamp_at, usual_stamp_at }
import ./titles { without_list_number }

// If `may_have_other_times` is false, every line with a time made an entry.
pub data Layouts {
  lists: [List<Entry>; 5] = [[], [], [], [], []],
  may_have_other_times: Bool = false,
}

inline fn Layouts.add(edit self, layout: Layout, stamp: Stamp, title: Span, line: Line) {
  edit list = @lists[Int(layout)]
  if list.is_empty() { list = with_room(room_for_most_lists) }
  list.push(Entry(stamp, title, line.number))
}

pub simd fn by_layout(index: Index) -> Layouts {
  var layouts = Layouts {}, number: Size = 0
  var at = index.line_start(index.first_colon) else panic("there's no earlier colon")
  while at <= index.last_colon {
    decreases index.last_colon - at

    head = index.window(at)
    stop = head.stops.trailing_zeros()
    if head.colons.trailing_zeros() != stop or stop == 64 {
      // There's no colon near the start of this line, so go on to the next line that has one.
      (colon, line_feeds) = index.next_colon(at)
      number += line_feeds
      start = index.line_start(colon) else panic("there's no earlier colon")
      if start > at {
        at = start
      } else {
        (at, number) = (add_any_line(edit layouts, index, at, colon, number) + 1, number + 1)
      }

      continue
    }

    end = add_short_line(edit layouts, index, at, head, number)
      else add_any_line(edit layouts, index, at, at + stop, number)
    (at, number) = (end + 1, number + 1)
  }

  layouts
}

// Adds the line that starts at `from`, and returns where it ends. It returns none, and adds
// nothing, unless the line has one usual stamp and each side of that fits in a window.
inline fn add_short_line(
  edit layouts: Layouts,
  index: Index,
  from: Size,
  head: Window,
  number: Size,
) -> Size? {
  stamp = try usual_stamp_at(index.text, from + head.stops.trailing_zeros())
  tail = index.window(stamp.span.to)
  tail_size = tail.stops.trailing_zeros()
  if tail.colons.trailing_zeros() == tail_size { return none }  // They're both 64 in a long line.

  line = Line { from, to: stamp.span.to + tail_size, number }
  before = head.ink & ((u64(1) << (stamp.span.from - from)) - 1)
  after = tail.ink & ((u64(1) << tail_size) - 1)
  if before == 0 and after != 0 {
    layouts.add(:time_first, stamp, span_of(after, stamp.span.to), line)
  } else if before != 0 and after == 0 {
    layouts.add(:time_last, stamp, without_list_number(index, span_of(before, from)), line)
  } else if before == 0 {
    add_neighbors(edit layouts, index, line, stamp)
  } else {
    add_among_words(edit layouts, index, line, stamp)
  }

  line.to
}

// Returns the span from a mask's first set bit to its last.
inline fn span_of(mask: u64, at: Size) -> Span {
  Span { from: at + mask.trailing_zeros(), to: at + mask.bit_width() }
}

data Line { from: Size, to: Size, number: Size }

// Adds a line that has one stamp.
inline fn add_line(edit layouts: Layouts, index: Index, line: Line, stamp: Stamp) {
  (before, after) = (index.skip_decoration(line.from), index.skip_decoration(stamp.span.to))
  if before == stamp.span.from and after != line.to {
    layouts.add(:time_first, stamp, index.trimmed_back(after, line.to), line)
  } else if before != stamp.span.from and after == line.to {
    layouts.add(:time_last, stamp, title_after_number(index, before, stamp.span.from), line)
  } else if before == stamp.span.from {
    add_neighbors(edit layouts, index, line, stamp)
  } else {
    add_among_words(edit layouts, index, line, stamp)
  }
}

// A list of this many entries is still small enough for the allocator's quick path.
const room_for_most_lists = 42

// Reserving room in a list that's known to be new is quicker than in any list.
inline fn with_room<T>(size: Size) -> List<T> {
  var list = List<T>()
  list.reserve(size)
  list
}

inline fn title_after_number(index: Index, from: Size, to: Size) -> Span {
  without_list_number(index, index.trimmed_back(from, to))
}

// Offers the line on each side of a bare time as its title, if it has words but no time.
simd fn add_neighbors(edit layouts: Layouts, index: Index, line: Line, stamp: Stamp) {
  layouts.may_have_other_times = true
  if line.to < index.text.size and index.line_end(line.to + 1) is some(to) {
    from = index.skip_decoration(line.to + 1)
    if from < to {
      layouts.add(:time_above, stamp, title_after_number(index, from, to), line)
    }
  }

  if line.from > 0 and index.line_start(line.from - 1) is some(start) {
    (from, to) = (index.skip_decoration(start), line.from - 1)
    if from < to {
      layouts.add(:time_below, stamp, title_after_number(index, from, to), line)
    }
  }
}

simd fn add_among_words(edit layouts: Layouts, index: Index, line: Line, stamp: Stamp) {
  layouts.may_have_other_times = true
  match place_of(index, line, stamp) {
    :start => add_time_first(edit layouts, index, line, stamp)
    :end => add_time_last(edit layouts, index, line, stamp)
    :alone | :middle => {}
  }
}

inline fn add_time_first(edit layouts: Layouts, index: Index, line: Line, stamp: Stamp) {
  title = index.trimmed_back(index.skip_decoration(stamp.span.to), line.to)
  layouts.add(:time_first, stamp, title, line)
}

inline fn add_time_last(edit layouts: Layouts, index: Index, line: Line, stamp: Stamp) {
  title = title_after_number(index, index.skip_decoration(line.from), stamp.span.from)
  layouts.add(:time_last, stamp, title, line)
}

// Adds the line that starts at `from`, given its first colon, and returns where it ends.
simd fn add_any_line(
  edit layouts: Layouts,
  index: Index,
  from: Size,
  colon: Size,
  number: Size,
) -> Size {
  claim result >= colon

  text = index.text
  var earlier = List<Stamp>(), latest: Stamp? = none, stop = colon
  while text.get(stop) == ':' {
    decreases text.size - stop

    stamp = stamp_at(text, stop) else {
      stop = index.next_stop(stop + 1)
      continue
    }

    stop = index.next_stop(stamp.span.to)
    if latest is some(start) and forms_range(index, start, stamp) {
      latest = Stamp {
        ..start,
        span: Span { from: start.span.from, to: stamp.span.to },
        is_range: true,
      }
    } else {
      if latest is some(previous) {
        if earlier.is_empty() { earlier = with_room(room_for_most_lists) }
        earlier.push(previous)
      }

      latest = stamp
    }
  }

  last = latest else return stop
  line = Line { from, to: stop, number }
  if earlier.is_empty() {
    add_line(edit layouts, index, line, last)
  } else {
    earlier.push(last)
    add_crowded_line(edit layouts, index, line, earlier)
  }

  stop
}

simd fn add_crowded_line(edit layouts: Layouts, index: Index, line: Line, stamps: [Stamp]) {
  require stamps.size >= 2

  layouts.may_have_other_times = true
  (first, last) = (stamps[0], stamps[stamps.size - 1])
  if place_of(index, line, last) is :end { add_time_last(edit layouts, index, line, last) }
  if place_of(index, line, first) is not :start { return }
  add_time_first(edit layouts, index, line, first)
  if stamps.size < 3 { return }

  // A list on one line needs a title for every time, with a separator before the next time.
  size_before = layouts.lists[Int(Layout.one_line)].size
  for i, stamp in stamps {
    is_last = i + 1 == stamps.size
    to = if is_last { line.to } else { stamps[i + 1].span.from }
    title = Span { from: index.skip_decoration(stamp.span.to), to }
    end = index.skip_decoration_back(to)
    if title.from == to or (not is_last and is_blank(index.text.bytes[end..to])) {
      layouts.lists[Int(Layout.one_line)].truncate(size_before)
      return
    }

    layouts.add(:one_line, stamp, Span { from: title.from, to: end }, line)
  }
}

inline fn is_blank(margin: [u8]) -> Bool {
  if margin is [.., '!'..='~', _] { return false }  // This is only a shortcut.
  (margin.utf8() else panic("a margin is made of whole characters")).is_blank()
}

inline fn place_of(index: Index, line: Line, stamp: Stamp) -> Place {
  (before, after) = (index.skip_decoration(line.from), index.skip_decoration(stamp.span.to))
  if before == stamp.span.from {
    return if after == line.to { :alone } else { :start }
  }

  if after == line.to { return :end }

  text = index.text.bytes
  if plain.is_remark(text[stamp.span.to..after], text[after..line.to]) { return :end }

  end = index.skip_decoration_back(stamp.span.from)
  is_numbered = text[end - 1].is_digit() and text[before..end].count(byte => byte == ' ') <= 1
  is_heading = stamp.seconds == 0 and text[end..stamp.span.from].has(':')
  if is_numbered or is_heading { :start } else { :middle }
}
