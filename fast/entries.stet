// Finds the lines that could belong to a chapter list, in one pass over the index.
//
// The main loop only handles a short line with one time in a usual form, which it reads from masks
// in registers. Everything else is in functions of its own.

part proofs/entries

import ../plain/choose/set_aside { are_side_lists_in, entries_left }
import ../plain/read/entries as plain
import ../plain/read/entry { Entry, Layout, Line }
import ../plain/read/links { LineLinks, is_in_link, link_shows_before_digit, may_be_in_link }
import ../plain/read/model {
  are_stamps_before, are_stamps_of, entries_before, entries_of, is_stamp_of, stamps_from, stamps_of,
}
import ../plain/read/places { Before, Place }
import ../plain/read/side_lists {
  Head, SideList, all_heads, head_above, head_on, heads_before, listed,
}
import ../plain/read/titles as plain_titles { is_list_number, trimmed }
import ../plain/read/stamps { Stamp, outside }
import ../plain/scan { Span, advance }
import ../terms/text as terms {
  ink_before, ink_from, is_colon_at, is_line, is_stop_at, line_end, line_start, stop_from,
}
import ./bits
import ./headings { add_head_above, add_head_on }
import ./index { Index, Window }
import ./stamps as fast_stamps { forms_range, stamp_at, usual_stamp_at }
import ./titles { without_list_number }

// If `may_have_other_times` is false, every line with a time made an entry.
pub data Layouts {
  lists: [List<Entry>; 5] = [[], [], [], [], []],
  may_have_other_times: Bool = false,
}

pub spec fn Layouts.are_of(self, text: Str) -> Bool {
  @has_times() == model.has_times(text)
    and (every layout: Layout { @lists[Int(layout)] == model.all_entries(text, layout) })
}

// The layouts have the text's entries, apart from those in the side lists.
pub spec fn Layouts.are_left_of(self, text: Str, side_lists: [SideList]) -> Bool {
  every layout: Layout {
    @lists[Int(layout)] == entries_left(text, layout, side_lists)
  }
}

pub inline fn Layouts.has_times(self) -> Bool {
  @may_have_other_times
    or @lists[0].size + @lists[1].size + @lists[2].size + @lists[3].size + @lists[4].size > 0
}

inline fn Layouts.add(edit self, layout: Layout, stamp: Stamp, title: Span, line: Line) {
  claim adds_entries(old self, self, layout, [Entry(stamp, title, line.number)])

  edit list = @lists[Int(layout)]
  if list.is_empty() { list = with_room(room_for_most_lists) }
  list.push(Entry(stamp, title, line.number))
}

// Says whether the later layouts have too few entries to make a list.
pub inline fn Layouts.are_short_after(self, layout: Size) -> Bool {
  claim result == every k in layout + 1..5 { @lists[k].size < 2 }

  var longest = 0
  for k in 0..5 {
    longest = max(longest, if k > layout { @lists[k].size } else { 0 })
  }

  longest < 2
}

pub inline fn Layouts.prepare(edit self, text: Str, side_lists: [SideList]) {
  proved require @are_of(text), are_side_lists_in(side_lists, text)
  claim @are_left_of(text, side_lists)
  claim never panics
  claim terminates

  for k, layout in Layout.all { set_aside.prepare(text, edit @lists[k], layout, side_lists) }
}

// Also finds the heads of any side lists.
pub simd fn by_layout(index: Index, edit heads: List<Head>) -> Layouts {
  proved require heads.is_empty()
  claim result.are_of(index.text), heads == all_heads(index.text)
  claim terminates
  claim never panics

  var layouts = Layouts {}, number: Size = 0
  var at = index.line_start(index.first_colon) else never
  prove at == model.top_of(index.text)
  proof model.skips_lines(index.text, 0, at)
  proof side_lists.skips_heads(index.text, 0, at)
  add_head_above(edit heads, index.text, at)
  while at <= index.last_colon {
    decreases index.last_colon - at
    invariant is_read_to(layouts, index.text, at, number)
    invariant heads == heads_to(index.text, at)

    head = index.window(at)
    proof finds_stop(index, head, at)
    stop = head.stops.trailing_zeros()
    if head.colons.trailing_zeros() != stop or stop == 64 {
      // There's no colon near the start of this line, so go on to the next line that has one.
      (colon, line_feeds) = index.next_colon(at)
      number += line_feeds
      start = index.line_start(colon) else never
      proof {
        terms.line_feeds_add_up(index.text, at, start, colon)
        terms.line_feeds_add_up(index.text, model.top_of(index.text), at, start)
        model.skips_lines(index.text, at, start)
      }

      if start > at {
        proof skips_to_head(index.text, at, start)
        at = start
        add_head_above(edit heads, index.text, at)
      } else {
        add_head_on(edit heads, index, at)
        end = add_any_line(edit layouts, index, at, colon, number)
        proof passes_head(index.text, at, colon)
        advance(edit at, end + 1)
        number += 1
      }

      continue
    }

    proof leaves_no_room(index, head, at)

    // Most lines start with their time, and so leave no room for a heading.
    if head.ink.trailing_zeros() + 3 < stop { add_head_on(edit heads, index, at) }
    end = add_short_line(edit layouts, index, at, head, number)
      else add_any_line(edit layouts, index, at, at + stop, number)
    proof passes_head(index.text, at, at + stop)
    advance(edit at, end + 1)
    number += 1
  }

  proof model.skips_lines(index.text, at, index.text.size + 1)
  layouts
}

// Adds the line that starts at `from`, and returns where it ends. It returns none, and adds
// nothing, unless the line has one usual stamp, plainly outside any link, and each side of that
// fits in a window.
inline fn add_short_line(
  edit layouts: Layouts,
  index: Index,
  from: Size,
  head: Window,
  number: Size,
) -> Size? {
  spec colon = from + head.stops.trailing_zeros()
  proved require is_read_to(layouts, index.text, from, number),
    is_first_colon(index.text, from, colon)
  proved require head.is_at(index, from), colon < from + 64 - from % 8
  claim if result is some(end) {
    end > from
      and end == line_end(index.text, from)
      and is_read_to(layouts, index.text, end + 1, number + 1)
  } else {
    identical(layouts, old layouts)
  }

  claim never panics

  proof lines_are_covered(index, from)
  stamp = try usual_stamp_at(index.text, from + head.stops.trailing_zeros())

  proof link_shows_before_digit(index.text, stamp.span.from)
  proof bits.ends(head.ink)
  starts_line = from + head.ink.trailing_zeros() == stamp.span.from
  if not starts_line and may_follow_link(index, from, stamp) { return none }

  tail = index.window(stamp.span.to)
  proof finds_stop(index, tail, stamp.span.to)
  tail_size = tail.stops.trailing_zeros()
  if tail.colons.trailing_zeros() == tail_size { return none }  // They're both 64 in a long line.

  line = Line { from, to: stamp.span.to + tail_size, number }
  prove is_indexed(index, line) and is_stamp_of(index.text, line.span(), stamp)
  proof has_one_stamp(index.text, line.span(), colon, stamp)
  add_from_masks(edit layouts, index, line, stamp, head, tail)
  proof is_read_past(old layouts, layouts, index.text, line)
  line.to
}

// The line starts at `from`. A bracket directly before the stamp can't be a hint of a link.
inline fn may_follow_link(index: Index, from: Size, stamp: Stamp) -> Bool {
  proved require stamp.is_in(index.text), index.covers(from), index.covers(stamp.span.from)
  proved require from == line_start(index.text, stamp.span.from)
  claim result or not is_in_link(index.text, stamp.span.from)
  claim never panics

  proof link_shows_before_digit(index.text, stamp.span.from)
  index.may_have_special(Span { from, to: max(from, stamp.span.from - 1) })
    and may_be_in_link(index.text, stamp.span.from)
}

// Does what `add_line` does, given the windows at the line's start and the stamp's end.
inline fn add_from_masks(
  edit layouts: Layouts,
  index: Index,
  line: Line,
  stamp: Stamp,
  head: Window,
  tail: Window,
) {
  proved require is_indexed(index, line), is_stamp_of(index.text, line.span(), stamp)
  proved require shows(head, index, line.before(stamp)), shows(tail, index, line.after(stamp))
  claim adds_line(old layouts, layouts, index.text, line, [stamp])
  claim never panics

  (from, tail_size) = (line.from, line.to - stamp.span.to)
  before = head.ink & ((u64(1) << (stamp.span.from - from)) - 1)
  after = tail.ink & ((u64(1) << tail_size) - 1)
  proof trims_ink(index, head, line.before(stamp), before)
  proof trims_ink(index, tail, line.after(stamp), after)
  if before == 0 and after != 0 {
    layouts.add(:time_first, stamp, span_of(after, stamp.span.to), line)
  } else if before != 0 and after == 0 and not is_list_number(index.text, span_of(before, from)) {
    prove index.covers(span_of(before, from).from) and index.covers(span_of(before, from).to)
    layouts.add(:time_last, stamp, without_list_number(index, span_of(before, from)), line)
  } else if before == 0 {
    add_neighbors(edit layouts, index, line, stamp)
  } else {
    add_among_words(edit layouts, index, line, stamp)
  }
}

// Returns the span from a mask's first set bit to its last.
inline fn span_of(mask: u64, at: Size) -> Span {
  Span { from: at + mask.trailing_zeros(), to: at + mask.bit_width() }
}

// Adds a line that has one stamp.
inline fn add_line(edit layouts: Layouts, index: Index, line: Line, stamp: Stamp) {
  proved require is_indexed(index, line), is_stamp_of(index.text, line.span(), stamp)
  claim adds_line(old layouts, layouts, index.text, line, [stamp])
  claim never panics

  (before, after) = (index.skip_decoration(line.from), index.skip_decoration(stamp.span.to))
  if before == stamp.span.from and after != line.to {
    layouts.add(:time_first, stamp, index.trimmed_back(after, line.to), line)
  } else if before != stamp.span.from
      and after == line.to
      and not is_list_number(index.text, index.trimmed_back(before, stamp.span.from)) {
    layouts.add(:time_last, stamp, title_after_number(index, before, stamp.span.from), line)
  } else if before == stamp.span.from {
    add_neighbors(edit layouts, index, line, stamp)
  } else {
    add_among_words(edit layouts, index, line, stamp)
  }
}

// A list of this many entries is still small enough for the allocator's quick path.
const room_for_most_lists = 42

// Reserving room in a list that's known to be new is quicker than in any list.
inline fn with_room<T>(size: Size) -> List<T> {
  var list = List<T>()
  list.reserve(size)
  list
}

inline fn title_after_number(index: Index, from: Size, to: Size) -> Span {
  proved require index.covers(to), from < ink_before(index.text, to)
  proved require titles.is_indexed_title(index, Span { from, to: ink_before(index.text, to) })

  without_list_number(index, index.trimmed_back(from, to))
}

// Offers the line on each side of a bare time as its title, if it has words but no time. One with a
// colon between digits is left to the plain rules.
simd fn add_neighbors(edit layouts: Layouts, index: Index, line: Line, stamp: Stamp) {
  proved require is_indexed(index, line), is_stamp_of(index.text, line.span(), stamp)
  proved require places.place_of(index.text, line, stamp) is :alone | :numbered
  claim layouts.may_have_other_times
  claim every layout: Layout {
    layouts.lists[Int(layout)]
      == (old layouts).lists[Int(layout)]
        + if layout is :time_last { [] } else { entries_of(index.text, line, [stamp], layout) }
  }

  claim never panics

  layouts.may_have_other_times = true
  if title_below(index, line) is some(title) { layouts.add(:time_above, stamp, title, line) }
  if title_above(index, line) is some(title) { layouts.add(:time_below, stamp, title, line) }
}

inline fn title_below(index: Index, line: Line) -> Span? {
  proved require is_indexed(index, line)
  claim result == plain.title_line(index.text, line.to + 1)
  claim never panics

  if line.to >= index.text.size { return none }
  prove line_start(index.text, line.to + 1) == line.to + 1
  to = index.line_end(line.to + 1) else return plain.title_line(index.text, line.to + 1)
  from = index.skip_decoration(line.to + 1)
  if from < to { title_after_number(index, from, to) } else { none }
}

inline fn title_above(index: Index, line: Line) -> Span? {
  proved require is_indexed(index, line)
  claim result == plain.title_line(index.text, line.from - 1)
  claim never panics

  if line.from == 0 { return none }
  prove line_end(index.text, line.from - 1) == line.from - 1
  start = index.line_start(line.from - 1) else return plain.title_line(index.text, line.from - 1)
  (from, to) = (index.skip_decoration(start), line.from - 1)
  if from < to { title_after_number(index, from, to) } else { none }
}

simd fn add_among_words(edit layouts: Layouts, index: Index, line: Line, stamp: Stamp) {
  proved require is_indexed(index, line), is_stamp_of(index.text, line.span(), stamp)
  proved require places.place_of(index.text, line, stamp) is not :alone
  claim adds_line(old layouts, layouts, index.text, line, [stamp])
  claim never panics

  layouts.may_have_other_times = true
  place = place_of(index, line, stamp)
  if place is :start | :either { add_time_first(edit layouts, index, line, stamp) }
  if place is :end | :either | :numbered { add_time_last(edit layouts, index, line, stamp) }
  if place is :numbered { add_neighbors(edit layouts, index, line, stamp) }
}

inline fn add_time_first(edit layouts: Layouts, index: Index, line: Line, stamp: Stamp) {
  proved require is_indexed(index, line), is_stamp_of(index.text, line.span(), stamp)
  proved require plain.has_words(index.text, line.after(stamp))
  claim adds_entries(old layouts, layouts, :time_first, [
    Entry(stamp, trimmed(index.text, line.after(stamp)), line.number),
  ])
  claim never panics

  title = index.trimmed_back(index.skip_decoration(stamp.span.to), line.to)
  layouts.add(:time_first, stamp, title, line)
}

inline fn add_time_last(edit layouts: Layouts, index: Index, line: Line, stamp: Stamp) {
  proved require is_indexed(index, line), is_stamp_of(index.text, line.span(), stamp)
  proved require plain.has_words(index.text, line.before(stamp))
  spec words = plain_titles.without_list_number(index.text, trimmed(index.text, line.before(stamp)))
  claim adds_entries(old layouts, layouts, :time_last, [Entry(stamp, words, line.number)])
  claim never panics

  title = title_after_number(index, index.skip_decoration(line.from), stamp.span.from)
  layouts.add(:time_last, stamp, title, line)
}

// Adds the line that starts at `from`, given its first colon, and returns where it ends.
simd fn add_any_line(
  edit layouts: Layouts,
  index: Index,
  from: Size,
  colon: Size,
  number: Size,
) -> Size {
  proved require is_read_to(layouts, index.text, from, number),
    is_first_colon(index.text, from, colon)
  claim result >= colon,
    result == line_end(index.text, from),
    is_read_to(layouts, index.text, result + 1, number + 1)
  claim terminates
  claim never panics

  text = index.text
  spec span = Span { from, to: line_end(text, from) }
  proof lines_are_covered(index, from)
  prove stamps_from(text, span, colon, []) == stamps_of(text, span)
  var earlier = List<Stamp>(), latest: Stamp? = none, links = LineLinks {}, stop = colon
  while text.get(stop) == ':' {
    decreases text.size - stop
    invariant colon <= stop
      and is_stop_at(text, stop)
      and (latest is not none or earlier.is_empty())
    invariant links.are_around(text, from)
    invariant stamps_from(text, span, stop, joined(earlier, latest)) == stamps_of(text, span)

    spec found = joined(earlier, latest)
    prove stop == stop_from(text, stop)
    stamp = outside(edit links, text, stamp_at(text, stop)) else {
      proof passes_to_stop(text, span, stop + 1, found)
      advance(edit stop, index.next_stop(stop + 1))
      continue
    }

    spec expected = model.with_stamp(text, span, found, stamp)
    prove stamps_from(text, span, stamp.span.to, expected) == stamps_of(text, span)
    proof passes_to_stop(text, span, stamp.span.to, expected)
    advance(edit stop, index.next_stop(stamp.span.to))
    if latest is some(start) and forms_range(index, start, stamp, earlier.first() else start) {
      latest = Stamp {
        ..start,
        span: Span { from: start.span.from, to: stamp.span.to },
        is_range: true,
      }
    } else {
      if latest is some(previous) {
        if earlier.is_empty() { earlier = with_room(room_for_most_lists) }
        earlier.push(previous)
      }

      latest = stamp
    }

    prove joined(earlier, latest) == expected
  }

  line = Line { from, to: stop, number }
  prove line.span() == span and joined(earlier, latest) == stamps_of(text, span)
  last = latest else {
    proof is_read_past(layouts, layouts, text, line)
    return stop
  }

  if earlier.is_empty() {
    add_line(edit layouts, index, line, last)
  } else {
    earlier.push(last)
    add_crowded_line(edit layouts, index, line, earlier)
  }

  proof is_read_past(old layouts, layouts, text, line)
  stop
}

simd fn add_crowded_line(edit layouts: Layouts, index: Index, line: Line, stamps: [Stamp]) {
  require stamps.size >= 2
  proved require is_indexed(index, line), are_stamps_of(index.text, line.span(), stamps)
  claim adds_line(old layouts, layouts, index.text, line, stamps)
  claim never panics

  layouts.may_have_other_times = true
  (first, last) = (stamps[0], stamps[stamps.size - 1])
  if place_of(index, line, last) is :end | :either | :numbered {
    add_time_last(edit layouts, index, line, last)
  }

  if place_of(index, line, first) is not :start | :either { return }
  add_time_first(edit layouts, index, line, first)
  if stamps.size >= 3 { add_one_line_list(edit layouts, index, line, stamps) }
}

// A list on one line needs a title for every time, with a separator before the next time.
inline fn add_one_line_list(edit layouts: Layouts, index: Index, line: Line, stamps: [Stamp]) {
  proved require is_indexed(index, line), are_stamps_of(index.text, line.span(), stamps)
  claim adds_entries(old layouts, layouts, :one_line, model.one_line_list(index.text, line, stamps))
  claim never panics

  size_before = layouts.lists[Int(Layout.one_line)].size
  for i, stamp in stamps {
    invariant adds_entries(
      old layouts,
      layouts,
      :one_line,
      model.items(index.text, line, stamps, i),
    )

    is_last = i + 1 == stamps.size
    to = if is_last { line.to } else { stamps[i + 1].span.from }
    prove model.words_after(index.text, line, stamps, i) == Span { from: stamp.span.to, to }
    proof unfold model.is_item(index.text, line, stamps, i)
    title = Span { from: index.skip_decoration(stamp.span.to), to }
    end = index.skip_decoration_back(to)
    if title.from == to or (not is_last and is_blank(index.text[end..to])) {
      layouts.lists[Int(Layout.one_line)].truncate(size_before)
      return
    }

    layouts.add(:one_line, stamp, Span { from: title.from, to: end }, line)
  }
}

inline fn is_blank(margin: Str) -> Bool {
  claim result == margin.is_blank()

  proof if margin.size >= 2 { ascii_is_a_char(margin, margin.size - 2) }
  if margin.bytes is [.., '!'..='~', _] { return false }  // This is only a shortcut.
  margin.is_blank()
}

inline fn place_of(index: Index, line: Line, stamp: Stamp) -> Place {
  proved require is_indexed(index, line), is_stamp_of(index.text, line.span(), stamp)
  claim result == places.place_of(index.text, line, stamp)
  claim never panics

  (before, after) = (index.skip_decoration(line.from), index.skip_decoration(stamp.span.to))
  if before == stamp.span.from {
    return if after == line.to { :alone } else { :start }
  }

  text = index.text.bytes
  end = index.skip_decoration_back(stamp.span.from)
  is_number = is_list_number(text, Span { from: before, to: end })
  if after == line.to {
    return if is_number { :numbered } else { :end }
  }

  is_numbered = text[end - 1].is_digit() and text[before..end].count(byte => byte == ' ') <= 1
  is_heading = stamp.seconds == 0 and text[end..stamp.span.from].has(':')
  kind: Before = if is_number {
    :number
  } else if is_numbered or is_heading {
    :label
  } else {
    :words
  }

  places.place_among(index.text, kind, Span { from: after, to: line.to })
}
