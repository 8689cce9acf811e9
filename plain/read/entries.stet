// Finds the lines that could belong to a chapter list. A time in the middle of a sentence makes no
// entry, so nothing later can turn it into a chapter.

import ../../terms/text as terms { line_end, line_start }
import ../scan { Span }
import ./entry { Entry, Layout, Line }
import ./lookalikes
import ./model { are_items, are_stamps_of, entries_before, entries_of }
import ./places { place_of }
import ./ranges { stamps_in }
import ./side_lists {
  Head, all_heads, head_above, head_at, head_on, heads_before, reads_head, skips_heads,
}
import ./stamps { Stamp }
import ./titles

pub data Layouts {
  time_first: List<Entry> = [],  // 0:00 Intro
  time_last: List<Entry> = [],   // Intro 0:00
  time_above: List<Entry> = [],  // The time has its own line, and the title has the next.
  time_below: List<Entry> = [],
  one_line: List<Entry> = [],  // 0:00 Intro | 1:30 Soup | 4:00 Pie
  heads: List<Head> = [],
}

pub fn Layouts.entries(self, layout: Layout) -> [Entry] {
  match layout {
    :time_first => @time_first
    :time_last => @time_last
    :time_above => @time_above
    :time_below => @time_below
    :one_line => @one_line
  }
}

// Returns none if the text has no times at all.
pub fn by_layout(text: Str) -> Layouts? {
  claim (result is not none) == model.has_times(text)
  claim if result is some(layouts) {
    every layout: Layout { layouts.entries(layout) == model.all_entries(text, layout) }
  }

  claim if result is some(layouts) { layouts.heads == all_heads(text) }
  claim never panics
  claim terminates

  proof if terms.colon_from(text, 0) == text.size { model.skips_lines(text, 0, text.size + 1) }
  top = scan.line_around(text, try scan.first_colon(text, Span { from: 0, to: text.size })).from
  var layouts = Layouts {}, has_times = false, number: Size = 0, at = top
  prove top == model.top_of(text)
  proof model.skips_lines(text, 0, top)
  proof skips_heads(text, 0, top)
  while at <= text.size
      and scan.first_colon(text, Span { from: at, to: text.size }) is some(colon) {
    decreases text.size - at
    invariant top <= at and model.starts_line(text, at)
    invariant at > text.size or number == model.line_number(text, at)
    invariant has_times == model.has_times_before(text, at)
    invariant every layout: Layout { layouts.entries(layout) == entries_before(text, at, layout) }
    invariant layouts.heads == heads_before(text, at)
    invariant at == top or at > text.size or head_above(text, at) is none

    span = scan.line_around(text, colon)
    number += scan.count_line_feeds(text, Span { from: at, to: span.from })
    line = Line { from: span.from, to: span.to, number }
    proof {
      terms.line_feeds_add_up(text, top, at, line.from)
      model.skips_lines(text, at, line.from)
      model.reads_line(text, line)
      skips_heads(text, at, line.from)
      reads_head(text, line.from)
      side_lists.time_is_no_heading(text, colon)
    }

    is_after_gap = at == top or at < line.from
    head = if is_after_gap { head_at(text, line.from) } else { head_on(text, line.from) }
    if head is some(found) { layouts.heads.push(found) }
    (at, number) = (line.to + 1, number + 1)

    stamps = stamps_in(text, span)
    if stamps.is_empty() { continue }
    layouts.add_line(text, line, stamps)
    has_times = true
  }

  proof model.skips_lines(text, at, text.size + 1)
  proof skips_heads(text, at, text.size + 1)
  if has_times { layouts } else { none }
}

fn Layouts.add_line(edit self, text: Str, line: Line, stamps: [Stamp]) {
  require not stamps.is_empty()
  proved require are_stamps_of(text, line.span(), stamps)
  claim every layout: Layout {
    @entries(layout) == (old self).entries(layout) + entries_of(text, line, stamps, layout)
  }

  claim @heads == old @heads
  claim never panics
  claim terminates

  (first, last) = (stamps[0], stamps[stamps.size - 1])
  first_place = place_of(text, line, first)
  last_place = if stamps.size == 1 { first_place } else { place_of(text, line, last) }
  if first_place is :start | :either {
    @time_first.push(Entry(first, titles.trimmed(text, line.after(first)), line.number))
  }

  if last_place is :end | :either | :numbered {
    title = titles.without_list_number(text, titles.trimmed(text, line.before(last)))
    @time_last.push(Entry(last, title, line.number))
  }

  if first_place is :alone | :numbered { @add_neighbors(text, line, first) }
  if first_place is :start | :either and stamps.size >= 3 {
    @one_line.append(one_line_list(text, line, stamps))
  }
}

// Offers the line on each side of a bare time as its title.
fn Layouts.add_neighbors(edit self, text: Str, line: Line, stamp: Stamp) {
  if title_line(text, line.to + 1) is some(title) {
    @time_above.push(Entry(stamp, title, line.number))
  }

  if title_line(text, line.from - 1) is some(title) {
    @time_below.push(Entry(stamp, title, line.number))
  }
}

// Returns the title on the line at a position, if there is such a line, and it has words but no
// time of its own. It may hold verses.
pub fn title_line(text: Str, at: Int) -> Span? {
  claim if result is some(title) {
    0 <= at <= text.size
      and titles.is_title(text, title)
      and line_start(text, at) <= title.from
      and title.to <= line_end(text, at)
  }

  claim never panics
  claim terminates

  if at < 0 or at > text.size { return none }
  span = scan.line_around(text, at)
  has_time = stamps_in(text, span).any(stamp => lookalikes.of(text, stamp) != :scripture)
  if has_time or not has_words(text, span) { return none }
  titles.without_list_number(text, titles.trimmed(text, span))
}

// Returns nothing unless every time has a title, with a separator between that and the next time.
fn one_line_list(text: Str, line: Line, stamps: [Stamp]) -> List<Entry> {
  proved require are_stamps_of(text, line.span(), stamps)
  claim result == model.one_line_list(text, line, stamps)
  claim never panics
  claim terminates

  var found = List<Entry>()
  for i, stamp in stamps {
    invariant are_items(text, line, stamps, i) and found == model.items(text, line, stamps, i)

    words = Span { from: stamp.span.to, to: stamps.get(i + 1)?.span.from else line.to }
    if not has_words(text, words) { return [] }
    if i + 1 < stamps.size and not ends_with_separator(text, words) { return [] }
    found.push(Entry(stamp, titles.trimmed(text, words), line.number))
  }

  found
}

pub fn has_words(text: Str, span: Span) -> Bool {
  require span.is_in(text)

  scan.skip_decoration(text, span.from) < span.to
}

pub fn ends_with_separator(text: Str, span: Span) -> Bool {
  require span.is_in(text)
  claim never panics
  claim terminates

  not text[scan.skip_decoration_back(text, span.to)..span.to].is_blank()
}
