// Proves what's true of every description's entries, whichever scan found them.

import ../../terms/text as terms {
  byte_at, end_of_line_below, ink_before, ink_from, line_end, line_start, start_of_line_above,
}
import ../../terms/times { is_in_sentence, time_at }
import ../scan { Span }
import ./entries { ends_with_separator }
import ./entry { Entry, Layout, Line, are_in, is_part_of }
import ./links { is_in_link }
import ./model { all_entries, are_items, are_stamps_of, entries_before, entries_of, starts_line }
import ./places { place_of }
import ./stamps { Stamp }
import ./titles { is_title }

// The text has the entry's time, outside a sentence or a link, and its title is on that line or
// next to it.
pub spec fn is_sound(text: Str, entry: Entry) -> Bool {
  opaque
  (at, title) = (entry.time.from, entry.title)
  entry.is_in(text)
    and time_at(text, at) == entry.seconds
    and not is_in_sentence(text, at)
    and not is_in_link(text, at)
    and is_title(text, title)
    and start_of_line_above(text, at) <= title.from
    and title.to <= end_of_line_below(text, at)
    and (at < ink_before(text, title.from) or ink_from(text, title.to) <= at)
}

// The times are in order, and so are the titles, even with the decoration around them.
pub spec fn comes_before(text: Str, first: Entry, second: Entry) -> Bool {
  first.time.from < second.time.from
    and ink_from(text, first.title.to) < ink_before(text, second.title.from)
}

pub spec fn are_sound(text: Str, entries: [Entry]) -> Bool {
  (every entry in entries { is_sound(text, entry) })
    and (every j in 0..entries.size {
      every i in 0..j { comes_before(text, entries[i], entries[j]) }
    })
}

pub proof fn entries_are_sound(text: Str, layout: Layout) {
  claim are_sound(text, all_entries(text, layout)), are_in(all_entries(text, layout), text)

  lines_are_sound(text, text.size + 1, layout)
}

// The entry's title comes before its time, on the same line.
pub spec fn ends_in_time(text: Str, entry: Entry) -> Bool {
  line_start(text, entry.time.from) <= entry.title.from < entry.time.from
}

pub spec fn end_their_lines(text: Str, entries: [Entry]) -> Bool {
  (every entry in entries { ends_in_time(text, entry) })
    and (every j in 0..entries.size {
      every i in 0..j {
        line_start(text, entries[i].time.from) < line_start(text, entries[j].time.from)
      }
    })
}

pub proof fn last_times_end_lines(text: Str, at: Int) {
  require starts_line(text, at)
  decreases at

  spec found = entries_before(text, at, :time_last)
  claim end_their_lines(text, found),
    every entry in found { line_start(text, entry.time.from) < at }

  if at == 0 { return }
  line = model.line_before(text, at)
  last_times_end_lines(text, line.from)
  added = entries_of(text, line, model.stamps_of(text, line.span()), :time_last)
  prove every entry in added {
    line_start(text, entry.time.from) == line.from and ends_in_time(text, entry)
  }
}

pub proof fn parts_are_sound(text: Str, part: [Entry], entries: [Entry]) {
  require is_part_of(part, entries), are_sound(text, entries)
  claim are_sound(text, part)
}

// Says what's true of any of the entries in from..to, if they're kept in order.
pub spec fn are_taken_from(
  taken: [Entry],
  text: Str,
  entries: [Entry],
  from: Int,
  to: Int,
) -> Bool {
  require 0 <= from <= to <= entries.size

  taken.size <= to - from
    and (every entry in taken {
      any i in from..to { entry == entries[i] }
    })
    and (if are_sound(text, entries) { are_sound(text, taken) })
}

pub proof fn part_is_taken(part: [Entry], text: Str, entries: [Entry], from: Int, to: Int) {
  require 0 <= from <= to <= entries.size,
    are_in(entries, text),
    is_part_of(part, entries[from..to])
  claim are_taken_from(part, text, entries, from, to)
}

// Returns where the titles start for the times in the line that starts at `at`.
spec fn titles_start(text: Str, at: Int, layout: Layout) -> Int {
  match layout {
    :time_above => line_end(text, at) + 1
    :time_below => line_start(text, at - 1)
    else => at
  }
}

// The entry was made from the lines in from..to.
spec fn is_from(text: Str, entry: Entry, from: Int, to: Int, layout: Layout) -> Bool {
  from <= entry.time.from < to
    and titles_start(text, from, layout) <= ink_before(text, entry.title.from)
    and ink_from(text, entry.title.to) < titles_start(text, to, layout)
}

proof fn lines_are_sound(text: Str, at: Int, layout: Layout) {
  require starts_line(text, at)
  decreases at

  spec found = entries_before(text, at, layout)
  claim are_sound(text, found), found.size <= max(at - 1, 0)
  claim every entry in found { is_from(text, entry, 0, at, layout) }

  if at == 0 { return }
  line = model.line_before(text, at)
  lines_are_sound(text, line.from, layout)
  line_is_sound(text, line, model.stamps_of(text, line.span()), layout)
  prove titles_start(text, 0, layout)
    <= titles_start(text, line.from, layout)
    <= titles_start(text, at, layout)
}

proof fn line_is_sound(text: Str, line: Line, stamps: [Stamp], layout: Layout) {
  require are_stamps_of(text, line.span(), stamps)

  spec found = entries_of(text, line, stamps, layout)
  claim are_sound(text, found), found.size <= line.to - line.from
  claim every entry in found { is_from(text, entry, line.from, line.to + 1, layout) }

  if found.is_empty() { return }
  if layout is :one_line {
    items_are_sound(text, line, stamps, stamps.size)
  } else {
    at = found[0].time.from
    prove found.size == 1 and line.from <= at < line.to
    prove line_start(text, at) == line.from and line_end(text, at) == line.to
    prove line_start(text, line.to) == line.from and line_end(text, line.from) == line.to
    prove is_from(text, found[0], line.from, line.to + 1, layout) by { cases layout }
    prove is_sound(text, found[0]) by { cases layout }
  }
}

proof fn items_are_sound(text: Str, line: Line, stamps: [Stamp], count: Int) {
  require are_stamps_of(text, line.span(), stamps),
    0 <= count <= stamps.size,
    are_items(text, line, stamps, count)
  require stamps.size > 0, place_of(text, line, stamps[0]) is :start | :either
  decreases count

  spec found = model.items(text, line, stamps, count)
  spec end = if count < stamps.size { stamps[count].span.from } else { line.to }
  claim are_sound(text, found), found.size <= end - line.from
  claim every entry in found {
    is_from(text, entry, line.from, line.to + 1, :one_line)
      and entry.time.from < end
      and ink_from(text, entry.title.to) <= end
  }

  if count == 0 { return }
  items_are_sound(text, line, stamps, count - 1)
  last = model.item(text, line, stamps, count - 1)
  prove last.time.to <= ink_before(text, last.title.from) and ink_from(text, last.title.to) <= end
  if count > 1 {
    separator_is_not_spaces(text, model.words_after(text, line, stamps, count - 2))
  }

  prove is_sound(text, last)
}

proof fn separator_is_not_spaces(text: Str, words: Span) {
  require words.is_in(text), ends_with_separator(text, words)

  spec from = ink_before(text, words.to)
  claim any at in from..words.to { byte_at(text, at) != ' ' }

  spaces_are_blank(text.bytes[from..words.to])
}

proof fn spaces_are_blank(bytes: [u8]) {
  decreases bytes.size
  claim if every byte in bytes { byte == ' ' } {
    every code in utf8_chars(bytes) { code == ' ' }
  }

  if not bytes.is_empty() { spaces_are_blank(bytes[1..]) }
}
