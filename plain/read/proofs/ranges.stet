// Proves that a range isn't in a sentence, and that entries are as sound after they've been read
// again.

part of ranges

// The entry has the same line as the `original`, and its title starts in the same place.
spec fn is_reading_of(text: Str, entry: Entry, original: Entry) -> Bool {
  if is_sound(text, original) and ends_in_time(text, original) {
    is_sound(text, entry)
      and ends_in_time(text, entry)
      and entry.title.from == original.title.from
      and line_start(text, entry.time.from) == line_start(text, original.time.from)
  }
}

pub proof fn keeps_sound(text: Str, entries: [Entry]) {
  require are_in(entries, text), are_sound(text, entries), end_their_lines(text, entries)

  spec found = reread(text, entries)
  claim are_sound(text, found)
}

pub spec fn are_neighbors(text: Str, start: Stamp, end: Stamp) -> Bool {
  start.is_in(text)
    and end.is_in(text)
    and start.span.is_in(text)
    and end.span.is_in(text)
    and start.span.to < end.span.from
    and is_on_one_line(text, start.span.from, end.span.to)
}

// Between the ends of a range, there's only decoration, or decoration and "to".
pub proof fn dashes_are_not_words(text: Str, from: Int, to: Int) {
  require 0 <= from <= to, text.is_boundary(from), is_digit_at(text, to)

  spec span = dash_in(text, Span { from, to })
  spec dash = text.bytes[span.from..span.to]
  spec at = ink_from(text, from)
  claim if is_dash(dash) {
    at == to or (at + 2 <= to and appears_at(text, "to", at) and ink_from(text, at + 2) == to)
  }
}
