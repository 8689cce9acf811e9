// Reads time stamps. Those in unusual forms or places are left to the plain rules.

import ../plain/read/ranges
import ../plain/read/stamps as plain { Stamp }
import ../plain/scan { Span }
import ../terms/text as terms { is_colon_at, is_digit_at }
import ../terms/times { digits_end, digits_start, number_in, time_at, time_end }
import ./lookalikes
import ./index { Index }
import ./tables

// Reads the stamp whose first colon is at `colon`, which has a digit on each side.
pub inline fn stamp_at(text: [u8], colon: Size) -> Stamp? {
  require colon < text.size
  proved require is_colon_at(text, colon)
  claim result == plain.stamp_at(text, colon)
  claim never panics

  usual_stamp_at(text, colon) else unusual_stamp_at(text, colon)
}

// Reads m:ss, mm:ss, h:mm:ss or hh:mm:ss. If it returns none, there may still be a stamp.
pub inline fn usual_stamp_at(text: [u8], colon: Size) -> Stamp? {
  proved require is_colon_at(text, colon)
  claim result is none or result == plain.stamp_at(text, colon)
  claim never panics

  if colon < 3 or colon > text.size - 8 { return none }

  from = colon - 1 - Int(text[colon - 2].is_digit())
  if may_continue[text[from - 1]] { return none }

  first = Int(tens[text[colon - 2]]) + Int(text[colon - 1] & 15)
  prove from == digits_start(text, colon) and digits_end(text, from) == colon
  prove first == number_in(text, from, colon)
  var seconds = first * 60 + try sixtieths_at(text, colon + 1), to = colon + 3
  has_hours = text[to] == ':' and text[to + 1].is_digit()
  if has_hours {
    seconds = seconds * 60 + try sixtieths_at(text, to + 1)
    to += 3
  }

  if may_go_on[text[to]] and (text[to].is_digit() or text[to + 1].is_digit()) { return none }
  prove digits_end(text, colon + 1) == colon + 3 and digits_end(text, to - 2) == to
  prove time_at(text, from) == seconds
  prove time_end(text, from) == to
  Stamp { span: Span { from, to }, seconds, has_hours }
}

// Reads 00 to 59, given that the first byte is a digit.
inline fn sixtieths_at(text: [u8], at: Size) -> Int? {
  proved require is_digit_at(text, at)
  claim if result is some(n) {
    0 <= n < 60 and is_digit_at(text, at + 1) and n == number_in(text, at, at + 2)
  }

  units = text[at + 1] -% '0'
  value = Int(text[at] & 15) * 10 + Int(units)
  if units <= 9 and value < 60 { value } else { none }
}

const tens: [u8; 256] = tables.filled_by(byte => u8((u8(byte).to_digit(10) else 0) * 10))

fn unusual_stamp_at(text: [u8], colon: Size) -> Stamp? {
  require colon < text.size
  proved require is_colon_at(text, colon)

  plain.stamp_at(text, colon)
}

// The bytes that can make a time part of something longer, before it and after it.
const may_continue: [Bool; 256] = tables.filled_by(byte => {
  u8(byte) is '0'..='9' | 'a'..='z' | 'A'..='Z' | ':' | '.' | '/' | '='
})

const may_go_on: [Bool; 256] = tables.filled_by(byte => u8(byte) is '0'..='9' | ':' | '.' | ',')

// Says whether two stamps of one line, with none between them, are the ends of a range.
pub inline fn forms_range(index: Index, start: Stamp, end: Stamp, opening: Stamp) -> Bool {
  proved require ranges.are_neighbors(index.text, start, end), index.covers(start.span.to)
  claim result == ranges.forms_range(index.text, start, end, opening)
  claim never panics

  proof ranges.dashes_are_not_words(index.text, start.span.to, end.span.from)
  text = index.text
  gap = Span { from: start.span.to, to: end.span.from }
  (text.bytes[gap.from..gap.to] is " - " | "-"
      or has_dash(index, gap)
      or ranges.has_linked_dash(text, gap))
    and start.seconds < end.seconds
    and not start.is_range
    and (ranges.opens_ranges(opening) or not lookalikes.is_scripture(text, start))
    and not lookalikes.is_time_of_day(text, end)
}

inline fn has_dash(index: Index, gap: Span) -> Bool {
  (text, words) = (index.text, index.skip_decoration(gap.from))
  if words != gap.to and not text.bytes[words..gap.to].starts_with("to") { return false }
  span = ranges.dash_in(text, gap)
  dash = text.bytes[span.from..span.to]
  dash is "-" | "--" | "－" | "~" | "〜" | "～" | "to" | "->" | "-->" | "→"
    or dash is [0xe2, 0x80, 0x90..=0x95]
}
