// Reads time stamps, such as 4:05, 75:00 or 1:02:03.

import ../../terms/text as terms { byte_at, is_colon_at, is_digit_at, is_on_one_line }
import ../../terms/times { digits_end, digits_start, has_word_after, number_in, time_at, time_end }
import ../scan { Span }
import ./links { LineLinks }

// A stamp's first number has at most three digits.
pub const seconds_limit = 1000 * 3600
pub type Seconds = Int where 0 <= it < seconds_limit

// A range, such as 1:00 - 2:30, is one stamp with the time of its start.
pub data Stamp { span: Span, seconds: Seconds, has_hours: Bool, is_range: Bool = false }

// The text really has this stamp's time, where the stamp says.
pub spec fn Stamp.is_in(self, text: [u8]) -> Bool {
  (from, to) = (@span.from, @span.to)
  from < to
    and time_at(text, from) == @seconds
    and is_digit_at(text, from)
    and is_digit_at(text, to - 1)
    and not is_digit_at(text, to)
    and (ends_fraction(text, to) or not is_colon_at(text, to))
    and is_on_one_line(text, from, to)
    and if @is_range {
      not has_word_after(text, time_end(text, from))
    } else {
      to == time_end(text, from)
    }
}

pub spec fn Stamp.is_around(self, text: [u8], colon: Int) -> Bool {
  @is_in(text) and not @is_range and @span.from < colon < @span.to
}

// The digits before `at` follow the likes of ":30.".
pub spec fn ends_fraction(text: [u8], at: Int) -> Bool {
  from = digits_start(text, at)
  byte_at(text, from - 1) == '.' and is_digit_at(text, from - 2) and is_colon_at(text, from - 4)
}

pub inline fn Stamp.until(self, end: Stamp) -> Stamp {
  require @span.from <= end.span.to

  Stamp { ..self, span: Span { from: @span.from, to: end.span.to }, is_range: true }
}

// Nothing inside a link is a time.
pub inline fn outside(edit links: LineLinks, text: Str, found: Stamp?) -> Stamp? {
  proved require if found is some(stamp) {
    stamp.is_in(text) and links.are_around(text, stamp.span.from)
  }

  stamp = try found
  if links.have(text, stamp.span.from) { none } else { stamp }
}

// Reads the stamp whose first colon is at `colon`, which has a digit on each side. Returns none if
// the digits aren't a time, or are only a part of something longer.
pub fn stamp_at(text: [u8], colon: Size) -> Stamp? {
  require colon < text.size
  proved require is_colon_at(text, colon)
  spec start = digits_start(text, colon)
  claim (result is none) == (time_at(text, start) is none or continues_a_word(text, start))
  claim if result is some(stamp) { stamp.span.from == start and stamp.is_around(text, colon) }
  claim if result is some(stamp) {
    stamp.has_hours == is_colon_at(text, digits_end(text, colon + 1))
  }

  // A stamp never starts inside the one before it.
  claim result is none or not ends_fraction(text, colon)
  claim never panics
  claim terminates

  var from = colon
  while from > 0 and text[from - 1].is_digit() { from -= 1 }
  prove from == start and digits_end(text, from) == colon
  if continues_a_word(text, from) { return none }

  first = try number_at(text, from)
  var last = try number_at(text, colon + 1), minutes = first.value
  has_hours = has_digit_after(text, last.end, ':')
  if has_hours {
    if last.digits > 2 or last.value >= 60 { return none }
    minutes = first.value * 60 + last.value
    last = try number_at(text, last.end + 1)
  }

  if last.digits != 2 or last.value >= 60 or has_digit_after(text, last.end, ':') { return none }

  // Editing programs export fractions of a second, which are part of the stamp but don't count.
  has_fraction =
    has_digit_after(text, last.end, '.') or (has_hours and starts_with_millis(text[last.end..]))
  to = if has_fraction { text.skip(last.end + 1, digit) } else { last.end }
  prove to == time_end(text, from)
  Stamp { span: Span { from, to }, seconds: minutes * 60 + last.value, has_hours }
}

const digit = ascii_set("0123456789")

data Number { value: Int, digits: Int, end: Size }

// Returns none for a number of more than three digits.
fn number_at(text: [u8], from: Size) -> Number? {
  require from <= text.size
  claim (result is none) == (digits_end(text, from) > from + 3)
  claim if result is some(number) {
    number.end == digits_end(text, from)
      and number.digits == number.end - from
      and number.value == number_in(text, from, number.end)
      and 0 <= number.value < 1000
  }

  claim never panics

  var value = 0, end = from
  while end < text.size and text[end].is_digit() {
    invariant from <= end <= from + 3 and digits_end(text, end) == digits_end(text, from)
    invariant value == number_in(text, from, end) and 0 <= value < [1, 10, 100, 1000][end - from]

    if end - from == 3 { return none }
    value = value * 10 + Int(text[end] - '0')
    end += 1
  }

  Number { value, digits: end - from, end }
}

fn has_digit_after(text: [u8], at: Size, separator: u8) -> Bool {
  at + 1 < text.size and text[at] == separator and text[at + 1].is_digit()
}

// Recognizes the ",500" of a subtitle's time, but not a longer number or the next time in a list.
fn starts_with_millis(rest: [u8]) -> Bool {
  rest is [',', '0'..='9', '0'..='9', '0'..='9', ..]
    and rest[4..] is not ['0'..='9', ..] | [':', '0'..='9', ..]
}

// Recognizes digits inside a date, an address or a link: T10:00:00, 10.0.0.1:22 or ?t=1:30.
fn continues_a_word(text: [u8], from: Size) -> Bool {
  match text[..from] {
    [_, '.'] | [_, _, '.'] | [.., '\n', _, '.'] | [.., '\n', _, _, '.'] => false  // "2.1:30 Soup"
    [.., before, ':' | '.'] => before.is_digit()
    [.., before, '/' | '='] => before.is_digit() or before.is_letter()
    [.., before] => before.is_letter()
    [] => false
  }
}
