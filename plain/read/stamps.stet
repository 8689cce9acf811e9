// Reads time stamps, such as 4:05, 75:00 or 1:02:03.

import ../scan { Span }
import ./lookalikes

// A stamp's first number has at most three digits.
pub const seconds_limit = 1000 * 3600
pub type Seconds = Int where 0 <= it < seconds_limit

// A range, such as 1:00 - 2:30, is one stamp with the time of its start.
pub data Stamp { span: Span, seconds: Seconds, has_hours: Bool, is_range: Bool = false }

pub fn stamps_in(text: Str, line: Span) -> List<Stamp> {
  var stamps = List<Stamp>(), from = line.from
  loop {
    decreases text.size - from

    colon = scan.first_colon(text, Span { from, to: line.to }) else return stamps
    from = colon + 1
    stamp = stamp_at(text, colon) else continue
    from = stamp.span.to
    if stamps.last() is some(start) and forms_range(text, start, stamp) {
      span = Span { from: start.span.from, to: stamp.span.to }
      stamps[stamps.size - 1] = Stamp { ..start, span, is_range: true }
    } else {
      stamps.push(stamp)
    }
  }
}

fn forms_range(text: Str, start: Stamp, end: Stamp) -> Bool {
  between = text[start.span.to..end.span.from].trim_chars(" ")
  between is "-" | "–" | "—" | "~" | "〜" | "～" | "to" | "->" | "-->" | "→"
    and start.seconds < end.seconds
    and not start.is_range
    and lookalikes.of(text, start) != :scripture
    and lookalikes.of(text, end) != :time_of_day
}

// Reads the stamp whose first colon is at `colon`, which has a digit on each side. Returns none if
// the digits aren't a time, or are only a part of something longer.
pub fn stamp_at(text: [u8], colon: Size) -> Stamp? {
  require colon < text.size
  claim if result is some(stamp) { stamp.span.from <= colon < stamp.span.to <= text.size }

  var from = colon
  while from > 0 and text[from - 1].is_digit() { from -= 1 }
  if continues_a_word(text, from) { return none }

  first = try number_at(text, from)
  var last = try number_at(text, colon + 1), minutes = first.value
  has_hours = has_digit_after(text, last.end, ':')
  if has_hours {
    if last.digits > 2 or last.value >= 60 { return none }
    minutes = first.value * 60 + last.value
    last = try number_at(text, last.end + 1)
  }

  if last.digits != 2 or last.value >= 60 or has_digit_after(text, last.end, ':') { return none }

  // Editing programs export fractions of a second, which are part of the stamp but don't count.
  to = if has_digit_after(text, last.end, '.') { text.skip(last.end + 1, digit) } else { last.end }
  Stamp { span: Span { from, to }, seconds: minutes * 60 + last.value, has_hours }
}

const digit = ascii_set("0123456789")

data Number { value: Int, digits: Int, end: Size }

// Returns none for a number of more than three digits.
fn number_at(text: [u8], from: Size) -> Number? {
  var value = 0, end = from
  while end < text.size and text[end].is_digit() {
    if end - from == 3 { return none }
    value = value * 10 + Int(text[end] - '0')
    end += 1
  }

  Number { value, digits: end - from, end }
}

fn has_digit_after(text: [u8], at: Size, mark: u8) -> Bool {
  at + 1 < text.size and text[at] == mark and text[at + 1].is_digit()
}

// Recognizes digits inside a date, an address or a link: T10:00:00, 10.0.0.1:22 or ?t=1:30.
fn continues_a_word(text: [u8], from: Size) -> Bool {
  match text[..from] {
    [_, '.'] | [_, _, '.'] | [.., '\n', _, '.'] | [.., '\n', _, _, '.'] => false  // "2.1:30 Soup"
    [.., before, ':' | '.'] => before.is_digit()
    [.., before, '/' | '='] => before.is_digit() or before.is_letter()
    [.., before] => before.is_letter()
    [] => false
  }
}
