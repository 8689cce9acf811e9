// The words that claims use for the times in a description. All that they share with the
// scans is the list of ornaments.

part examples

import ./text as terms {
  byte_at, has_no_colon, line_start, ink_before, ink_from, is_colon_at, is_digit_at,
  is_line_feed_at, has_only_links, line_end, opens_link,
}

// Returns the seconds of the time that's written from `at` on, as m:ss or h:mm:ss. The end of a
// longer time isn't a time of its own.
pub spec fn time_at(text: [u8], at: Int) -> Int? {
  opaque

  colon = digits_end(text, at)
  if is_digit_at(text, at - 1) or is_colon_at(text, at - 1) { return none }
  if colon - at is not 1..=3 or not is_colon_at(text, colon) { return none }

  (first, end) = (number_in(text, at, colon), digits_end(text, colon + 1))
  if not is_colon_at(text, end) { return first * 60 + try seconds_after(text, colon) }

  minutes = number_in(text, colon + 1, end)
  if end > colon + 3 or minutes >= 60 { return none }
  first * 3600 + minutes * 60 + try seconds_after(text, end)
}

// Returns where the time at `at` ends, with any fraction of a second.
pub spec fn time_end(text: [u8], at: Int) -> Int {
  opaque

  second_end = digits_end(text, digits_end(text, at) + 1)
  has_hours = is_colon_at(text, second_end)
  end = if has_hours { digits_end(text, second_end + 1) } else { second_end }
  fraction_end = digits_end(text, end + 1)
  has_fraction = match byte_at(text, end) {
    '.' => is_digit_at(text, end + 1)
    ',' => has_hours and fraction_end == end + 4 and not is_colon_at(text, fraction_end)
    else => false
  }

  if has_fraction { fraction_end } else { end }
}

// The time at `at` has a word on each side of it in its line, with or without decoration between.
pub spec fn is_in_sentence(text: [u8], at: Int) -> Bool {
  has_word_before(text, at) and has_word_after(text, time_end(text, at))
}

// A heading such as "Chapters:" before 0:00 doesn't count. Nor does what may be a title in a list
// on one line, since it has a time before it and punctuation after it.
pub spec fn has_word_before(text: [u8], at: Int) -> Bool {
  end = ink_before(text, at)
  is_heading = time_at(text, at) == 0 and (any i in end..at { byte_at(text, i) == ':' })
  may_be_title = not has_no_colon(text, line_start(text, at), at)
    and (any i in end..at { byte_at(text, i) != ' ' })
  is_word_edge(text, end - 1) and not is_heading and not may_be_title
}

// A remark in brackets, anything from "http" on and the "to" of a range don't count. Nor do other
// links, if no word comes after them but in such a remark.
pub spec fn has_word_after(text: [u8], end: Int) -> Bool {
  at = ink_from(text, end)
  is_word_edge(text, at)
    and byte_at(text, at - 1) is not '(' | '['
    and not appears_at(text, "http", at)
    and not starts_closing_links(text, at)
    and not (appears_at(text, "to", at) and is_digit_at(text, ink_from(text, at + 2)))
}

// The rest of the line is links, and then perhaps a remark in brackets.
pub spec fn starts_closing_links(text: [u8], at: Int) -> Bool {
  end = line_end(text, at)
  opens_link(text, at, end)
    and (any next in at..end + 1 {
      has_only_links(text, at, next, end) and (next == end or is_in_brackets(text, next, end))
    })
}

// A bracket opens directly before `from`, and another closes before `to` and any whitespace there.
pub spec fn is_in_brackets(text: [u8], from: Int, to: Int) -> Bool {
  byte_at(text, from - 1) is '(' | '['
    and (any last in from..to {
      byte_at(text, last) is ')' | ']' and (every at in last + 1..to { byte_at(text, at) <= ' ' })
    })
}

// `at` is ink, so it's part of a word unless it's part of a number or the end of the line.
spec fn is_word_edge(text: [u8], at: Int) -> Bool {
  not is_digit_at(text, at) and not is_line_feed_at(text, at)
}

spec fn seconds_after(text: [u8], colon: Int) -> Int? {
  end = digits_end(text, colon + 1)
  seconds = number_in(text, colon + 1, end)
  if end == colon + 3 and seconds < 60 and not is_colon_at(text, end) { seconds } else { none }
}

pub spec fn number_in(text: [u8], from: Int, to: Int) -> Int {
  decreases max(to - from, 0)

  if to <= from {
    0
  } else {
    number_in(text, from, to - 1) * 10 + byte_at(text, to - 1) - '0'
  }
}

pub spec fn digits_end(text: [u8], from: Int) -> Int {
  opaque

  decreases max(text.size - from, 0)
  claim from <= result <= max(from, text.size), not is_digit_at(text, result)
  claim every at in from..result { is_digit_at(text, at) }

  if is_digit_at(text, from) { digits_end(text, from + 1) } else { from }
}

pub spec fn digits_start(text: [u8], to: Int) -> Int {
  opaque

  decreases max(to, 0)
  claim min(to, 0) <= result <= to, not is_digit_at(text, result - 1)
  claim every at in result..to { is_digit_at(text, at) }

  if is_digit_at(text, to - 1) { digits_start(text, to - 1) } else { to }
}
