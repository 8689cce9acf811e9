// The words that claims use for a description's bytes, lines and decoration. None of this is built.

import ../plain/read/links { is_link_hint }
import ../plain/scan { Span, is_ornament }

// A text counts as having line feeds all around it, so that no rule needs a case for its ends.
pub spec fn byte_at(text: [u8], at: Int) -> u8 {
  if 0 <= at < text.size { text[at] } else { '\n' }
}

pub spec fn is_digit_at(text: [u8], at: Int) -> Bool { byte_at(text, at) is '0'..='9' }
pub spec fn is_line_feed_at(text: [u8], at: Int) -> Bool { byte_at(text, at) == '\n' }
pub spec fn is_inside_char(text: [u8], at: Int) -> Bool { 0x80 <= byte_at(text, at) < 0xc0 }

// Only a colon with a digit on each side counts.
pub spec fn is_colon_at(text: [u8], at: Int) -> Bool {
  byte_at(text, at) == ':' and is_digit_at(text, at - 1) and is_digit_at(text, at + 1)
}

pub spec fn is_stop_at(text: [u8], at: Int) -> Bool {
  is_line_feed_at(text, at) or is_colon_at(text, at)
}

// These are the ASCII characters that aren't decoration.
pub spec fn is_ascii_word(byte: u8) -> Bool {
  byte is 'a'..='z' | 'A'..='Z' | '0'..='9' | '!' | '"' | '$' | '%' | '&' | '\'' | '?'
}

pub spec fn is_bracket_at(text: [u8], at: Int) -> Bool {
  (first, second, third) = (byte_at(text, at), byte_at(text, at + 1), byte_at(text, at + 2))
  first is '(' | ')' | '[' | ']' | '{' | '}' | '<' | '>'
    or (first == 0xe3 and second == 0x80 and third is 0x90 | 0x91)
    or (first == 0xef and second == 0xbc and third is 0x88 | 0x89)
}

pub spec fn is_link_hint_at(text: [u8], at: Int) -> Bool {
  is_link_hint(byte_at(text, at), byte_at(text, at + 1))
}

pub spec fn opens_link(text: [u8], at: Int, limit: Int) -> Bool {
  byte_at(text, at - 1) is not 'a'..='z' | 'A'..='Z' | '0'..='9'
    and (spells(text, at, limit, "http://")
      or spells(text, at, limit, "https://")
      or spells(text, at, limit, "www."))
}

spec fn spells(text: [u8], at: Int, limit: Int, lower_case: [u8]) -> Bool {
  at + lower_case.size < limit
    and (every i, byte in lower_case { byte_at(text, at + i).lower_ascii() == byte })
}

pub spec fn has_no_space(text: [u8], from: Int, to: Int) -> Bool {
  every at in from..to { byte_at(text, at) is not ' ' | '\t'..='\r' }
}

// Whatever isn't decoration in from..to follows the opening of a link, with no space between.
pub spec fn has_only_links(text: [u8], from: Int, to: Int, limit: Int) -> Bool {
  every at in from..to {
    not is_ink_at(text, at) or follows_link_opening(text, from, at, limit)
  }
}

pub spec fn follows_link_opening(text: [u8], from: Int, at: Int, limit: Int) -> Bool {
  any start in from..at + 1 {
    opens_link(text, start, limit) and has_no_space(text, start, at + 1)
  }
}

// A title with one of these in it needs a closer look.
pub spec fn is_special_at(text: [u8], at: Int) -> Bool {
  is_bracket_at(text, at) or is_link_hint_at(text, at)
}

pub spec fn starts_ornament(text: [u8], at: Int) -> Bool {
  byte_at(text, at) >= 0xc0 and utf8_whole(text, at) and is_ornament(utf8_point(text, at))
}

pub spec fn is_in_ornament(text: [u8], at: Int) -> Bool {
  decreases max(at + 1, 0)

  if is_inside_char(text, at) { is_in_ornament(text, at - 1) } else { starts_ornament(text, at) }
}

// Ink is what a search for the end of some decoration stops at: a line feed, or any byte of a
// character that isn't decoration.
pub spec fn is_ink_at(text: [u8], at: Int) -> Bool {
  byte = byte_at(text, at)
  if byte < 0x80 { byte == '\n' or is_ascii_word(byte) } else { not is_in_ornament(text, at) }
}

// Each search comes in two forms. One returns the first match at or after a place, and the other
// returns the place after the last match before it.

pub spec fn ink_from(text: [u8], from: Int) -> Int {
  opaque

  decreases max(text.size - from, 0)
  claim from <= result <= max(from, text.size), is_ink_at(text, result)
  claim every at in from..result { not is_ink_at(text, at) }

  if is_ink_at(text, from) { from } else { ink_from(text, from + 1) }
}

pub spec fn ink_before(text: [u8], to: Int) -> Int {
  opaque

  decreases max(to, 0)
  claim min(to, 0) <= result <= to, is_ink_at(text, result - 1)
  claim every at in result..to { not is_ink_at(text, at) }

  if is_ink_at(text, to - 1) { to } else { ink_before(text, to - 1) }
}

pub spec fn stop_from(text: [u8], from: Int) -> Int {
  opaque

  decreases max(text.size - from, 0)
  claim from <= result <= max(from, text.size), is_stop_at(text, result)
  claim every at in from..result { not is_stop_at(text, at) }

  if is_stop_at(text, from) { from } else { stop_from(text, from + 1) }
}

// This is the text's size if there's none.
pub spec fn colon_from(text: [u8], from: Int) -> Int {
  opaque

  decreases max(text.size - from, 0)
  claim from <= result <= max(from, text.size), has_no_colon(text, from, result)
  claim result >= text.size or is_colon_at(text, result)

  if from >= text.size or is_colon_at(text, from) { from } else { colon_from(text, from + 1) }
}

pub spec fn line_end(text: [u8], from: Int) -> Int {
  opaque

  decreases max(text.size - from, 0)
  claim from <= result <= max(from, text.size), is_line_feed_at(text, result)
  claim is_on_one_line(text, from, result)

  if is_line_feed_at(text, from) { from } else { line_end(text, from + 1) }
}

pub spec fn line_start(text: [u8], to: Int) -> Int {
  opaque

  decreases max(to, 0)
  claim min(to, 0) <= result <= to, is_line_feed_at(text, result - 1)
  claim is_on_one_line(text, result, to)

  if is_line_feed_at(text, to - 1) { to } else { line_start(text, to - 1) }
}

pub spec fn start_of_line_above(text: [u8], at: Int) -> Int {
  max(line_start(text, line_start(text, at) - 1), 0)
}

pub spec fn end_of_line_below(text: [u8], at: Int) -> Int {
  min(line_end(text, line_end(text, at) + 1), text.size)
}

pub spec fn is_line(text: Str, span: Span) -> Bool {
  span.is_in(text)
    and is_line_feed_at(text, span.from - 1)
    and is_line_feed_at(text, span.to)
    and is_on_one_line(text, span.from, span.to)
}

pub spec fn is_on_one_line(text: [u8], from: Int, to: Int) -> Bool {
  every at in from..to { not is_line_feed_at(text, at) }
}

pub spec fn share_a_line(text: [u8], first: Int, second: Int) -> Bool {
  line_start(text, first) == line_start(text, second)
}

pub spec fn has_no_colon(text: [u8], from: Int, to: Int) -> Bool {
  every at in from..to { not is_colon_at(text, at) }
}

pub spec fn has_no_digit(text: [u8], from: Int, to: Int) -> Bool {
  every at in from..to { not is_digit_at(text, at) }
}

// The span starts and ends at the edges of lines.
pub spec fn are_whole_lines(text: Str, span: Span) -> Bool {
  span.is_in(text) and is_line_feed_at(text, span.from - 1) and is_line_feed_at(text, span.to)
}

// `padded` is the text, with any number of line feeds after it.
pub spec fn is_padded(padded: [u8], text: [u8]) -> Bool {
  text.size <= padded.size and (every at, byte in padded { byte == byte_at(text, at) })
}

pub proof fn padding_changes_no_byte(padded: [u8], text: [u8]) {
  require is_padded(padded, text)
  claim every at: Int { is_line_feed_at(padded, at) == is_line_feed_at(text, at) }
  claim every at: Int { is_colon_at(padded, at) == is_colon_at(text, at) }
}

pub proof fn padding_moves_no_line(padded: [u8], text: [u8], at: Int) {
  require is_padded(padded, text)
  claim line_start(padded, at) == line_start(text, at), line_end(padded, at) == line_end(text, at)
}

pub spec fn line_feeds_in(text: [u8], from: Int, to: Int) -> Int {
  claim 0 <= result <= text.size

  if 0 <= from <= to <= text.size { text[from..to].count(byte => byte == '\n') } else { 0 }
}

pub proof fn line_feeds_add_up(text: [u8], from: Int, middle: Int, to: Int) {
  require 0 <= from <= middle <= to <= text.size
  claim line_feeds_in(text, from, to)
    == line_feeds_in(text, from, middle) + line_feeds_in(text, middle, to)
  claim if is_on_one_line(text, middle, to) { line_feeds_in(text, middle, to) == 0 }
  claim if to == middle + 1 {
    line_feeds_in(text, middle, to) == Int(is_line_feed_at(text, middle))
  }
}
