// The obvious way to search a description, a character at a time.

import ../terms/text as terms {
  has_no_colon, ink_before, ink_from, is_colon_at, is_ink_at, is_ascii_word, line_end, line_start,
}

// The bytes of a description from `from` up to, but not including, `to`.
pub data Span { from: Size, to: Size } where from <= to

// A span only means something in the text that it was found in.
pub fn Span.is_in(self, text: Str) -> Bool { text.is_boundary(@from) and text.is_boundary(@to) }

// Moves a loop's position on. `stet add` doesn't use claims to show that a loop ends, but it can
// use this test.
pub inline fn advance(edit at: Size, next: Size) {
  require at < next

  at = next
}

// Returns the first colon in a span that has a digit on each side.
pub fn first_colon(text: Str, span: Span) -> Size? {
  claim has_no_colon(text, span.from, result else span.to)
  claim if result is some(colon) { span.from <= colon < span.to and is_colon_at(text, colon) }
  claim never panics

  for at in max(span.from, 1)..min(span.to, text.size - 1) {
    if text[at] == ':' and text[at - 1].is_digit() and text[at + 1].is_digit() { return at }
  }

  none
}

// Returns the line that `at` is in, without its line feed.
pub fn line_around(text: Str, at: Size) -> Span {
  require at <= text.size
  claim result.from == line_start(text, at), result.to == line_end(text, at)
  claim result.is_in(text)
  claim never panics
  claim terminates

  var from = at, to = at
  while from > 0 and text[from - 1] != '\n' { from -= 1 }
  while to < text.size and text[to] != '\n' { to += 1 }
  Span { from, to }
}

pub inline fn start_of_line(text: Str, at: Size) -> Size {
  require at <= text.size
  claim result == line_start(text, at), text.is_boundary(result)
  claim never panics

  if text.bytes[..at].find_last('\n') is some(line_feed) { line_feed + 1 } else { 0 }
}

pub inline fn end_of_line(text: Str, at: Size) -> Size {
  require at <= text.size
  claim result == line_end(text, at), text.is_boundary(result)
  claim never panics

  at + text.bytes[at..].find_or_end('\n')
}

// Returns the start of the line that `at` is in, unless a colon between digits is nearer.
pub fn start_of_timeless_line(text: Str, at: Size) -> Size? {
  require at <= text.size
  claim if result is some(from) { from <= at and terms.is_line_feed_at(text, from - 1) }
  claim never panics

  for i in reverse 0..at {
    if text[i] == '\n' { return i + 1 }
    if text[i] == ':' and first_colon(text, Span { from: i, to: i + 1 }) is not none { return none }
  }

  0
}

pub fn count_line_feeds(text: Str, span: Span) -> Size {
  require span.to <= text.size

  text.bytes[span.from..span.to].count(byte => byte == '\n')
}

// Returns where the decoration that starts at `from` ends, or else its line does.
pub fn skip_decoration(text: Str, from: Size) -> Size {
  require text.is_boundary(from)
  claim result == ink_from(text, from), text.is_boundary(result)
  claim never panics
  claim terminates

  var rest = text[from..], at = from
  while rest.next_char() is some(c) and c != '\n' and is_decoration(c) {
    invariant from <= at and text.is_boundary(at) and rest == text.bytes[at..]
    invariant every i in from..at { not is_ink_at(text, i) }

    at += c.utf8_size()
  }

  at
}

// Returns where the decoration that ends at `to` starts, or else its line does.
pub fn skip_decoration_back(text: Str, to: Size) -> Size {
  require text.is_boundary(to)
  claim result == ink_before(text, to), text.is_boundary(result)
  claim never panics
  claim terminates

  var rest = text[..to], at = to
  while rest.next_back() is some(c) and c != '\n' and is_decoration(c) {
    invariant at <= to and text.is_boundary(at) and rest == text.bytes[..at]
    invariant every i in at..to { not is_ink_at(text, i) }

    at -= c.utf8_size()
  }

  proof if at > 0 { ink_of_char(text, rest.size) }
  at
}

// Returns where the space that starts at `from` ends, or `from` if there's none.
pub fn skip_space(text: Str, from: Size) -> Size {
  require text.is_boundary(from)
  claim from <= result, text.is_boundary(result)
  claim if text.get(from) is not some(0x80..=0xff) { result == from + Int(text.get(from) == ' ') }
  claim never panics

  var rest = text[from..]
  if rest.next_char() is some(c) and is_space(c) { from + c.utf8_size() } else { from }
}

// Returns where the space that ends at `to` starts, or `to` if there's none.
pub fn skip_space_back(text: Str, to: Size) -> Size {
  require text.is_boundary(to)
  claim result <= to, text.is_boundary(result)
  claim if text.get(to - 1) is not some(0x80..=0xff) { result == to - Int(text.get(to - 1) == ' ') }
  claim never panics

  var rest = text[..to]
  if rest.next_back() is some(c) and is_space(c) { to - c.utf8_size() } else { to }
}

// These go between words. A tab doesn't, since it sets columns apart.
pub fn is_space(c: Char) -> Bool {
  Int(c) is 0x20 | 0xa0 | 0x2000..=0x200a | 0x202f | 0x205f | 0x3000
}

const punctuation = ascii_set("#()*+,-./:;<=>@[\\]^_`\{|}~")

fn is_decoration(c: Char) -> Bool {
  claim result == if Int(c) < 128 { not is_ascii_word(u8(Int(c))) } else { is_ornament(Int(c)) }

  code = Int(c)
  if code >= 128 { return is_ornament(code) }
  code <= 32 or code == 127 or punctuation.has(u8(code))
}

// Says whether a character beyond ASCII is decoration. Quotation marks and currency signs aren't,
// since they belong to the words beside them.
pub table is_ornament(code_point: Int) -> Bool {
  0xa0 or 0xb7                        => true  // The no-break space and the middle dot
  0x2000..=0x2017 or 0x2020..=0x206f  => true  // Spaces, dashes, bullets and direction marks
  0x20e3                              => true  // The keycap around a digit
  0x2190..=0x21ff or 0x2300..=0x2bff  => true  // Arrows, boxes, shapes and dingbats
  0x3000..=0x3002 or 0x3010 or 0x3011 => true  // The CJK space, stops and heavy brackets
  0x301c or 0x30fb                    => true  // The wave dash and the katakana middle dot
  0xfe00..=0xfe0f or 0xfeff           => true  // Variation selectors and the byte order mark
  0xff08..=0xff0f or 0xff1a..=0xff1e  => true  // Full-width punctuation
  0xff5c or 0xff5e                    => true  // The full-width bar and tilde
  0x1f000..=0x1faff                   => true  // Emoji
  0xe0020..=0xe007f                   => true  // The tags in a regional flag
  else                                => false
}

proof fn ink_of_char(text: Str, at: Int) {
  require 0 <= at < text.size, utf8_whole(text, at)

  spec code = utf8_point(text, at)
  claim every i in at..at + utf8_width(text[at]) {
    is_ink_at(text, i)
      == if code < 128 { code == '\n' or is_ascii_word(u8(code)) } else { not is_ornament(code) }
  }
}
