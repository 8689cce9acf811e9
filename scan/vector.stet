// Does each search with SIMD masks, which have a bit for each byte in a window of the text.
//
// Masks are made on demand and never stored. Most descriptions have no time in them, and those cost
// one pass for colons and no allocation.

import masks
import ./scan { Scan, Span, is_ornament }

const width = 32

pub data VectorScan {}

pub VectorScan is Scan {
  fn next_colon(self, text: Str, from: Size) -> Size { find_colon(text.bytes, from) }

  fn line_around(self, text: Str, at: Size) -> Span { find_line(text.bytes, at) }

  fn count_line_feeds(self, text: Str, span: Span) -> Size { count_feeds(text.bytes, span) }

  // A mask passes over ASCII decoration. Any other character that it stops at is looked up. Often
  // there is no decoration, and testing one byte first is quicker than making a mask.
  fn skip_decoration(self, text: Str, span: Span) -> Size {
    var at = span.from
    while at < span.to {
      decreases span.to - at

      if not may_be_content(text[at]) { at = find_content(text.bytes, at, span.to) }
      if at == span.to or text[at] < 128 { return at }
      var rest = text[at..]
      c = rest.next_char() else panic("a character starts here")
      if not is_ornament(Int(c)) { return at }
      at += c.utf8_size()
    }

    span.to
  }

  fn skip_decoration_back(self, text: Str, span: Span) -> Size {
    var at = span.to
    while at > span.from {
      decreases at

      if not may_be_content(text[at - 1]) { at = find_content_end(text.bytes, span.from, at) }
      if at == span.from or text[at - 1] < 128 { return at }
      var rest = text[..at]
      c = rest.next_back() else panic("a character ends here")
      if not is_ornament(Int(c)) { return at }
      at -= c.utf8_size()
    }

    span.from
  }
}

simd fn find_colon(text: [u8], from: Size) -> Size {
  var at: Size = max(from, 1)
  while at + width < text.size {
    found = colon_mask(text, at)
    if found != 0 { return at + found.trailing_zeros() }
    at += width
  }

  if text.size < width + 2 {
    for i in at..text.size - 1 {
      if is_colon_between_digits(text[i - 1], text[i], text[i + 1]) { return i }
    }
  } else if at < text.size - 1 {
    // The last window overlaps the one before it, so the bits that were seen are shifted out.
    last = text.size - 1 - width
    found = colon_mask(text, last) >> (at - last)
    if found != 0 { return at + found.trailing_zeros() }
  }

  text.size
}

simd fn find_line(text: [u8], at: Size) -> Span {
  Span {
    from: after_last_match(text, 0, at, byte => byte == '\n'),
    to: first_match(text, at, text.size, byte => byte == '\n'),
  }
}

simd fn count_feeds(text: [u8], span: Span) -> Size {
  var count: Size = 0, at = span.from
  while at < span.to {
    beyond_span = max(at + width - span.to, 0)
    count += (mask_from(text, at, byte => byte == '\n') <<% beyond_span).count_ones()
    at += width
  }

  count
}

simd fn find_content(text: [u8], from: Size, to: Size) -> Size {
  first_match(text, from, to, byte => may_be_content(byte))
}

simd fn find_content_end(text: [u8], from: Size, to: Size) -> Size {
  after_last_match(text, from, to, byte => may_be_content(byte))
}

// Returns the position of the first byte in from..to that matches, or else `to`.
inline fn first_match(text: [u8], from: Size, to: Size, matches: fn(u8) -> Bool) -> Size {
  require to <= text.size

  var at = from
  while at < to {
    found = mask_from(text, at, matches)
    if found != 0 { return min(at + found.trailing_zeros(), to) }
    at += width
  }

  to
}

// Returns the position after the last byte in from..to that matches, or else `from`.
inline fn after_last_match(text: [u8], from: Size, to: Size, matches: fn(u8) -> Bool) -> Size {
  require to <= text.size

  var end = to
  while end > from {
    at = max(end - width, 0)
    found = mask_from(text, at, matches) <<% (at + width - end)
    if found != 0 { return max(end - found.leading_zeros(), from) }
    end = at
  }

  from
}

// Bit k says whether text[at + k] matches, and is 0 past the end of the text.
inline fn mask_from(text: [u8], at: Size, matches: fn(u8) -> Bool) -> u32 {
  require at < text.size

  if text.size < width {
    var found: u32 = 0
    for k in 0..text.size - at {
      found |= if matches(text[at + k]) { u32(1) << k } else { 0 }
    }

    return found
  }

  start = min(at, text.size - width)
  masks.bitmask_x32(k => matches(text[start + k])) >> (at - start)
}

inline fn colon_mask(text: [u8], at: Size) -> u32 {
  require 1 <= at, at + width < text.size

  masks.bitmask_x32(k => is_colon_between_digits(text[at + k - 1], text[at + k], text[at + k + 1]))
}

// These tests use & and |, since `and` and `or` would branch.
inline fn is_colon_between_digits(before: u8, byte: u8, after: u8) -> Bool {
  (byte == ':') & is_between(before, '0', '9') & is_between(after, '0', '9')
}

// Letters, digits, the marks !"$%&'? and all bytes beyond ASCII.
inline fn may_be_content(byte: u8) -> Bool {
  is_mark = (is_between(byte, '!', '\'') & (byte != '#')) | (byte == '?')
  is_between(byte | 0x20, 'a', 'z') | is_between(byte, '0', '9') | is_mark | (byte >= 128)
}

inline fn is_between(byte: u8, low: u8, high: u8) -> Bool { byte -% low <= high -% low }
