// Searches a description with SIMD masks, which have a bit for each byte in a window of the text.
// Masks are made on demand and never stored.
//
// These functions are inlined into a `simd fn`.

part proofs/search

import masks
import ../terms/text as terms { has_no_colon, is_colon_at, is_line_feed_at, line_end, line_start }
import ./bits

// A window that would cross the end of the text is moved back, so the text has to hold one.
pub const min_size = 96

// Bit k says whether text[at + k] matches, and is 0 past the end of the text.
pub inline fn mask_from(text: [u8], at: Size, matches: fn(u8) -> Bool) -> u32 {
  require at < text.size
  claim every k in 0..32 {
    has_bit(result, k) == (at + k < text.size and matches(text[at + k]))
  }

  if text.size < 32 { return mask_of_short(text, matches) >> at }
  start = min(at, text.size - 32)
  masks.bitmask_x32(k => matches(text[start + k])) >> (at - start)
}

// The top bit says whether text[end - 1] matches, and bits before the start of the text are 0.
pub inline fn mask_before(text: [u8], end: Size, matches: fn(u8) -> Bool) -> u32 {
  require 0 < end <= text.size
  claim every k in 0..32 {
    has_bit(result, k) == (end + k >= 32 and matches(text[end + k - 32]))
  }

  if text.size < 32 { return mask_of_short(text, matches) <<% (32 - end) }
  start = max(end - 32, 0)
  masks.bitmask_x32(k => matches(text[start + k])) <<% (start + 32 - end)
}

inline fn mask_of_short(text: [u8], matches: fn(u8) -> Bool) -> u32 {
  require text.size < 32
  claim every k in 0..32 { has_bit(result, k) == (k < text.size and matches(text[k])) }

  window = window_of_short(text)
  masks.bitmask_x32(k => matches(window[k])) & ((u32(1) << text.size) - 1)
}

pub fn window_of_short(text: [u8]) -> [u8; 32] {
  require text.size < 32
  claim every k in 0..text.size { result[k] == text[k] }

  var window = [u8(0); 32]
  window[..text.size].copy_from(text)
  window
}

// Tests for masks use & and |, since `and` and `or` would branch.
pub inline fn is_letter(byte: u8) -> Bool { is_between(byte | 0x20, 'a', 'z') }
pub inline fn is_between(byte: u8, low: u8, high: u8) -> Bool { byte -% low <= high -% low }

// Bit k says whether text[at + k] is a colon with a digit on each side. Most windows have no colon
// before a digit, and so are spared the last test.
inline fn colons_at(text: [u8], at: Size) -> u64 {
  require 1 <= at, at + 64 < text.size
  claim every i in at..at + 64 { has_bit(result, i - at) == is_colon_at(text, i) }

  found = masks.bitmask_x64(k => (text[at + k] == ':') & is_between(text[at + k + 1], '0', '9'))
  if found == 0 { return 0 }
  found & masks.bitmask_x64(k => is_between(text[at + k - 1], '0', '9'))
}

// How far ahead of a search the text is fetched from memory.
pub const prefetch_distance = 2048

// Returns the first colon with a digit on each side. For most descriptions, this is all the work.
pub inline fn first_colon(text: [u8]) -> Size? {
  require text.size >= min_size
  claim has_no_colon(text, 0, result else text.size)
  claim if result is some(colon) { is_colon_at(text, colon) }

  for ahead in 64..prefetch_distance by 64 { text.prefetch(ahead) }

  last = text.size - 65
  var at: Size = 1
  while at < last {
    invariant has_no_colon(text, 0, at)

    text.prefetch(at + prefetch_distance)
    colons = colons_at(text, at)
    if colons != 0 { return at + colons.trailing_zeros() }
    at += 64
  }

  colons = colons_at(text, last)
  if colons != 0 { last + colons.trailing_zeros() } else { none }
}

// Returns the last colon with a digit on each side, or 0 if there's none.
pub inline fn last_colon(text: [u8]) -> Size {
  require text.size >= min_size
  claim has_no_colon(text, result + 1, text.size)
  claim result == 0 or is_colon_at(text, result)

  var at = text.size - 65
  while at > 1 {
    invariant has_no_colon(text, at + 64, text.size)

    colons = colons_at(text, at)
    proof bits.ends(colons)
    if colons != 0 { return at + colons.bit_width() - 1 }
    at -= 64
  }

  proof bits.ends(colons_at(text, 1))
  colons_at(text, 1).bit_width()
}

// Returns a place that has two line feeds between it and `at`, or else the start of the text.
pub inline fn two_lines_back(text: [u8], at: Size) -> Size {
  require text.size >= min_size, at <= text.size
  claim result == 0 or result < line_start(text, line_start(text, at) - 1)

  var start = at, found = 0
  while start >= 64 {
    invariant start <= at and (found == 0 or (found == 1 and start < line_start(text, at)))

    start -= 64
    proof line_feeds_in_window(text, start)
    found += line_feeds_at(text, start).count_ones()
    if found >= 2 { return start }
  }

  0
}

inline fn line_feeds_at(text: [u8], at: Size) -> u64 {
  require at + 64 <= text.size
  claim every k in 0..64 { has_bit(result, k) == is_line_feed_at(text, at + k) }

  masks.bitmask_x64(k => text[at + k] == '\n')
}

// Returns a place that has two line feeds between `at` and it, or else the end of the text.
pub inline fn two_lines_on(text: [u8], at: Size) -> Size {
  claim min(line_end(text, line_end(text, at) + 1), text.size) <= result <= text.size

  var end = at, found = 0
  while end + 64 <= text.size {
    invariant at <= end and (found == 0 or (found == 1 and line_end(text, at) < end))

    proof line_feeds_in_window(text, end)
    line_feeds = line_feeds_at(text, end)
    found += line_feeds.count_ones()
    end += 64
    if found >= 2 { return end - line_feeds.leading_zeros() }
  }

  text.size
}
