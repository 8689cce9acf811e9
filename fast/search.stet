// Searches a description with SIMD masks, which have a bit for each byte in a window of the text.
// Masks are made on demand and never stored.
//
// These functions are inlined into a `simd fn`, and need a text of at least `min_size` bytes.

import arrays
import masks
import ../scan/scan { is_ornament }

// A window that would cross the end of the text is moved back, so the text has to hold one.
pub const min_size = 64

// Bit k says whether text[at + k] matches, and is 0 past the end of the text.
pub inline fn mask_from(text: [u8], at: Size, matches: fn(u8) -> Bool) -> u32 {
  require text.size >= min_size, at < text.size

  start = min(at, text.size - 32)
  masks.bitmask_x32(k => matches(text[start + k])) >> (at - start)
}

// The top bit says whether text[end - 1] matches, and bits before the start of the text are 0.
pub inline fn mask_before(text: [u8], end: Size, matches: fn(u8) -> Bool) -> u32 {
  require text.size >= min_size, 0 < end <= text.size

  start = max(end - 32, 0)
  masks.bitmask_x32(k => matches(text[start + k])) <<% (start + 32 - end)
}

// Returns where the decoration at the start of from..to ends. A mask passes over ASCII decoration,
// and any other character that it stops at is looked up.
pub inline fn skip_decoration(text: [u8], from: Size, to: Size) -> Size {
  require text.size >= min_size, from <= to <= text.size
  claim from <= result <= to

  var at = from
  while at < to {
    found = mask_from(text, at, byte => may_be_content(byte))
    at += found.trailing_zeros()
    if at >= to { break }
    if found == 0 { continue }
    if not may_start_ornament[text[at]] { return at }
    size = size_of_ornament(text, at)
    if size == 0 { return at }
    at += size
  }

  to
}

// Returns where the decoration at the end of from..to starts.
pub inline fn skip_decoration_back(text: [u8], from: Size, to: Size) -> Size {
  require text.size >= min_size, from <= to <= text.size
  claim from <= result <= to

  var end: Int = to
  while end > from {
    found = mask_before(text, end, byte => may_be_content(byte))
    end -= found.leading_zeros()
    if end <= from { break }
    if found == 0 { continue }
    if text[end - 1] < 128 { return end }

    start = if text[end - 2] >= 0xc0 {
      end - 2
    } else if text[end - 3] >= 0xc0 {
      end - 3
    } else {
      end - 4
    }

    if not may_start_ornament[text[start]] or size_of_ornament(text, start) == 0 { return end }
    end = start
  }

  from
}

// Letters, digits, the marks !"$%&'? and all bytes beyond ASCII. Tests like this one use & and |,
// since `and` and `or` would branch.
inline fn may_be_content(byte: u8) -> Bool {
  is_mark = (is_between(byte, '!', '\'') & (byte != '#')) | (byte == '?')
  is_letter(byte) | is_between(byte, '0', '9') | is_mark | (byte >= 128)
}

pub inline fn is_letter(byte: u8) -> Bool { is_between(byte | 0x20, 'a', 'z') }
pub inline fn is_between(byte: u8, low: u8, high: u8) -> Bool { byte -% low <= high -% low }

// Most scripts are ruled out by a character's first byte.
const may_start_ornament: [Bool; 256] =
  arrays.filled_by(byte => { byte is 0xc2 | 0xe2 | 0xe3 | 0xef | 0xf0 | 0xf3 })

// Has a bit for each character below 0x10000.
const ornament_bits: [u64; 1024] =
  arrays.filled_by(row => { masks.bitmask_x64(k => is_ornament(row * 64 + k)) })

// Returns the size of the character at `at`, which is beyond ASCII, or 0 if it isn't an ornament.
inline fn size_of_ornament(text: [u8], at: Size) -> Size {
  (first, second) = (Int(text[at]), Int(text[at + 1] & 63))
  if first < 0xe0 {
    return if is_ornament((first & 31) << 6 | second) { 2 } else { 0 }
  }

  (row, third) = ((first & 15) << 6 | second, Int(text[at + 2] & 63))
  if first < 0xf0 {
    return if ornament_bits[row] >> third & 1 == 1 { 3 } else { 0 }
  }

  if is_ornament(row << 12 | third << 6 | Int(text[at + 3] & 63)) { 4 } else { 0 }
}

// Bit k is about text[at + k], for the `stride` bytes from `at`. A colon only counts if it has a
// digit on each side, and the first byte is never taken for one.
pub data Stops { colons: u64, line_feeds: u64 }

pub const stride = 62

pub inline fn stops_from(text: [u8], at: Size) -> Stops {
  require text.size >= min_size, at < text.size

  start = min(at, text.size - 64)
  stops = stops_in_window(text, start)
  Stops { colons: stops.colons >> (at - start), line_feeds: stops.line_feeds >> (at - start) }
}

inline fn stops_in_window(text: [u8], start: Size) -> Stops {
  require start + 64 <= text.size

  digits = masks.bitmask_x64(k => is_between(text[start + k], '0', '9'))
  colons = masks.bitmask_x64(k => text[start + k] == ':')
  line_feeds = masks.bitmask_x64(k => text[start + k] == '\n')
  Stops { colons: colons & (digits <<% 1) & (digits >> 1), line_feeds }
}

// How far ahead of a search the text is fetched from memory.
pub const prefetch_distance = 1024

// Returns the first colon with a digit on each side. For most descriptions, this is all the work.
pub inline fn first_colon(text: [u8]) -> Size? {
  require text.size >= min_size

  for ahead in 64..prefetch_distance by 64 { text.prefetch(ahead) }

  var at: Size = 0
  while at + 64 < text.size {
    text.prefetch(at + prefetch_distance)
    colons = stops_in_window(text, at).colons
    if colons != 0 { return at + colons.trailing_zeros() }
    at += stride
  }

  colons = stops_in_window(text, text.size - 64).colons
  if colons != 0 { text.size - 64 + colons.trailing_zeros() } else { none }
}

// Returns the first line feed or colon between digits at or after `from`, or the text's size. There
// mustn't be such a colon at `from` itself.
pub inline fn next_stop(text: [u8], from: Size) -> Size {
  require text.size >= min_size

  var at = from
  while at < text.size {
    stops = stops_from(text, at)
    found = stops.colons | stops.line_feeds
    if found != 0 { return at + found.trailing_zeros() }
    at += stride
  }

  text.size
}

// Returns where the line that `at` is in starts.
pub inline fn line_start(text: [u8], at: Size) -> Size {
  require text.size >= min_size, at <= text.size

  var end = at
  while end > 0 {
    start = max(end - 64, 0)
    found = stops_in_window(text, start).line_feeds <<% (start + 64 - end)
    if found != 0 { return end - found.leading_zeros() }
    end = start
  }

  0
}
