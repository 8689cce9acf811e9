// Keeps a description's masks as bitmaps, so that any search is a load, a shift and a count of
// zeros, with no branch on what language or decoration the text has.

import ../plain/scan { Span }
import ./classify { Block, block_size, classify, lookahead }
import ./search { min_size }

// Each bitmap has a word of margin at each end, and so has bit 64 + i for text[i]. They're only
// filled in from the line before the first colon to the line after the last. The text counts as
// having a line feed on each side.
pub type Bitmaps { bytes: List<u8>, first_colon: Size, last_colon: Size }

pub type Index {
  pub readonly text: Str,
  pub readonly first_colon: Size,
  pub readonly last_colon: Size,
  stops: [u8],  // Line feeds, and colons between digits
  colons: [u8],
  ink: [u8],  // Line feeds, and all that isn't decoration
  brackets: [u8],
}
  where last_colon < text.size
    and stops.size == bitmap_size(text)
    and colons.size == stops.size
    and ink.size == stops.size
    and brackets.size == stops.size

inline fn bitmap_size(text: [u8]) -> Size { (max(text.size, min_size) >> 3) + 24 }

pub simd fn Bitmaps.of(text: [u8], first_colon: Size) -> Bitmaps {
  require text.size >= min_size, first_colon < text.size

  for ahead in 1..=8 { text.prefetch(text.size - 64 * ahead + 63) }
  size = bitmap_size(text)
  var bytes = List.filled(4 * size, u8(0))
  store(edit bytes, size, -block_size, Block { line_feeds: 1 << 63 })

  last_colon = search.last_colon(text)
  end = search.two_lines_on(text, last_colon)
  var at = search.two_lines_back(text, first_colon) & ~7, block = Block {}
  while at <= min(end, text.size - block_size - lookahead) {
    text.prefetch(at + 2 * search.prefetch_distance)
    block = classify(text, at, block)
    store(edit bytes, size, at, block)
    at += block_size
  }

  if at <= end {
    // The rest is read from a copy, which has line feeds after it.
    var tail = [u8('\n'); 2 * min_size]
    tail_start = text.size - min_size
    for k in 0..min_size { tail[k] = text[tail_start + k] }
    while at <= end {
      block = classify(tail, at - tail_start, block)
      store(edit bytes, size, at, block)
      at += block_size
    }
  }

  Bitmaps { bytes, first_colon, last_colon }
}

inline fn store(edit bytes: [u8], size: Size, at: Int, block: Block) {
  offset = (at >> 3) + 8
  bytes.store_le64(offset, block.line_feeds | block.colons)
  bytes.store_le64(offset + size, block.colons)
  bytes.store_le64(offset + 2 * size, block.line_feeds | block.content)
  bytes.store_le64(offset + 3 * size, block.brackets)
}

pub inline fn Bitmaps.index(self, text: Str) -> Index {
  size = bitmap_size(text)
  Index {
    text,
    first_colon: @first_colon,
    last_colon: @last_colon,
    stops: @bytes[..size],
    colons: @bytes[size..2 * size],
    ink: @bytes[2 * size..3 * size],
    brackets: @bytes[3 * size..4 * size],
  }
}

// One read of a bitmap gives at least this many bits.
const reach = 56

// Bit k of each mask is about text[at + k]. Those from `reach` on may have been cleared.
pub data Window { stops: u64, colons: u64, ink: u64 }

pub inline fn Index.window(self, at: Size) -> Window {
  Window { stops: bits_from(@stops, at), colons: bits_from(@colons, at), ink: bits_from(@ink, at) }
}

// Returns the first colon between digits at or after `from`, and how many line feeds come before
// it. There has to be one.
pub inline fn Index.next_colon(self, from: Size) -> (Size, Int) {
  claim result.0 >= from

  var at = from, line_feeds = 0, window = @window(at)
  while window.colons == 0 {
    decreases 8 * @colons.size - at

    line_feeds += (window.stops & ((1 << reach) - 1)).count_ones()
    at += reach
    window = @window(at)
  }

  before_colon = (window.colons - 1) & ~window.colons
  (at + window.colons.trailing_zeros(), line_feeds + (window.stops & before_colon).count_ones())
}

// Returns the first line feed or colon between digits at or after `from`.
pub inline fn Index.next_stop(self, from: Size) -> Size { next_bit(@stops, from) }

// These two return the edge of the line that `at` is in, or none if a colon between digits is
// nearer.
pub inline fn Index.line_end(self, at: Size) -> Size? {
  stop = @next_stop(at)
  if @text.get(stop) == ':' { none } else { stop }
}

pub inline fn Index.line_start(self, at: Size) -> Size? {
  start = after_previous_bit(@stops, at)
  if @text.get(start - 1) == ':' { none } else { start }
}

// Returns from..to without the decoration at its end. There has to be something else in it.
pub inline fn Index.trimmed_back(self, from: Size, to: Size) -> Span {
  Span { from, to: @skip_decoration_back(to) }
}

// Returns where the decoration that starts at `from` ends, or else its line does.
pub inline fn Index.skip_decoration(self, from: Size) -> Size { next_bit(@ink, from) }

// Returns where the decoration that ends at `to` starts, or else its line does.
pub inline fn Index.skip_decoration_back(self, to: Size) -> Size { after_previous_bit(@ink, to) }

// This is true of any span that one read doesn't cover.
pub inline fn Index.may_have_bracket(self, span: Span) -> Bool {
  span.from + (bits_from(@brackets, span.from) | (1 << reach)).trailing_zeros() < span.to
}

// Returns the first place in from..to where a bracket may start, or else one at or after `to`.
pub inline fn Index.next_bracket(self, from: Size, to: Size) -> Size {
  var at = from
  while at < to {
    bits = bits_from(@brackets, at)
    if bits != 0 { return at + bits.trailing_zeros() }
    at += reach
  }

  to
}

inline fn bits_from(bitmap: [u8], at: Size) -> u64 { bitmap.load_le64((at >> 3) + 8) >> (at & 7) }

// These two rely on the line feed at each end of the text.
inline fn next_bit(bitmap: [u8], from: Size) -> Size {
  claim result >= from

  var at = from, bits = bits_from(bitmap, at)
  while bits == 0 {
    decreases 8 * bitmap.size - at

    at += reach
    bits = bits_from(bitmap, at)
  }

  at + bits.trailing_zeros()
}

inline fn after_previous_bit(bitmap: [u8], to: Size) -> Size {
  var end = to, bits = bits_before(bitmap, end)
  while bits == 0 {
    end -= reach
    bits = bits_before(bitmap, end)
  }

  end - bits.leading_zeros()
}

inline fn bits_before(bitmap: [u8], end: Size) -> u64 {
  bitmap.load_le64((end >> 3) + 1) <<% (8 - (end & 7))
}
