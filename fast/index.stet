// Keeps a description's masks as bitmaps, so that any search is a load, a shift and a count of
// zeros, with no branch on what language or decoration the text has.

part proofs/index

import ../plain/scan { Span }
import ../terms/text as terms {
  byte_at, end_of_line_below, start_of_line_above, has_no_colon, ink_before, ink_from,
  is_special_at, is_colon_at, is_ink_at, is_line_feed_at, is_padded, is_stop_at, line_end,
  line_feeds_in, line_start, stop_from,
}
import ./bits as bit_counts
import ./classify { Block, block_size, classify, lookahead }
import ./search { min_size }

// Each bitmap has a word of margin at each end, and so has bit 64 + i for text[i]. They're only
// filled in from the line before the first colon to the line after the last. The text counts as
// having a line feed on each side.
pub type Bitmaps { bytes: List<u8>, first_colon: Size, last_colon: Size }

pub type Index {
  pub readonly text: Str,
  pub readonly first_colon: Size,
  pub readonly last_colon: Size,
  stops: [u8],  // Line feeds, and colons between digits
  colons: [u8],
  ink: [u8],       // Line feeds, and all that isn't decoration
  specials: [u8],  // Brackets, and hints of links
}
  where last_colon < text.size
    and stops.size == bitmap_size(text)
    and colons.size == stops.size
    and ink.size == stops.size
    and specials.size == stops.size
  claim are_outer_colons(@text, @first_colon, @last_colon)
  claim every at in @from() - 1..@to() + 1 { bit_at(@stops, at) == is_stop_at(@text, at) }
  claim every at in @from() - 1..@to() + 1 { bit_at(@colons, at) == is_colon_at(@text, at) }
  claim every at in @from() - 1..@to() + 1 { bit_at(@ink, at) == is_ink_at(@text, at) }
  claim every at in @from() - 1..@to() + 1 { bit_at(@specials, at) or not is_special_at(@text, at) }

pub spec fn are_outer_colons(text: [u8], first: Int, last: Int) -> Bool {
  first <= last
    and is_colon_at(text, first)
    and has_no_colon(text, 0, first)
    and is_colon_at(text, last)
    and has_no_colon(text, last + 1, text.size)
}

// A search may start anywhere in the lines that have been filled in.
pub spec fn Index.covers(self, at: Int) -> Bool { @from() <= at <= @to() }

pub spec fn Index.from(self) -> Int {
  claim 0 <= result, is_line_feed_at(@text, result - 1)

  start_of_line_above(@text, @first_colon)
}

pub spec fn Index.to(self) -> Int {
  claim result <= @text.size, is_line_feed_at(@text, result)

  end_of_line_below(@text, @last_colon)
}

pub spec fn Bitmaps.are_of(self, text: Str) -> Bool {
  @bytes.size == 4 * bitmap_size(text)
    and are_outer_colons(text, @first_colon, @last_colon)
    and (every at in start_of_line_above(text, @first_colon) - 1
        ..end_of_line_below(text, @last_colon) + 1 {
          is_stored(@bytes, bitmap_size(text), text, at)
        })
}

inline fn bitmap_size(text: [u8]) -> Size { (max(text.size, min_size) >> 3) + 24 }

// Returns none if the text has no colon between digits.
pub inline fn Bitmaps.of(text: Str) -> Bitmaps? {
  claim if result is some(bitmaps) {
    bitmaps.are_of(text)
  } else {
    has_no_colon(text, 0, text.size)
  }

  claim never panics
  claim terminates

  if text.size >= min_size {
    return Bitmaps.of_padded(text.bytes, try search.first_colon(text.bytes), proof_only(text))
  }

  if not text.has(':') { return none }

  // Blank lines at the end change nothing, and give the masks a whole window to read.
  var padded = [u8('\n'); min_size]
  padded[..text.size].copy_from(text.bytes)
  Bitmaps.of_padded(padded, try search.first_colon(padded), proof_only(text))
}

simd fn Bitmaps.of_padded(padded: [u8], first_colon: Size, text: ProofOnly<Str>) -> Bitmaps {
  require padded.size >= min_size, first_colon < padded.size
  proved require is_padded(padded, text), padded.size == max(text.size, min_size)
  proved require is_colon_at(text, first_colon), has_no_colon(text, 0, first_colon)
  claim result.are_of(text)
  claim never panics
  claim terminates

  for ahead in 1..=8 { padded.prefetch(padded.size - 64 * ahead + 63) }
  size = bitmap_size(padded)
  var bytes = List.filled(4 * size, u8(0)), block = Block { line_feeds: 1 << 63 }
  store(edit bytes, size, -block_size, block, text)

  last_colon = search.last_colon(padded)
  end = search.two_lines_on(padded, last_colon)
  var at = search.two_lines_back(padded, first_colon) & ~7

  spec top = start_of_line_above(text, first_colon)
  prove are_outer_colons(text, first_colon, last_colon) by {
    terms.padding_changes_no_byte(padded, text)
  }

  prove at == 0 or at < top by { terms.padding_moves_no_line(padded, text, first_colon) }

  prove end >= end_of_line_below(text, last_colon)

  while at <= min(end, padded.size - block_size - lookahead) {
    // The first block may start inside a character, so the bits are only right from `top` on.
    invariant is_filled_to(bytes, size, block, text, top, at)

    padded.prefetch(at + 2 * search.prefetch_distance)
    block = add_block(edit bytes, size, at, padded, at, block, text, proof_only(top))
    at += block_size
  }

  if at <= end {
    // The rest is read from a copy, which has line feeds after it.
    var tail = [u8('\n'); 2 * min_size]
    tail_start = padded.size - min_size
    for k in 0..min_size { tail[k] = padded[tail_start + k] }

    while at <= end {
      block = add_block(edit bytes, size, at, tail, at - tail_start, block, text, proof_only(top))
      at += block_size
    }
  }

  Bitmaps { bytes, first_colon, last_colon }
}

// Classifies and stores the text's block at `at`, whose bytes are in `source` at `offset`.
inline fn add_block(
  edit bytes: [u8],
  size: Size,
  at: Size,
  source: [u8],
  offset: Size,
  previous: Block,
  text: ProofOnly<Str>,
  top: ProofOnly<Int>,
) -> Block {
  proved require at / 8 + 16 <= size, offset + block_size + lookahead <= source.size
  proved require every i in offset..offset + block_size + lookahead {
    source[i] == byte_at(text, at + i - offset)
  }

  proved require is_filled_to(bytes, size, previous, text, top, at)
  claim is_filled_to(bytes, size, result, text, top, at + block_size)

  proof copied_chars_are_whole(source, offset, text, at)
  block = classify(source, offset, previous)
  proof block_is_right(block, previous, source, offset, text, at, top)
  store(edit bytes, size, at, block, text)
  block
}

inline fn store(edit bytes: [u8], size: Size, at: Int, block: Block, text: ProofOnly<Str>) {
  proved require at >= -block_size, at % 8 == 0, at / 8 + 16 <= size, bytes.size == 4 * size
  claim every i in -block_size..at {
    is_stored(bytes, size, text, i) == is_stored(old bytes, size, text, i)
  }

  claim every i in at..at + block_size {
    if block.describes(i - at, text, i) { is_stored(bytes, size, text, i) }
  }

  offset = (at >> 3) + 8
  store_word(edit bytes, offset, block.line_feeds | block.colons)
  store_word(edit bytes, offset + size, block.colons)
  store_word(edit bytes, offset + 2 * size, block.line_feeds | block.content)
  store_word(edit bytes, offset + 3 * size, block.specials)
}

inline fn store_word(edit bytes: [u8], offset: Int, word: u64) {
  spec at = 8 * offset - 64
  claim every i in -64..8 * bytes.size - 64 {
    bit_at(bytes, i) == if at <= i < at + 64 { has_bit(word, i - at) } else { bit_at(old bytes, i) }
  }

  bytes.store_le64(offset, word)
}

pub inline fn Bitmaps.index(self, text: Str) -> Index {
  proved require @are_of(text)
  claim result.text == text

  size = bitmap_size(text)
  proof {
    bits_of_slice(@bytes, 0, size)
    bits_of_slice(@bytes, size, 2 * size)
    bits_of_slice(@bytes, 3 * size, 4 * size)
  }

  Index {
    text,
    first_colon: @first_colon,
    last_colon: @last_colon,
    stops: @bytes[..size],
    colons: @bytes[size..2 * size],
    ink: @bytes[2 * size..3 * size],
    specials: @bytes[3 * size..4 * size],
  }
}

// One read of a bitmap gives at least this many bits.
const reach = 56

// Bit k of each mask is about text[at + k]. Those from `reach` on may have been cleared.
pub data Window { stops: u64, colons: u64, ink: u64 }

pub spec fn Window.is_at(self, index: Index, at: Int) -> Bool {
  text = index.text
  (every k in 64 - at % 8..64 { not has_bit(@stops, k) and not has_bit(@colons, k) })
    and (every k in 0..64 {
      at + k > index.to() or has_bit(@stops, k) == (k < 64 - at % 8 and is_stop_at(text, at + k))
    })
    and (every k in 0..64 {
      at + k > index.to() or has_bit(@colons, k) == (k < 64 - at % 8 and is_colon_at(text, at + k))
    })
    and (every k in 0..64 {
      at + k > index.to() or has_bit(@ink, k) == (k < 64 - at % 8 and is_ink_at(text, at + k))
    })
}

pub inline fn Index.window(self, at: Size) -> Window {
  proved require @covers(at)
  claim result.is_at(self, at)
  claim never panics

  Window { stops: bits_from(@stops, at), colons: bits_from(@colons, at), ink: bits_from(@ink, at) }
}

// Returns the first colon between digits at or after `from`, and how many line feeds come before
// it. There has to be one.
pub inline fn Index.next_colon(self, from: Size) -> (Size, Int) {
  proved require @covers(from), from <= @last_colon
  claim from <= result.0 <= @last_colon,
    is_colon_at(@text, result.0),
    has_no_colon(@text, from, result.0)
  claim result.1 == line_feeds_in(@text, from, result.0)
  claim never panics

  var at = from, line_feeds = 0, window = @window(at)
  while window.colons == 0 {
    decreases @last_colon - at
    invariant from <= at <= @last_colon and window.is_at(self, at) and has_no_colon(@text, from, at)
    invariant line_feeds == line_feeds_in(@text, from, at)

    prove every i in at..min(at + reach, @last_colon + 1) { not is_colon_at(@text, i) }

    proof counts_line_feeds(self, window, from, at, reach)
    line_feeds += (window.stops & ((1 << reach) - 1)).count_ones()
    at += reach
    window = @window(at)
  }

  before_colon = (window.colons - 1) & ~window.colons
  spec size = window.colons.trailing_zeros()
  proof bit_counts.ends(window.colons)
  proof bit_counts.below_first(window.colons)
  prove every i in at..min(at + size, @last_colon + 1) { not is_colon_at(@text, i) }

  proof counts_line_feeds(self, window, from, at, size)
  (at + window.colons.trailing_zeros(), line_feeds + (window.stops & before_colon).count_ones())
}

// Returns the first line feed or colon between digits at or after `from`.
pub inline fn Index.next_stop(self, from: Size) -> Size {
  proved require @covers(from)
  claim result == stop_from(@text, from), @covers(result)
  claim never panics

  next_bit(@stops, from, proof_only(@to()))
}

// These two return the edge of the line that `at` is in, or none if a colon between digits is
// nearer.
pub inline fn Index.line_end(self, at: Size) -> Size? {
  proved require @covers(at)
  claim (result is not none) == has_no_colon(@text, at, line_end(@text, at))
  claim if result is some(end) { end == line_end(@text, at) and @covers(end) }
  claim never panics

  stop = @next_stop(at)
  if @text.get(stop) == ':' { none } else { stop }
}

pub inline fn Index.line_start(self, at: Size) -> Size? {
  proved require @covers(at)
  claim (result is not none) == has_no_colon(@text, line_start(@text, at), at)
  claim if result is some(start) { start == line_start(@text, at) and @covers(start) }
  claim never panics

  start = after_previous_bit(@stops, at, proof_only(@from()))
  if @text.get(start - 1) == ':' { none } else { start }
}

// Returns from..to without the decoration at its end. There has to be something else in it.
pub inline fn Index.trimmed_back(self, from: Size, to: Size) -> Span {
  proved require @covers(to), from <= ink_before(@text, to)
  claim never panics

  Span { from, to: @skip_decoration_back(to) }
}

// Returns where the decoration that starts at `from` ends, or else its line does.
pub inline fn Index.skip_decoration(self, from: Size) -> Size {
  proved require @covers(from)
  claim result == ink_from(@text, from), @covers(result)
  claim never panics

  next_bit(@ink, from, proof_only(@to()))
}

// Returns where the decoration that ends at `to` starts, or else its line does.
pub inline fn Index.skip_decoration_back(self, to: Size) -> Size {
  proved require @covers(to)
  claim result == ink_before(@text, to), @covers(result)
  claim never panics

  after_previous_bit(@ink, to, proof_only(@from()))
}

// This is true of any span that one read doesn't cover.
pub inline fn Index.may_have_special(self, span: Span) -> Bool {
  proved require @covers(span.from), @covers(span.to)
  claim result or every at in span.from..span.to { not is_special_at(@text, at) }
  claim never panics

  span.from + (bits_from(@specials, span.from) | (1 << reach)).trailing_zeros() < span.to
}

// Returns the first place in from..to where a bracket or a hint of a link may start, or else one at
// or after `to`.
pub inline fn Index.next_special(self, from: Size, to: Size) -> Size {
  proved require @covers(from), @covers(to)
  claim min(from, to) <= result
  claim every at in from..min(result, to) { not is_special_at(@text, at) }
  claim never panics

  var at = from
  while at < to {
    invariant from <= at and every i in from..at { not bit_at(@specials, i) }

    proof first_bit_from(@specials, at)
    bits = bits_from(@specials, at)
    if bits != 0 { return at + bits.trailing_zeros() }
    at += reach
  }

  to
}

inline fn bits_from(bitmap: [u8], at: Size) -> u64 {
  claim every k in 0..64 {
    has_bit(result, k) == (k < 64 - at % 8 and bit_at(bitmap, at + k))
  }

  bitmap.load_le64((at >> 3) + 8) >> (at & 7)
}

// These two rely on the line feed at each end of the text, which is at `limit` or just before it.
inline fn next_bit(bitmap: [u8], from: Size, limit: ProofOnly<Int>) -> Size {
  proved require from <= limit, bit_at(bitmap, limit), limit / 8 + 16 <= bitmap.size
  claim from <= result <= limit, bit_at(bitmap, result)
  claim every at in from..result { not bit_at(bitmap, at) }
  claim never panics

  var at = from, bits = bits_from(bitmap, at)
  while bits == 0 {
    decreases 8 * bitmap.size - at
    invariant from <= at <= limit and bits == bits_from(bitmap, at)
    invariant every i in from..at { not bit_at(bitmap, i) }

    at += reach
    bits = bits_from(bitmap, at)
  }

  at + bits.trailing_zeros()
}

inline fn after_previous_bit(bitmap: [u8], to: Size, limit: ProofOnly<Int>) -> Size {
  proved require 0 <= limit <= to, bit_at(bitmap, limit - 1), to / 8 + 16 <= bitmap.size
  claim limit <= result <= to, bit_at(bitmap, result - 1)
  claim every at in result..to { not bit_at(bitmap, at) }
  claim never panics

  var end = to, bits = bits_before(bitmap, end)
  while bits == 0 {
    invariant limit <= end <= to and bits == bits_before(bitmap, end)
    invariant every i in end..to { not bit_at(bitmap, i) }

    proof last_bit_before(bitmap, end)
    end -= reach
    bits = bits_before(bitmap, end)
  }

  proof last_bit_before(bitmap, end)
  end - bits.leading_zeros()
}

inline fn bits_before(bitmap: [u8], end: Size) -> u64 {
  claim every k in 0..64 {
    has_bit(result, k) == (k >= 8 - end % 8 and bit_at(bitmap, end + k - 64))
  }

  word = bitmap.load_le64((end >> 3) + 1)
  prove every i in end - end % 8 - 56..end {
    bit_at(bitmap, i) == has_bit(word, i - (end - end % 8 - 56))
  } by {
    loads_bit(bitmap, (end >> 3) + 1, i)
  }

  word <<% (8 - (end & 7))
}
