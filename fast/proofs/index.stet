part of index

spec fn bit_at(bitmap: [u8], at: Int) -> Bool {
  opaque
  0 <= at + 64 < 8 * bitmap.size and has_bit(bitmap[(at + 64) / 8], (at + 64) % 8)
}

// The four bitmaps in `bytes` are right about text[at].
spec fn is_stored(bytes: [u8], size: Int, text: [u8], at: Int) -> Bool {
  bit_at(bytes, at) == is_stop_at(text, at)
    and bit_at(bytes, at + 8 * size) == is_colon_at(text, at)
    and bit_at(bytes, at + 16 * size) == is_ink_at(text, at)
    and (bit_at(bytes, at + 24 * size) or not is_special_at(text, at))
}

// `block` was classified from `source`, whose bytes from `offset` on are the text's from `at` on.
// It's right from the start of a line on, even if the block before it wasn't.
proof fn block_is_right(
  block: Block,
  previous: Block,
  source: [u8],
  offset: Int,
  text: [u8],
  at: Int,
  line: Int,
) {
  require 0 <= offset, offset + 67 <= source.size, 0 <= at
  require every i in offset..offset + 67 { source[i] == byte_at(text, at + i - offset) }
  require every k in 0..64 { block.follows(previous, k, source, offset + k) }
  require is_line_feed_at(text, line - 1), at < line or previous.describes(63, text, at - 1)
  claim every k in 0..64 {
    if at + k >= line - 1 { block.describes(k, text, at + k) }
  }

  prove every k in 0..64 { block.follows(previous, k, text, at + k) }
}

spec fn have_same_char(a: [u8], i: Int, b: [u8], j: Int) -> Bool {
  byte_at(a, i) == byte_at(b, j)
    and byte_at(a, i + 1) == byte_at(b, j + 1)
    and byte_at(a, i + 2) == byte_at(b, j + 2)
    and byte_at(a, i + 3) == byte_at(b, j + 3)
}

proof fn copied_chars_are_whole(source: [u8], offset: Int, text: Str, at: Int) {
  require 0 <= offset, offset + 67 <= source.size
  require every i in offset..offset + 67 { source[i] == byte_at(text, at + i - offset) }
  claim every i in offset..offset + 64 { source[i] < 0xc0 or utf8_whole(source, i) } by {
    copied_char_is_whole(source, i, text, at + i - offset)
  }
}

proof fn copied_char_is_whole(source: [u8], offset: Int, text: Str, at: Int) {
  require have_same_char(source, offset, text, at)
  claim byte_at(source, offset) < 0xc0 or utf8_whole(source, offset)

  prove is_utf8(text)
}

// The bitmaps are right from the line that starts at `top` up to `at`, where `block` ends.
spec fn is_filled_to(bytes: [u8], size: Int, block: Block, text: [u8], top: Int, at: Int) -> Bool {
  bytes.size == 4 * size
    and at % 8 == 0
    and at >= 0
    and top >= 0
    and is_line_feed_at(text, top - 1)
    and (at < top or block.describes(63, text, at - 1))
    and (every i in top - 1..at { is_stored(bytes, size, text, i) })
}

proof fn bits_of_slice(bytes: [u8], from: Int, to: Int) {
  require 0 <= from <= to <= bytes.size
  claim every at in -64..8 * (to - from) - 64 {
    bit_at(bytes[from..to], at) == bit_at(bytes, at + 8 * from)
  }
}

proof fn first_bit_from(bitmap: [u8], from: Size) {
  require from / 8 + 16 <= bitmap.size

  spec bits = bits_from(bitmap, from)
  spec end = from + if bits == 0 { reach } else { bits.trailing_zeros() }
  claim bits == 0 or bit_at(bitmap, end)
  claim every at in from..end { not bit_at(bitmap, at) }
}

proof fn last_bit_before(bitmap: [u8], to: Size) {
  require to / 8 + 16 <= bitmap.size

  spec bits = bits_before(bitmap, to)
  spec start = to - if bits == 0 { reach } else { bits.leading_zeros() }
  claim bits == 0 or bit_at(bitmap, start - 1)
  claim every at in start..to { not bit_at(bitmap, at) }

  bit_counts.ends(bits)
}

// Where there's no colon, the stops are the line feeds.
proof fn counts_line_feeds(index: Index, window: Window, from: Int, at: Int, size: Int) {
  require 0 <= from <= at, 0 <= size < 64, size <= 64 - at % 8, at + size <= index.to()
  require window.is_at(index, at), has_no_colon(index.text, at, at + size)
  decreases size
  claim line_feeds_in(index.text, from, at + size)
    == line_feeds_in(index.text, from, at) + (window.stops & bit_counts.lowest(size)).count_ones()

  if size > 0 {
    counts_line_feeds(index, window, from, at, size - 1)
    bit_counts.count_one_more(window.stops, size)
    terms.line_feeds_add_up(index.text, from, at + size - 1, at + size)
  }
}

proof fn loads_bit(bitmap: [u8], offset: Int, at: Int) {
  require 0 <= offset, offset + 8 <= bitmap.size, 8 * offset - 64 <= at < 8 * offset

  spec k = at + 64 - 8 * offset
  claim bit_at(bitmap, at) == has_bit(bitmap.load_le64(offset), k)

  prove (at + 64) / 8 == offset + k / 8 and (at + 64) % 8 == k % 8
  prove has_bit(bitmap.load_le64(offset), k) == has_bit(bitmap[offset + k / 8], k % 8)
}
