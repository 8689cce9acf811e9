// Sorts a block of 64 bytes into SIMD masks, which have a bit for each byte.

part proofs/classify

import masks
import ../plain/read/links { is_link_hint }
import ../plain/scan { is_ornament }
import ../terms/text as terms {
  is_ascii_word, is_bracket_at, is_colon_at, is_in_ornament, is_ink_at, starts_ornament,
  is_inside_char, is_digit_at, byte_at, is_line_feed_at, is_special_at,
}
import ./search { is_between }
import ./tables

pub const block_size = 64

// A block's last character may end this many bytes after it.
pub const lookahead = 3

pub data Block {
  line_feeds: u64 = 0,
  colons: u64 = 0,    // Only those with a digit on each side
  content: u64 = 0,   // Every byte of a character that isn't decoration
  specials: u64 = 0,  // The first byte of each bracket or hint of a link, and of some CJK signs
  digits: u64 = 0,
  ornaments: u64 = 0,  // Every byte of the decoration beyond ASCII
}

// Bit k of each mask is right about text[at].
pub spec fn Block.describes(self, k: Int, text: [u8], at: Int) -> Bool {
  has_bit(@line_feeds, k) == is_line_feed_at(text, at)
    and has_bit(@colons, k) == is_colon_at(text, at)
    and (has_bit(@line_feeds, k) or has_bit(@content, k)) == is_ink_at(text, at)
    and (has_bit(@specials, k) or not is_special_at(text, at))
    and has_bit(@digits, k) == is_digit_at(text, at)
    and has_bit(@ornaments, k) == is_in_ornament(text, at)
}

// Bit k of each mask is right about text[at], provided that the bit before it is right.
pub spec fn Block.follows(self, previous: Block, k: Int, text: [u8], at: Int) -> Bool {
  byte = byte_at(text, at)
  is_after_digit = if k == 0 { has_bit(previous.digits, 63) } else { has_bit(@digits, k - 1) }
  is_after_ornament = if k == 0 {
    has_bit(previous.ornaments, 63)
  } else {
    has_bit(@ornaments, k - 1)
  }

  has_bit(@line_feeds, k) == is_line_feed_at(text, at)
    and has_bit(@colons, k) == (is_after_digit and byte == ':' and is_digit_at(text, at + 1))
    and has_bit(@content, k)
      == ((byte >= 0x80 or is_ascii_word(byte)) and not has_bit(@ornaments, k))
    and (has_bit(@specials, k) or not is_special_at(text, at))
    and has_bit(@digits, k) == is_digit_at(text, at)
    and has_bit(@ornaments, k)
      == if is_inside_char(text, at) { is_after_ornament } else { starts_ornament(text, at) }
}

// `previous` is the block before, since a number or a character may have started there.
pub inline fn classify(text: [u8], at: Size, previous: Block) -> Block {
  require at + block_size + lookahead <= text.size
  proved require every i in at..at + block_size { text[i] < 0xc0 or utf8_whole(text, i) }
  claim every k in 0..64 { result.follows(previous, k, text, at + k) }
  claim never panics

  var ascii = [u8(0); 64], wide = [u8(0); 64]
  for k in 0..64 {
    invariant every j in 0..k { are_classes_of(text, at + j, ascii[j], wide[j]) }

    proof tables_are_right(text, at + k)
    byte = text[at + k]
    ascii[k] = by_high_half[byte >> 4] & by_low_half[byte & 15]
    shapes =
      by_first[byte & 63] & by_second[text[at + k + 1] & 63] & by_third[text[at + k + 2] & 63]
    wide[k] = if byte >= 0xc0 { shapes } else { 0 }
  }

  var ornament_starts = masks.bitmask_x64(k => wide[k] & ~doubtful != 0)
  doubts = masks.bitmask_x64(k => wide[k] == doubtful)
  if doubts != 0 { ornament_starts |= ornaments_among(text, at, doubts) }

  continuations = masks.bitmask_x64(k => i8.wrap(text[at + k]) < -64)
  prove every k in 0..64 { has_bit(ornament_starts, k) == starts_ornament(text, at + k) }
  ornaments = whole_chars(ornament_starts, continuations, previous.ornaments)

  digits = masks.bitmask_x64(k => is_between(text[at + k], '0', '9'))
  colons = masks.bitmask_x64(k => (text[at + k] == ':') & is_between(text[at + k + 1], '0', '9'))
  brackets = masks.bitmask_x64(k => (ascii[k] & bracket_classes) | (wide[k] & wide_brackets) != 0)
  Block {
    line_feeds: masks.bitmask_x64(k => text[at + k] == '\n'),
    colons: colons & moved_on(digits, previous.digits),
    content: masks.bitmask_x64(k => ascii[k] & content_classes != 0) & ~ornaments,
    specials: brackets | masks.bitmask_x64(k => is_link_hint(text[at + k], text[at + k + 1])),
    digits,
    ornaments,
  }
}

// Moves a mask on by one byte, and takes its first bit from the end of the mask before it.
inline fn moved_on(mask: u64, previous: u64) -> u64 {
  claim every k in 0..64 {
    has_bit(result, k) == if k == 0 { has_bit(previous, 63) } else { has_bit(mask, k - 1) }
  }

  (mask <<% 1) | (previous >> 63)
}

// Spreads the bit of each character's first byte over its other bytes.
inline fn whole_chars(starts: u64, continuations: u64, previous: u64) -> u64 {
  proved require every k in 0..64 { not (has_bit(starts, k) and has_bit(continuations, k)) }
  claim every k in 0..64 {
    has_bit(result, k)
      == if not has_bit(continuations, k) {
        has_bit(starts, k)
      } else if k == 0 {
        has_bit(previous, 63)
      } else {
        has_bit(result, k - 1)
      }
  } by bits

  // Adding a bit to a run of continuation bytes carries through the run, and so flips all of it.
  second_bytes = moved_on(starts, previous) & continuations
  starts | (continuations & ~(continuations +% second_bytes))
}

inline fn ornaments_among(text: [u8], at: Size, candidates: u64) -> u64 {
  proved require every k in 0..64 {
    if has_bit(candidates, k) { byte_at(text, at + k) >= 0xc0 and utf8_whole(text, at + k) }
  }

  claim every k in 0..64 {
    has_bit(result, k) == (has_bit(candidates, k) and starts_ornament(text, at + k))
  }

  claim never panics

  var found: u64 = 0, left = candidates
  while left != 0 {
    invariant every j in 0..64 {
      if has_bit(left, j) { has_bit(candidates, j) }
    }

    invariant every j in 0..64 {
      has_bit(found, j)
        == (has_bit(candidates, j) and not has_bit(left, j) and starts_ornament(text, at + j))
    }

    k = masks.first_set_bit(left)
    (c, _) = text.decode_char(at + k) else never
    proof decodes_code_point(text, at + k)
    if is_ornament(Int(c)) { found |= u64(1) << k }
    left = masks.clear_first_set_bit(left)
  }

  found
}

// A class is every combination of some values for each part of a character. So a vector can look up
// each part in a small table, which has a bit for each class, and keep the bits that all parts
// have.

// Here the parts are the two halves of a byte. The first five classes are content.
table ByteClass | high: List<Int> | low: List<Int> {
  punctuation   | [2]             | [1, 2, 4, 5, 6, 7]  // ! " $ % & '
  digits        | [3]             | span(0, 9) + [15]   // And ?
  a_to_o        | [4, 6]          | span(1, 15)
  p_to_z        | [5, 7]          | span(0, 10)
  beyond_ascii  | span(8, 15)     | span(0, 15)
  round         | [2]             | [8, 9]    // ( )
  angled        | [3]             | [12, 14]  // < >
  square        | [5, 7]          | [11, 13]  // [ ] { }
}

const content_classes: u8 = 0b0001_1111
const bracket_classes: u8 = 0b1110_0000

const by_high_half: [u8; 16] = tables.filled_by(n => bits(k => ByteClass.all[k].high.has(n)))
const by_low_half: [u8; 16] = tables.filled_by(n => bits(k => ByteClass.all[k].low.has(n)))

// Here they're the first three bytes of a wide character. Seven classes hold the common ornaments.
// The last holds the rest, among other characters, so those are looked up one at a time.
table WideClass | first: List<Int>         | second: List<Int>                          | third: List<Int> {
  shapes        | [0xe2]                   | [0x87] + span(0x8c, 0xaf)                  | span(0x80, 0xbf)
  dashes        | [0xe2]                   | [0x80]                                     | span(0x80, 0x97) + span(0xa0, 0xbf)
  emoji         | [0xf0]                   | [0x9f]                                     | span(0x80, 0xab)
  selectors     | [0xef]                   | [0xb8]                                     | span(0x80, 0x8f)
  katakana_dot  | [0xe3]                   | [0x83]                                     | [0xbb]
  cjk           | [0xe3]                   | [0x80]                                     | [0x80, 0x81, 0x82, 0x90, 0x91, 0x9c]
  full_width    | [0xef]                   | [0xbc]                                     | span(0x88, 0x8f) + span(0x9a, 0x9e)
  doubtful      | [0xc2, 0xe2, 0xef, 0xf3] | [0x81, 0x83, 0x86, 0xa0, 0xb7, 0xbb, 0xbd] | span(0x80, 0xbf)
}

const wide_brackets: u8 = 0b0110_0000
const doubtful: u8 = 0b1000_0000

// These are indexed by a byte's low six bits.
const by_first: [u8; 64] = tables.filled_by(n => bits(k => WideClass.all[k].first.has(0xc0 + n)))
const by_second: [u8; 64] = tables.filled_by(n => bits(k => WideClass.all[k].second.has(0x80 + n)))
const by_third: [u8; 64] = tables.filled_by(n => bits(k => WideClass.all[k].third.has(0x80 + n)))

fn bits(is_set: fn(Int) -> Bool) -> u8 { u8(masks.bitmask_x16(k => k < 8 and is_set(k))) }

fn span(first: u8, last: u8) -> List<Int> {
  List.filled_by(256, n => n).filter(n => first <= n <= last)
}
