// Rules out nearly every line as the first of a side list. The rest are left to the plain rules.

import masks
import ../plain/read/headings as plain { is_word_byte, letters_at, openings, side_endings }
import ../plain/read/side_lists { Head, head_above, head_on, listed }
import ../terms/text as terms { is_line_feed_at }
import ./bits
import ./index { Index }
import ./search { mask_before }

pub inline fn add_head_on(edit heads: List<Head>, index: Index, from: Size) {
  proved require index.covers(from), is_line_feed_at(index.text, from - 1)
  claim heads == old heads + listed(head_on(index.text, from))
  claim never panics
  claim terminates

  if may_start_name(index.text, index.skip_decoration(from))
      and head_on(index.text, from) is some(head) {
    heads.push(head)
  }
}

pub inline fn add_head_above(edit heads: List<Head>, text: Str, from: Size) {
  proved require from <= text.size, is_line_feed_at(text, from - 1)
  claim heads == old heads + listed(head_above(text, from))
  claim never panics
  claim terminates

  if may_end_side_name(text, end_of_words(text, from)) and head_above(text, from) is some(head) {
    heads.push(head)
  }
}

// These compare four letters with every name's at once.
inline fn may_start_name(text: [u8], at: Size) -> Bool {
  claim result == plain.may_start_name(text, at)

  letters = letters_at(text, at) else return false
  masks.bitmask_x16(k => openings[k] == letters) != 0
}

inline fn may_end_side_name(text: [u8], end: Size) -> Bool {
  claim result == plain.may_end_side_name(text, end)

  letters = letters_at(text, end - 4) else return false
  masks.bitmask_x16(k => side_endings[k] == letters) != 0
}

inline fn end_of_words(text: [u8], at: Size) -> Size {
  require at <= text.size
  claim result == plain.end_of_words(text, at)
  claim never panics
  claim terminates

  var end = at
  while end > 0 {
    invariant end <= at and every i in end..at { not is_word_byte(text[i]) }

    words = mask_before(text, end, byte => is_word_byte(byte))
    proof bits.runs_at_ends(~words)
    if words != 0 { return end - words.leading_zeros() }
    end = max(end - 32, 0)
  }

  0
}
