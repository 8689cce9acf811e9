// Rules out nearly every line as the first of a side list. The rest are left to the plain rules.

import ../plain/read/headings as plain { is_word_byte }
import ../plain/read/side_lists { Head, head_at }
import ./index { Index }
import ./search { mask_before }

// Adds any head whose timed line starts at `from`. Only a line that comes after others with no
// time can be under a heading.
pub inline fn add_head(edit heads: List<Head>, index: Index, from: Size, is_after_gap: Bool) {
  claim never panics
  claim terminates

  text = index.text
  may_be_head = plain.may_start_side_name(text, index.skip_decoration(from))
    or (is_after_gap and plain.may_end_side_name(text, end_of_words(text, from)))
  if may_be_head and head_at(text, from) is some(head) { heads.push(head) }
}

inline fn end_of_words(text: [u8], at: Size) -> Size {
  require at <= text.size
  claim result == plain.end_of_words(text, at)
  claim never panics
  claim terminates

  var end = at
  while end > 0 {
    words = mask_before(text, end, byte => is_word_byte(byte))
    if words != 0 { return end - words.leading_zeros() }
    end = max(end - 32, 0)
  }

  0
}
