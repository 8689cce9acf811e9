part of search

proof fn line_feeds_in_window(text: [u8], at: Size) {
  require at + 64 <= text.size

  spec mask = line_feeds_at(text, at)
  spec first = at + mask.trailing_zeros()
  spec last = at + 63 - mask.leading_zeros()
  claim if mask.count_ones() >= 1 {
    at <= first <= last < at + 64 and is_line_feed_at(text, first) and is_line_feed_at(text, last)
  }

  claim if mask.count_ones() >= 2 { first < last }

  bits.ends(mask)
  bits.ends_of_several(mask)
}
