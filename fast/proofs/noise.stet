part of noise

proof fn doubts_only_grow(text: Str, list: [Entry], fewer: Int, more: Int) {
  require are_in(list, text), 0 <= fewer <= more <= list.size
  decreases more
  claim plain.doubts_about(text, list, fewer).is_prefix_of(plain.doubts_about(text, list, more))

  if fewer < more { doubts_only_grow(text, list, fewer, more - 1) }
}
