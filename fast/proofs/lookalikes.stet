part of lookalikes

proof fn shortcuts_are_safe(text: Str, stamp: Stamp) {
  require stamp.span.is_in(text)
  claim may_have_word_before(text, stamp) or plain.of(text, stamp) is none | some(:time_of_day)
  claim may_have_clock_word(text, stamp) or plain.of(text, stamp) != :time_of_day
}

spec fn may_start_score_word(text: [u8], at: Int) -> Bool {
  0 <= at < text.size - 2
    and text[at] | 0x20 is 's' | 'h' | 'f'
    and text[at + 1] | 0x20 is 'c' | 'a' | 'u'
    and text[at + 2] | 0x20 is 'o' | 'l'
}

proof fn score_words_are_searched(text: Str, words: Span, stamp: Stamp) {
  require words.is_in(text), is_ambiguous(stamp)
  claim plain.is_score(text, words, stamp)
    == any at in words.from..words.to { has_score_word(text, at, words.to) }

  lower = text.bytes[words.from..words.to].lower_ascii()
  prove every word in score_words {
    lower.contains(word)
      == any at in words.from..words.to { text.bytes[at..words.to].starts_with_no_case_ascii(word) }
  } by {
    is_found_in_any_case(text, words.from, words.to, word)
  }
}

proof fn is_found_in_any_case(text: [u8], from: Int, to: Int, word: [u8]) {
  require 0 <= from <= to <= text.size, word.size > 0, every byte in word { byte is not 'A'..='Z' }

  spec lower = text[from..to].lower_ascii()
  claim lower.contains(word) == any at in from..to { text[at..to].starts_with_no_case_ascii(word) }

  prove every at in from..to {
    text[at..to].starts_with_no_case_ascii(word) == appears_at(lower, word, at - from)
  }
}
