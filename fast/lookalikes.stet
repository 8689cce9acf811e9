// Recognizes, from the words beside it, a stamp that probably isn't a position in the video.

part proofs/lookalikes

import ../plain/read/books
import ../plain/read/lookalikes as plain { Lookalike, fits_a_clock, is_ambiguous, score_words }
import ../plain/read/stamps { Stamp }
import ../plain/scan { Span }
import ./bits
import ./search { is_between, is_letter, mask_before, mask_from, window_of_short }

pub inline fn of(text: Str, stamp: Stamp) -> Lookalike? {
  proved require stamp.span.is_in(text)
  claim result == plain.of(text, stamp)
  claim never panics

  proof shortcuts_are_safe(text, stamp)
  if may_have_word_before(text, stamp) or may_have_clock_word(text, stamp) {
    judge_words(text, stamp)
  } else {
    none
  }
}

pub inline fn is_scripture(text: Str, stamp: Stamp) -> Bool {
  proved require stamp.span.is_in(text)
  claim result == (plain.of(text, stamp) == :scripture)

  may_have_word_before(text, stamp) and judge_words(text, stamp) == :scripture
}

pub inline fn is_time_of_day(text: Str, stamp: Stamp) -> Bool {
  proved require stamp.span.is_in(text)
  claim result == (plain.of(text, stamp) == :time_of_day)

  proof shortcuts_are_safe(text, stamp)
  may_have_clock_word(text, stamp) and judge_words(text, stamp) == :time_of_day
}

inline fn may_have_word_before(text: Str, stamp: Stamp) -> Bool {
  has_word_before(text, stamp) or is_unusual_before(text, stamp.span.from)
}

// A stamp is left to the plain rules if it may have a wide space or more numbers beside it.
inline fn is_unusual_before(text: [u8], at: Size) -> Bool {
  text[..at] is [.., 0x80..=0xff] or plain.size_of_joiner(text[..at]) is not none
}

inline fn is_unusual_after(text: [u8], at: Size) -> Bool { text.get(at) is some('-' | 0x80..=0xff) }

inline fn has_word_before(text: Str, stamp: Stamp) -> Bool {
  at = stamp.span.from
  at >= 2 and text[at - 1] == ' ' and is_in_word(text[at - 2])
}

// Most titles start with a capital and a small letter, and of the clock words only "Uhr" does.
inline fn may_have_clock_word(text: Str, stamp: Stamp) -> Bool {
  at = stamp.span.to + Int(text.get(stamp.span.to) == ' ')
  (first, second) = (text.get(at) else 0, text.get(at + 1) else 0)
  is_capitalized = is_between(first, 'A', 'Z') & (first != 'U') & is_between(second, 'a', 'z')
  (is_letter(first) & (not is_capitalized)) | is_unusual_after(text, stamp.span.to)
}

simd fn judge_words(text: Str, stamp: Stamp) -> Lookalike? {
  require stamp.span.to <= text.size
  proved require stamp.span.is_in(text)
  claim result == plain.of(text, stamp)
  claim never panics

  if is_unusual_before(text, stamp.span.from) or is_unusual_after(text, stamp.span.to) {
    return plain.of(text, stamp)
  }

  word = if has_word_before(text, stamp) {
    word_before(text, stamp.span.from - 1)
  } else {
    text.bytes[..0]
  }

  spec whole = plain.word_before(text, stamp.span.from)
  spec whole_word = text.bytes[whole.from..whole.to]
  prove word.size == min(whole_word.size, 32)
  prove word == whole_word or word.size == 32
  if word is "at" | "to" | "from" | "until" | "till" | "around" | "is" | "was" { return :sentence }

  if not is_ambiguous(stamp) { return none }
  if fits_a_clock(stamp) and has_clock_word(text, stamp.span.to) { return :time_of_day }

  if word.is_empty() { return none }
  spec word_at = stamp.span.from - 1 - word.size
  prove without_stop(word) == text.bytes[word_at..word_at + without_stop(word).size]
  is_verse = stamp.seconds / 60
      <= chapter_count(text, stamp.span.from - 1 - word.size, without_stop(word).size)
    and stamp.seconds % 60 > 0
  if is_verse and not plain.is_guest(text, stamp.span.from - 1 - word.size) {
    :scripture
  } else {
    none
  }
}

inline fn has_clock_word(text: Str, at: Size) -> Bool {
  proved require text.is_boundary(at), not is_unusual_after(text, at)
  claim result == plain.is_clock_word(plain.word_after(text, at))

  plain.is_clock_word(without_stop(word_after(text, at)))
}

// Looks up a word of any case as a book of the Bible.
inline fn chapter_count(text: [u8], from: Size, size: Size) -> Int {
  require size <= 32
  proved require from + size <= text.size, every i in from..from + size { is_in_word(text[i]) }
  claim result == books.chapter_count(text[from..from + size].lower_ascii())
  claim never panics

  start = max(min(from, text.size - 32), 0)
  var lower = [u8(0); 32]
  if text.size < 32 {
    lower = window_of_short(text)
  } else {
    for k in 0..32 { lower[k] = text[start + k] }
  }

  prove every i in from..from + size { lower[i - start] == text[i] }
  for k in 0..32 { lower[k] |= 0x20 }  // This leaves a full stop as it is.
  prove lower[from - start..from - start + size] == text[from..from + size].lower_ascii()
  books.chapter_count(lower[from - start..from - start + size])
}

// These two cut a word off at 32 bytes, which is longer than any that means something.
inline fn word_before(text: [u8], end: Size) -> [u8] {
  proved require 0 < end <= text.size
  claim result.size <= min(end, 32), result == text[end - result.size..end]
  claim every i in end - result.size..end { is_in_word(text[i]) }
  claim result.size == min(end, 32) or not is_in_word(text[end - result.size - 1])
  claim never panics

  letters = mask_before(text, end, byte => is_in_word(byte))
  size = (~letters).leading_zeros()
  proof bits.runs_at_ends(letters)

  text[end - size..end]
}

inline fn word_after(text: Str, at: Size) -> [u8] {
  proved require text.is_boundary(at), not is_unusual_after(text, at)
  claim without_stop(result) == plain.word_after(text, at)
    or (result.size == 32 and plain.word_after(text, at).size is not 1..=30)
  claim never panics

  from = if text.get(at) == ' ' { at + 1 } else { at }
  if from == text.size { return text.bytes[..0] }
  letters = mask_from(text, from, byte => is_in_word(byte))
  to = from + (~letters).trailing_zeros()
  prove to == from or has_bit(letters, to - from - 1)
  prove every i in from..to { is_in_word(text[i]) } by { prove has_bit(letters, i - from) }
  goes_on = text.get(to) is some(0xc3..=0xc9)  // An accented letter follows, as in "hôtel".
  if goes_on { text.bytes[..0] } else { text.bytes[from..to] }
}

inline fn is_in_word(byte: u8) -> Bool {
  claim result == plain.word_byte.has(byte)

  is_letter(byte) | (byte == '.')
}

inline fn without_stop(word: [u8]) -> [u8] { word.strip_suffix(".") else word }

// Says whether the words beside a stamp call it a score.
pub simd fn is_score(text: Str, words: Span, stamp: Stamp) -> Bool {
  require words.to <= text.size
  proved require words.is_in(text)
  claim result == plain.is_score(text, words, stamp)
  claim never panics
  claim terminates

  if not is_ambiguous(stamp) { return false }
  proof score_words_are_searched(text, words, stamp)
  for window in words.from..words.to by 30 {
    invariant every i in words.from..min(window, words.to) { not has_score_word(text, i, words.to) }

    var found = likely_score_words(text, window)

    while found != 0 {
      decreases found
      invariant every i in window..min(window + 30, words.to) {
        has_bit(found, i - window) or not has_score_word(text, i, words.to)
      }

      proof bits.without_first(found)
      at = window + found.trailing_zeros()
      if at >= words.to { break }
      if has_score_word(text, at, words.to) { return true }

      found &= found - 1
    }
  }

  false
}

inline fn has_score_word(text: [u8], at: Size, to: Size) -> Bool {
  require at <= to <= text.size
  claim if result { may_start_score_word(text, at) }

  score_words.any(word => text[at..to].starts_with_no_case_ascii(word))
}

// Every score word starts with "sco", "hal" or "ful".
inline fn likely_score_words(text: [u8], at: Size) -> u32 {
  proved require at < text.size
  claim every i in at..at + 30 {
    if may_start_score_word(text, i) { has_bit(result, i - at) }
  }

  letters_at(text, at, 's', 'h', 'f')
    & letters_at(text, at, 'c', 'a', 'u') >> 1
    & letters_at(text, at, 'o', 'l', 'l') >> 2
}

inline fn letters_at(text: [u8], at: Size, a: u8, b: u8, c: u8) -> u32 {
  mask_from(text, at, byte => (byte | 0x20 == a) | (byte | 0x20 == b) | (byte | 0x20 == c))
}
