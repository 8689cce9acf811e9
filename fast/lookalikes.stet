// Recognizes, from the words beside it, a stamp that probably isn't a position in the video.

import ../plain/read/books
import ../plain/read/lookalikes as plain { Lookalike, fits_a_clock, is_ambiguous, score_words }
import ../plain/read/stamps { Stamp }
import ../plain/scan { Span }
import ./search { is_between, is_letter, mask_before, mask_from, window_of_short }

pub inline fn of(text: Str, stamp: Stamp) -> Lookalike? {
  require stamp.span.to <= text.size

  if has_word_before(text, stamp) or may_have_clock_word(text, stamp) {
    judge_words(text, stamp)
  } else {
    none
  }
}

pub inline fn is_scripture(text: Str, stamp: Stamp) -> Bool {
  has_word_before(text, stamp) and judge_words(text, stamp) == :scripture
}

pub inline fn is_time_of_day(text: Str, stamp: Stamp) -> Bool {
  may_have_clock_word(text, stamp) and judge_words(text, stamp) == :time_of_day
}

inline fn has_word_before(text: Str, stamp: Stamp) -> Bool {
  at = stamp.span.from
  at >= 2 and text[at - 1] == ' ' and is_in_word(text[at - 2])
}

// Most titles start with a capital and a small letter, and of the clock words only "Uhr" does.
inline fn may_have_clock_word(text: Str, stamp: Stamp) -> Bool {
  at = stamp.span.to + Int(text.get(stamp.span.to) == ' ')
  (first, second) = (text.get(at) else 0, text.get(at + 1) else 0)
  is_capitalized = is_between(first, 'A', 'Z') & (first != 'U') & is_between(second, 'a', 'z')
  is_letter(first) & (not is_capitalized)
}

simd fn judge_words(text: Str, stamp: Stamp) -> Lookalike? {
  require stamp.span.to <= text.size

  word = if has_word_before(text, stamp) {
    word_before(text, stamp.span.from - 1)
  } else {
    text.bytes[..0]
  }

  if word is "at" | "to" | "from" | "until" | "till" | "around" | "is" | "was" { return :sentence }

  if not is_ambiguous(stamp) { return none }
  if fits_a_clock(stamp) and plain.is_clock_word(without_stop(word_after(text, stamp.span.to))) {
    return :time_of_day
  }

  if word.is_empty() { return none }
  is_verse = stamp.seconds / 60
      <= chapter_count(text, stamp.span.from - 1 - word.size, without_stop(word).size)
    and stamp.seconds % 60 > 0
  if is_verse and not text.bytes[..stamp.span.from - 1 - word.size].ends_with("with ") {
    :scripture
  } else {
    none
  }
}

// Looks up a word of any case as a book of the Bible.
inline fn chapter_count(text: [u8], from: Size, size: Size) -> Int {
  require size <= 32

  start = max(min(from, text.size - 32), 0)
  var lower = [u8(0); 32]
  if text.size < 32 {
    lower = window_of_short(text)
  } else {
    for k in 0..32 { lower[k] = text[start + k] }
  }

  for k in 0..32 { lower[k] |= 0x20 }  // This leaves a full stop as it is.
  books.chapter_count(lower[from - start..from - start + size])
}

// These two cut a word off at 32 bytes, which is longer than any that means something.
inline fn word_before(text: [u8], end: Size) -> [u8] {
  text[end - (~mask_before(text, end, byte => is_in_word(byte))).leading_zeros()..end]
}

inline fn word_after(text: [u8], at: Size) -> [u8] {
  from = if text.get(at) == ' ' { at + 1 } else { at }
  if from == text.size { return text[..0] }
  to = from + (~mask_from(text, from, byte => is_in_word(byte))).trailing_zeros()
  goes_on = text.get(to) is some(0xc3..=0xc9)  // An accented letter follows, as in "hôtel".
  if goes_on { text[..0] } else { text[from..to] }
}

inline fn is_in_word(byte: u8) -> Bool { is_letter(byte) | (byte == '.') }

inline fn without_stop(word: [u8]) -> [u8] { word.strip_suffix(".") else word }

// Says whether the words beside a stamp call it a score.
pub simd fn is_score(text: Str, words: Span, stamp: Stamp) -> Bool {
  require words.to <= text.size

  if not is_ambiguous(stamp) { return false }
  for window in words.from..words.to by 30 {
    // Every score word starts with "sco", "hal" or "ful".
    var found = letters_at(text, window, 's', 'h', 'f')
      & letters_at(text, window, 'c', 'a', 'u') >> 1
      & letters_at(text, window, 'o', 'l', 'l') >> 2
    while found != 0 {
      at = window + found.trailing_zeros()
      if at >= words.to { break }
      if score_words.any(word => text.bytes[at..words.to].starts_with_no_case_ascii(word)) {
        return true
      }

      found &= found - 1
    }
  }

  false
}

inline fn letters_at(text: Str, at: Size, a: u8, b: u8, c: u8) -> u32 {
  mask_from(text, at, byte => (byte | 0x20 == a) | (byte | 0x20 == b) | (byte | 0x20 == c))
}
