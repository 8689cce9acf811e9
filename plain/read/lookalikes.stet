// Recognizes, from the words beside it, a stamp that probably isn't a position in the video.

import ../scan { Span }
import ./books
import ./stamps { Stamp }

pub type Lookalike = time_of_day | scripture | sentence

// Only a word and a few numbers on each side are read, so this is cheap on a line of any length.
pub fn of(text: Str, stamp: Stamp) -> Lookalike? {
  require stamp.span.is_in(text)
  claim never panics
  claim terminates

  before = word_before(text, stamp.span.from)
  word = text[before.from..before.to]
  if word is "at" | "to" | "from" | "until" | "till" | "around" | "is" | "was" { return :sentence }

  if not is_ambiguous(stamp) { return none }
  if fits_a_clock(stamp) and is_clock_word(word_after(text, end_of_hours(text, stamp.span.to))) {
    return :time_of_day
  }

  book = word_before(text, start_of_reference(text, stamp.span.from))
  name = text[book.from..book.to].trim_suffix(".").lower_ascii()
  is_verse = stamp.seconds / 60 <= books.chapter_count(name) and stamp.seconds % 60 > 0
  if is_verse and not is_guest(text, book.from) { :scripture } else { none }
}

// Skips the second half of "8:00-9:30", given the end of the first. With spaces around the dash,
// that half could start a title, as in "4:10 - 5:00 AM alarm".
fn end_of_hours(text: Str, at: Size) -> Size {
  require text.is_boundary(at)
  claim text.is_boundary(result)
  claim result == at or text.get(at) is some('-' | 0xe2)
  claim never panics

  from = match text.bytes[at..] {
    ['-', ..] => at + 1
    [0xe2, 0x80, 0x93, ..] => at + 3  // –
    else => return at
  }

  match text.bytes[from..] {
    ['0'..='9', ':', '0'..='5', '0'..='9', ..] => from + 4
    ['0'..='2', '0'..='9', ':', '0'..='5', '0'..='9', ..] => from + 5
    else => at
  }
}

// Without a limit, each time in a long run of them would go back over all the others.
const max_numbers_before = 16

// Goes back to the first chapter and verse of "1:1-2:25" or "3:16-18, 4:10", from a later one.
fn start_of_reference(text: Str, at: Size) -> Size {
  require text.is_boundary(at)
  claim text.is_boundary(result)
  claim result == at or size_of_joiner(text.bytes[..at]) is not none
  claim never panics
  claim terminates

  var start = at, from = at
  for _ in 0..max_numbers_before {
    from -= size_of_joiner(text.bytes[..from]) else break
    is_chapter = text[from] == ':'
    while from > 0 and text[from - 1].is_digit() { from -= 1 }
    if is_chapter { start = from }
  }

  start
}

// Measures the punctuation that ends these bytes, if it could join two numbers of a reference.
pub inline fn size_of_joiner(before: [u8]) -> Size? {
  match before {
    [.., '0'..='9', ':' | '-' | ',' | ';'] => 1
    [.., '0'..='9', ',' | ';', ' '] => 2
    [.., '0'..='9', 0xe2, 0x80, 0x93] => 3  // –
    else => none
  }
}

// Recognizes the name in "Chat with John 3:16".
pub fn is_guest(text: Str, name_at: Size) -> Bool {
  require text.is_boundary(name_at)

  text.bytes[..scan.skip_space_back(text, name_at)].ends_with("with")
}

// Says whether the words beside a stamp call it a score.
pub fn is_score(text: Str, words: Span, stamp: Stamp) -> Bool {
  require words.is_in(text)
  claim never panics

  if not is_ambiguous(stamp) { return false }
  lower = text[words.from..words.to].lower_ascii()
  score_words.any(word => lower.contains(word))
}

// fast/lookalikes.stet searches for the first three letters of each.
pub const score_words: List<Text> = [
  "score", "halftime", "half-time", "half time", "full-time", "full time",
]

// Says whether a stamp could be a show's start, such as 19:00 or 20:15.
pub fn is_quarter_hour(stamp: Stamp) -> Bool { fits_a_clock(stamp) and stamp.seconds % 15 == 0 }

// Verses, scores and times of day have two numbers, and the first is hardly ever 0.
pub fn is_ambiguous(stamp: Stamp) -> Bool { not stamp.has_hours and stamp.seconds >= 60 }

pub fn fits_a_clock(stamp: Stamp) -> Bool { not stamp.has_hours and stamp.seconds / 60 < 24 }

// Case matters, since a title may begin with "Am" or "Est". fast/lookalikes.stet counts on "Uhr"
// being the only one that starts with a capital and a small letter.
pub table is_clock_word(word: [u8]) -> Bool {
  "am" or "AM" or "a.m" or "A.M" or "pm" or "PM" or "p.m" or "P.M" => true
  "UTC" or "GMT" or "BST" or "CET" or "CEST" or "EET" or "MSK" => true
  "ET" or "EST" or "EDT" or "CST" or "CDT" or "MST" or "MDT" => true
  "PT" or "PST" or "PDT" or "BRT" or "IST" or "WIB" or "SGT" => true
  "JST" or "KST" or "AEST" or "AEDT" or "Uhr" or "hrs" or "h" => true
  else => false
}

pub const word_byte = ascii_set_where(c => c is 'a'..='z' | 'A'..='Z' | '.')

// The word may touch the stamp, as in 8:00pm.
pub fn word_after(text: Str, at: Size) -> Str {
  require text.is_boundary(at)
  claim never panics
  claim terminates

  from = scan.skip_space(text, at)
  to = text.bytes.skip(from, word_byte)
  goes_on = text.get(to) is some(0xc3..=0xc9)  // An accented letter follows, as in "hôtel".
  if goes_on { "" } else { text[from..to].trim_suffix(".") }
}

// The span is empty unless exactly one space follows the word, so "John - 3:16" isn't a verse.
pub fn word_before(text: Str, at: Size) -> Span {
  require text.is_boundary(at)
  claim result.is_in(text)
  claim result.to == scan.skip_space_back(text, at)
  claim if result.to < at {
    result.from == 0 or not word_byte.has(text[result.from - 1])
  } else {
    result.from == result.to
  }

  claim every i in result.from..result.to { word_byte.has(text[i]) }
  claim never panics
  claim terminates

  to = scan.skip_space_back(text, at)
  if to == at { return Span { from: at, to } }
  var from = to
  while from > 0 and word_byte.has(text[from - 1]) { from -= 1 }
  Span { from, to }
}
