// Reads the lines that say what kind of list comes next.

import ../../terms/text as terms {
  byte_at, has_no_digit, ink_from, is_line, is_line_feed_at, is_on_one_line,
}
import ../scan { Span }

pub type SideKind = correction | music | highlight

// A name comes before any shorter one that it starts with.
table Name     | words: Str     | side: SideKind? {
  chapters     | "chapters"     | none
  timestamps   | "timestamps"   | none
  timecodes    | "timecodes"    | none
  contents     | "contents"     | none
  tracklist    | "tracklist"    | none
  corrections  | "corrections"  | :correction
  correction   | "correction"   | :correction
  errata       | "errata"       | :correction
  music_used   | "music used"   | :music
  music        | "music"        | :music
  songs        | "songs"        | :music
  soundtrack   | "soundtrack"   | :music
  highlights   | "highlights"   | :highlight
  best_moments | "best moments" | :highlight
}

// `side` is none for a chapters heading. The span is its whole line, unless words follow its colon.
// Only "Correction:" and "Music:" start a note.
pub data Heading { side: SideKind?, span: Span, is_alone: Bool, starts_note: Bool }

// Reads the start of the line at `from`.
pub fn heading_on(text: Str, from: Size) -> Heading? {
  require text.is_boundary(from)
  claim if result is some(heading) {
    heading.span.from == from
      and heading.span.is_in(text)
      and ink_from(text, from) + 5 <= heading.span.to
      and is_on_one_line(text, from, heading.span.to)
      and has_no_digit(text, from, heading.span.to)
      and (not heading.is_alone or is_line_feed_at(text, heading.span.to))
  }

  claim result is none or may_start_name(text, ink_from(text, from))
  claim never panics
  claim terminates

  at = scan.skip_decoration(text, from)
  name = try name_at(text, at)
  end = at + name.words.size
  next = scan.skip_decoration(text, end)
  is_alone = text.get(next) is none | some('\n')
  to = if is_alone { next } else { end + (try text.bytes[end..next].find(':')) + 1 }
  starts_note = not is_alone and name is :correction | :music
  Heading { side: name.side, span: Span { from, to }, is_alone, starts_note }
}

// Returns the name that the text has at `at`, in any case.
inline fn name_at(text: [u8], at: Size) -> Name? {
  proved require at <= text.size
  claim if result is some(name) {
    may_start_name(text, at) and is_name_at(text, at, name.words.size)
  }

  claim never panics

  if not may_start_name(text, at) { return none }
  found = try Name.all.first_where(name => name.starts(text[at..]))
  proof names_are_words(text, at, found)
  found
}

// The first letter is only tested by itself for speed.
inline fn Name.starts(self, text: [u8]) -> Bool {
  text is [first, ..] and first | 0x20 == @words[0] and text.starts_with_no_case_ascii(@words)
}

spec fn is_name_at(text: [u8], at: Int, size: Int) -> Bool {
  size >= 5
    and at + size <= text.size
    and (every i in at..at + size { byte_at(text, i) is 'a'..='z' | 'A'..='Z' | ' ' })
}

proof fn names_are_words(text: [u8], at: Int, name: Name) {
  require 0 <= at <= text.size, text[at..].starts_with_no_case_ascii(name.words)
  claim is_name_at(text, at, name.words.size)
}

// Returns a side list's heading, if only a gap comes between it and the line at `from`.
pub fn side_heading_above(text: Str, from: Size) -> Heading? {
  proved require from <= text.size, is_line_feed_at(text, from - 1)
  claim if result is some(heading) {
    is_line(text, heading.span)
      and heading.span.to < from
      and has_no_digit(text, heading.span.from, from)
      and may_end_side_name(text, end_of_words(text, from))
  }

  claim never panics
  claim terminates

  end = end_of_words(text, from)
  if may_end_side_name(text, end) { heading_between(text, end, from) } else { none }
}

pub fn is_under_chapters_heading(text: Str, from: Size) -> Bool {
  proved require from <= text.size, is_line_feed_at(text, from - 1)
  claim never panics
  claim terminates

  end = end_of_words(text, from)
  may_end_chapters_name(text, end)
    and heading_between(text, end, from) is some(heading)
    and heading.side is none
}

// Returns the heading that `at` is in, if the lines after it are a gap as far as `to`.
fn heading_between(text: Str, at: Size, to: Size) -> Heading? {
  proved require at < to <= text.size, is_line_feed_at(text, to - 1)
  claim if result is some(heading) {
    is_line(text, heading.span)
      and heading.span.from <= at <= heading.span.to < to
      and has_no_digit(text, heading.span.from, heading.span.to)
  }

  claim never panics
  claim terminates

  heading = try heading_on(text, scan.start_of_line(text, at))
  if heading.is_alone and is_gap(text, Span { from: heading.span.to, to }) { heading } else { none }
}

// Between a heading and its list, each line may be blank or hold only decoration, such as "-----".
pub fn is_gap(text: Str, lines: Span) -> Bool {
  require lines.is_in(text)
  claim never panics
  claim terminates

  var at = lines.from
  while at < lines.to {
    end = scan.end_of_line(text, at)
    if scan.skip_decoration(text, at) < end and not text[at..end].is_blank() { return false }
    scan.advance(edit at, end + 1)
  }

  true
}

// Goes back from `at` over any blank lines and decoration, and perhaps a few other characters.
pub fn end_of_words(text: [u8], at: Size) -> Size {
  require at <= text.size
  claim result <= at, result == 0 or is_word_byte(text[result - 1])
  claim every i in result..at { not is_word_byte(text[i]) }
  claim never panics
  claim terminates

  var end = at
  while end > 0 and not is_word_byte(text[end - 1]) { end -= 1 }
  end
}

// No decoration or space has one of these bytes, and most words in any language do.
pub inline fn is_word_byte(byte: u8) -> Bool {
  (byte is 'a'..='z')
    | (byte is 'A'..='Z')
    | (byte is '0'..='9')
    | (byte is 0xc3..=0xe0)
    | (byte is 0xe4..=0xee)
}

// Few lines are headings, and four letters at either end rule out nearly all the rest. These count
// the names that match, since stopping at the first takes branches that are hard to predict.
pub inline fn may_start_name(text: [u8], at: Size) -> Bool {
  letters_at(text, at) is some(letters) and openings.count(opening => opening == letters) > 0
}

pub inline fn may_end_side_name(text: [u8], end: Size) -> Bool {
  letters_at(text, end - 4) is some(letters) and side_endings.count(ending => ending == letters) > 0
}

pub inline fn may_end_chapters_name(text: [u8], end: Size) -> Bool {
  letters_at(text, end - 4) is some(letters)
    and chapters_endings.count(ending => ending == letters) > 0
}

// Returns four letters as one number, which is the same in any case.
pub inline fn letters_at(text: [u8], at: Int) -> u32? { (try text.le32(at)) | 0x2020_2020 }

pub const openings: [u32; 16] = letters_of(_ => 0)

pub const side_endings: [u32; 16] =
  letters_of(name => if name.side is none { none } else { name.words.size - 4 })

const chapters_endings: [u32; 16] =
  letters_of(name => if name.side is none { name.words.size - 4 } else { none })

// Takes four letters from each name that has an offset. The rest is 0, which no letters are.
fn letters_of(offset: fn(Name) -> Int?) -> [u32; 16] {
  var letters = [u32(0); 16]
  for i, name in Name.all {
    if offset(name) is some(at) { letters[i] = name.words.bytes.load_le32(at) }
  }

  letters
}
