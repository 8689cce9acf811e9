// Reads the lines that say what kind of list comes next.

import ../scan { Span }

pub type SideKind = correction | music | highlight

// A name comes before any shorter one that it starts with.
table Name     | words: Str     | side: SideKind? {
  chapters     | "chapters"     | none
  timestamps   | "timestamps"   | none
  timecodes    | "timecodes"    | none
  contents     | "contents"     | none
  tracklist    | "tracklist"    | none
  corrections  | "corrections"  | :correction
  correction   | "correction"   | :correction
  errata       | "errata"       | :correction
  music_used   | "music used"   | :music
  music        | "music"        | :music
  songs        | "songs"        | :music
  soundtrack   | "soundtrack"   | :music
  highlights   | "highlights"   | :highlight
  best_moments | "best moments" | :highlight
}

// `side` is none for a chapters heading. The span is its whole line, unless words follow its colon.
pub data Heading { side: SideKind?, span: Span, is_alone: Bool }

// Reads the start of the line at `from`.
pub fn heading_on(text: Str, from: Size) -> Heading? {
  require text.is_boundary(from)
  claim never panics
  claim terminates

  at = scan.skip_decoration(text, from)
  if not may_start_name(text, at) { return none }
  name = try Name.all.first_where(name => text.bytes[at..].starts_with_no_case_ascii(name.words))
  end = at + name.words.size
  next = scan.skip_decoration(text, end)
  is_alone = text.get(next) is none | some('\n')
  to = if is_alone { next } else { end + (try text.bytes[end..next].find(':')) + 1 }
  Heading { side: name.side, span: Span { from, to }, is_alone }
}

// Returns the heading above the line that starts at `from`, if only blank lines come between.
pub fn heading_above(text: Str, from: Size) -> Heading? {
  require text.is_boundary(from)
  claim never panics
  claim terminates

  end = end_of_words(text, from)
  if not may_end_name(text, end) { return none }
  heading = try heading_on(text, scan.start_of_line(text, end))
  if heading.is_alone and text[heading.span.to..from].is_blank() { heading } else { none }
}

// Goes back from `at` over any blank lines and decoration, and perhaps a few other characters.
pub fn end_of_words(text: [u8], at: Size) -> Size {
  require at <= text.size
  claim never panics
  claim terminates

  var end = at
  while end > 0 and not is_word_byte(text[end - 1]) { end -= 1 }
  end
}

// No decoration or space has one of these bytes, and most words in any language do.
pub inline fn is_word_byte(byte: u8) -> Bool {
  byte is 'a'..='z' | 'A'..='Z' | '0'..='9' | 0xc3..=0xe0 | 0xe4..=0xee
}

// Few lines are headings, and four letters at either end rule out nearly all the rest.
pub inline fn may_start_name(text: [u8], at: Size) -> Bool {
  at + 4 <= text.size and has_letters(openings, text, at)
}

pub inline fn may_end_name(text: [u8], end: Size) -> Bool {
  require end <= text.size

  end >= 4 and has_letters(endings, text, end - 4)
}

// For each of four places, this has a bit for each name that has a given letter there. A letter is
// looked up by its low five bits, which are the same in either case.
type Letters = [[u16; 32]; 4]

const openings: Letters = letters_of(_ => 0)
const endings: Letters = letters_of(name => name.size - 4)

fn letters_of(offset: fn(Str) -> Int) -> Letters {
  var letters = [[u16(0); 32]; 4]
  for i, name in Name.all {
    words = name.words
    for place in 0..4 {
      letters[place][words[offset(words) + place] & 31] |= u16(1) << i
    }
  }

  letters
}

inline fn has_letters(letters: Letters, text: [u8], at: Size) -> Bool {
  require at + 4 <= text.size

  var found: u16 = 0xffff
  for place in 0..4 { found &= letters[place][text[at + place] & 31] }
  found != 0
}
