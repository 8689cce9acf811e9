// Reads the lines that say what kind of list comes next.

import ../scan { Span }

const names: List<Text> = ["chapters", "timestamps", "timecodes", "contents", "tracklist"]

pub data Heading { line: Span }

// Reads the line that starts at `from`.
pub fn heading_on(text: Str, from: Size) -> Heading? {
  require text.is_boundary(from)
  claim never panics
  claim terminates

  at = scan.skip_decoration(text, from)
  name = try names.first_where(name => text.bytes[at..].starts_with_no_case_ascii(name))
  to = scan.skip_decoration(text, at + name.size)
  if text.get(to) is none | some('\n') { Heading { line: Span { from, to } } } else { none }
}

// Returns the heading above the line that starts at `from`, if only blank lines come between.
pub fn heading_above(text: Str, from: Size) -> Heading? {
  require text.is_boundary(from)
  claim never panics
  claim terminates

  end = end_of_words(text, from)
  if not may_end_name(text, end) { return none }
  heading = try heading_on(text, scan.start_of_line(text, end))
  if text[heading.line.to..from].is_blank() { heading } else { none }
}

// Goes back from `at` over any blank lines and decoration, and perhaps a few other characters.
pub fn end_of_words(text: [u8], at: Size) -> Size {
  require at <= text.size
  claim never panics
  claim terminates

  var end = at
  while end > 0 and not is_word_byte(text[end - 1]) { end -= 1 }
  end
}

// No decoration or space has one of these bytes, and most words in any language do.
pub inline fn is_word_byte(byte: u8) -> Bool {
  byte is 'a'..='z' | 'A'..='Z' | '0'..='9' | 0xc3..=0xe0 | 0xe4..=0xee
}

// Few lines are headings, and the last four letters rule out nearly all the rest.
pub inline fn may_end_name(text: [u8], end: Size) -> Bool {
  require end <= text.size

  end >= 4 and has_letters(endings, text, end - 4)
}

// For each of four places, this has a bit for each name that has a given letter there. A letter is
// looked up by its low five bits, which are the same in either case.
type Letters = [[u16; 32]; 4]

const endings: Letters = letters_of(name => name.size - 4)

fn letters_of(offset: fn(Str) -> Int) -> Letters {
  var letters = [[u16(0); 32]; 4]
  for i, name in names {
    for place in 0..4 {
      letters[place][name[offset(name) + place] & 31] |= u16(1) << i
    }
  }

  letters
}

inline fn has_letters(letters: Letters, text: [u8], at: Size) -> Bool {
  require at + 4 <= text.size

  var found: u16 = 0xffff
  for place in 0..4 { found &= letters[place][text[at + place] & 31] }
  found != 0
}
