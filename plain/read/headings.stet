// Reads the lines that say what kind of list comes next.

import ../scan { Span }

pub type SideKind = correction | music | highlight

// A name comes before any shorter one that it starts with.
table Name     | words: Str     | side: SideKind? {
  chapters     | "chapters"     | none
  timestamps   | "timestamps"   | none
  timecodes    | "timecodes"    | none
  contents     | "contents"     | none
  tracklist    | "tracklist"    | none
  corrections  | "corrections"  | :correction
  correction   | "correction"   | :correction
  errata       | "errata"       | :correction
  music_used   | "music used"   | :music
  music        | "music"        | :music
  songs        | "songs"        | :music
  soundtrack   | "soundtrack"   | :music
  highlights   | "highlights"   | :highlight
  best_moments | "best moments" | :highlight
}

// `side` is none for a chapters heading. The span is its whole line, unless words follow its colon.
pub data Heading { side: SideKind?, span: Span, is_alone: Bool }

// Reads the start of the line at `from`.
pub fn heading_on(text: Str, from: Size) -> Heading? {
  require text.is_boundary(from)
  claim never panics
  claim terminates

  at = scan.skip_decoration(text, from)
  name = try Name.all.first_where(name => text.bytes[at..].starts_with_no_case_ascii(name.words))
  end = at + name.words.size
  next = scan.skip_decoration(text, end)
  is_alone = text.get(next) is none | some('\n')
  to = if is_alone { next } else { end + (try text.bytes[end..next].find(':')) + 1 }
  Heading { side: name.side, span: Span { from, to }, is_alone }
}

// Returns a side list's heading, if it starts the line at `from`.
pub fn side_heading_on(text: Str, from: Size) -> Heading? {
  require text.is_boundary(from)
  claim never panics
  claim terminates

  if may_start_side_name(text, scan.skip_decoration(text, from)) {
    heading_on(text, from)
  } else {
    none
  }
}

// These two look above the line that starts at `from`, with only blank lines between.
pub fn side_heading_above(text: Str, from: Size) -> Heading? {
  require text.is_boundary(from)
  claim never panics
  claim terminates

  end = end_of_words(text, from)
  if may_end_side_name(text, end) { heading_between(text, end, from) } else { none }
}

pub fn is_under_chapters_heading(text: Str, from: Size) -> Bool {
  require text.is_boundary(from)
  claim never panics
  claim terminates

  end = end_of_words(text, from)
  has_letters(chapters_endings, text, end - 4)
    and heading_between(text, end, from) is some(heading)
    and heading.side is none
}

// Returns the heading that `at` is in, if the lines after it are blank as far as `to`.
fn heading_between(text: Str, at: Size, to: Size) -> Heading? {
  claim never panics
  claim terminates

  heading = try heading_on(text, scan.start_of_line(text, at))
  if heading.is_alone and text[heading.span.to..to].is_blank() { heading } else { none }
}

// Goes back from `at` over any blank lines and decoration, and perhaps a few other characters.
pub fn end_of_words(text: [u8], at: Size) -> Size {
  require at <= text.size
  claim never panics
  claim terminates

  var end = at
  while end > 0 and not is_word_byte(text[end - 1]) { end -= 1 }
  end
}

// No decoration or space has one of these bytes, and most words in any language do.
pub inline fn is_word_byte(byte: u8) -> Bool {
  (byte is 'a'..='z')
    | (byte is 'A'..='Z')
    | (byte is '0'..='9')
    | (byte is 0xc3..=0xe0)
    | (byte is 0xe4..=0xee)
}

// Few lines are headings, and four letters at either end rule out nearly all the rest.
pub inline fn may_start_side_name(text: [u8], at: Size) -> Bool {
  has_letters(side_openings, text, at)
}

pub inline fn may_end_side_name(text: [u8], end: Size) -> Bool {
  has_letters(side_endings, text, end - 4)
}

// For each of four places, this has a bit for each name that has a given letter there. A letter is
// looked up by its low five bits, which are the same in either case.
type Letters = [[u16; 32]; 4]

const side_names: List<Text> =
  Name.all.filter(name => name.side is not none).map(name => "{name.words}")

const chapters_names: List<Text> =
  Name.all.filter(name => name.side is none).map(name => "{name.words}")

const side_openings: Letters = letters_of(side_names, _ => 0)
const side_endings: Letters = letters_of(side_names, name => name.size - 4)
const chapters_endings: Letters = letters_of(chapters_names, name => name.size - 4)

fn letters_of(names: [Text], offset: fn(Str) -> Int) -> Letters {
  var letters = [[u16(0); 32]; 4]
  for i, name in names {
    for place in 0..4 {
      letters[place][name[offset(name) + place] & 31] |= u16(1) << i
    }
  }

  letters
}

inline fn has_letters(letters: Letters, text: [u8], at: Int) -> Bool {
  if at < 0 or at > text.size - 4 { return false }
  var found: u16 = 0xffff
  for place in 0..4 { found &= letters[place][text[at + place] & 31] }
  found != 0
}
