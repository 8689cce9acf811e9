// Reads the lines that say what kind of list comes next.

import masks
import ../scan { Span }

pub type SideKind = correction | music | highlight

// A name comes before any shorter one that it starts with.
table Name     | words: Str     | side: SideKind? {
  chapters     | "chapters"     | none
  timestamps   | "timestamps"   | none
  timecodes    | "timecodes"    | none
  contents     | "contents"     | none
  tracklist    | "tracklist"    | none
  corrections  | "corrections"  | :correction
  correction   | "correction"   | :correction
  errata       | "errata"       | :correction
  music_used   | "music used"   | :music
  music        | "music"        | :music
  songs        | "songs"        | :music
  soundtrack   | "soundtrack"   | :music
  highlights   | "highlights"   | :highlight
  best_moments | "best moments" | :highlight
}

// `side` is none for a chapters heading. The span is its whole line, unless words follow its colon.
pub data Heading { side: SideKind?, span: Span, is_alone: Bool }

// Reads the start of the line at `from`.
pub fn heading_on(text: Str, from: Size) -> Heading? {
  require text.is_boundary(from)
  claim never panics
  claim terminates

  at = scan.skip_decoration(text, from)
  name = try name_at(text, at)
  end = at + name.words.size
  next = scan.skip_decoration(text, end)
  is_alone = text.get(next) is none | some('\n')
  to = if is_alone { next } else { end + (try text.bytes[end..next].find(':')) + 1 }
  Heading { side: name.side, span: Span { from, to }, is_alone }
}

inline fn name_at(text: [u8], at: Size) -> Name? {
  if not may_start_name(text, at) { return none }
  likeliest = names_with(openings, text, at).trailing_zeros()
  Name.all[likeliest..].first_where(name => text[at..].starts_with_no_case_ascii(name.words))
}

// Returns a side list's heading, if only blank lines come between it and the line at `from`.
pub fn side_heading_above(text: Str, from: Size) -> Heading? {
  require text.is_boundary(from)
  claim never panics
  claim terminates

  end = end_of_words(text, from)
  if may_end_side_name(text, end) { heading_between(text, end, from) } else { none }
}

pub fn is_under_chapters_heading(text: Str, from: Size) -> Bool {
  require text.is_boundary(from)
  claim never panics
  claim terminates

  end = end_of_words(text, from)
  may_end_chapters_name(text, end)
    and heading_between(text, end, from) is some(heading)
    and heading.side is none
}

// Returns the heading that `at` is in, if the lines after it are blank as far as `to`.
fn heading_between(text: Str, at: Size, to: Size) -> Heading? {
  claim never panics
  claim terminates

  heading = try heading_on(text, scan.start_of_line(text, at))
  if heading.is_alone and text[heading.span.to..to].is_blank() { heading } else { none }
}

// Goes back from `at` over any blank lines and decoration, and perhaps a few other characters.
pub fn end_of_words(text: [u8], at: Size) -> Size {
  require at <= text.size
  claim never panics
  claim terminates

  var end = at
  while end > 0 and not is_word_byte(text[end - 1]) { end -= 1 }
  end
}

// No decoration or space has one of these bytes, and most words in any language do.
pub inline fn is_word_byte(byte: u8) -> Bool {
  (byte is 'a'..='z')
    | (byte is 'A'..='Z')
    | (byte is '0'..='9')
    | (byte is 0xc3..=0xe0)
    | (byte is 0xe4..=0xee)
}

// Few lines are headings, and four letters at either end rule out nearly all the rest.
pub inline fn may_start_name(text: [u8], at: Size) -> Bool { names_with(openings, text, at) != 0 }

pub inline fn may_end_side_name(text: [u8], end: Size) -> Bool {
  names_with(endings, text, end - 4) & side_names != 0
}

pub inline fn may_end_chapters_name(text: [u8], end: Size) -> Bool {
  names_with(endings, text, end - 4) & ~side_names != 0
}

// This has a bit for each name.
type Names = u16

const side_names: Names = masks.bitmask_x16(k => Name.all.get(k)?.side is not none)

// These hold four letters of each name, as a number.
const openings: [u32; 16] = letters_from(_ => 0)
const endings: [u32; 16] = letters_from(words => words.size - 4)

fn letters_from(offset: fn(Str) -> Int) -> [u32; 16] {
  var letters = [u32(0); 16]
  for i, name in Name.all { letters[i] = name.words.bytes.load_le32(offset(name.words)) }
  letters
}

inline fn names_with(letters: [u32; 16], text: [u8], at: Int) -> Names {
  lower_case = (text.le32(at) else 0) | 0x2020_2020
  masks.bitmask_x16(k => letters[k] == lower_case)
}
