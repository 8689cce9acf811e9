// Cuts a title out of the text beside a stamp.

import ../scan { Span }

// Trims all of the decoration from the ends of a span that has words in it.
pub fn trimmed(text: Str, span: Span) -> Span {
  require span.is_in(text)

  Span { from: scan.skip_decoration(text, span.from), to: scan.skip_decoration_back(text, span.to) }
}

// Takes back the marks that belong to a trimmed title's words, from the decoration around it.
pub fn with_marks(text: Str, words: Span) -> Span {
  require words.is_in(text)

  limit = Span {
    from: scan.skip_decoration_back(text, words.from),
    to: scan.skip_decoration(text, words.to),
  }

  title = Span {
    from: words.from
      - size_of_prefix(text.bytes[limit.from..words.from], text.bytes[words.from..words.to]),
    to: words.to + size_of_suffix(text.bytes[words.to..limit.to]),
  }

  with_brackets_balanced(text, title, limit)
}

// Removes a number such as "1.", "2)", "3 -" or "04" from the start of a trimmed title, unless
// there are no words after it.
pub fn without_list_number(text: Str, title: Span) -> Span {
  require title.is_in(text)

  from = title.from
  var to = from
  while to < title.to and text[to].is_digit() { to += 1 }
  if to == from or to - from > 3 { return title }

  words = scan.skip_decoration(text, to)
  if words >= title.to { return title }

  is_list_number = match text.bytes[to..words] {
    [] => false
    [' '] => text[from] == '0' and to - from > 1  // "04 Song", but not "99 Balloons"
    [mark] => mark is '.' | ')' | ']' and not text[words].is_digit()
    [' ', '(' | '['] => false  // "21 (Remix)"
    else => true
  }

  if is_list_number { Span { from: words, to: title.to } } else { title }
}

// Keeps the first mark of "#1", "@name", ".NET" or "-5".
pub fn size_of_prefix(margin: [u8], words: [u8]) -> Size {
  match margin {
    [.., ' ', '#' | '@' | '.'] | ['#' | '@'] => 1
    [.., ' ', '-'] if words is ['0'..='9', ..] => 1
    else => 0
  }
}

// Keeps the last marks of "C++", "C#" or "U.S.".
pub fn size_of_suffix(margin: [u8]) -> Size {
  match margin {
    ['+', '+', ..] => 2
    ['.', '.', ..] => 0
    ['+' | '#' | '.', ..] => 1
    else => 0
  }
}

// Widens a title within `limit` to take back the other half of any bracket inside it.
pub fn with_brackets_balanced(text: [u8], title: Span, limit: Span) -> Span {
  // Most titles have no such bracket beside them, and their bytes needn't be read.
  first = opening_before(text, title.from, limit.from)
  if first is none and closing_after(text, title.to, limit.to) is none { return title }

  var unopened = 0, unclosed = 0
  for at in title.from..title.to {
    match bracket_at(text, at) {
      some(:opening) => unclosed += 1
      some(:closing(_)) => if unclosed > 0 { unclosed -= 1 } else { unopened += 1 }
      none => {}
    }
  }

  var from = title.from, to = title.to
  for _ in 0..unopened { from = opening_before(text, from, limit.from) else break }
  for _ in 0..unclosed { to = closing_after(text, to, limit.to) else break }
  Span { from, to }
}

// Returns the start of the nearest opening bracket in limit..end.
fn opening_before(text: [u8], end: Size, limit: Size) -> Size? {
  for at in reverse limit..end {
    if bracket_at(text, at) is some(:opening) { return at }
  }

  none
}

// Returns the end of the nearest closing bracket in start..limit.
fn closing_after(text: [u8], start: Size, limit: Size) -> Size? {
  for at in start..limit {
    if bracket_at(text, at) is some(:closing(size)) { return at + size }
  }

  none
}

pub type Bracket = opening | closing(Size)

const may_start_bracket: List<Bool> = List.filled_by(256, byte => {
  u8(byte) is '(' | '[' | '{' | '<' | ')' | ']' | '}' | '>' | 0xe3 | 0xef
})

pub inline fn bracket_at(text: [u8], at: Size) -> Bracket? {
  if not may_start_bracket[text[at]] { return none }

  match text[at..] {
    ['(' | '[' | '{' | '<', ..] => :opening
    [')' | ']' | '}' | '>', ..] => :closing(1)
    [0xe3, 0x80, 0x90, ..] | [0xef, 0xbc, 0x88, ..] => :opening     // 【 and （
    [0xe3, 0x80, 0x91, ..] | [0xef, 0xbc, 0x89, ..] => :closing(3)  // 】 and ）
    else => none
  }
}
