// Cuts a title out of the text beside a stamp.

import ../../terms/text as terms {
  byte_at, ink_before, ink_from, is_bracket_at, is_ink_at, is_on_one_line,
}
import ../../terms/times { digits_end }
import ../scan { Span }

// A trimmed title is whole characters on one line, and neither starts nor ends with decoration.
pub spec fn is_title(text: Str, span: Span) -> Bool {
  span.from < span.to
    and span.is_in(text)
    and is_on_one_line(text, span.from, span.to)
    and is_ink_at(text, span.from)
    and is_ink_at(text, span.to - 1)
}

// Trims all of the decoration from the ends of a span. It's left empty if it has no words.
pub fn trimmed(text: Str, span: Span) -> Span {
  require span.is_in(text)
  spec has_words = is_on_one_line(text, span.from, span.to) and ink_from(text, span.from) < span.to
  claim if has_words {
    result.from == ink_from(text, span.from)
      and result.to == ink_before(text, span.to)
      and is_title(text, result)
  }

  claim never panics
  claim terminates

  (from, to) = (scan.skip_decoration(text, span.from), scan.skip_decoration_back(text, span.to))
  if from < to { Span { from, to } } else { Span { from: span.to, to: span.to } }
}

// A mark is punctuation that belongs to a word, as in "C++". This takes back a trimmed title's
// marks and brackets from the decoration around it, but none from before `earliest`.
pub fn with_marks(text: Str, words: Span, earliest: Size = 0) -> Span {
  require words.is_in(text), earliest <= words.from, text.is_boundary(earliest)
  claim max(earliest, ink_before(text, words.from)) <= result.from <= words.from
  claim words.to <= result.to <= ink_from(text, words.to)
  claim result.is_in(text)
  claim result.from == words.from or byte_at(text, result.from) > ' '
  claim result.to == words.to or byte_at(text, result.to - 1) > ' '
  claim never panics
  claim terminates

  limit = Span {
    from: max(earliest, scan.skip_decoration_back(text, words.from)),
    to: scan.skip_decoration(text, words.to),
  }

  title = Span {
    from: words.from
      - size_of_prefix(text.bytes[limit.from..words.from], text.bytes[words.from..words.to]),
    to: words.to + size_of_suffix(text.bytes[words.to..limit.to]),
  }

  with_empty_pairs(text, with_brackets_balanced(text, title, limit))
}

// Keeps the brackets of "main()" or "int[][]".
pub inline fn with_empty_pairs(text: Str, title: Span) -> Span {
  proved require title.is_in(text)
  claim result.from == title.from, title.to <= result.to <= ink_from(text, title.to)
  claim result.is_in(text)
  claim result == title or byte_at(text, result.to - 1) > ' '
  claim result == title or size_of_empty_pair(text.bytes[title.to..]) is not none
  claim never panics
  claim terminates

  var to = title.to
  while size_of_empty_pair(text.bytes[to..]) is some(size) {
    prove is_utf8(text)
    to += size
  }

  Span { from: title.from, to }
}

inline fn size_of_empty_pair(rest: [u8]) -> Size? {
  match rest {
    ['(', ')', ..] | ['[', ']', ..] | ['{', '}', ..] | ['<', '>', ..] => 2
    [0xe3, 0x80, 0x90, 0xe3, 0x80, 0x91, ..] => 6  // 【】
    [0xef, 0xbc, 0x88, 0xef, 0xbc, 0x89, ..] => 6  // （）
    else => none
  }
}

// Removes a number such as "1.", "2)", "3 -" or "04" from the start of a trimmed title, unless
// there are no words after it.
pub fn without_list_number(text: Str, title: Span) -> Span {
  require title.is_in(text)
  proved require is_title(text, title)
  claim is_title(text, result), title.from <= result.from, result.to == title.to
  claim never panics
  claim terminates

  from = title.from
  to = skip_digits(text, from)
  if to == from or to - from > 3 { return title }

  words = scan.skip_decoration(text, to)
  if words >= title.to { return title }

  is_list_number = match text.bytes[to..words] {
    [] => false
    [' '] => text[from] == '0' and to - from > 1  // "04 Song", but not "99 Balloons"
    [separator] => separator is '.' | ')' | ']' and not text[words].is_digit()
    [' ', '(' | '['] => false  // "21 (Remix)"
    else => true
  }

  if is_list_number { Span { from: words, to: title.to } } else { title }
}

// Says whether a trimmed title is nothing but the number of a "1." or a "12)".
pub inline fn is_list_number(text: [u8], title: Span) -> Bool {
  proved require title.to <= text.size

  text[title.from..title.to] is ['0'..='9']
    | ['0'..='9', '0'..='9']
    | ['0'..='9', '0'..='9', '0'..='9']
}

fn skip_digits(text: Str, from: Size) -> Size {
  require text.is_boundary(from)
  claim result == digits_end(text, from), text.is_boundary(result)

  var to = from
  while to < text.size and text[to].is_digit() { to += 1 }
  to
}

// Keeps the first mark of "#1", "@name", ".NET" or "-5".
pub fn size_of_prefix(margin: [u8], words: [u8]) -> Size {
  match margin {
    [.., ' ', '#' | '@' | '.'] | ['#' | '@'] => 1
    [.., ' ', '-'] if words is ['0'..='9', ..] => 1
    else => 0
  }
}

// Keeps the last marks of "C++", "C#", "B♭" or "U.S.".
pub fn size_of_suffix(margin: [u8]) -> Size {
  match margin {
    ['+', '+', ..] => 2
    ['.', '.', ..] => 0
    ['+' | '#' | '.', ..] => 1
    [0xe2, 0x99, 0xad..=0xaf, ..] => 3  // ♭, ♮ and ♯
    else => 0
  }
}

// A suffix is whole characters of decoration, so it doesn't matter how much text is read for it.
pub proof fn suffix_is_decoration(text: Str, at: Int) {
  require 0 <= at, text.is_boundary(at)

  spec size = size_of_suffix(text.bytes[at..])
  claim size_of_suffix(text.bytes[at..ink_from(text, at)]) == size, text.is_boundary(at + size)

  prove is_utf8(text)
}

// Widens a title within `limit` to take back the other half of any bracket inside it.
pub fn with_brackets_balanced(text: Str, title: Span, limit: Span) -> Span {
  proved require limit.from <= title.from,
    title.to <= limit.to,
    title.is_in(text),
    limit.is_in(text)
  claim limit.from <= result.from <= title.from,
    title.to <= result.to <= limit.to,
    result.is_in(text)
  claim result.from == title.from or byte_at(text, result.from) > ' '
  claim result.to == title.to or byte_at(text, result.to - 1) > ' '
  claim if has_no_bracket(text, title.from, title.to) { result == title }
  claim every at in title.from..title.to {
    if opens_only_pair(text, title, at) and title.to < limit.to {
      result.from == title.from and result.to == title.to + 1
    }
  }

  claim never panics
  claim terminates

  // Most titles have no such bracket beside them, and their bytes needn't be read.
  first = opening_before(text, title.from, limit.from)
  if first is none and closing_after(text, title.to, limit.to) is none { return title }

  (unopened, unclosed) = count_unpaired(text, title)
  var from = title.from, to = title.to
  for _ in 0..unopened { from = opening_before(text, from, limit.from) else break }

  for i in 0..unclosed {
    invariant if i == 0 {
      to == title.to
    } else {
      i > 1 or byte_at(text, title.to) != ')' or to == title.to + 1
    }

    to = closing_after(text, to, limit.to) else break
  }

  Span { from, to }
}

pub spec fn has_no_bracket(text: [u8], from: Int, to: Int) -> Bool {
  every at in from..to { not is_bracket_at(text, at) }
}

// The title's only bracket is a round one at `at`, whose other half comes right after the title.
pub spec fn opens_only_pair(text: [u8], title: Span, at: Int) -> Bool {
  byte_at(text, at) == '('
    and byte_at(text, title.to) == ')'
    and has_no_bracket(text, title.from, at)
    and has_no_bracket(text, at + 1, title.to)
}

// Returns how many of a title's brackets are never opened, and how many are never closed.
inline fn count_unpaired(text: [u8], title: Span) -> (Int, Int) {
  proved require title.to <= text.size
  claim if has_no_bracket(text, title.from, title.to) { result == (0, 0) }
  claim every at in title.from..title.to {
    if opens_only_pair(text, title, at) { result == (0, 1) }
  }

  claim never panics

  var unopened = 0, unclosed = 0
  for at in title.from..title.to {
    invariant if has_no_bracket(text, title.from, at) { unopened == 0 and unclosed == 0 }

    match bracket_at(text, at) {
      some(:opening) => unclosed += 1
      some(:closing(_)) => if unclosed > 0 { unclosed -= 1 } else { unopened += 1 }
      none => {}
    }
  }

  (unopened, unclosed)
}

// Returns the start of the nearest opening bracket in limit..end.
fn opening_before(text: [u8], end: Size, limit: Size) -> Size? {
  proved require end <= text.size
  claim if result is some(at) { limit <= at < end and is_bracket_at(text, at) }
  claim never panics

  for at in reverse limit..end {
    if bracket_at(text, at) is some(:opening) { return at }
  }

  none
}

// Returns the end of the nearest closing bracket in start..limit, apart from an empty pair's.
fn closing_after(text: Str, start: Size, limit: Size) -> Size? {
  proved require text.is_boundary(limit)
  claim if result is some(end) {
    start < end <= limit and text.is_boundary(end) and byte_at(text, end - 1) > ' '
  }

  claim if start < limit and byte_at(text, start) == ')' { result == start + 1 }
  claim never panics

  prove is_utf8(text)
  var at = start
  while at < limit {
    if bracket_at(text, at) is some(:closing(size)) { return at + size }
    at += size_of_empty_pair(text.bytes[at..]) else 1
  }

  none
}

pub type Bracket = opening | closing(Size)

const may_start_bracket: List<Bool> = List.filled_by(256, byte => {
  u8(byte) is '(' | '[' | '{' | '<' | ')' | ']' | '}' | '>' | 0xe3 | 0xef
})

pub inline fn bracket_at(text: [u8], at: Size) -> Bracket? {
  require at < text.size

  if not may_start_bracket[text[at]] { return none }

  match text[at..] {
    ['(' | '[' | '{' | '<', ..] => :opening
    [')' | ']' | '}' | '>', ..] => :closing(1)
    [0xe3, 0x80, 0x90, ..] | [0xef, 0xbc, 0x88, ..] => :opening     // 【 and （
    [0xe3, 0x80, 0x91, ..] | [0xef, 0xbc, 0x89, ..] => :closing(3)  // 】 and ）
    else => none
  }
}
