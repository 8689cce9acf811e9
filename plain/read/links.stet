// Finds the links in a title.

import unicode
import ../scan { Span }

// Returns the links in a trimmed title, in order.
pub fn links_in(text: Str, words: Span) -> List<Span> {
  require words.is_in(text)
  claim never panics
  claim terminates

  // A bracket may open in the decoration that was trimmed.
  var links = List<Span>(), open = OpenBrackets {}, at = scan.skip_decoration_back(text, words.from)
  while at < words.to {
    rest = Span { from: at, to: words.to }
    if starts_with_link(text, rest) {
      scan.advance(edit at, end_of_link(text, rest, open))
      links.push(Span { from: rest.from, to: at })
    } else {
      c = char_at(text, at)
      _ = open.count(c)
      scan.advance(edit at, at + c.utf8_size())
    }
  }

  links
}

fn starts_with_link(text: Str, span: Span) -> Bool {
  require span.is_in(text)

  if text.get(span.from - 1) is some('a'..='z' | 'A'..='Z' | '0'..='9') { return false }
  next = span.from + (size_of_opening(text.bytes[span.from..span.to]) else return false)
  if next == span.to { return false }
  c = char_at(text, next)
  unicode.is_letter(c) or unicode.is_digit(c)
}

fn size_of_opening(rest: [u8]) -> Size? {
  match rest {
    ['h' | 'H', 't' | 'T', 't' | 'T', 'p' | 'P', ':', '/', '/', ..] => 7
    ['h' | 'H', 't' | 'T', 't' | 'T', 'p' | 'P', 's' | 'S', ':', '/', '/', ..] => 8
    ['w' | 'W', 'w' | 'W', 'w' | 'W', '.', ..] => 4
    else => none
  }
}

// The link starts the span, and `around` has the brackets that are open there.
fn end_of_link(text: Str, span: Span, around: OpenBrackets) -> Size {
  require span.is_in(text)

  var inside = OpenBrackets {}, at = span.from
  while at < span.to {
    c = char_at(text, at)
    if c.is_space() or (inside.count(c) is some(kind) and around.has(kind)) { break }
    scan.advance(edit at, at + c.utf8_size())
  }

  at
}

fn char_at(text: Str, at: Size) -> Char {
  require text.is_boundary(at), at < text.size

  var rest = text[at..]
  rest.next_char() else never
}

table BracketKind | opening: Char | closing: Char {
  round           | '('           | ')'
  square          | '['           | ']'
  curly           | '{'           | '}'
  angled          | '<'           | '>'
  heavy           | '【'          | '】'
  full_width      | '（'          | '）'
}

type OpenBrackets { counts: [Int; 6] = [0; 6] }

fn OpenBrackets.has(self, kind: BracketKind) -> Bool { @counts[Int(kind)] > 0 }

// If `c` is a closing bracket that none of these is waiting for, returns its kind.
fn OpenBrackets.count(edit self, c: Char) -> BracketKind? {
  kind = try BracketKind.all.first_where(kind => c == kind.opening or c == kind.closing)
  if c == kind.closing and not @has(kind) { return kind }
  @counts[Int(kind)] += if c == kind.opening { 1 } else { -1 }
  none
}
