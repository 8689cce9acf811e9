// Finds links, so that none gives a time, and leaves them out of a title.

part proofs/links

import unicode
import ../../terms/text as terms {
  byte_at, has_no_space, has_only_links, ink_before, ink_from, is_ink_at, is_link_hint_at,
  opens_link,
}
import ../scan { Span }
import ./titles { is_title, with_marks }

// Finishes a trimmed title. It has to stay a span of the text and can't be empty, so it only loses
// the links at its ends, and only if it has other words.
pub fn finished_title(text: Str, words: Span) -> Span {
  require words.is_in(text)
  claim result.is_in(text)
  claim ink_before(text, words.from) <= result.from, result.to <= ink_from(text, words.to)
  claim if is_title(text, words) {
    result.from < result.to
      and byte_at(text, result.from) > ' '
      and byte_at(text, result.to - 1) > ' '
  }

  claim if has_no_link_hint(text, words) { result == with_marks(text, words) }

  spec found = links_in(text, words)
  claim if found.is_empty() { result == with_marks(text, words) }

  // The title neither starts nor ends in a link, unless it has no other words.
  claim (every at in words.from..words.to { is_link_or_decoration(text, found, at) })
    or (every link in found {
      not link.from <= result.from < link.to and not link.from < result.to <= link.to
    })

  // No word is lost unless it's in a link.
  claim every at in words.from..words.to {
    result.from <= at < result.to or is_link_or_decoration(text, found, at)
  }

  claim never panics
  claim terminates

  if not has_link_hint(text, words) { return with_marks(text, words) }

  links = links_in(text, words)
  var from = words.from, to = words.to, earliest: Size = 0
  for i, link in links {
    invariant words.from <= from and (i == 0 or is_ink_at(text, from))
    invariant if i == 0 {
      from == words.from and earliest == 0
    } else {
      earliest == links[i - 1].to
    }

    invariant every at in words.from..from { is_link_or_decoration(text, links, at) }

    if link.from > from { break }
    (from, earliest) = (scan.skip_decoration(text, link.to), link.to)
  }

  for i, link in reverse links {
    invariant if i == links.size { to == words.to } else { to == ink_before(text, links[i].from) }
    invariant every at in to..words.to { is_link_or_decoration(text, links, at) }

    if link.to < to { break }
    to = scan.skip_decoration_back(text, link.from)
  }

  if from < to { with_marks(text, Span { from, to }, earliest) } else { with_marks(text, words) }
}

// A doubled slash or w is a hint of a link. Every link has one, and few other titles do.
pub inline fn has_link_hint(text: [u8], words: Span) -> Bool {
  require words.to <= text.size
  claim result == not has_no_link_hint(text, words)
  claim never panics

  for at in words.from..words.to - 1 {
    if is_link_hint(text[at], text[at + 1]) { return true }
  }

  false
}

// This uses & and |, since it's also a test for a SIMD mask.
pub inline fn is_link_hint(first: u8, second: u8) -> Bool {
  lower_case = first | 0x20
  (lower_case == second | 0x20) & ((lower_case == 'w') | (lower_case == '/'))
}

// Remembers the links of one line. Few times could be in one, so most lines are never searched.
pub data LineLinks { found: List<Span>? = none }

pub inline fn LineLinks.have(edit self, text: Str, at: Size) -> Bool {
  proved require terms.is_digit_at(text, at), @are_around(text, at)
  claim result == is_in_link(text, at), @are_around(text, at)
  claim never panics
  claim terminates

  if not may_be_in_link(text, at) { return false }
  if @found is none { @found = links_on(text, scan.line_around(text, at)) }
  links = @found else never
  links.get(links.partition_point(link => link.to <= at)) is some(link) and link.from <= at
}

// A link has at least four bytes before any digit, and no space.
pub inline fn may_be_in_link(text: Str, at: Size) -> Bool {
  proved require terms.is_digit_at(text, at)
  claim result or not is_in_link(text, at)
  claim never panics

  at >= 4 and text.bytes[at - 4..at].all(byte => byte is not ' ' | '\n')
}

fn links_on(text: Str, line: Span) -> List<Span> {
  require line.is_in(text)
  claim every link in result { is_link_in(text, line, link) }
  claim are_in_order(result)
  claim never panics
  claim terminates

  if has_link_hint(text, line) { links_in(text, line) } else { [] }
}

// Returns where the links that start some words end, with any decoration after them.
pub inline fn skip_links(text: Str, words: Span) -> Size {
  proved require words.is_in(text)
  claim words.from <= result, text.is_boundary(result)
  claim result == words.from or opens_link(text, words.from, words.to)
  claim has_only_links(text, words.from, result, words.to)
  claim never panics
  claim terminates

  var at = words.from
  if not starts_with_link(text, words) { return at }
  for link in links_in(text, words) {
    if link.from > at { break }
    at = scan.skip_decoration(text, link.to)
  }

  at
}

// Returns the link that starts some words.
pub fn link_at(text: Str, words: Span) -> Span? {
  require words.is_in(text)
  claim if result is some(link) { link.is_in(text) and opens_link(text, words.from, words.to) }
  claim never panics
  claim terminates

  if starts_with_link(text, words) { links_in(text, words).first() } else { none }
}

// Returns the links in a line or a trimmed title, in order.
fn links_in(text: Str, words: Span) -> List<Span> {
  require words.is_in(text)
  claim every link in result { is_link_in(text, words, link) }
  claim are_in_order(result)
  claim never panics
  claim terminates

  // A bracket may open in the decoration that was trimmed.
  var links = List<Span>(), open = OpenBrackets {}, at = scan.skip_decoration_back(text, words.from)
  while at < words.to {
    invariant every link in links { is_link_in(text, words, link) and link.to <= at }

    rest = Span { from: at, to: words.to }
    if starts_with_link(text, rest) {
      scan.advance(edit at, end_of_link(text, rest, open))
      links.push(Span { from: rest.from, to: at })
    } else {
      c = char_at(text, at)
      _ = open.count(c)
      scan.advance(edit at, at + c.utf8_size())
    }
  }

  links
}

pub inline fn starts_with_link(text: Str, span: Span) -> Bool {
  require span.is_in(text)
  claim if result { opens_link(text, span.from, span.to) }
  claim never panics

  if text.get(span.from - 1) is some('a'..='z' | 'A'..='Z' | '0'..='9') { return false }
  next = span.from + (size_of_opening(text.bytes[span.from..span.to]) else return false)
  if next == span.to { return false }
  c = char_at(text, next)
  unicode.is_letter(c) or unicode.is_digit(c)
}

inline fn size_of_opening(rest: [u8]) -> Size? {
  match rest {
    ['h' | 'H', 't' | 'T', 't' | 'T', 'p' | 'P', ':', '/', '/', ..] => 7
    ['h' | 'H', 't' | 'T', 't' | 'T', 'p' | 'P', 's' | 'S', ':', '/', '/', ..] => 8
    ['w' | 'W', 'w' | 'W', 'w' | 'W', '.', ..] => 4
    else => none
  }
}

// The link starts the span, and `around` has the brackets that are open there.
fn end_of_link(text: Str, span: Span, around: OpenBrackets) -> Size {
  require span.is_in(text)
  proved require opens_link(text, span.from, span.to)
  claim span.from < result <= span.to, text.is_boundary(result)
  claim has_no_space(text, span.from, result)
  claim never panics
  claim terminates

  var inside = OpenBrackets {}, at = span.from
  while at < span.to {
    invariant span.from <= at <= span.to and text.is_boundary(at) and inside.are_at_most(at)

    c = char_at(text, at)
    if c.is_space() or (inside.count(c) is some(kind) and around.has(kind)) { break }
    scan.advance(edit at, at + c.utf8_size())
  }

  at
}

inline fn char_at(text: Str, at: Size) -> Char {
  require text.is_boundary(at), at < text.size

  var rest = text[at..]
  rest.next_char() else never
}

type BracketKind = round | square | curly | angled | heavy | full_width

table kind_of(c: Char) -> BracketKind? {
  '(' or ')'   => :round
  '[' or ']'   => :square
  '{' or '}'   => :curly
  '<' or '>'   => :angled
  '【' or '】' => :heavy
  '（' or '）' => :full_width
  else         => none
}

type OpenBrackets { counts: [Int; 6] = [0; 6] }

fn OpenBrackets.has(self, kind: BracketKind) -> Bool { @counts[Int(kind)] > 0 }

// If `c` is a closing bracket that none of these is waiting for, returns its kind.
inline fn OpenBrackets.count(edit self, c: Char) -> BracketKind? {
  kind = try kind_of(c)
  is_opening = c is '(' | '[' | '{' | '<' | '【' | '（'
  if not is_opening and not @has(kind) { return kind }
  @counts[Int(kind)] += if is_opening { 1 } else { -1 }
  none
}
