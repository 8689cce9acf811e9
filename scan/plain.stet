// The obvious way to do each search. It's what the vector scan is checked against, so it must not
// share that scan's code.

import ./scan { Scan, Span, is_ornament }

pub data PlainScan {}

pub PlainScan is Scan {
  fn next_colon(self, text: Str, from: Size) -> Size {
    for at in max(from, 1)..text.size - 1 {
      if text[at] == ':' and text[at - 1].is_digit() and text[at + 1].is_digit() { return at }
    }

    text.size
  }

  fn line_around(self, text: Str, at: Size) -> Span {
    var from = at, to = at
    while from > 0 and text[from - 1] != '\n' { from -= 1 }
    while to < text.size and text[to] != '\n' { to += 1 }
    Span { from, to }
  }

  fn count_line_feeds(self, text: Str, span: Span) -> Size {
    text.bytes[span.from..span.to].count(byte => byte == '\n')
  }

  fn skip_decoration(self, text: Str, span: Span) -> Size {
    var rest = text[span.from..span.to], at = span.from
    while rest.next_char() is some(c) and is_decoration(c) { at += c.utf8_size() }
    at
  }

  fn skip_decoration_back(self, text: Str, span: Span) -> Size {
    var rest = text[span.from..span.to], at = span.to
    while rest.next_back() is some(c) and is_decoration(c) { at -= c.utf8_size() }
    at
  }
}

const punctuation = ascii_set("#()*+,-./:;<=>@[\\]^_`\{|}~")

fn is_decoration(c: Char) -> Bool {
  code = Int(c)
  if code >= 128 { return is_ornament(code) }
  code <= 32 or code == 127 or punctuation.has(u8(code))
}
