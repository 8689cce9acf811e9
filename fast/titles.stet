// Cuts a title out of the text beside a stamp.

import arrays
import hint
import ../read/titles as plain { bracket_at, closing_after, opening_before }
import ../scan/scan { Span }
import ./search { mask_from, min_size, skip_decoration, skip_decoration_back }

// Trims the decoration from a span, apart from the marks that belong to its words.
pub inline fn title_in(text: [u8], span: Span) -> Span {
  require text.size >= min_size, span.to <= text.size

  var from = skip_decoration(text, span.from, span.to)
  var to = skip_decoration_back(text, from, span.to)
  var may_have_brackets = false
  if from > span.from {
    may_have_brackets = may_have(text, span.from, from, byte => may_open(byte))
    if may_be_prefix[text[from - 1]] {
      from -= plain.size_of_prefix(text[span.from..from], text[from..to])
    }
  }

  if to < span.to {
    may_have_brackets |= may_have(text, to, span.to, byte => may_close(byte))
    to += plain.size_of_suffix(text[to..span.to])
  }

  if may_have_brackets {
    with_brackets_balanced(text, Span { from, to }, span)
  } else {
    Span { from, to }
  }
}

// Removes a number such as "1.", "2)", "3 -" or "04" from the start of a span, unless there are no
// words after it.
pub inline fn without_list_number(text: [u8], span: Span) -> Span {
  require text.size >= min_size, span.to <= text.size

  from = skip_decoration(text, span.from, span.to)
  var to = from
  while to < span.to and text[to].is_digit() { to += 1 }
  if to == from or to - from > 3 { return span }

  words = skip_decoration(text, to, span.to)
  if words == span.to { return span }

  is_list_number = match text[to..words] {
    [] => false
    [' '] => text[from] == '0' and to - from > 1
    [mark] => mark is '.' | ')' | ']' and not text[words].is_digit()
    [' ', '(' | '['] => false
    else => true
  }

  if is_list_number { Span { from: to, to: span.to } } else { span }
}

const may_be_prefix: [Bool; 256] = arrays.filled_by(byte => u8(byte) is '#' | '@' | '.' | '-')

// Only looks at one window, so it's true of any range that's longer.
inline fn may_have(text: [u8], from: Size, to: Size, matches: fn(u8) -> Bool) -> Bool {
  from + mask_from(text, from, matches).trailing_zeros() < to
}

// 0xe3 and 0xef start the wide brackets, among other characters.
inline fn may_open(byte: u8) -> Bool {
  (byte == '(') | (byte == '<') | (byte | 0x20 == '{') | (byte | 0x0c == 0xef)
}

inline fn may_close(byte: u8) -> Bool {
  (byte == ')') | (byte == '>') | (byte | 0x20 == '}') | (byte | 0x0c == 0xef)
}

// Widens a title within `limit` to take back the other half of any bracket inside it.
simd fn with_brackets_balanced(text: [u8], title: Span, limit: Span) -> Span {
  require text.size >= min_size, title.to <= text.size

  hint.no_inline()

  var unopened = 0, unclosed = 0
  for window in title.from..title.to by 32 {
    var found = mask_from(text, window, byte => may_open(byte) | may_close(byte))
    while found != 0 {
      at = window + found.trailing_zeros()
      if at >= title.to { break }
      found &= found - 1
      match bracket_at(text, at) {
        some(:opening) => unclosed += 1
        some(:closing(_)) => if unclosed > 0 { unclosed -= 1 } else { unopened += 1 }
        none => {}
      }
    }
  }

  var from = title.from, to = title.to
  for _ in 0..unopened { from = opening_before(text, from, limit.from) else break }
  for _ in 0..unclosed { to = closing_after(text, to, limit.to) else break }
  Span { from, to }
}
