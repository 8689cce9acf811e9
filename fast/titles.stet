// Cuts a title out of the text beside a stamp.
//
// The spans here have words in them, and a stamp or a line's edge on each side.

import arrays
import hint
import ../read/titles as plain { bracket_at, closing_after, opening_before }
import ../scan/scan { Span }
import ./index { Index }

// Trims the decoration from a span, apart from the marks that belong to its words.
pub inline fn title_in(index: Index, span: Span) -> Span {
  words = Span { from: index.skip_decoration(span.from), to: index.skip_decoration_back(span.to) }
  may_have_marks = may_be_prefix[index.text.get(words.from - 1) else 0]
    | may_be_suffix[index.text.get(words.to) else 0]
    | index.may_have_bracket(words)
  if may_have_marks { with_marks(index, words, span) } else { words }
}

const may_be_prefix: [Bool; 256] = arrays.filled_by(byte => u8(byte) is '#' | '@' | '.' | '-')
const may_be_suffix: [Bool; 256] = arrays.filled_by(byte => u8(byte) is '+' | '#' | '.')

// Widens a title within `limit` to take back a mark at each end, and then the other half of any
// bracket inside it.
inline fn with_marks(index: Index, words: Span, limit: Span) -> Span {
  hint.cold_path()

  text = index.text
  var unopened = 0, unclosed = 0, at = index.next_bracket(words.from, words.to)
  while at < words.to {
    match bracket_at(text, at) {
      some(:opening) => unclosed += 1
      some(:closing(_)) => if unclosed > 0 { unclosed -= 1 } else { unopened += 1 }
      none => {}
    }

    at = index.next_bracket(at + 1, words.to)
  }

  var from =
    words.from - plain.size_of_prefix(text[limit.from..words.from], text[words.from..words.to])
  var to = words.to + plain.size_of_suffix(text[words.to..limit.to])
  for _ in 0..unopened { from = opening_before(text, from, limit.from) else break }
  for _ in 0..unclosed { to = closing_after(text, to, limit.to) else break }
  Span { from, to }
}

// Removes a number such as "1.", "2)", "3 -" or "04" from the start of a span, unless there are no
// words after it.
pub inline fn without_list_number(index: Index, span: Span) -> Span {
  text = index.text
  from = index.skip_decoration(span.from)
  var to = from
  while to < span.to and text[to].is_digit() { to += 1 }
  if to == from or to - from > 3 { return span }

  words = index.skip_decoration(to)
  if words == span.to { return span }

  is_list_number = match text[to..words] {
    [] => false
    [' '] => text[from] == '0' and to - from > 1
    [mark] => mark is '.' | ')' | ']' and not text[words].is_digit()
    [' ', '(' | '['] => false
    else => true
  }

  if is_list_number { Span { from: to, to: span.to } } else { span }
}
