// Finishes a title that has had all of its decoration trimmed.

import ../plain/read/links { has_link_hint }
import ../plain/read/titles as plain { is_title }
import ../plain/scan { Span }
import ../terms/text as terms { ink_before, ink_from }
import ../terms/times { digits_end }
import ./index { Index }
import ./tables

pub spec fn is_indexed_title(index: Index, title: Span) -> Bool {
  is_title(index.text, title) and index.covers(title.from) and index.covers(title.to)
}

// Takes back the marks that belong to a title's words, and leaves out its links.
pub inline fn finished_title(index: Index, title: Span) -> Span {
  proved require is_indexed_title(index, title)
  claim result == links.finished_title(index.text, title)
  claim never panics

  text = index.text
  may_have_marks = may_be_prefix[text.get(title.from - 1) else 0]
    | may_be_suffix[text.get(title.to) else 0]
    | index.may_have_special(title)
  proof if not may_have_marks { has_no_marks(text, title) }
  if may_have_marks { widened(index, title) } else { title }
}

const may_be_prefix: [Bool; 256] = tables.filled_by(byte => u8(byte) is '#' | '@' | '.' | '-')

const may_be_suffix: [Bool; 256] = tables.filled_by(byte => {
  u8(byte) is '+' | '#' | '.' | '(' | '[' | '{' | '<' | 0xe2 | 0xe3 | 0xef
})

simd fn widened(index: Index, words: Span) -> Span {
  proved require is_indexed_title(index, words)
  claim result == links.finished_title(index.text, words)
  claim never panics

  // Usually a title has no link, no mark before it, and at most one pair of round brackets at its
  // end.
  text = index.text.bytes
  if not may_be_prefix[text.get(words.from - 1) else 0] {
    prove plain.size_of_prefix(
      text[ink_before(text, words.from)..words.from],
      text[words.from..words.to],
    ) == 0
    proof plain.suffix_is_decoration(index.text, words.to)

    first = index.next_special(words.from, words.to)
    if first >= words.to {
      to = words.to + plain.size_of_suffix(text[words.to..])
      return plain.with_empty_pairs(index.text, Span { from: words.from, to })
    }

    is_one_pair = text[first] == '('
      and text.get(words.to) == ')'
      and index.next_special(first + 1, words.to) >= words.to
    prove if is_one_pair { plain.opens_only_pair(text, words, first) }
    if is_one_pair {
      return plain.with_empty_pairs(index.text, Span { from: words.from, to: words.to + 1 })
    }
  }

  if has_link_hint(text, words) { return links.finished_title(index.text, words) }
  with_any_marks(index, words)
}

// Takes back a mark at each end of a title, the other half of any bracket inside it, and then any
// empty pairs.
simd fn with_any_marks(index: Index, words: Span) -> Span {
  proved require is_indexed_title(index, words)
  claim result == plain.with_marks(index.text, words)
  claim never panics

  limit = Span { from: index.skip_decoration_back(words.from), to: index.skip_decoration(words.to) }
  text = index.text.bytes
  title = Span {
    from: words.from
      - plain.size_of_prefix(text[limit.from..words.from], text[words.from..words.to]),
    to: words.to + plain.size_of_suffix(text[words.to..limit.to]),
  }

  proof plain.suffix_is_decoration(index.text, words.to)
  plain.with_empty_pairs(index.text, plain.with_brackets_balanced(index.text, title, limit))
}

// Removes a number such as "1.", "2)", "3 -" or "04" from the start of a title, unless there are no
// words after it.
pub inline fn without_list_number(index: Index, title: Span) -> Span {
  proved require is_indexed_title(index, title)
  claim result == plain.without_list_number(index.text, title)
  claim never panics

  (text, from) = (index.text.bytes, title.from)
  if not text[from].is_digit() { return title }

  var end = from + 1
  for _ in 0..3 { end += Int(text.get(end) is some('0'..='9')) }
  prove end == min(digits_end(text, from), from + 4)
  words = index.skip_decoration(end)
  if end - from > 3 or words >= title.to { return title }

  is_list_number = match text[end..words] {
    [] => false
    [' '] => text[from] == '0' and end - from > 1
    [separator] => separator is '.' | ')' | ']' and not text[words].is_digit()
    [' ', '(' | '['] => false
    else => true
  }

  if is_list_number { Span { from: words, to: title.to } } else { title }
}

proof fn has_no_marks(text: Str, title: Span) {
  require is_title(text, title), plain.has_no_bracket(text, title.from, title.to)
  require not may_be_prefix[text.get(title.from - 1) else 0]
  require not may_be_suffix[text.get(title.to) else 0]
  claim plain.with_marks(text, title) == title

  prove plain.size_of_suffix(text.bytes[title.to..ink_from(text, title.to)]) == 0
  prove plain.with_empty_pairs(text, title) == title
}
