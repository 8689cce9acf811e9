part of stamps

// Between the ends of a range, there's only decoration, or decoration and "to".
pub proof fn range_marks_are_not_words(text: Str, from: Int, to: Int) {
  require 0 <= from <= to, text.is_boundary(from), is_digit_at(text, to)

  spec span = mark_in(text, Span { from, to })
  spec mark = text.bytes[span.from..span.to]
  spec at = ink_from(text, from)
  claim if is_range_mark(mark) {
    at == to or (at + 2 <= to and appears_at(text, "to", at) and ink_from(text, at + 2) == to)
  }

  if not is_range_mark(mark) { return }
  if mark != "to" { dashes_are_decoration(text, span.from, span.to) } else { prove at == span.from }
}

proof fn dashes_are_decoration(text: [u8], from: Int, to: Int) {
  require 0 <= from < to <= text.size, is_range_mark(text[from..to]), text[from..to] != "to"
  claim every at in from..to { not is_ink_at(text, at) }
}
