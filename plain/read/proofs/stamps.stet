part of stamps

// Between the ends of a range, there's only decoration, or decoration and "to".
pub proof fn range_marks_are_not_words(text: Str, from: Int, to: Int) {
  require 0 <= from <= to, text.is_boundary(from), is_digit_at(text, to)

  spec span = mark_in(text, Span { from, to })
  spec mark = text.bytes[span.from..span.to]
  spec at = ink_from(text, from)
  claim if is_range_mark(mark) {
    at == to or (at + 2 <= to and appears_at(text, "to", at) and ink_from(text, at + 2) == to)
  }
}
