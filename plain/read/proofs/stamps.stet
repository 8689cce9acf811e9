part of stamps

// Between the ends of a range, there's only decoration, or decoration and "to".
pub proof fn dashes_are_not_words(text: Str, from: Int, to: Int) {
  require 0 <= from <= to, text.is_boundary(from), is_digit_at(text, to)

  spec span = dash_in(text, Span { from, to })
  spec dash = text.bytes[span.from..span.to]
  spec at = ink_from(text, from)
  claim if is_dash(dash) {
    at == to or (at + 2 <= to and appears_at(text, "to", at) and ink_from(text, at + 2) == to)
  }
}
