// The searches that the rest of the package makes in a description. vector.stet does them with SIMD
// masks, and plain.stet does them a character at a time.

// The bytes of a description from `from` up to, but not including, `to`.
pub data Span { from: Size, to: Size } where from <= to

// A span only means something in the text that it was found in.
pub fn Span.is_in(self, text: Str) -> Bool { text.is_boundary(@from) and text.is_boundary(@to) }

pub trait Scan {
  // Returns the first colon at or after `from` that has a digit on each side, or the text's size.
  next_colon(self, text: Str, from: Size) -> Size

  // Returns the line that `at` is in, without its line feed.
  line_around(self, text: Str, at: Size) -> Span
    require at <= text.size

  count_line_feeds(self, text: Str, span: Span) -> Size
    require span.is_in(text)

  // Returns where the decoration at the start of a span ends.
  skip_decoration(self, text: Str, span: Span) -> Size
    require span.is_in(text)

  // Returns where the decoration at the end of a span starts.
  skip_decoration_back(self, text: Str, span: Span) -> Size
    require span.is_in(text)
}

// Says whether a character beyond ASCII is decoration. Quotation marks and currency signs aren't,
// since they belong to the words beside them.
pub table is_ornament(code_point: Int) -> Bool {
  0xa0 or 0xb7                        => true  // The no-break space and the middle dot
  0x2000..=0x2017 or 0x2020..=0x206f  => true  // Spaces, dashes, bullets and direction marks
  0x20e3                              => true  // The keycap around a digit
  0x2190..=0x21ff or 0x2300..=0x2bff  => true  // Arrows, boxes, shapes and dingbats
  0x3000..=0x3002 or 0x3010 or 0x3011 => true  // The CJK space, stops and heavy brackets
  0x301c or 0x30fb                    => true  // The wave dash and the katakana middle dot
  0xfe00..=0xfe0f or 0xfeff           => true  // Variation selectors and the byte order mark
  0xff08..=0xff0f or 0xff1a..=0xff1e  => true  // Full-width punctuation
  0xff5c or 0xff5e                    => true  // The full-width bar and tilde
  0x1f000..=0x1faff                   => true  // Emoji
  0xe0020..=0xe007f                   => true  // The tags in a regional flag
  else                                => false
}
