part of classify

spec fn ascii_classes(byte: u8) -> u8 { by_high_half[byte >> 4] & by_low_half[byte & 15] }

spec fn wide_classes(text: [u8], at: Int) -> u8 {
  require 0 <= at, at + 2 < text.size

  if text[at] < 0xc0 { return 0 }
  by_first[text[at] & 63] & by_second[text[at + 1] & 63] & by_third[text[at + 2] & 63]
}

// The tables put a byte in the right classes, or else leave it in doubt.
spec fn are_classes_of(text: [u8], at: Int, ascii: u8, wide: u8) -> Bool {
  byte = byte_at(text, at)
  (ascii & content_classes != 0) == (byte >= 0x80 or is_ascii_word(byte))
    and (if wide == doubtful {
      byte >= 0xc0 and wide & ~doubtful == 0
    } else {
      (wide & ~doubtful != 0) == starts_ornament(text, at)
    })
    and (not is_bracket_at(text, at) or (ascii & bracket_classes) | (wide & wide_brackets) != 0)
}

proof fn tables_are_right(text: [u8], at: Int) {
  require 0 <= at, at + 2 < text.size, text[at] < 0xc0 or utf8_whole(text, at)
  claim are_classes_of(text, at, ascii_classes(text[at]), wide_classes(text, at))

  (ascii, wide) = (ascii_classes(text[at]), wide_classes(text, at))
  prove if wide != doubtful { (wide != 0) == starts_ornament(text, at) }
}

proof fn decodes_code_point(text: [u8], at: Int) {
  require 0 <= at < text.size
  claim if text.decode_char(at) is some((c, _)) { Int(c) == utf8_point(text, at) }
}
