// Reads time stamps. The usual forms are read as one 64-bit word, and the rest by the plain rules.

import arrays
import hint
import ../read/stamps as plain { Stamp }
import ../scan/scan { Span }
import ./lookalikes
import ./search { min_size }

// Reads the stamp whose first colon is at `colon`, which has a digit on each side.
pub inline fn stamp_at(text: [u8], colon: Size) -> Stamp? {
  require colon < text.size

  if colon < 3 or colon + 8 > text.size { return unusual_stamp_at(text, colon) }

  // Each byte of "hh:mm:ss" becomes a digit's value, or 0 for a colon. A missing digit becomes 0.
  var digits = text.load_le64(colon - 2) ^ 0x3030_3a30_303a_3030
  has_tens = digits & 0xff <= 9
  has_hours = (digits >> 40) & 0xff == 0
  digits &= ~(u64(not has_tens) * 0xff)
  digits <<%= 24 * Int(not has_hours)

  // Adding these sets the top bit of a byte that's over 9, or over 5 for the tens of a 60th.
  margins = 0x767a_0076_7600_7676 + (u64(has_hours) << 26)
  from = colon - 1 - Int(has_tens)
  to = colon + 3 + 3 * Int(has_hours)
  is_usual = ((digits +% margins) | digits) & 0x8080_8080_8080_8080 == 0
    and not may_continue[text[from - 1]]
    and not (may_go_on[text[to]] and (text[to].is_digit() or text[to + 1].is_digit()))
  if not is_usual { return unusual_stamp_at(text, colon) }

  pairs = digits *% 10 +% (digits >> 8)
  seconds = Int(pairs & 0xff) * 3600 + Int((pairs >> 24) & 0xff) * 60 + Int((pairs >> 48) & 0xff)
  Stamp { span: Span { from, to }, seconds, has_hours }
}

fn unusual_stamp_at(text: [u8], colon: Size) -> Stamp? {
  require colon < text.size

  hint.no_inline()

  plain.stamp_at(text, colon)
}

// The bytes that can make a time part of something longer, before it and after it.
const may_continue: [Bool; 256] = arrays.filled_by(byte => {
  u8(byte) is '0'..='9' | 'a'..='z' | 'A'..='Z' | ':' | '.' | '/' | '='
})

const may_go_on: [Bool; 256] = arrays.filled_by(byte => u8(byte) is '0'..='9' | ':' | '.')

// Says whether two stamps of one line, with none between them, are the ends of a range.
pub inline fn forms_range(text: [u8], start: Stamp, end: Stamp) -> Bool {
  require text.size >= min_size, start.span.to <= end.span.from, end.span.to <= text.size

  var from = start.span.to, to = end.span.from
  while from < to and text[from] == ' ' { from += 1 }
  while from < to and text[to - 1] == ' ' { to -= 1 }
  to - from <= 3
    and text[from..to] is "-" | "–" | "—" | "~" | "〜" | "～" | "to" | "->" | "-->" | "→"
    and start.seconds < end.seconds
    and not start.is_range
    and lookalikes.of(text, start) != :scripture
    and lookalikes.of(text, end) != :time_of_day
}
