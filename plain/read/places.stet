// Says where a stamp stands in its line, and so which side of it the title is on.

import ../../terms/text as terms { ink_from, is_line_feed_at, line_end }
import ../../terms/times { is_in_brackets, is_in_sentence, starts_closing_links }
import ../scan { Span }
import ./entry { Line }
import ./links { skip_links }
import ./stamps { Stamp }
import ./titles { is_list_number }

// Decoration is ignored. In "Part 2 1:30 (Soup)", the title could be on either side. In "2. 1:30",
// it could be the number, or on another line.
pub type Place = alone | numbered | start | end | either | middle

// The line may have lost its start, such as the heading of "Correction: 5:12 I meant grams".
pub fn place_of(text: Str, line: Line, stamp: Stamp) -> Place {
  proved require line.span().is_in(text), stamp.span.is_in(text), stamp.is_in(text)
  proved require line.from <= stamp.span.from,
    stamp.span.to <= line.to,
    line.to == line_end(text, line.from)
  claim if is_line_feed_at(text, line.from - 1) and is_in_sentence(text, stamp.span.from) {
    result is :middle
  }

  spec is_first = ink_from(text, line.from) == stamp.span.from
  spec is_last = ink_from(text, stamp.span.to) == line.to
  claim if is_first {
    result == if is_last { :alone } else { :start }
  } else if is_last {
    result
      == if is_list_number(text, titles.trimmed(text, line.before(stamp))) {
        :numbered
      } else {
        :end
      }
  } else {
    result is not :alone | :numbered
  }

  claim never panics
  claim terminates

  (from, next) = (scan.skip_decoration(text, line.from), scan.skip_decoration(text, stamp.span.to))
  if from == stamp.span.from {
    return if next == line.to { :alone } else { :start }
  }

  words = Span { from, to: scan.skip_decoration_back(text, stamp.span.from) }
  before = before_of(text, words, stamp)
  if next == line.to {
    return if before is :number { :numbered } else { :end }
  }

  place_among(text, before, Span { from: next, to: line.to })
}

// Places a stamp that has words on both sides.
pub inline fn place_among(text: Str, before: Before, after: Span) -> Place {
  proved require after.is_in(text)
  claim never panics
  claim terminates

  // The table says the same of every kind of remark, and this spares reading its links.
  has_remark = is_remark(text, after)
  if before is :words and has_remark { return :end }
  place_between(before, after_of(text, after, has_remark))
}

// The rows are in the order of NOTES.md's rules for a time with words on both sides.
table place_between(before: Before, after: After) -> Place {
  :words  | :words         => :middle  // Skip to 1:30 for soup
  :words  | _              => :end     // Soup 1:30 (hot)
  _       | :words         => :start   // Part 2 1:30 Soup
  _       | :bracketed     => :either  // Part 2 1:30 (Soup)
  _       | :plain_remark  => :end     // Part 2 1:30 (1999)
  :label  | :links         => :end     // Part 2 1:30 www.a.example
  :number | :links         => :either  // 2. 1:30 www.a.example
  :label  | :linked_remark => :either  // Part 2 1:30 https://a.example Soup
  :number | :linked_remark => :start   // 2. 1:30 https://a.example Soup
}

pub type Before =
  | number  // "2."
  | label   // "Part 2 -", or a heading such as "Chapters:" before 0:00
  | words

inline fn before_of(text: [u8], words: Span, stamp: Stamp) -> Before {
  proved require words.to <= stamp.span.from <= text.size

  if is_list_number(text, words) { return :number }
  bytes = text[words.from..words.to]
  is_numbered = bytes is [.., '0'..='9'] and bytes.count(byte => byte == ' ') <= 1
  is_heading = stamp.seconds == 0 and text[words.to..stamp.span.from].has(':')
  if is_numbered or is_heading { :label } else { :words }
}

// Links directly after a time are passed over, and what's left of the line decides its kind.
type After =
  | words
  | bracketed      // "(Soup)", which is a remark or a title
  | plain_remark   // "(1999)" or "https://a.example", which is never a title
  | links          // Any other links, with nothing after them
  | linked_remark  // Links and then words, which make a remark together: "https://a.example by Ann"

inline fn after_of(text: Str, after: Span, has_remark: Bool) -> After {
  proved require after.is_in(text), has_remark == is_remark(text, after)
  claim if has_remark {
    result is not :words
  } else if after.from < after.to and after.to == line_end(text, after.from) {
    result is :words or starts_closing_links(text, after.from)
  }

  claim never panics
  claim terminates

  next = skip_links(text, after)
  if next == after.from and not has_remark { return :words }
  if has_scheme(text, after) and (next == after.from or next >= after.to) { return :plain_remark }
  if next >= after.to { return :links }
  if is_bracketed(text, Span { from: next, to: after.to }) {
    return if text[next].is_digit() { :plain_remark } else { :bracketed }
  }

  if has_remark { :linked_remark } else { :words }
}

// A remark may follow a time that ends its line, whatever words it holds.
inline fn is_remark(text: [u8], words: Span) -> Bool {
  require words.to <= text.size

  has_scheme(text, words) or is_bracketed(text, words)
}

// This isn't the test for a link, on purpose. Any words may follow these two openings, so each one
// that's added here turns some sentences into chapters, as "www." would "See 1:30 www.a for more".
inline fn has_scheme(text: [u8], words: Span) -> Bool {
  require words.to <= text.size

  rest = text[words.from..words.to]
  rest.starts_with("https://") or rest.starts_with("http://")
}

// The words run to the end of their line, and their opening bracket was trimmed as decoration.
inline fn is_bracketed(text: [u8], words: Span) -> Bool {
  require words.to <= text.size
  claim if result { is_in_brackets(text, words.from, words.to) }

  text[..words.from] is [.., '(' | '['] and text[words.from..words.to].trim_end() is [.., ')' | ']']
}
