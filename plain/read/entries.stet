// Finds the lines that could belong to a chapter list. A time in the middle of a sentence makes no
// entry, so nothing later can turn it into a chapter.

import ../scan { Span }
import ./stamps { Stamp, all_stamps }
import ./titles

// `words` holds the title, with its decoration still on. Only differences between `line`s matter.
pub data Entry { stamp: Stamp, words: Span, line: Size }

// An uploader keeps to one layout in a list, so each layout's entries are judged apart. A line such
// as "0:00 John 3:16" is in two of them.
pub data Layouts {
  time_first: List<Entry> = [],  // 0:00 Intro
  time_last: List<Entry> = [],   // Intro 0:00
  time_above: List<Entry> = [],  // The time has its own line, and the title has the next.
  time_below: List<Entry> = [],
  one_line: List<Entry> = [],  // 0:00 Intro | 1:30 Soup | 4:00 Pie
}

// Returns none if the text has no times at all.
pub fn by_layout(text: Str) -> Layouts? {
  stamps = all_stamps(text)
  if stamps.is_empty() { return none }

  var layouts = Layouts {}, number: Size = 0, counted_to: Size = 0, first: Size = 0
  layouts.time_first.reserve(stamps.size)
  layouts.time_last.reserve(stamps.size)
  while first < stamps.size {
    span = scan.line_around(text, stamps[first].span.from)
    number += scan.count_line_feeds(text, Span { from: counted_to, to: span.from })
    counted_to = span.to

    var end = first + 1
    while end < stamps.size and stamps[end].span.from < span.to { end += 1 }
    layouts.add_line(text, Line { span, number }, stamps[first..end])
    first = end
  }

  layouts
}

data Line { span: Span, number: Size }

fn Line.before(self, stamp: Stamp) -> Span { Span { from: @span.from, to: stamp.span.from } }
fn Line.after(self, stamp: Stamp) -> Span { Span { from: stamp.span.to, to: @span.to } }

fn Layouts.add_line(edit self, text: Str, line: Line, stamps: [Stamp]) {
  require not stamps.is_empty()

  (first, last) = (stamps[0], stamps[stamps.size - 1])
  first_place = place_of(text, line, first)
  last_place = if stamps.size == 1 { first_place } else { place_of(text, line, last) }
  if first_place is :start {
    @time_first.push(Entry { stamp: first, words: line.after(first), line: line.number })
  }

  if last_place is :end {
    words = titles.without_list_number(text, line.before(last))
    @time_last.push(Entry { stamp: last, words, line: line.number })
  }

  if first_place is :alone { @add_neighbors(text, line, first) }
  if first_place is :start and stamps.size >= 3 { @add_one_line_list(text, line, stamps) }
}

// Offers the line on each side of a bare time as its title.
fn Layouts.add_neighbors(edit self, text: Str, line: Line, stamp: Stamp) {
  if title_line(text, line.span.to + 1) is some(words) {
    @time_above.push(Entry { stamp, words, line: line.number })
  }

  if title_line(text, line.span.from - 1) is some(words) {
    @time_below.push(Entry { stamp, words, line: line.number })
  }
}

// Returns the line at a position, if there is one, and it has words but no time of its own.
fn title_line(text: Str, at: Int) -> Span? {
  if at < 0 or at > text.size { return none }
  span = scan.line_around(text, at)
  has_time = scan.next_colon(text[..span.to], span.from) < span.to
  if has_time or not has_words(text, span) { return none }
  titles.without_list_number(text, span)
}

// Adds nothing unless every time has a title, with a separator between that and the next time.
fn Layouts.add_one_line_list(edit self, text: Str, line: Line, stamps: [Stamp]) {
  var found = List<Entry>()
  for i, stamp in stamps {
    words = Span { from: stamp.span.to, to: stamps.get(i + 1)?.span.from else line.span.to }
    if not has_words(text, words) { return }
    if i + 1 < stamps.size and not ends_with_separator(text, words) { return }
    found.push(Entry { stamp, words, line: line.number })
  }

  @one_line.append(found)
}

fn has_words(text: Str, span: Span) -> Bool { scan.skip_decoration(text, span) < span.to }

fn ends_with_separator(text: Str, span: Span) -> Bool {
  not text[scan.skip_decoration_back(text, span)..span.to].is_blank()
}

// Where a stamp stands in its line, if decoration is ignored.
pub type Place = alone | start | end | middle

fn place_of(text: Str, line: Line, stamp: Stamp) -> Place {
  before = scan.skip_decoration(text, line.before(stamp))
  after = scan.skip_decoration(text, line.after(stamp))
  if before == stamp.span.from {
    return if after == line.span.to { :alone } else { :start }
  }

  if after == line.span.to { return :end }
  if is_remark(text[stamp.span.to..after], text[after..line.span.to]) { return :end }
  if is_label(text, Span { from: before, to: stamp.span.from }, stamp) { :start } else { :middle }
}

// Recognizes what may follow a time at the end of a line: a link, or a note in brackets.
pub fn is_remark(margin: [u8], words: [u8]) -> Bool {
  words.starts_with("https://")
    or words.starts_with("http://")
    or (margin is [.., '(' | '['] and words.trim_end() is [.., ')' | ']'])
}

// Recognizes what may come before a time at the start of a line: "2.", "Part 2 -", or a heading
// such as "Chapters:" before 0:00.
fn is_label(text: Str, span: Span, stamp: Stamp) -> Bool {
  end = scan.skip_decoration_back(text, span)
  words = text.bytes[span.from..end]
  is_numbered = words is [.., '0'..='9'] and words.count(byte => byte == ' ') <= 1
  is_numbered or (stamp.seconds == 0 and text.bytes[end..span.to].has(':'))
}
