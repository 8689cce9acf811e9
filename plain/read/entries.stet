// Finds the lines that could belong to a chapter list. A time in the middle of a sentence makes no
// entry, so nothing later can turn it into a chapter.

import ../scan { Span }
import ./entry { Entry, Layout }
import ./stamps { Stamp, stamps_in }
import ./titles

pub data Layouts {
  time_first: List<Entry> = [],  // 0:00 Intro
  time_last: List<Entry> = [],   // Intro 0:00
  time_above: List<Entry> = [],  // The time has its own line, and the title has the next.
  time_below: List<Entry> = [],
  one_line: List<Entry> = [],  // 0:00 Intro | 1:30 Soup | 4:00 Pie
}

pub fn Layouts.entries(self, layout: Layout) -> [Entry] {
  match layout {
    :time_first => @time_first
    :time_last => @time_last
    :time_above => @time_above
    :time_below => @time_below
    :one_line => @one_line
  }
}

// Returns none if the text has no times at all.
pub fn by_layout(text: Str) -> Layouts? {
  top = scan.line_around(text, try scan.first_colon(text, Span { from: 0, to: text.size })).from
  var layouts = Layouts {}, has_times = false, number: Size = 0, at = top
  while scan.first_colon(text, Span { from: at, to: text.size }) is some(colon) {
    span = scan.line_around(text, colon)
    number += scan.count_line_feeds(text, Span { from: at, to: span.from })
    at = span.to

    stamps = stamps_in(text, span)
    if stamps.is_empty() { continue }
    layouts.add_line(text, Line { span, number }, stamps)
    has_times = true
  }

  if has_times { layouts } else { none }
}

data Line { span: Span, number: Size }

fn Line.before(self, stamp: Stamp) -> Span { Span { from: @span.from, to: stamp.span.from } }
fn Line.after(self, stamp: Stamp) -> Span { Span { from: stamp.span.to, to: @span.to } }

fn Layouts.add_line(edit self, text: Str, line: Line, stamps: [Stamp]) {
  require not stamps.is_empty()

  (first, last) = (stamps[0], stamps[stamps.size - 1])
  first_place = place_of(text, line, first)
  last_place = if stamps.size == 1 { first_place } else { place_of(text, line, last) }
  if first_place is :start {
    @time_first.push(Entry(first, titles.trimmed(text, line.after(first)), line.number))
  }

  if last_place is :end {
    title = titles.without_list_number(text, titles.trimmed(text, line.before(last)))
    @time_last.push(Entry(last, title, line.number))
  }

  if first_place is :alone { @add_neighbors(text, line, first) }
  if first_place is :start and stamps.size >= 3 { @add_one_line_list(text, line, stamps) }
}

// Offers the line on each side of a bare time as its title.
fn Layouts.add_neighbors(edit self, text: Str, line: Line, stamp: Stamp) {
  if title_line(text, line.span.to + 1) is some(title) {
    @time_above.push(Entry(stamp, title, line.number))
  }

  if title_line(text, line.span.from - 1) is some(title) {
    @time_below.push(Entry(stamp, title, line.number))
  }
}

// Returns the title on the line at a position, if there is such a line, and it has words but no
// time of its own.
fn title_line(text: Str, at: Int) -> Span? {
  if at < 0 or at > text.size { return none }
  span = scan.line_around(text, at)
  has_time = scan.first_colon(text, span) is not none
  if has_time or not has_words(text, span) { return none }
  titles.without_list_number(text, titles.trimmed(text, span))
}

// Adds nothing unless every time has a title, with a separator between that and the next time.
fn Layouts.add_one_line_list(edit self, text: Str, line: Line, stamps: [Stamp]) {
  var found = List<Entry>()
  for i, stamp in stamps {
    words = Span { from: stamp.span.to, to: stamps.get(i + 1)?.span.from else line.span.to }
    if not has_words(text, words) { return }
    if i + 1 < stamps.size and not ends_with_separator(text, words) { return }
    found.push(Entry(stamp, titles.trimmed(text, words), line.number))
  }

  @one_line.append(found)
}

fn has_words(text: Str, span: Span) -> Bool { scan.skip_decoration(text, span.from) < span.to }

fn ends_with_separator(text: Str, span: Span) -> Bool {
  not text[scan.skip_decoration_back(text, span.to)..span.to].is_blank()
}

// Where a stamp stands in its line, if decoration is ignored.
pub type Place = alone | start | end | middle

fn place_of(text: Str, line: Line, stamp: Stamp) -> Place {
  before = scan.skip_decoration(text, line.span.from)
  after = scan.skip_decoration(text, stamp.span.to)
  if before == stamp.span.from {
    return if after == line.span.to { :alone } else { :start }
  }

  if after == line.span.to { return :end }
  if is_remark(text[stamp.span.to..after], text[after..line.span.to]) { return :end }
  if is_label(text, Span { from: before, to: stamp.span.from }, stamp) { :start } else { :middle }
}

// Recognizes what may follow a time at the end of a line: a link, or a note in brackets.
pub fn is_remark(margin: [u8], words: [u8]) -> Bool {
  words.starts_with("https://")
    or words.starts_with("http://")
    or (margin is [.., '(' | '['] and words.trim_end() is [.., ')' | ']'])
}

// Recognizes what may come before a time at the start of a line: "2.", "Part 2 -", or a heading
// such as "Chapters:" before 0:00.
fn is_label(text: Str, span: Span, stamp: Stamp) -> Bool {
  end = scan.skip_decoration_back(text, span.to)
  words = text.bytes[span.from..end]
  is_numbered = words is [.., '0'..='9'] and words.count(byte => byte == ' ') <= 1
  is_numbered or (stamp.seconds == 0 and text.bytes[end..span.to].has(':'))
}
