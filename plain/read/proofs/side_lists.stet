// Says which heads a description has, and what's true of its side lists.

part of side_lists

// The text has the line's time and its title, on one line in the span.
pub spec fn TimedLine.is_in(self, text: Str, span: Span) -> Bool {
  @stamp.is_in(text)
    and @stamp.span.is_in(text)
    and not is_in_link(text, @stamp.span.from)
    and is_title(text, @title)
    and span.from <= @stamp.span.from < span.to
    and span.from <= @title.from < span.to
    and terms.share_a_line(text, @stamp.span.from, @title.from)
}

spec fn Readings.are_in(self, text: Str, span: Span) -> Bool {
  @pick(false).is_in(text, span) and @pick(true).is_in(text, span)
}

pub spec fn SideList.is_in(self, text: Str) -> Bool {
  are_whole_lines(text, @span) and (every line in @lines { line.is_in(text, @span) })
}

pub spec fn Head.is_in(self, text: Str) -> Bool {
  are_whole_lines(text, @span)
    and @first.are_in(text, @span)
    and line_end(text, @time_at()) == @span.to
}

spec fn Head.time_at(self) -> Int { @first.pick(false).stamp.span.from }

// The head's timed line starts at `from`, and is the first of its lines that has a digit.
pub spec fn Head.is_found_at(self, text: Str, from: Int) -> Bool {
  @is_in(text)
    and @span.from <= from <= @time_at()
    and @span.to == line_end(text, from)
    and has_no_digit(text, @span.from, from)
    and not has_no_colon(text, from, @span.to)
}

spec fn is_stamp_in_part(text: Str, part: Span, stamp: Stamp) -> Bool {
  text.is_boundary(part.from)
    and part.from <= stamp.span.from
    and is_stamp_of(text, Span { from: line_start(text, part.from), to: part.to }, stamp)
}

pub spec fn all_heads(text: Str) -> [Head] { heads_before(text, text.size + 1) }

pub spec fn heads_before(text: Str, at: Int) -> [Head] {
  opaque

  require starts_line(text, at)
  decreases at

  if at == 0 { return [] }
  from = line_start(text, at - 1)
  heads_before(text, from) + listed(head_at(text, from))
}

pub spec fn listed(head: Head?) -> [Head] {
  if head is some(found) { [found] } else { [] }
}

pub spec fn are_heads_in(heads: [Head], text: Str) -> Bool {
  heads.size <= text.size
    and (every head in heads { head.is_in(text) })
    and (every i in 1..heads.size { heads[i - 1].span.to < heads[i].span.from })
}

pub proof fn heads_are_in(text: Str, at: Int) {
  require starts_line(text, at)
  decreases at

  spec heads = heads_before(text, at)
  claim are_heads_in(heads, text),
    heads.size <= max(at - 1, 0),
    every head in heads { head.span.to < at }

  if at > 0 { heads_are_in(text, line_start(text, at - 1)) }
}

pub proof fn reads_head(text: Str, from: Int) {
  require starts_line(text, from), from <= text.size
  claim heads_before(text, line_end(text, from) + 1)
    == heads_before(text, from) + listed(head_at(text, from))
}

// No heading is above a line that comes directly after a time.
pub proof fn time_is_no_heading(text: Str, colon: Int) {
  require terms.is_colon_at(text, colon)

  spec next = line_end(text, colon) + 1
  claim next > text.size or head_above(text, next) is none
}

pub proof fn skips_heads(text: Str, from: Int, to: Int) {
  require starts_line(text, from), starts_line(text, to), from <= to, has_no_colon(text, from, to)
  decreases to
  claim heads_before(text, to) == heads_before(text, from)

  if from < to { skips_heads(text, from, line_start(text, to - 1)) }
}
