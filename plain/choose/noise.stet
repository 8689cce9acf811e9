// Weighs the lookalikes in a list. One by itself proves little: "John 3:16" between two chapters,
// in order, is a chapter about John.

import ../read/entry { Entry, are_in, is_part_of }
import ../read/links { skip_links }
import ../read/lookalikes { Lookalike }
import ../scan { Span }
import ./reasons { NoChapters }

// Drops the lookalikes at each end of a list, where no chapters around them speak for them.
pub fn trimmed(text: Str, list: [Entry]) -> [Entry] {
  from list
  proved require are_in(list, text)
  claim result == without_lookalike_ends(text, list)
  claim are_in(result, text), result.size <= list.size, is_part_of(result, list)
  claim never panics
  claim terminates

  var rest = list
  while rest is [first, ..] and lookalikes.of(text, first.stamp()) is not none {
    invariant are_in(rest, text) and rest.size <= list.size
    invariant without_lookalike_ends(text, rest) == without_lookalike_ends(text, list)

    rest = rest[1..]
  }

  while rest is [.., last] and lookalikes.of(text, last.stamp()) is not none {
    invariant are_in(rest, text)
      and rest.size <= list.size
      and (rest.is_empty() or not is_lookalike(text, rest[0]))
    invariant without_lookalike_ends(text, rest) == without_lookalike_ends(text, list)

    rest = rest[..rest.size - 1]
  }

  proof trimmed_is_part(text, list, 0, list.size)
  rest
}

pub spec fn without_lookalike_ends(text: Str, list: [Entry]) -> [Entry] {
  decreases list.size

  if list.is_empty() { return list }
  if is_lookalike(text, list[0]) { return without_lookalike_ends(text, list[1..]) }
  last = list.size - 1
  if is_lookalike(text, list[last]) { without_lookalike_ends(text, list[..last]) } else { list }
}

proof fn trimmed_is_part(text: Str, list: [Entry], from: Int, to: Int) {
  require 0 <= from <= to <= list.size
  decreases to - from
  claim is_part_of(without_lookalike_ends(text, list[from..to]), list)

  if from < to {
    trimmed_is_part(text, list, from + 1, to)
    trimmed_is_part(text, list, from, to - 1)
  }
}

pub spec fn is_lookalike(text: Str, entry: Entry) -> Bool {
  entry.is_in(text) and lookalikes.of(text, entry.stamp()) is not none
}

// Refuses a list if a quarter or more of its lines look like something else, and says what the
// first of those looks like.
pub fn reason_to_refuse(text: Str, list: [Entry]) -> NoChapters? {
  proved require are_in(list, text)
  spec all = doubts_about(text, list, list.size)
  claim result == if all.size * 4 >= list.size { all.first() } else { none }
  claim never panics
  claim terminates

  var doubts = List<NoChapters>()
  for i, entry in list {
    invariant doubts == doubts_about(text, list, i) and doubts.size <= i

    if doubt_about(text, entry) is some(doubt) { doubts.push(doubt) }
  }

  if doubts.size * 4 >= list.size { doubts.first() } else { none }
}

// Returns the doubts about the first `count` entries.
pub spec fn doubts_about(text: Str, list: [Entry], count: Int) -> [NoChapters] {
  require are_in(list, text), 0 <= count <= list.size
  decreases count

  if count == 0 { return [] }
  earlier = doubts_about(text, list, count - 1)
  if doubt_about(text, list[count - 1]) is some(doubt) { earlier + [doubt] } else { earlier }
}

pub fn is_timetable(list: [Entry]) -> Bool {
  list.all(entry => lookalikes.is_quarter_hour(entry.stamp()))
}

pub fn are_all_doubtful(text: Str, list: [Entry]) -> Bool {
  proved require are_in(list, text)
  claim result == every entry in list { doubt_about(text, entry) is not none }
  claim never panics
  claim terminates

  list.all(entry => doubt_about(text, entry) is not none)
}

pub fn doubt_about(text: Str, entry: Entry) -> NoChapters? {
  proved require entry.is_in(text)
  claim never panics
  claim terminates

  if lookalikes.of(text, entry.stamp()) is some(lookalike) { return reason_for(lookalike) }
  if lookalikes.is_score(text, telling_words(text, entry), entry.stamp()) { :scores } else { none }
}

// Links directly after a time say nothing about it, unless they're all of its title.
pub inline fn telling_words(text: Str, entry: Entry) -> Span {
  proved require entry.is_in(text)
  claim result.is_in(text)
  claim never panics
  claim terminates

  title = entry.title
  if title.from < entry.time.to { return title }
  from = skip_links(text, title)
  if from < title.to { Span { from, to: title.to } } else { title }
}

pub table reason_for(lookalike: Lookalike) -> NoChapters {
  :time_of_day => :times_of_day
  :scripture   => :scripture
  :sentence    => :no_list
}
