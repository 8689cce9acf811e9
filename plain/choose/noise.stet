// Weighs the lookalikes in a list. One by itself proves little: "John 3:16" between two chapters,
// in order, is a chapter about John.

import ../read/entry { Entry }
import ../read/lookalikes { Lookalike }
import ./reasons { NoChapters }

// Drops the lookalikes at each end of a list, where no chapters around them speak for them.
pub fn trimmed(text: Str, list: [Entry]) -> [Entry] {
  from list

  var rest = list
  while rest is [first, ..] and lookalikes.of(text, first.stamp()) is not none { rest = rest[1..] }
  while rest is [.., last] and lookalikes.of(text, last.stamp()) is not none {
    rest = rest[..rest.size - 1]
  }

  rest
}

// Refuses a list if a quarter or more of its lines look like something else, and says what the
// first of those looks like.
pub fn reason_to_refuse(text: Str, list: [Entry]) -> NoChapters? {
  doubts = list.filter_map(entry => doubt_about(text, entry))
  if doubts.size * 4 >= list.size { doubts.first() } else { none }
}

pub fn is_timetable(list: [Entry]) -> Bool {
  list.all(entry => lookalikes.is_quarter_hour(entry.stamp()))
}

pub fn doubt_about(text: Str, entry: Entry) -> NoChapters? {
  if lookalikes.of(text, entry.stamp()) is some(lookalike) { return reason_for(lookalike) }
  if lookalikes.is_score(text, entry.title, entry.stamp()) { :scores } else { none }
}

pub table reason_for(lookalike: Lookalike) -> NoChapters {
  :time_of_day => :times_of_day
  :scripture   => :scripture
  :sentence    => :no_list
}
