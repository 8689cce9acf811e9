// Weighs the lookalikes in a list.

import ../plain/choose/noise as plain
import ../plain/choose/reasons { NoChapters }
import ../plain/read/lookalikes as plain_lookalikes { is_quarter_hour }
import ../plain/read/entry { Entry }
import ./lookalikes
import ./picks { are_rising }

// Drops the lookalikes at each end of a list.
pub inline fn trimmed(text: Str, list: [Entry]) -> [Entry] {
  from list
  claim if are_rising(list, 0, list.size) { are_rising(result, 0, result.size) }

  var from: Size = 0, to = list.size
  while from < to and lookalikes.of(text, list[from].stamp()) is not none { from += 1 }
  while from + 1 < to and lookalikes.of(text, list[to - 1].stamp()) is not none { to -= 1 }
  list[from..to]
}

// Refuses a list if a quarter or more of its lines look like something else, and says what the
// first of those looks like.
pub fn reason_to_refuse(text: Str, list: [Entry]) -> NoChapters? {
  var first: NoChapters? = none, doubts = 0
  for entry in list {
    doubt = doubt_about(text, entry) else continue
    first = first else doubt
    doubts += 1
    if doubts * 4 >= list.size { return first }
  }

  none
}

pub inline fn is_timetable(list: [Entry]) -> Bool {
  list.all(entry => is_quarter_hour(entry.stamp()))
}

pub simd fn doubt_about(text: Str, entry: Entry) -> NoChapters? {
  if lookalikes.of(text, entry.stamp()) is some(lookalike) { return plain.reason_for(lookalike) }
  if lookalikes.is_score(text, entry.title, entry.stamp()) { :scores } else { none }
}
