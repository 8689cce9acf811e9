// Weighs the lookalikes in a list.

part proofs/noise

import ../plain/choose/noise as plain { without_lookalike_ends }
import ../plain/choose/reasons { NoChapters }
import ../plain/choose/strays
import ../plain/read/lookalikes as plain_lookalikes { is_quarter_hour }
import ../plain/read/entry { Entry, are_in, is_part_of }
import ./blocks { Block, are_blocks_of, end_of_first }
import ./lookalikes
import ./picks { are_rising }

// Drops the lookalikes at each end of a list.
pub inline fn trimmed(text: Str, list: [Entry]) -> [Entry] {
  from list
  proved require are_in(list, text)
  claim result == plain.trimmed(text, list)
  claim is_part_of(result, list)
  claim never panics
  claim terminates
  claim if are_rising(list, 0, list.size) { are_rising(result, 0, result.size) }

  var from: Size = 0, to = list.size
  while from < to and lookalikes.of(text, list[from].stamp()) is not none {
    invariant from <= to
      and without_lookalike_ends(text, list[from..to]) == without_lookalike_ends(text, list)

    from += 1
  }

  while from + 1 < to and lookalikes.of(text, list[to - 1].stamp()) is not none {
    invariant without_lookalike_ends(text, list[from..to]) == without_lookalike_ends(text, list)

    to -= 1
  }

  list[from..to]
}

pub inline fn may_have_strays(text: Str, entries: [Entry], blocks: [Block]) -> Bool {
  proved require are_in(entries, text), are_blocks_of(blocks, entries)
  claim result == strays.may_be_among(text, entries)
  claim never panics
  claim terminates

  if not strays.have_room(entries) { return false }
  for i, block in blocks {
    invariant strays.may_be_among.given(text, entries).after(i).from == end_of_first(blocks, i)

    prove block.is_of(entries) and block.from == end_of_first(blocks, i)
    if lookalikes.of(text, entries[block.from].stamp()) is not none
        or lookalikes.of(text, entries[block.to - 1].stamp()) is not none {
      return true
    }
  }

  false
}

// Refuses a list if a quarter or more of its lines look like something else, and says what the
// first of those looks like.
pub fn reason_to_refuse(text: Str, list: [Entry]) -> NoChapters? {
  proved require are_in(list, text)
  claim result == plain.reason_to_refuse(text, list)
  claim never panics
  claim terminates

  var first: NoChapters? = none, doubts = 0
  for i, entry in list {
    spec so_far = plain.doubts_about(text, list, i)

    invariant doubts == so_far.size and first == so_far.first() and doubts <= i
    invariant doubts == 0 or doubts * 4 < list.size

    proof doubts_only_grow(text, list, i + 1, list.size)
    doubt = doubt_about(text, entry) else continue
    first = first else doubt
    doubts += 1
    if doubts * 4 >= list.size { return first }
  }

  none
}

pub inline fn is_timetable(list: [Entry]) -> Bool {
  claim result == plain.is_timetable(list)

  list.all(entry => is_quarter_hour(entry.stamp()))
}

pub inline fn are_all_doubtful(text: Str, list: [Entry]) -> Bool {
  proved require are_in(list, text)
  claim result == plain.are_all_doubtful(text, list)
  claim never panics
  claim terminates

  list.all(entry => doubt_about(text, entry) is not none)
}

pub simd fn doubt_about(text: Str, entry: Entry) -> NoChapters? {
  proved require entry.is_in(text)
  claim result == plain.doubt_about(text, entry)
  claim never panics
  claim terminates

  if lookalikes.of(text, entry.stamp()) is some(lookalike) { return plain.reason_for(lookalike) }
  if lookalikes.is_score(text, plain.telling_words(text, entry), entry.stamp()) {
    :scores
  } else {
    none
  }
}
