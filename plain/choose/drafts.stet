// A draft is a chapter that has its start, but no end yet. Its title is trimmed, and still has to
// take back its marks and lose its links.

import ../read/entry { Entry }
import ../scan { Span }
import ./lists { Reading }
import ./rising { are_latest, longest_after }

pub data Draft { start: Int, title: Span } where start >= 0

pub spec fn are_in_order_within(drafts: [Draft], video_seconds: Int) -> Bool {
  (every draft in drafts { 0 <= draft.start < video_seconds })
    and (every i in 1..drafts.size { drafts[i - 1].start < drafts[i].start })
}

pub spec fn are_titled_in(drafts: [Draft], text: Str) -> Bool {
  every draft in drafts { draft.title.is_in(text) }
}

// The drafts stand for these entries, read this way.
pub spec fn are_drafts_of(drafts: [Draft], entries: [Entry], reading: Reading) -> Bool {
  drafts.size == entries.size
    and (every i, draft in drafts {
      draft.title == entries[i].title and draft.start == start_of(entries, i, reading)
    })
}

pub spec fn start_of(entries: [Entry], i: Int, reading: Reading) -> Int {
  require 0 <= i < entries.size

  if reading is :starts { entries[i].seconds } else { sum_of(entries[..i]) }
}

pub spec fn sum_of(entries: [Entry]) -> Int { entries.sum(entry => Int(entry.seconds)) }

// Leaves out as few drafts as it can, so that the rest start in order. Where there's a choice, it
// keeps those that were written first.
pub fn longest_rising(take drafts: List<Draft>) -> List<Draft> {
  claim every i in 1..result.size { result[i - 1].start < result[i].start }
  claim every draft in result { (old drafts).has(draft) }
  claim result == longest_after(old drafts, -1)
  claim never panics
  claim terminates

  proof rising.is_rising_part(drafts, -1)
  if is_rising(drafts) { return drafts }

  // longest[i] is the size of the longest rising sequence that begins with drafts[i], and latest[k]
  // is the latest start that begins one of k + 1 drafts.
  var longest = List.filled(drafts.size, 0), latest = List<Int>()
  for i, draft in reverse drafts {
    invariant longest.size == drafts.size
      and latest.size <= drafts.size - i
      and are_latest(latest, drafts[i..])
    invariant every j in i..drafts.size {
      longest[j] == longest_after(drafts[j + 1..], drafts[j].start).size + 1
    }

    k = latest.partition_point(start => start > draft.start)
    if k == latest.size { latest.push(draft.start) } else { latest[k] = draft.start }
    longest[i] = k + 1
  }

  proof rising.counts_longest(latest, drafts)
  var kept = List<Draft>()
  for i, draft in drafts {
    spec after = if kept.is_empty() { -1 } else { kept[kept.size - 1].start }

    invariant kept.size <= i
      and kept + longest_after(drafts[i..], after) == longest_after(drafts, -1)

    if kept.last() is some(last) and last.start >= draft.start { continue }
    if kept.size + longest[i] == latest.size { kept.push(draft) }
  }

  kept
}

fn is_rising(drafts: [Draft]) -> Bool {
  for i in 1..drafts.size {
    if drafts[i - 1].start >= drafts[i].start { return false }
  }

  true
}
