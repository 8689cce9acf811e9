// Marks are chapters whose titles haven't been trimmed yet.

import ../read/entry { Entry }
import ../scan { Span }
import ./lists { Reading }
import ./rising { are_latest, longest_after }

pub data Mark { start: Int, title: Span } where start >= 0

pub spec fn are_in_order_within(marks: [Mark], video_seconds: Int) -> Bool {
  (every mark in marks { 0 <= mark.start < video_seconds })
    and (every i in 1..marks.size { marks[i - 1].start < marks[i].start })
}

pub spec fn are_titled_in(marks: [Mark], text: Str) -> Bool {
  every mark in marks { mark.title.is_in(text) }
}

// The marks stand for these entries, read this way.
pub spec fn are_marks_of(marks: [Mark], entries: [Entry], reading: Reading) -> Bool {
  marks.size == entries.size
    and (every i, mark in marks {
      mark.title == entries[i].title and mark.start == start_of(entries, i, reading)
    })
}

pub spec fn start_of(entries: [Entry], i: Int, reading: Reading) -> Int {
  require 0 <= i < entries.size

  if reading is :starts { entries[i].seconds } else { sum_of(entries[..i]) }
}

pub spec fn sum_of(entries: [Entry]) -> Int { entries.sum(entry => Int(entry.seconds)) }

// Leaves out as few marks as it can, so that the rest start in order. Where there's a choice, it
// keeps those that were written first.
pub fn longest_rising(take marks: List<Mark>) -> List<Mark> {
  claim every i in 1..result.size { result[i - 1].start < result[i].start }
  claim every mark in result { (old marks).has(mark) }
  claim result == longest_after(old marks, -1)
  claim never panics
  claim terminates

  proof rising.is_rising_part(marks, -1)
  if is_rising(marks) { return marks }

  // longest[i] is the size of the longest rising sequence that begins with marks[i], and latest[k]
  // is the latest start that begins one of k + 1 marks.
  var longest = List.filled(marks.size, 0), latest = List<Int>()
  for i, mark in reverse marks {
    invariant longest.size == marks.size
      and latest.size <= marks.size - i
      and are_latest(latest, marks[i..])
    invariant every j in i..marks.size {
      longest[j] == longest_after(marks[j + 1..], marks[j].start).size + 1
    }

    k = latest.partition_point(start => start > mark.start)
    if k == latest.size { latest.push(mark.start) } else { latest[k] = mark.start }
    longest[i] = k + 1
  }

  proof rising.counts_longest(latest, marks)
  var kept = List<Mark>()
  for i, mark in marks {
    spec after = if kept.is_empty() { -1 } else { kept[kept.size - 1].start }

    invariant kept.size <= i and kept + longest_after(marks[i..], after) == longest_after(marks, -1)

    if kept.last() is some(last) and last.start >= mark.start { continue }
    if kept.size + longest[i] == latest.size { kept.push(mark) }
  }

  kept
}

fn is_rising(marks: [Mark]) -> Bool {
  for i in 1..marks.size {
    if marks[i - 1].start >= marks[i].start { return false }
  }

  true
}
