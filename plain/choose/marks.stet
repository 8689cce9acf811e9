// Marks are chapters whose titles haven't been trimmed yet.

import ../scan { Span }

pub data Mark { start: Int, title: Span }

pub spec fn are_in_order_within(marks: [Mark], video_seconds: Int) -> Bool {
  (every mark in marks { 0 <= mark.start < video_seconds })
    and (every i in 1..marks.size { marks[i - 1].start < marks[i].start })
}

// Leaves out as few marks as it can, so that the rest start in order. Where there's a choice, it
// keeps those that were written first.
pub fn longest_rising(take marks: List<Mark>) -> List<Mark> {
  claim every i in 1..result.size { result[i - 1].start < result[i].start }
  claim every mark in result { (old marks).has(mark) }

  if is_rising(marks) { return marks }

  // longest[i] is the size of the longest rising sequence that begins with marks[i], and latest[k]
  // is the latest start that begins one of k + 1 marks.
  var longest = List.filled(marks.size, 0), latest = List<Int>()
  for i, mark in reverse marks {
    k = latest.partition_point(start => start > mark.start)
    if k == latest.size { latest.push(mark.start) } else { latest[k] = mark.start }
    longest[i] = k + 1
  }

  var kept = List<Mark>()
  for i, mark in marks {
    if kept.last() is some(last) and last.start >= mark.start { continue }
    if kept.size + longest[i] == latest.size { kept.push(mark) }
  }

  kept
}

fn is_rising(marks: [Mark]) -> Bool {
  for i in 1..marks.size {
    if marks[i - 1].start >= marks[i].start { return false }
  }

  true
}
