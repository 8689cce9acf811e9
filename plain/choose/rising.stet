// Says which marks are kept from a list that has mistakes. Both scans are proved to keep just
// these.

import ./marks { Mark }

// Tries both keeping and dropping each mark, and keeps it in a tie.
pub spec fn longest_after(marks: [Mark], after: Int) -> [Mark] {
  opaque

  decreases marks.size
  claim result.size <= marks.size

  first = marks.first() else return []
  (dropped, rest) = (longest_after(marks[1..], after), longest_after(marks[1..], first.start))
  if first.start > after and rest.size + 1 >= dropped.size { [first] + rest } else { dropped }
}

pub spec fn do_rise(marks: [Mark]) -> Bool {
  every i in 1..marks.size { marks[i - 1].start < marks[i].start }
}

// latest[k] is the latest start that begins a rising sequence of k + 1 marks.
pub spec fn are_latest(latest: [Int], marks: [Mark]) -> Bool {
  opaque
  (every start in latest { start >= 0 })
    and (every k in 0..latest.size {
      every j in 0..k { latest[j] > latest[k] }
    })
    and (every after: Int { is_place_of(latest, after, longest_after(marks, after).size) })
}

spec fn is_place_of(latest: [Int], start: Int, k: Int) -> Bool {
  0 <= k <= latest.size
    and (k == 0 or latest[k - 1] > start)
    and (k == latest.size or latest[k] <= start)
}

pub proof fn keeps_or_drops(mark: Mark, rest: [Mark], after: Int) {
  spec kept = [mark] + longest_after(rest, mark.start)
  spec dropped = longest_after(rest, after)
  claim longest_after([mark] + rest, after)
    == if mark.start > after and kept.size >= dropped.size { kept } else { dropped }
}

pub proof fn takes_place(latest: [Int], mark: Mark, rest: [Mark], k: Int) {
  require are_latest(latest, rest), is_place_of(latest, mark.start, k)

  spec next = if k == latest.size {
    latest + [mark.start]
  } else {
    latest.with_item_at(k, mark.start)
  }

  claim k == longest_after(rest, mark.start).size
  claim are_latest(next, [mark] + rest)

  // Whatever a sequence has to come after, the new mark either begins its longest or is left out.
  prove every after: Int {
    is_place_of(next, after, longest_after([mark] + rest, after).size)
  } by {
    keeps_or_drops(mark, rest, after)
  }
}

pub proof fn counts_longest(latest: [Int], marks: [Mark]) {
  require are_latest(latest, marks)
  claim latest.size == longest_after(marks, -1).size
}

pub proof fn is_rising_part(marks: [Mark], after: Int) {
  decreases marks.size

  spec kept = longest_after(marks, after)
  claim do_rise(kept), kept.is_empty() or kept[0].start > after
  claim if do_rise(marks) and (marks.is_empty() or marks[0].start > after) { kept == marks }

  if marks.first() is some(first) {
    is_rising_part(marks[1..], after)
    is_rising_part(marks[1..], first.start)
  }
}
