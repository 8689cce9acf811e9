// Says which drafts are kept from a list that has mistakes. Both scans are proved to keep just
// these.

import ./drafts { Draft }

// Tries both keeping and dropping each draft, and keeps it in a tie.
pub spec fn longest_after(drafts: [Draft], after: Int) -> [Draft] {
  opaque

  decreases drafts.size
  claim result.size <= drafts.size

  first = drafts.first() else return []
  (dropped, rest) = (longest_after(drafts[1..], after), longest_after(drafts[1..], first.start))
  if first.start > after and rest.size + 1 >= dropped.size { [first] + rest } else { dropped }
}

pub spec fn do_rise(drafts: [Draft]) -> Bool {
  every i in 1..drafts.size { drafts[i - 1].start < drafts[i].start }
}

// latest[k] is the latest start that begins a rising sequence of k + 1 drafts.
pub spec fn are_latest(latest: [Int], drafts: [Draft]) -> Bool {
  opaque
  (every start in latest { start >= 0 })
    and (every k in 0..latest.size {
      every j in 0..k { latest[j] > latest[k] }
    })
    and (every after: Int {
      is_place_of(latest, after, longest_after(drafts, after).size)
    })
}

spec fn is_place_of(latest: [Int], start: Int, k: Int) -> Bool {
  0 <= k <= latest.size
    and (k == 0 or latest[k - 1] > start)
    and (k == latest.size or latest[k] <= start)
}

pub proof fn keeps_or_drops(draft: Draft, rest: [Draft], after: Int) {
  spec kept = [draft] + longest_after(rest, draft.start)
  spec dropped = longest_after(rest, after)
  claim longest_after([draft] + rest, after)
    == if draft.start > after and kept.size >= dropped.size { kept } else { dropped }
}

pub proof fn takes_place(latest: [Int], draft: Draft, rest: [Draft], k: Int) {
  require are_latest(latest, rest), is_place_of(latest, draft.start, k)

  spec next = if k == latest.size {
    latest + [draft.start]
  } else {
    latest.with_item_at(k, draft.start)
  }

  claim k == longest_after(rest, draft.start).size
  claim are_latest(next, [draft] + rest)

  // Whatever a sequence has to come after, the new draft either begins its longest or is left out.
  prove every after: Int {
    is_place_of(next, after, longest_after([draft] + rest, after).size)
  } by {
    keeps_or_drops(draft, rest, after)
  }
}

pub proof fn counts_longest(latest: [Int], drafts: [Draft]) {
  require are_latest(latest, drafts)
  claim latest.size == longest_after(drafts, -1).size
}

pub proof fn is_rising_part(drafts: [Draft], after: Int) {
  decreases drafts.size

  spec kept = longest_after(drafts, after)
  claim do_rise(kept), kept.is_empty() or kept[0].start > after
  claim if do_rise(drafts) and (drafts.is_empty() or drafts[0].start > after) { kept == drafts }

  if drafts.first() is some(first) {
    is_rising_part(drafts[1..], after)
    is_rising_part(drafts[1..], first.start)
  }
}
