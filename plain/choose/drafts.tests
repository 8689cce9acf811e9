fn rising(starts: [Int]) -> List<Int> {
  drafts = starts.map(start => Draft { start, title: Span { from: 0, to: 0 } })
  longest_rising(drafts).map(draft => draft.start)
}

// Tries both keeping and dropping each start, and keeps it in a tie.
fn by_trying_all(starts: [Int], after: Int) -> List<Int> {
  first = starts.first() else return []
  without = by_trying_all(starts[1..], after)
  if first <= after { return without }
  rest = by_trying_all(starts[1..], first)
  if rest.size + 1 >= without.size { [first] + rest } else { without }
}

test "a mistyped time is left out, whether it's too late or too early" {
  expect rising([0, 60, 1200, 180, 240]) == [0, 60, 180, 240]
  expect rising([0, 60, 12, 180, 240]) == [0, 60, 180, 240]
  expect rising([0, 0, 60]) == [0, 60]
  expect rising([]) == []
}

test "agrees with trying every choice" (numbers: [u8; 9]) {
  starts = numbers.map(n => Int(n % 8))
  expect rising(starts) == by_trying_all(starts, -1)
}
