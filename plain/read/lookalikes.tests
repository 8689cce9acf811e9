import ./ranges

fn lookalike(text: Str) -> Lookalike? {
  of(text, ranges.stamps_in(text, scan.line_around(text, 0))[0])
}

test "times of day" {
  text = each("8:00 PM", "8:05pm!", "Doors 7:30 p.m.", "18:00 CET Keynote", "20:15 Uhr", "21:00h")
  expect lookalike(text) == :time_of_day
}

test "scripture" {
  text = each(
    "John 3:16",
    "1 Cor. 13:13",
    "Read Psalm 119:11",
    "(Romans 8:28-8:39)",
    "REV 22:21",
    "john 3:16",
  )
  expect lookalike(text) == :scripture
}

test "the end of a sentence" {
  expect lookalike(
    each("Skip to 4:10", "Sale ends at 0:00", "It peaks around 1:02:03", "We're live at 20:00")
  ) == :sentence
}

test "titles that only resemble those" {
  text = each(
    "2:30 Am I wrong?",
    "45:00 PM speaks",
    "0:00 AM routine",
    "2:00 hôtel",
    "Chat with John 3:16",
    "John - 3:16",
    "John 22:16",
    "John 3:00",
    "John 1:03:16",
    "Café 3:16",
  )
  expect lookalike(text) is none
}

test "a time after a chapter with no verse, or after a score, isn't a verse" {
  expect lookalike(each("John 3-4:10", "John 3, 4:10", "Goal 1:0-12:25")) is none
}

test "a reference may have sixteen numbers before its last chapter" {
  expect lookalike("John {"1:1, ".repeat(8)}4:10") == :scripture
  expect lookalike("John {"1:1, ".repeat(8)}2, 4:10") is none
}
