import ./helpers { answer }

test "a list carries on across headings, blank lines and summaries" {
  text = "Day one\n0:00 A\n1:10 B\n\nDay two\n4:20 C\n  We got lost.\n  And wet.\n\n8:40 D"
  expect answer(text, 600) == "0:00 A; 1:10 B; 4:20 C; 8:40 D"
}

test "stray times around a list are left out" {
  stray = each("3:05 is the best bit", "0:05 is the best bit", "44:10 was the first cut's length")
  expect answer("{stray}\n0:00 A\n4:20 B\n\n{stray}", 600) == "0:00 A; 4:20 B"
  expect answer("7:07 is the best bit\n\n0:10 A\n4:20 B\n5:00 C", 600) == "0:10 A; 4:20 B; 5:00 C"
}

test "lines that are far apart aren't one list" {
  expect answer("0:00 A\n" + "Words\n".repeat(8) + "4:20 B", 600) == "0:00 A; 4:20 B"
  expect answer("0:00 A\n" + "Words\n".repeat(9) + "4:20 B", 600) == "no_list"
}

test "the longest list wins, and the first in a tie" {
  expect answer("0:00 A\n4:20 B\n0:00 Un\n4:20 Deux", 600) == "0:00 A; 4:20 B"
  expect answer("0:00 A\n4:20 B\n\nX 0:00\nY 1:00\nZ 2:00", 600) == "0:00 X; 1:00 Y; 2:00 Z"
}

test "highlights after a list aren't mixed into it" {
  text = "0:00 A\n4:20 B\n6:10 C\n\nHighlights\n1:12 Fall\n9:31 Splash"
  expect answer(text, 600) == "0:00 A; 4:20 B; 6:10 C"
}

test "a mistake before a heading doesn't cut the list short" {
  text = "0:00 A\n1:10 B\n22:20 C\n\nDay two\n4:20 D\n8:41 E"
  expect answer(text, 600) == "0:00 A; 1:10 B; 4:20 D; 8:41 E"
}

test "a clip doesn't get the first section of the full video's chapters" {
  expect answer("0:00 A\n0:40 B\n\nPart two\n12:10 C\n31:05 D", 58) == "past_the_end"
}

test "nor does a mistake after a heading, or on a line by itself" {
  kept = "0:00 A; 1:10 B; 4:10 D; 5:10 E; 6:10 F"
  expect answer("0:00 A\n1:10 B\n\nDay two\n0:20 C\n4:10 D\n5:10 E\n6:10 F", 600) == kept
  expect answer("0:00 A\n1:10 B\n\n52:10 C\n\n4:10 D\n5:10 E\n6:10 F", 600) == kept
}

test "fewer than three lines after such a mistake, or lines far away, are another list" {
  list = "0:00 A\n1:10 B\n2:10 C\n3:10 D\n\n0:20 X\n4:10 Y\n5:10 Z"
  more = each("", "\n5:10 Z", "\n".repeat(10) + "6:10 Z")
  expect answer(list + more, 600) == "0:00 A; 1:10 B; 2:10 C; 3:10 D"
}

test "a stray time isn't taken for such a mistake" {
  list = "0:10 A\n4:20 B\n5:10 C\n6:10 D"
  expect answer("0:45 is the best bit\n\n{list}", 600) == "0:10 A; 4:20 B; 5:10 C; 6:10 D"
  show = "18:00 Doors\n19:30 Show\n21:00 Party"
  expect answer("0:00 A\n2:10 B\n\n1:05 is the best bit\n\n{show}", 1800) == "0:00 A; 2:10 B"
}
