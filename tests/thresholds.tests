// Both scans share these thresholds, so their agreeing says nothing about them. Each is tried on
// both sides, as NOTES.md words it.

import ./helpers { answer }

test "the first minute ends at 0:59" {
  expect answer("0:59 A\n1:10 B\n2:01 C", 600) == "0:59 A; 1:10 B; 2:01 C"
  expect answer("1:00 A\n1:10 B\n2:01 C", 600) == "poor_coverage"
}

test "two mistakes are allowed in eight lines, but not in seven" {
  five = "0:00 A\n1:01 B\n2:01 C\n3:01 D\n4:01 E"
  kept = "0:00 A; 1:01 B; 2:01 C; 3:01 D; 4:01 E; 5:01 F"
  expect answer("{five}\n0:09 X\n0:08 Y\n5:01 F", 600) == kept
  expect answer("{five}\n0:09 X\n0:08 Y", 600) == "inconsistent"
  expect answer("{five}\n5:01 F\n20:01 X\n21:01 Y", 600) == kept
  expect answer("{five}\n20:01 X\n21:01 Y", 600) == "past_the_end"
}

test "a last line two seconds past the end is a mistake" {
  expect answer("0:00 A\n5:00 B\n10:01 End", 600) == "0:00 A; 5:00 B"
  expect answer("0:00 A\n5:00 B\n10:02 End", 600) == "past_the_end"
}

test "short tracks may be off by 5% in all, though that's under three seconds each" {
  tracks = "A 0:30\nB 0:25\nC 0:20\nD 0:"
  expect answer("{tracks}{each(20, 30)}", 100) == "0:00 A; 0:30 B; 0:55 C; 1:15 D"
  expect answer("{tracks}{each(19, 31)}", 100) == "inconsistent"
  expect answer("{tracks}29", 99) == "inconsistent"
}

test "a time within 5% of the video's length is the total" {
  expect answer("A 9:29\nB 0:31", 600) == "0:00 A; 9:29 B"
  expect answer("A 9:30\nB 0:31", 600) == "inconsistent"
}

test "the day's quarter hours end at 23:45" {
  expect answer("5:15 A\n12:30 B\n23:45 C", 2400) == "times_of_day"
  last = each("24:00", "23:40", "23:48", "0:23:45")
  expect answer("5:15 A\n12:30 B\n{last} C", 2400) == "5:15 A; 12:30 B; {last.trim_prefix("0:")} C"
}

test "a time of day runs from 1:00 to 23:59" {
  list = "0:01 A\n0:10 B\n0:20 C"
  expect answer("{list}\n{each("1:00", "23:59")} CET", 2400) == "0:01 A; 0:10 B; 0:20 C"
  time = each("0:59", "24:00")
  expect answer("{list}\n{time} CET", 2400) == "0:01 A; 0:10 B; 0:20 C; {time} CET"
}

test "a time with hours is never a verse, a score or a time of day" {
  expect answer(each("Psalm 1:03:16", "Score 1:03:16", "0:08:05 PM"), 600) == "no_list"
}

test "a fraction after a comma has exactly three digits, which don't start another time" {
  number = each("5", "50", "5000", " 500", "100:00")
  expect answer("0:00:00 A\n0:01:30,{number} B", 600) == "0:00 A; 1:30 {number.trim()} B"
}
