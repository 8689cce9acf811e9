import ./helpers { answer }

// The times in these lists rise and cover their videos, so only their looks give them away.

test "a live show's schedule isn't a chapter list" {
  expect answer("2:05 PM Doors\n5:10 PM Support\n9:20 PM Show", 900) == "times_of_day"
  expect answer("09:00 Keynote\n12:30 Lunch\n20:15 Party", 2400) == "times_of_day"
  expect answer("0:00 UTC Asia\n8:00 UTC Europe\n16:00 UTC America", 1200) == "times_of_day"
}

test "a reading list isn't a chapter list" {
  text = "John 3:16\nRomans 8:28\nMatthew 11:28"
  expect answer(text, 900) == "scripture"
  expect answer(text, 196 + 508 + 688) == "scripture"
}

test "scores aren't a chapter list" {
  expect answer("Q1 7:10\nHalftime 14:17\nQ3 21:24\nFinal score 28:31", 2400) == "scores"
  expect answer("Set 1 25:19\nSet 2 25:21\nSet 3 25:23", each(2400, 7200)) == "poor_coverage"
}

test "sentences that end in times aren't a chapter list" {
  expect answer("He falls at 1:12\nShe laughs at 4:20\nFor the end, skip to 8:01", 600) == "no_list"
  expect answer("He falls at 0:12\nShe laughs at 0:20\nSkip to 0:41", 60) == "no_list"
  expect answer("Sale ends at 0:00\nLive Friday 20:00", 3600) == "no_list"
}

test "noise beside a list is left out" {
  gap = each("\n", "\n\n")
  expect answer("0:00 A\n2:10 B{gap}8:00 PM every Friday", 1800) == "0:00 A; 2:10 B"
  line = each("Matthew 28:19", "We're live at 20:00")

  // A verse directly under the list can't be told from a chapter such as "My new job 5:10".
  joined = if gap + line == "\nMatthew 28:19" { "; 28:19 Matthew" } else { "" }
  expect answer("{line}{gap}A 0:00\nB 2:10{gap}{line}", 1800) == "0:00 A; 2:10 B{joined}"
}

test "a schedule or a result after a list is left out" {
  expect answer("0:00 A\n2:10 B\n\nTonight\n18:00 Doors\n19:30 Show", 1800) == "0:00 A; 2:10 B"
  expect answer("A 0:00\nB 2:10\n\nKiel - Flensburg 28:25", 1800) == "0:00 A; 2:10 B"
  expect answer("0:00 A\n2:10 B\n\n28:25 final score", 1800) == "0:00 A; 2:10 B"
}

test "round times are chapters if they start at 0:00, or add up" {
  expect answer("0:00 Walk\n5:00 Run\n\n15:00 Rest", 1200) == "0:00 Walk; 5:00 Run; 15:00 Rest"
  expect answer("Walk 5:00\nRun 10:00\nRest 5:00", 1200) == "0:00 Walk; 5:00 Run; 15:00 Rest"
}

test "a lookalike between two chapters is a chapter" {
  gap = each("\n", "\n\n")
  expect answer("Hi 0:00\nAnn 1:01{gap}John 3:16{gap}Bye 9:10", 600)
    == "0:00 Hi; 1:01 Ann; 3:16 John; 9:10 Bye"
}

test "a title may hold a verse, a score or a time of day" {
  title = each("John 3:16", "Kiel leads 14:12", "5:00 AM alarm")
  expect answer("0:00 - Hi\n4:10 - {title}", 1800) == "0:00 Hi; 4:10 {title}"
  expect answer("Hi - 0:00\n{title} - 4:10", 1800) == "0:00 Hi; 4:10 {title}"
}

test "a no-break space doesn't hide a time of day or a verse" {
  show = "2:05\u{202f}PM Doors\n5:10\u{202f}PM Support\n9:20\u{202f}PM Show"
  expect answer(show, 900) == "times_of_day"
  expect answer("John\u{a0}3:16\nRomans\u{a0}8:28\nMatthew\u{a0}11:28", 900) == "scripture"
}

test "a range of hours or of verses isn't a chapter" {
  expect answer("2:05-2:50pm Keynote\n5:10-5:50pm Panel\n9:05-9:50pm Party", 900) == "times_of_day"
  expect answer("John 3:16-4:10\nRomans 8:28-9:10\nMatthew 11:28-12:10", 1000) == "scripture"
}
