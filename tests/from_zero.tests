// A list that starts at 0:00 keeps some lines that any other list would drop.

import ./helpers { answer, skipped }

test "an ordinary word doesn't cost a chapter" {
  story = "Who she is 0:00\nSchool 1:32\nMoving 4:10\nMy new job 5:10"
  expect answer(story, 900) == "0:00 Who she is; 1:32 School; 4:10 Moving; 5:10 My new job"
  routine = "0:00 Intro\n2:10 AM routine\n9:40 PM routine"
  expect answer(routine, 900) == "0:00 Intro; 2:10 AM routine; 9:40 PM routine"
  expect skipped(story, 900) == 0 and skipped(routine, 900) == 0
}

test "a last lookalike on a quarter hour is dropped and counted" {
  text = "Intro 0:00\nPeter 4:20\nJames 5:40\nWe're live at 20:00"
  expect answer(text, 1800) == "0:00 Intro; 4:20 Peter; 5:40 James"
  expect skipped(text, 1800) == 1
}

test "nothing but lookalikes, or two lines with one, aren't a list" {
  expect answer("It starts at 0:00\nHe falls at 1:12\nSkip to 8:01", 1800) == "no_list"
  expect answer("Sale ends at 0:00\nLive Friday 20:00", 1800) == "no_list"
}
