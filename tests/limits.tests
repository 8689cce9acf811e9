// These are the examples of README.md's limits. If one stops being true, change it there too.

import ./helpers { answer, expect_answer }

test "a list may be missed" {
  expect answer("0:45 Soup / 7:10 Pie", 600) == "no_list"
  expect answer("1. 3:45 / John 3:16 / 2. 4:10 / Noon / 3. 2:05 / Dusk", 600) == "scripture"
  expect answer("1：30", 600) == "no_times"
  expect answer("Suite 9:30 / Coda 0:31", 600) == "inconsistent"
}

test "verses or a schedule may be taken for a list" {
  expect answer("Juan 3:16 / Romanos 8:28 / Mateo 11:28", 900)
    == "3:16 Juan; 8:28 Romanos; 11:28 Mateo"
  expect answer("Sorry for the glitch at 0:09 / A 5:00 / B 5:00", 600)
    == "0:00 Sorry for the glitch at; 0:09 A; 5:09 B"
  expect answer("18:00 Doors / 19:30 Show", 2250) == "0:00 Doors; 18:00 Show"
}

test "a sentence, a verse or a schedule may join a list" {
  expect answer("0:00 Intro / 3:05 is the best bit", 600) == "0:00 Intro; 3:05 is the best bit"
  expect answer("Intro 0:00 / SKIP TO 8:01", 600) == "0:00 Intro; 8:01 SKIP TO"
  expect answer("Intro 0:00 / Soup 1:32 / John 3:16", 600) == "0:00 Intro; 1:32 Soup; 3:16 John"
  expect answer("0:00 Intro / 1:32 Soup / 8:05 PM Live", 600)
    == "0:00 Intro; 1:32 Soup; 8:05 PM Live"
  expect answer("0:00 Intro / 1:32 Soup / (blank) / 9:00 Keynote / 12:30 Lunch", 900)
    == "0:00 Intro; 1:32 Soup; 9:00 Keynote; 12:30 Lunch"
}

test "a list may end early, or start late" {
  expect answer("0:00 Intro / 1:32 Soup / (blank) / 17:00 Outro", 1400) == "0:00 Intro; 1:32 Soup"
  expect answer("0:00 Intro / 1:32 Soup / 2:10 Pie / (blank) / 0:20 Tea / 5:10 Outro", 600)
    == "0:00 Intro; 1:32 Soup; 2:10 Pie"
  expect answer("0:45 Soup / 1:10 Pie / 2:00 Tea", 600) == "0:45 Soup; 1:10 Pie; 2:00 Tea"
}

test "the wrong time or title may be chosen" {
  expect answer("0:00 Intro / 2:05 - 2:50 PM Keynote", 600) == "0:00 Intro; 2:05 2:50 PM Keynote"
  expect answer("Intro 0:00 / Mark 1:31 - 4:10", 600) == "0:00 Intro; 4:10 Mark 1:31"
  expect answer("Intro 0:00 / Soup 1:30 (4:10)", 600) == "0:00 Intro; 4:10 Soup 1:30"
  expect answer("Intro / 0:00 / Soup / 1:30 / Thanks", 600) == "0:00 Soup; 1:30 Thanks"
}

test "a last line or a list's titles may be lost" {
  gap = each("(blank)", "Correction: 1:50 Salt")
  last = each("Outro 6:00", "Pie 4:10")
  expect answer("Intro 0:00 / Soup 1:32 / {gap} / {last}", 600) == "0:00 Intro; 1:32 Soup"
  expect answer("0:00 Intro / 1:32 Soup / (blank) / 6:00 Outro", 600)
    == "0:00 Intro; 1:32 Soup; 6:00 Outro"
  expect answer("1. 0:00 / Intro / 2. 1:32 / 3. 4:10 / Pie", 600) == "0:00 1.; 1:32 2.; 4:10 3."
}

test "words after a www. link make a sentence of its line" {
  lines = "Intro 0:00 / Soup 1:32 www.a.example by Ann / Pie 4:10"
  expect_answer(lines, "0:00 Intro; 4:10 Pie")
  expect_answer(lines.replace("www.", "https://"), "0:00 Intro; 1:32 Soup; 4:10 Pie")
}

test "a title may keep a link, or half of its brackets" {
  title = each("See https://a.example for more", "https://a.example")
  expect answer("0:00 Intro / 1:32 {title}", 600) == "0:00 Intro; 1:32 {title}"
  expect answer("0:00 https://a.example - 1:32 Intro / 1:32 Soup", 600)
    == "0:00 1:32 Intro; 1:32 Soup"
  expect answer("0:00 Intro / 1:32 Soup (recipe: https://a.example)", 600)
    == "0:00 Intro; 1:32 Soup (recipe"
}

test "a heading may be missed, or mislead" {
  expect answer("0:00 Intro / 1:32 Soup / Korrektur / 5:12 Gramm", 600)
    == "0:00 Intro; 1:32 Soup; 5:12 Gramm"
  expect answer("0:00 Intro / 1:32 Soup / {each("Highlights", "Music")} / 5:30 Cat", 600)
    == "0:00 Intro; 1:32 Soup; 5:30 Cat"
  expect answer("0:00 Intro / 1:32 Soup / Correction: 5:12 Grams / 6:10 Salt", 600)
    == "0:00 Intro; 1:32 Soup; 6:10 Salt"
  expect answer("Chapters / Part one / 0:00 / Intro / 1:32 / Soup", 600)
    == "0:00 Part one; 1:32 Intro"
}
