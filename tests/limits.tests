// These are the examples of README.md's limits. If one stops being true, change it there too.

import ./helpers { answer, expect_answer, menu, menu_chapters, skipped }

test "a list may be missed" {
  expect answer("0:45 Soup / 7:10 Pie", 600) == "no_list"
  expect answer("1. 3:45 / John 3:16 / 2. 4:10 / Noon / 3. 2:05 / Dusk", 600) == "scripture"
  expect answer("1：30", 600) == "no_times"
  expect answer("Suite 9:30 / Coda 0:31", 600) == "inconsistent"
}

test "verses or a schedule may be taken for a list" {
  expect answer("Juan 3:16 / Romanos 8:28 / Mateo 11:28", 900)
    == "3:16 Juan; 8:28 Romanos; 11:28 Mateo"
  expect answer("Sorry for the glitch at 0:09 / A 5:00 / B 5:00", 600)
    == "0:00 Sorry for the glitch at; 0:09 A; 5:09 B"
  expect answer("18:00 Doors / 19:30 Show", 2250) == "0:00 Doors; 18:00 Show"
}

test "a sentence, a verse or a schedule may join a list" {
  expect answer("0:00 Intro / 3:05 is the best bit", 600) == "0:00 Intro; 3:05 is the best bit"
  expect answer("Intro 0:00 / SKIP TO 8:01", 600) == "0:00 Intro; 8:01 SKIP TO"
  expect answer("Intro 0:00 / Soup 1:32 / John 3:16", 600) == "0:00 Intro; 1:32 Soup; 3:16 John"
  expect answer("0:00 Intro / 1:32 Soup / 8:05 PM Live", 600)
    == "0:00 Intro; 1:32 Soup; 8:05 PM Live"
  expect answer("0:00 Intro / 1:32 Soup / (blank) / 9:00 Keynote / 12:30 Lunch", 900)
    == "0:00 Intro; 1:32 Soup; 9:00 Keynote; 12:30 Lunch"
}

test "a list may end early, or start late" {
  expect answer("0:00 Intro / 1:32 Soup / (blank) / 17:00 Outro", 1400) == "0:00 Intro; 1:32 Soup"
  expect answer("0:00 Intro / 1:32 Soup / 2:10 Pie / (blank) / 0:20 Tea / 5:10 Outro", 600)
    == "0:00 Intro; 1:32 Soup; 2:10 Pie"
  expect answer("0:45 Soup / 1:10 Pie / 2:00 Tea", 600) == "0:45 Soup; 1:10 Pie; 2:00 Tea"
}

test "the wrong time or title may be chosen" {
  expect answer("0:00 Intro / 2:05 - 2:50 PM Keynote", 600) == "0:00 Intro; 2:05 2:50 PM Keynote"
  expect answer("Intro 0:00 / Mark 1:31 - 4:10", 600) == "0:00 Intro; 4:10 Mark 1:31"
  expect answer("Intro 0:00 / Soup 1:30 (4:10)", 600) == "0:00 Intro; 4:10 Soup 1:30"
  expect answer("Intro / 0:00 / Soup / 1:30 / Thanks", 600) == "0:00 Soup; 1:30 Thanks"
}

test "a last line or a list's titles may be lost" {
  gap = each("(blank)", "Correction: 1:50 Salt")
  last = each("Outro 6:00", "Pie 4:10")
  expect answer("Intro 0:00 / Soup 1:32 / {gap} / {last}", 600) == "0:00 Intro; 1:32 Soup"
  expect answer("0:00 Intro / 1:32 Soup / (blank) / 6:00 Outro", 600)
    == "0:00 Intro; 1:32 Soup; 6:00 Outro"
  expect answer("1. 0:00 / Intro / 2. 1:32 / 3. 4:10 / Pie", 600) == "0:00 1.; 1:32 2.; 4:10 3."
}

test "words after a www. link make a sentence of its line" {
  lines = "Intro 0:00 / Soup 1:32 www.a.example by Ann / Pie 4:10"
  expect_answer(lines, "0:00 Intro; 4:10 Pie")
  expect_answer(lines.replace("www.", "https://"), "0:00 Intro; 1:32 Soup; 4:10 Pie")
}

test "a title may keep a link, or half of its brackets" {
  title = each("See https://a.example for more", "https://a.example")
  expect answer("0:00 Intro / 1:32 {title}", 600) == "0:00 Intro; 1:32 {title}"
  expect answer("0:00 https://a.example - 1:32 Intro / 1:32 Soup", 600)
    == "0:00 1:32 Intro; 1:32 Soup"
  expect answer("0:00 Intro / 1:32 Soup (recipe: https://a.example)", 600)
    == "0:00 Intro; 1:32 Soup (recipe"
}

test "a heading may be missed, or mislead" {
  expect answer("0:00 Intro / 1:32 Soup / Korrektur / 5:12 Gramm", 600)
    == "0:00 Intro; 1:32 Soup; 5:12 Gramm"
  expect answer("0:00 Intro / 1:32 Soup / {each("Highlights", "Music")} / 5:30 Cat", 600)
    == "0:00 Intro; 1:32 Soup; 5:30 Cat"
  expect answer("0:00 Intro / 1:32 Soup / Correction: 5:12 Grams / 6:10 Salt", 600)
    == "0:00 Intro; 1:32 Soup; 6:10 Salt"
  expect answer("Chapters / Part one / 0:00 / Intro / 1:32 / Soup", 600)
    == "0:00 Part one; 1:32 Intro"
}

test "round times, shared times or an unusual sign may cost a list" {
  expect answer("Chapters / 1:00 Warm-up / 5:00 Squats / 10:00 Cool down", 900) == "times_of_day"
  expect answer("0:00 Soup / - 0:00 Stock / 4:10 Pie / - 4:10 Crust", 900) == "inconsistent"
  sign = each("»", "ℹ️", "©️", "™️")
  expect answer("{sign} 0:00 Intro / {sign} 1:32 Soup / {sign} 4:10 Pie", 900) == "no_list"
  expect_answer("{menu} / (blank) / {sign} Corrections / 5:12 Grams", "{menu_chapters}; 5:12 Grams")
}

test "an early schedule, a sentence with a number or another list may make chapters" {
  expect_answer(
    "00:00 UTC Doors / 01:10 UTC Show / 02:25 UTC Encore",
    "0:00 UTC Doors; 1:10 UTC Show; 2:25 UTC Encore",
  )
  expect answer("1:05:00 PM Doors / 2:10:00 PM Show / 3:20:00 PM Encore", 18_000)
    == "65:00 PM Doors; 130:00 PM Show; 200:00 PM Encore"
  expect_answer("0:00 Intro / On PS5 1:32 looks great", "0:00 Intro; 1:32 looks great")

  gear = "0:00 Intro / 1:32 Soup / 8:10 Outro / (blank) / Gear / 2:05 Pan / 3:20 Pot / 5:20 Oven"
  expect answer(gear, 900) == "0:00 Intro; 1:32 Soup; 2:05 Pan; 3:20 Pot; 5:20 Oven"
  expect skipped(gear, 900) == 1
}

test "a chapter may be lost with nothing skipped" {
  expect_answer("0:00 Intro / 1:32 Soup / 4:70 Pie / 6:10 Tea", "0:00 Intro; 1:32 Soup; 6:10 Tea")
  lines = each(
    "Intro 0:00 / Soup 1:32 / Pie 4:10 #cooking",
    "Intro 0:00 / Soup 1:32 / Pie 4:10 - end",
    "0:00 Intro / 1:32 Soup / (blank) / 4:10 Underscores in Python",
  )
  expect_answer(lines, "0:00 Intro; 1:32 Soup")
  expect_answer(
    "0:00 Intro | 1:32 Soup | 2:10 Pie / 4:10 Tea | 5:10 Outro",
    "0:00 Intro; 1:32 Soup; 2:10 Pie",
  )
}

test "a title may be taken for half of a range, or for another time's" {
  expect_answer("0:00 Intro / 1:32 - 16:10 display", "0:00 Intro; 1:32 display")
  expect_answer("Intro 0:00 / Porsche 1:18 - 4:10", "0:00 Intro; 1:18 Porsche")
  expect_answer(
    "Intro: 0:00 | Soup: 1:32 | Pie: 4:10 | #cooking",
    "0:00 Soup; 1:32 Pie; 4:10 #cooking",
  )
}

test "the wrong times may add up" {
  sides = "Side A (5:02) / Dawn 2:45 / Noon 2:17 / (blank) / Side B (4:58) / Dusk 2:05 / Night 2:53"
  expect answer(sides, 600) == "0:00 Side A; 5:02 Dawn; 7:47 Noon"
  expect answer("0:00 Dawn (3:43) / 3:45 Noon (4:08) / 7:55 Dusk (2:03) / Total: 10:00", 600)
    == "0:00 0:00 Dawn; 3:43 3:45 Noon; 7:51 7:55 Dusk"
  expect answer("Dawn 3:45 / ... 0:08 / Noon 4:10 / Dusk 1:57", 600)
    == "0:00 Dawn; 3:45 Noon; 7:55 Dusk"
}

test "trimming may take too much" {
  expect_answer(
    "0:00 問題① / 1:32 A* / 4:10 __init__ / 5:10\t#1 Pie",
    "0:00 問題; 1:32 A; 4:10 init; 5:10 1 Pie",
  )
  expect_answer(
    "Intro 0:00 / .NET basics 1:32 / Upgrade (v1 -> v2) 4:10",
    "0:00 Intro; 1:32 NET basics; 4:10 Upgrade (v1 -> v2",
  )
  expect_answer("Intro 0:00 / 5 - 10 minutes 1:32", "0:00 Intro; 1:32 10 minutes")
  expect_answer(`0:00 Intro / 1:32 Soup "https://a.example"`, `0:00 Intro; 1:32 Soup "`)
}

test "a correction that's outside its list may be a chapter" {
  expect_answer(
    "{menu} / Corrections / Sorry about these. / 5:12 Grams",
    "{menu_chapters}; 5:12 Grams",
  )
  expect_answer(
    "0:00 / Intro / 1:32 / Soup / (blank) / Corrections / 5:12 / Grams",
    "0:00 Intro; 1:32 Soup; 5:12 Grams",
  )
  expect_answer(
    "{menu} / Corrections / 5:12 Grams / (blank) / 4:52 Salt",
    "{menu_chapters}; 4:52 Salt",
    ["correction 312 Grams 3"],
  )
  expect answer("{menu} / Corrections / 1:12 A / 0:00 B / 5:12 C / 6:10 D / 8:01 E", 900)
    == "0:00 B; 5:12 C; 6:10 D; 8:01 E"
}

test "a side list may take in chapters, and invent or miss a moment" {
  expect_answer(
    "0:01 Intro / 1:32 Films / 2:10 Books / Music / 4:10 Jazz",
    "0:01 Intro; 1:32 Films; 2:10 Books",
    ["music 250 Jazz 2"],
  )
  expect answer(
    "Correction: 1:12 Grams / (blank) / Dawn 3:45 / Noon 4:10 / Dusk 2:05",
    each(600, 900),
  ) == "only_corrections"
  expect_answer("{menu} / Music: Sunny (2:20)", menu_chapters, ["music 140 Sunny 1"])
  expect_answer("{menu} / Corrections / I meant grams at 5:12", menu_chapters)
}
