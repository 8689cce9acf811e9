// Which lines are set aside. tests/moments.tests has what becomes of them.

import ./helpers { answer, menu, menu_chapters, skipped }

test "a side list neither joins the chapters nor replaces them" {
  side = each(
    "Corrections / 5:12 Grams / 6:10 Year",
    "Correction: 5:12 Grams / 6:10 Year",
    "Highlights / 2:10 Cat / 6:10 Dog",
    "Music / 0:00 A / 2:05 B / 5:20 C / 7:10 D",
    "Music / A 3:45 / B 3:45 / C 3:45 / D 3:45",
  )
  text = each("{menu} / (blank) / {side}", "{side} / {menu} / (blank)")
  expect answer(text, 900) == menu_chapters and skipped(text, 900) == 0
}

test "a side list counts as blank lines" {
  expect answer(
    "Chapters / Errata / 0:20 X / Errata: 0:30 Y / {menu} / (blank) / 0:00 A / 1:01 B / 2:01 C / 3:01 D",
    900,
  ) == menu_chapters
  expect answer("0:00 / Intro / 1:32 / Soup / (blank) / 4:10 / Errata / 0:20 X", 900)
    == "0:00 Intro; 1:32 Soup"

  split = "0:00 Intro / 1:32 Soup / Errata / N8:20 X / (blank) / 4:10 Pie / 5:10 Tea"
  expect answer(split.replace("N", "8:20 X / ".repeat(5)), 900) == "{menu_chapters}; 5:10 Tea"
  expect answer(split.replace("N", "8:20 X / ".repeat(6)), 900) == "0:00 Intro; 1:32 Soup"
}

test "music or highlights that carry on a list from 0:00 are a section of it" {
  heading = each("Music", "Highlights")
  expect answer("{menu} / (blank) / {heading} / 4:11 A / 6:20 B", 900)
    == "{menu_chapters}; 4:11 A; 6:20 B"
  expect answer("{menu} / (blank) / {heading} / 4:10 A / 6:20 B", 900) == menu_chapters
  expect answer("0:00 Intro / {heading} / 1:32 Soup / Songs / 4:10 Pie", 900) == menu_chapters
  expect answer("Intro 0:00 / {heading}: Soup 1:32 / Pie 4:10", 900)
    == "0:00 Intro; 1:32 {heading}: Soup; 4:10 Pie"
}

test "a section carries on past a mistake, or a side list" {
  expect answer("0:00 Intro / 9:10 X / 1:32 Soup / 4:10 Pie / Music / 5:10 A", 900)
    == "{menu_chapters}; 5:10 A"
  expect answer("{menu} / (blank) / Errata: 8:10 X / Errata / 9:10 Y / Music / 5:10 A", 900)
    == "{menu_chapters}; 5:10 A"
}

test "a list that starts later has no such sections" {
  expect answer("0:45 Soup / 1:10 Pie / 2:00 Tea / Music / 4:10 A / 6:20 B", 900)
    == "0:45 Soup; 1:10 Pie; 2:00 Tea"
}

test "music is read for chapters if nothing else gives any, but corrections aren't" {
  expect answer("Music / 0:00 A / 2:05 B / Errata / 5:20 C", 900) == "0:00 A; 2:05 B"
  expect answer("Music / 5:00 A / 2:05 B / 1:10 C / Errata / 5:20 D", 900) == "inconsistent"
  expect answer("Errata / 0:00 A / 2:05 B / 5:20 C", 900) == "only_corrections"
}

test "there are only corrections if no time is outside them" {
  expect answer("In 16:9 / Errata / 1:12 A / See 1:20 too / 5:12 B", 900) == "only_corrections"
  expect answer("Errata / 1:12 A / See 1:20 too", 900) == "no_list"
  expect answer("Errata: 1:12 A / Music / 2:10 B", 900) == "no_list"
  expect answer("Errata / In 16:9", 900) == "no_times"
  expect answer("Errata: 1:12 A", 0) == "invalid_length"
}

test "a side list's heading is found wherever it is in the text" {
  for size in 0..140 {
    (words, rule) = ("a".repeat(size), "━".repeat(size))
    expect answer("{words} / Errata{rule} / 1:12 A", 900) == "only_corrections"
    expect answer("{words} / {rule}Errata: 1:12 A", 900) == "only_corrections"
    expect answer("{menu} / (blank) / Errata{"\n".repeat(size)} / {rule} 5:12 A / 6:10 B", 900)
      == menu_chapters
  }
}
