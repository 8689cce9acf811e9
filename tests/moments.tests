import ./helpers { answer, expect_answer, filled, menu, menu_chapters }

test "a correction is a moment" {
  correction = each(
    "Correction: / 5:12 I meant 200 g",
    "Correction: 5:12 I meant 200 g",
    "⚠️ [ERRATA] / (blank) / I meant 200 g (5:12)",
  )
  expect_answer("{menu} / (blank) / {correction}", menu_chapters, [
    "correction 312 I meant 200 g 2",
  ])
}

test "an underlined heading heads its side list" {
  expect_answer(
    "{menu} / (blank) / ━━━━━━ / CORRECTIONS / ━━━━━━ / 5:12 I meant 200 g",
    menu_chapters,
    ["correction 312 I meant 200 g 2"],
  )
  expect_answer("{menu} / (blank) / Music / ----- / 0:10 Song A", menu_chapters, [
    "music 10 Song A 0",
  ])
  expect_answer("{menu} / (blank) / Music / ----- / 5:30 Gigs", "{menu_chapters}; 5:30 Gigs")
  expect answer("Errata / ===== / 1:12 Grams / 5:12 Year / 8:01 Name", 900) == "only_corrections"
}

test "music makes moments, unless it's the only list or may be the songs' lengths" {
  music =
    "🎵 Music used: / 0:00 Song A / https://a.example/a / 2:05 Song B / 5:20 Song C / 7:10 Song D"
  expect_answer("{menu} / (blank) / {music}", menu_chapters, [
    "music 0 Song A 0", "music 125 Song B 1", "music 320 Song C 2", "music 430 Song D 2",
  ])
  expect_answer(music, "0:00 Song A; 2:05 Song B; 5:20 Song C; 7:10 Song D")
  expect_answer(
    "{menu} / (blank) / Music / Song A 3:45 / Song B {each("2:10", "3:45")}",
    menu_chapters,
  )
}

test "moments are in order, without lookalikes or times past the end" {
  sides =
    "Highlights / 4:10 Oops / 1:32 Cat / 8:00 PM Live / 15:00 Dog / Corrections / 1:32 It's leek"
  expect_answer("{menu} / (blank) / {sides}", menu_chapters, [
    "highlight 92 Cat 1",
    "correction 92 It's leek 1",
    "highlight 250 Oops 2",
  ])
  expect_answer(
    "{menu} / (blank) / Errata / 14:59 A / John 3:16 / I slip at 2:10 / 1:31 B",
    menu_chapters,
    ["correction 91 B 0", "correction 899 A 2"],
  )
}

test "a section or a chapter called Music makes no moments" {
  expect_answer(
    "0:00 Intro / 1:32 News / (blank) / Music / 4:10 Albums / 6:20 Gigs",
    "0:00 Intro; 1:32 News; 4:10 Albums; 6:20 Gigs",
  )
  lines =
    each("Intro / 0:00 / Music / 1:32 / Outro / 4:10", "Intro 0:00 / Music: 1:32 / Outro 4:10")
  expect_answer(lines, "0:00 Intro; 1:32 Music; 4:10 Outro")
}

test "corrections are never chapters" {
  corrections = "Corrections: / 1:12 Grams / 5:12 Wrong year / 8:01 Wrong name"
  expect answer(corrections, 900) == "only_corrections"
  expect answer("Skip to 1:30 for the soup. / {corrections}", 900) == "no_list"
  expect_answer("{corrections} / 0:00 Intro / 6:10 Soup", "0:00 Intro; 6:10 Soup", [
    "correction 72 Grams 0",
    "correction 312 Wrong year 0",
    "correction 481 Wrong name 1",
  ])
}

test "a list that loses to another makes no moments" {
  gear = "(blank) / Gear / 0:00 Pan / 2:05 Pot / 5:20 Oven"
  expect_answer("Chapters / 0:00 Intro / 1:32 Soup / {gear}", "0:00 Intro; 1:32 Soup")
  expect_answer(
    "{each("0:00 Intro", "Chapters")} / 1:32 Soup / {gear}",
    "0:00 Pan; 2:05 Pot; 5:20 Oven",
  )
}

test "a moment may come before the first chapter" {
  lines =
    "Best moments / 0:20 Sneeze / (blank) / 7:20 Cat / (blank) / 0:45 Soup / 1:10 Pie / 2:00 Tea"
  expect_answer(lines, "0:45 Soup; 1:10 Pie; 2:00 Tea", [
    "highlight 20 Sneeze none",
    "highlight 440 Cat 2",
  ])
}

test "a moment's time is a starting point, even beside durations" {
  lines = "Dawn 3:45 / Noon 4:10 / Dusk 2:05 / (blank) / Highlights / The solo 5:30"
  expect_answer(lines, "0:00 Dawn; 3:45 Noon; 7:55 Dusk", ["highlight 330 The solo 1"], 600)
}

test "a moment has the title that a chapter would" {
  title = each("C++", "#1 hit", "Crêpes (part 2)", "main()", "99 Balloons")
  line =
    filled(each("► 2:05 - W 🎉", "3. W [2:05]", "2:05 - 2:30 W", "0:02:05.500 W\r"), words: title)
  expect_answer("{menu} / (blank) / Songs{each(" / ", ": ")}{line}", menu_chapters, [
    "music 125 {title} 1",
  ])
}

test "a mix's music is its chapters, and only its corrections are moments" {
  lines = "Music / 0:00 A / 2:05 B / Errata / 2:10 C"
  expect_answer(lines, "0:00 A; 2:05 B", ["correction 130 C 1"])
}

test "later highlights are moments if they couldn't join the list above them" {
  cat: List<Text> = ["highlight 330 Cat 2"]
  expect_answer(
    "{menu} / (blank) / {"Words / ".repeat(6)}Highlights / 5:30 Cat",
    "{menu_chapters}; 5:30 Cat",
  )
  expect_answer(
    "{menu} / (blank) / {"Words / ".repeat(7)}Highlights / 5:30 Cat",
    menu_chapters,
    cat,
  )
  expect_answer(
    "{menu} / (blank) / {each("Highlights / Cat 5:30", "Highlights: 5:30 Cat")}",
    menu_chapters,
    cat,
  )
  expect_answer(
    "{menu} / (blank) / Gear / 1:01 Pan / 1:21 Pot / Highlights / 5:30 Cat",
    menu_chapters,
    cat,
  )
  expect_answer("0:00 Intro | 1:32 Soup | 4:10 Pie / Highlights / 5:30 Cat", menu_chapters, cat)
  expect_answer("{menu} / (blank) / Music / 0:00 A / Highlights / 2:10 Cat", menu_chapters, [
    "music 0 A 0",
    "highlight 130 Cat 1",
  ])
}

test "each correction may have its own heading" {
  expect_answer(
    "{menu} / (blank) / Correction: 5:12 A / Correction: 0:12 B / Music: C 0:12",
    menu_chapters,
    ["correction 12 B 0", "music 12 C 0", "correction 312 A 2"],
  )
}
