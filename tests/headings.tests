import ./helpers { answer, filled }

const two_courses = "0:00 Intro; 1:32 Soup"
const gear = "0:00 Pan; 2:05 Pot; 5:20 Oven"
const gear_list = "(blank) / Gear / 0:00 Pan / 2:05 Pot / 5:20 Oven"

fn under(heading: Str) -> Text {
  answer("{heading} / 0:00 Intro / 1:32 Soup / {gear_list}", 900)
}

test "a list under a chapters heading beats a longer one, if it passes the other rules" {
  expect under("Chapters") == two_courses
  expect answer("0:00 Intro / 1:32 Soup / {gear_list}", 900) == gear
  expect answer("Chapters / 1:32 Soup / {gear_list}", 900) == gear
  expect answer("{gear_list} / Chapters / 0:00 Intro / 1:32 Soup", 900) == two_courses
}

test "a heading may have any case and decoration" {
  name = each("Chapters", "TIMESTAMPS", "timecodes", "cOnTeNtS", "Tracklist")
  for shape in ["W", "W:", "⏱️ W ⏱️", "[W]", "【W】\r", "## **W** ##", "\t━━ (W): "] {
    expect under(filled(shape, words: name)) == two_courses
  }
}

test "a heading has nothing but its name" {
  line = each("Chapter", "Chapterss", "My chapters", "Chapters 2", "Chapters!", "Chapters: soup")
  expect under(line) == gear
  expect under("Kapitel") == gear
}

test "only blank lines may come between a heading and its list" {
  expect under("Chapters" + each("\n", "\r\n\r", "\n \t\u{a0}\u{200b}").repeat(each(1, 200)))
    == two_courses
  expect under("Chapters / Enjoy") == gear
}

test "a line of decoration counts as blank between a heading and its list" {
  expect under("Chapters / ----- / (blank)") == two_courses
  rule = each("-----", "━━━━━━\r", " =*= \u{200b}", "🎵🎵", "~\n\u{85}\n~", "_\n".repeat(99))
  expect under("Chapters / {rule}") == two_courses
  expect answer("Chapters / {rule} / Intro / 0:00 / Soup / 1:32 / {gear_list}", 900) == two_courses
  expect answer("Tracklist / {rule} / Intro 1:32 / Soup 13:28 / {gear_list}", 900) == two_courses
  expect under("Chapters / {rule} / Errata / {rule} / 0:10 Grams / {rule}") == two_courses
}

test "a line with anything but decoration doesn't" {
  line = each("-- a --", "--1--", "!!!", "???", "“”", "--の--")
  expect under("Chapters / {line}") == gear
  expect under("Chapters / ----- / {line} / -----") == gear
  expect under("Chapters / Errata: 0:10 Grams / ----- / {line}") == gear
}

test "a heading is found wherever it is in the text" {
  for size in 0..140 {
    expect under("{"a".repeat(size)} / Contents") == two_courses
    expect answer("{"a".repeat(size)} / {gear_list} / Contents / 0:00 a / 1:32 b", 900)
      == "0:00 a; 1:32 b"
  }
}

test "a list in any layout may be under a heading" {
  list = each(
    "Intro 0:00 / Soup 1:32",
    "0:00 / Intro / 1:32 / Soup",
    "Intro / 0:00 / Soup / 1:32",
    "1. 0:00 / Intro / 2. 1:32 / Soup",
    "Intro / 1. 0:00 / Soup / 2. 1:32",
    "Intro 1:32 / Soup 13:28",
  )
  expect answer("{gear_list} / (blank) / Chapters / {list}", 900) == two_courses
  expect answer("Chapters / {list} / {gear_list}", 900) == two_courses
  expect answer("Chapters / 0:00 A | 1:32 B | 4:10 C / {gear_list} / 6:10 Lid", 900)
    == "0:00 A; 1:32 B; 4:10 C"
}

test "a heading shows which side of their times the titles are on" {
  expect answer("Chapters / Intro / 0:00 / Soup / 1:32 / Thanks", 900) == two_courses
}

test "of two lists under headings, the longer wins" {
  expect answer(
    "Chapters / 0:00 Intro / 1:32 Soup / Contents / 0:00 Pan / 2:05 Pot / 5:20 Oven",
    900,
  ) == gear
}

test "durations under a heading beat longer ones in their layout, unless they're lookalikes" {
  other = "(blank) / Demos / C 3:10 / D 3:20 / E 3:30"
  expect answer("Tracklist / A 4:50 / B 5:10 / {other}", 600) == "0:00 A; 4:50 B"
  expect answer("Tracklist / Go to 4:50 / Go to 5:10 / {other}", 600) == "0:00 C; 3:10 D; 6:30 E"
}

test "a heading doesn't cut a list that carries on past it" {
  expect answer("0:00 Intro / Tracklist / 0:40 A / 4:10 B / 8:20 C", 900)
    == "0:00 Intro; 0:40 A; 4:10 B; 8:20 C"
}

test "a heading doesn't let in a numbered schedule that was refused" {
  schedule = "Contents\nTalk\n1. 2:10\nTalk\n2. 4:10\n\n3. 1:10\n\n4. 1:05\nTalk\n5. 8:10"
  longer = "0:00 A\n1:01 B\n2:01 C\n3:01 D\n4:01 E\n5:01 F"
  expect answer(schedule, 900) == "inconsistent"
  expect answer("{longer}\n\n{schedule}", 900) == answer(longer, 900)
}
