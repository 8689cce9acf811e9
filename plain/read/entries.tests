fn layouts_of(text: Str) -> Layouts { by_layout(text) else panic("each test has a time") }

fn shown(text: Str, entries: [Entry]) -> List<Text> {
  entries.map(entry => {
    title = titles.with_marks(text, entry.title)
    "{entry.seconds} {text[title.from..title.to]}"
  })
}

test "a time at the start of a line" {
  line =
    each("1:30 Soup", "⌨️ (0:01:30) Soup", "2. [1:30] Soup", "Part 2: 1:30 Soup", "1:30-2:00 Soup")
  layouts = layouts_of(line)
  expect shown(line, layouts.time_first) == ["90 Soup"] and layouts.time_last == []
}

test "a time at the end of a line" {
  line = each("Soup 1:30\r", "2. Soup (1:30)", "Soup: 1:30 (hot)", "Soup 1:30 https://a.example")
  layouts = layouts_of(line)
  expect shown(line, layouts.time_last) == ["90 Soup"] and layouts.time_first == []
}

test "a heading may share the first chapter's line" {
  line = "In this video: 0:00 Intro"
  expect shown(line, layouts_of(line).time_first) == ["0 Intro"]
}

test "a line with a time at each end is in both layouts" {
  line = "0:00 Song 3:16"
  expect shown(line, layouts_of(line).time_first) == ["0 Song 3:16"]
  expect shown(line, layouts_of(line).time_last) == ["196 0:00 Song"]
}

test "a time in the middle of a sentence makes no entry" {
  line = each(
    "Skip to 1:30 for soup",
    "Kiel 28:25 Flensburg",
    "Tonight: 8:00 sharp",
    "At 1:30 (or so) we eat",
  )
  expect layouts_of(line) == Layouts {}
}

test "entries know how many lines apart they are" {
  expect layouts_of("0:00 A\n1:00 B\r\n\r\nPart two\n2:00 C").time_first.map(entry => entry.line)
    == [0, 1, 4]
}
