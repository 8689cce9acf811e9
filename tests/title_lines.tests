// Which lines can be the title of a time that has its own line.

import sim
import ./helpers { answer, expect_answer, filled, minutes }

const shapes: List<Text> = [
  "0:00 / Intro / 1:32 / W / 4:10 / Pie",
  "Intro / 0:00 / W / 1:32 / Pie / 4:10",
]

test "a title on its own line may hold a verse, or digits and colons that aren't a time" {
  title = each("Shooting in 16:9", "1:1 with Bob", "John 3:16")
  expect_answer(filled(each(shapes), words: title), "0:00 Intro; 1:32 {title}; 4:10 Pie")
}

test "a note may follow such a title" {
  expect_answer(
    "0:00 / Intro / 1:32 / John 3:16 / Correction: 1:50 Salt / 4:10 / Pie",
    "0:00 Intro; 1:32 John 3:16; 4:10 Pie",
    ["correction 110 Salt 1"],
  )
}

test "it may hold them in a link" {
  written = each("Soup http://192.168.0.1:8080/x", "Soup https://a.example/John_3:16")
  expect_answer(filled(each(shapes), words: written), "0:00 Intro; 1:32 Soup; 4:10 Pie")
}

test "such a last title doesn't move the others" {
  expect_answer(
    "My new camera / 0:00 / Intro / 1:32 / Lenses / 4:10 / Shooting in 16:9",
    "0:00 Intro; 1:32 Lenses; 4:10 Shooting in 16:9",
  )
}

test "a verse among numbered times is a title, and not a time of its own" {
  expect_answer(
    "1. 0:00 / Intro / 2. 1:32 / John 3:16 / 3. 4:10 / Pie",
    "0:00 Intro; 1:32 John 3:16; 4:10 Pie",
  )
  expect_answer("1. 0:00 / 2. 1:32 / John 3:16 / 3. 4:10", "0:00 1.; 1:32 2.; 3:16 John; 4:10 3.")
}

test "a line with any other time is no title" {
  line =
    each("Skip to 2:10", "Live 8:00 PM", "Kiel 28:25 Flensburg", "John 3:16 - 2:10", "John 22:16")
  expect answer("0:00 / Intro / 1:32 / {line} / 4:10 / Pie", 900) == "0:00 Intro; 4:10 Pie"
}

// A verse may fall anywhere among the list's times.
fn any_title() -> Text {
  verse = "{1 + Sim.below(12)}:{(1 + Sim.below(59)).zero_pad(2)}"
  sim.one_of([
    "Soup",
    "Shooting in {Sim.below(100)}:{Sim.below(10)}",
    "1:1 with Bob",
    "Port 10.0.0.1:22",
    "Psalm 119:105",
    "John {verse}",
    "1 Cor. {verse}-13:13",
    "Why Luke {verse} matters",
    "Soup (Mark {verse}, 14:10)",
  ])
}

test "a list that was written with its titles on their own lines gives them back" (
  count: u8,
  as_durations: Bool,
) {
  // Without a 0:00, numbered times among verses could be a reading list.
  styles = ["T / W", "W / T", "[T]\r / ► W\r", "N. T / W", "W / N. T"]
  style = sim.one_of(styles[..if as_durations { 3 } else { 5 }])
  var lines = List<Text>(), shown = List<Text>(), start = 0
  for i in 0..2 + count % 8 {
    (title, duration) = (any_title(), 100 + Sim.below(200))
    time = minutes(if as_durations { duration } else { start })
    lines.push(filled(style, time, title, i + 1))
    shown.push("{minutes(start)} {title}")
    start += duration
  }

  // In a shorter video, some starts and verses could add up to its length by chance.
  text = lines.join(sim.one_of([" / ", " / (blank) / "]))
  expect_answer(text, shown.join("; "), video_seconds: if as_durations { start } else { 36_000 })
}
