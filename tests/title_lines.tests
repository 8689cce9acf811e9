// Which lines can be the title of a time that has its own line.

import ./helpers { answer_to, expect_answer }

const shapes: List<Text> = [
  "0:00 / Intro / 1:32 / W / 4:10 / Pie",
  "Intro / 0:00 / W / 1:32 / Pie / 4:10",
]

test "a title on its own line may hold a verse, or digits and colons that aren't a time" {
  title = each("Shooting in 16:9", "1:1 with Bob", "John 3:16")
  expect_answer(each(shapes).replace("W", title), "0:00 Intro; 1:32 {title}; 4:10 Pie", [])
}

test "it may hold them in a link" {
  written = each("Soup http://192.168.0.1:8080/x", "Soup https://a.example/John_3:16")
  expect_answer(each(shapes).replace("W", written), "0:00 Intro; 1:32 Soup; 4:10 Pie", [])
}

test "such a last title doesn't move the others" {
  expect_answer(
    "My new camera / 0:00 / Intro / 1:32 / Lenses / 4:10 / Shooting in 16:9",
    "0:00 Intro; 1:32 Lenses; 4:10 Shooting in 16:9",
    [],
  )
}

test "a line with any other time is no title" {
  line =
    each("Skip to 2:10", "Live 8:00 PM", "Kiel 28:25 Flensburg", "John 3:16 - 2:10", "John 22:16")
  expect answer_to("0:00 / Intro / 1:32 / {line} / 4:10 / Pie", 900) == "0:00 Intro; 4:10 Pie"
}
