// In a list that begins with a range from 0:00, no word makes a verse of a range's first time.

import sim
import ./helpers { answer, expect_answer, filled, minutes, moments_in, reading_of, skipped }

const chapters_of_ranges = "0:00 Intro; 1:32 Mark; 4:10 Pie"

test "a range counts as its start whatever word comes before it" {
  expect_answer("Intro 0:00 - 1:32 / Mark 1:32 - 4:10 / Pie 4:10 - 8:00", chapters_of_ranges)
  expect_answer(
    "Intro 0:00 - 1:32 / School 1:32 - 4:10 / My new job 4:10 - 8:00 / Moving 8:00 - 9:10",
    "0:00 Intro; 1:32 School; 4:10 My new job; 8:00 Moving",
  )
  expect_answer(
    "Intro 0:00-1:32 / John 1:32-4:10 / Mark 4:10-8:00",
    "0:00 Intro; 1:32 John; 4:10 Mark",
  )
}

test "it does on one line, and around notes and headings" {
  expect_answer(
    "0:00-1:32 Intro. 1:32-4:10 Mark. 4:10-8:00 Pie.",
    "0:00 Intro.; 1:32 Mark.; 4:10 Pie.",
  )

  (first, rest) = ("Intro 0:00 - 1:32 / Mark 1:32 - 4:10", "Pie 4:10 - 8:10 / Tea 8:10 - 9:00")
  expect_answer("{first} / Music / {rest}", "{chapters_of_ranges}; 8:10 Tea")
  expect_answer("{first} / Correction: 1:50 Salt / {rest}", "{chapters_of_ranges}; 8:10 Tea", [
    "correction 110 Salt 1",
  ])
}

test "it does before a link and a note" {
  expect_answer(
    "Intro 0:00 - 1:32 / Mark 1:32 - 4:10 https://a.example/John_3:16 / Music: 2:00 Song A / "
      + "Pie 4:10 - 8:10 / Tea 8:10 - 9:00",
    "{chapters_of_ranges}; 8:10 Tea",
    ["music 120 Song A 1"],
  )
}

test "it does in a side list, where a lookalike makes no moment" {
  expect_answer(
    "0:00 Intro / 1:32 Soup / Music / A 0:00 - 1:32 / Mark 1:32 - 4:10 / B 4:10 - 8:00",
    "0:00 Intro; 1:32 Soup",
    ["music 0 A 0", "music 250 B 1"],
  )
}

test "a side list doesn't end a list of ranges, or begin one" {
  expect_answer(
    "Intro 0:00 - 1:32 / Errata / A 0:00 / B 9:10 / (blank) / Mark 1:32 - 4:10 / Pie 4:10 - 8:00",
    chapters_of_ranges,
    ["correction 0 A 0", "correction 550 B 2"],
  )
  expect_answer(
    "Errata / A 0:00 - 0:10 / Chapters / Intro - 0:30 / Mark 1:31 - 4:10 / Outro - 8:10",
    "0:30 Intro; 4:10 Mark 1:31; 8:10 Outro",
    ["correction 0 A none"],
  )
}

test "in any other list, a verse before a dash is still a title" {
  above = each("", "A 0:00 - 0:10 / B 0:10 - 0:20 / ")
  expect_answer(
    "{above}Intro - 0:00 / Mark 1:31 - 4:10 / Outro - 8:10",
    "0:00 Intro; 4:10 Mark 1:31; 8:10 Outro",
  )

  far_above = "A 0:00 - 0:10 / {"Words / ".repeat(9)}"
  expect_answer(
    "{each(far_above, "")}Intro 0:01 - 1:31 / Mark 1:31 - 4:10 / Outro 8:10 - 9:00",
    "0:01 Intro; 4:10 Mark 1:31; 8:10 Outro",
  )
}

test "a verse before a range is still a title" {
  expect_answer(
    "Intro - 0:00 - 1:32 / Mark 1:31 - 1:32 - 4:10 / Pie - 4:10 - 8:00",
    "0:00 Intro; 1:32 Mark 1:31; 4:10 Pie",
  )
}

test "readings that are set apart after a list of ranges stay out of it" {
  readings = "John 5:16{each("-", " - ")}6:10 / Romans 8:28-9:10"
  expect answer("Intro 0:00 - 1:32 / Soup 1:32 - 4:10 / (blank) / {readings}", 900)
    == "0:00 Intro; 1:32 Soup"
}

const titles: List<Text> = ["Soup", "Mark", "My new job", "1 Cor.", "Who she is", "John 1:10,"]

// Shows all of an answer.
fn whole_answer(lines: Str) -> Text {
  _ = reading_of(lines, 7200) catch _ { return answer(lines, 7200) }
  "{answer(lines, 7200)} {moments_in(lines, 7200)} {skipped(lines, 7200)}"
}

test "a list of ranges from 0:00 has the answer that its starts alone would" (count: u8) {
  style = sim.one_of(["W T", "2. W T\r", "W\u{a0}T (live)", "W T www.a.example", "T W"])
  dash = sim.one_of([" - ", "-", "–", " to ", " → "])
  var ranges = "", starts = "", seconds = 0

  // Beside a mistake, a note could take the rest of the list into a side list of its own.
  has_mistakes = Sim.below(2) == 1
  for i in 0..2 + count % 8 {
    title = sim.one_of(titles)
    start = if has_mistakes and i > 0 and Sim.below(6) == 5 { 1 + Sim.below(900) } else { seconds }
    note = if has_mistakes { "" } else { "Correction: {minutes(start + 1)} Salt / " }
    gap = " / " + sim.one_of(["", "", "", "", "(blank) / ", "Part two / ", note])
    ranges.add(
      filled(style, minutes(start) + dash + minutes(start + 1 + Sim.below(99)), title) + gap
    )
    starts.add(filled(style, minutes(start), title) + gap)
    seconds += 2 + Sim.below(150)
  }

  expect whole_answer(ranges) == whole_answer(starts)
}
