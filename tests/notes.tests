// A note is a line such as "Correction: 1:50 Salt".

import sim
import ./helpers { expect_answer, filled, menu, menu_chapters, minutes }

test "notes among the chapters leave the rest as chapters" {
  expect_answer(
    "0:00 Intro / 1:32 Soup / Correction: 1:50 Salt / Music: 2:00 Song A / 4:10 Pie / 8:10 Tea",
    "{menu_chapters}; 8:10 Tea",
    ["correction 110 Salt 1", "music 120 Song A 1"],
  )
  expect_answer("Intro 0:00 / Correction: 0:50 Salt / Soup 1:32 / Pie 4:10", menu_chapters, [
    "correction 50 Salt 0",
  ])
}

test "a further correction directly under a note becomes a chapter" {
  expect_answer("{menu} / Correction: 5:12 Grams / 6:10 Salt", "{menu_chapters}; 6:10 Salt", [
    "correction 312 Grams 2",
  ])
}

test "a note heads a longer list unless it's directly between timed lines" {
  lines = each(
    "(blank) / Correction: 5:12 Grams / 6:10 Salt",
    "Enjoy / Correction: 5:12 Grams / 6:10 Salt",
    "4. 5:00 / Correction: 5:12 Grams / 6:10 Salt",
    "Correction: 5:12 Grams / (blank) / 6:10 Salt",
  )
  expect_answer("{menu} / {lines}", menu_chapters, [
    "correction 312 Grams 2",
    "correction 370 Salt 2",
  ])
}

test "no other heading makes a note" {
  heading = each("Corrections: ", "Errata: ", "Correction: / ")
  expect_answer("{menu} / {heading}5:12 Grams / 6:10 Salt", menu_chapters, [
    "correction 312 Grams 2",
    "correction 370 Salt 2",
  ])
  expect_answer("{menu} / {each("Music used", "Songs")}: 5:12 A / 6:10 B", menu_chapters, [
    "music 312 A 2", "music 370 B 2",
  ])
}

test "a note heads a longer list unless all the times rise" {
  expect_answer("{menu} / Correction: 1:12 Grams / 6:10 Salt", menu_chapters, [
    "correction 72 Grams 0",
    "correction 370 Salt 2",
  ])
  expect_answer("{menu} / Correction: 4:10 A / 6:10 B", menu_chapters, [
    "correction 250 A 2", "correction 370 B 2",
  ])
  expect_answer("{menu} / Correction: 5:12 A / 5:12 B", menu_chapters, [
    "correction 312 A 2", "correction 312 B 2",
  ])
  expect_answer("{menu} / Music: 5:12 A / Correction: 5:12 B / 6:10 C", menu_chapters, [
    "music 312 A 2", "correction 312 B 2", "correction 370 C 2",
  ])
  expect_answer("{menu} / Music: 1:12 A / Correction: 5:12 B / 6:10 C", menu_chapters, [
    "music 72 A 0", "correction 312 B 2", "correction 370 C 2",
  ])
}

test "a note heads a longer list if the line above it is in a side list" {
  above = each("Errata: 4:20 A", "Errata / 4:20 A", "(blank) / Correction: 4:20 A")
  expect_answer("{menu} / {above} / Correction: 5:12 B / 6:10 C", menu_chapters, [
    "correction 260 A 2", "correction 312 B 2", "correction 370 C 2",
  ])
}

test "a line beside a note that has a time at each end is read as the other is" {
  expect_answer(
    "0:00 Intro / 1:32 John 3:16 / Correction: 1:50 Salt / 4:10 Pie",
    "0:00 Intro; 1:32 John 3:16; 4:10 Pie",
    ["correction 110 Salt 1"],
  )
  expect_answer(
    "16:10 screens 0:00 / Correction: 0:50 Salt / Soup 1:32 / Pie 4:10",
    "0:00 16:10 screens; 1:32 Soup; 4:10 Pie",
    ["correction 50 Salt 0"],
  )
}

const styles: List<Text> = [
  "T W",
  "► [T] - W\r",
  "2. T W",
  "W T",
  "2. W (T)",
  "W T https://a.example",
]

test "a list that was written with notes between its lines gives back both" (count: u8) {
  style = sim.one_of(styles)
  var lines = List<Text>(), shown = List<Text>(), moments = List<Text>(), seconds = 0
  for i in 0..2 + count % 8 {
    lines.push(filled(style, minutes(seconds), "Soup"))
    shown.push("{minutes(seconds)} Soup")
    for _ in 0..Sim.below(4) {
      seconds += 1 + Sim.below(30)
      kind = sim.one_of(["correction", "music"])
      name = sim.one_of([kind, kind.upper_ascii()])
      heading = filled(sim.one_of(["W: ", "**W:** ", "🎵 [W] : "]), words: name)

      // Music that ends in its time could be one of the list's own lines.
      note_style = if kind == "music" { sim.one_of(styles[..2]) } else { sim.one_of(styles) }
      lines.push(heading + filled(note_style, minutes(seconds), "Salt"))
      moments.push("{kind} {seconds} Salt {i}")
    }

    seconds += 1 + Sim.below(100)
  }

  // A single last line may be dropped after a break, and so may quarter hours.
  for last in [seconds, seconds + 1] {
    lines.push(filled(style, minutes(last), "Pie"))
    shown.push("{minutes(last)} Pie")
  }

  expect_answer(lines.join(" / "), shown.join("; "), moments, 3600)
}
