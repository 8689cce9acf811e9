// A note is a line such as "Correction: 1:50 Salt".

import ./helpers { expect_answer }

const list = "0:00 Intro / 1:32 Soup / 4:10 Pie"
const menu = "0:00 Intro; 1:32 Soup; 4:10 Pie"

test "notes among the chapters leave the rest as chapters" {
  expect_answer(
    "0:00 Intro / 1:32 Soup / Correction: 1:50 Salt / Music: 2:00 Song A / 4:10 Pie / 8:10 Tea",
    "{menu}; 8:10 Tea",
    ["correction 110 Salt 1", "music 120 Song A 1"],
  )
  expect_answer("Intro 0:00 / Correction: 0:50 Salt / Soup 1:32 / Pie 4:10", menu, [
    "correction 50 Salt 0",
  ])
}

test "a further correction directly under a note becomes a chapter" {
  expect_answer("{list} / Correction: 5:12 Grams / 6:10 Salt", "{menu}; 6:10 Salt", [
    "correction 312 Grams 2",
  ])
}

test "a note heads a longer list unless it's directly between timed lines" {
  lines = each(
    "(blank) / Correction: 5:12 Grams / 6:10 Salt",
    "Enjoy / Correction: 5:12 Grams / 6:10 Salt",
    "4. 5:00 / Correction: 5:12 Grams / 6:10 Salt",
    "Correction: 5:12 Grams / (blank) / 6:10 Salt",
  )
  expect_answer("{list} / {lines}", menu, ["correction 312 Grams 2", "correction 370 Salt 2"])
}

test "no other heading makes a note" {
  heading = each("Corrections: ", "Errata: ", "Correction: / ")
  expect_answer("{list} / {heading}5:12 Grams / 6:10 Salt", menu, [
    "correction 312 Grams 2",
    "correction 370 Salt 2",
  ])
  expect_answer("{list} / {each("Music used", "Songs")}: 5:12 A / 6:10 B", menu, [
    "music 312 A 2", "music 370 B 2",
  ])
}

test "a note heads a longer list unless all the times rise" {
  expect_answer("{list} / Correction: 1:12 Grams / 6:10 Salt", menu, [
    "correction 72 Grams 0",
    "correction 370 Salt 2",
  ])
  expect_answer("{list} / Correction: 4:10 A / 6:10 B", menu, [
    "correction 250 A 2", "correction 370 B 2",
  ])
  expect_answer("{list} / Correction: 5:12 A / 5:12 B", menu, [
    "correction 312 A 2", "correction 312 B 2",
  ])
  expect_answer("{list} / Music: 5:12 A / Correction: 5:12 B / 6:10 C", menu, [
    "music 312 A 2", "correction 312 B 2", "correction 370 C 2",
  ])
  expect_answer("{list} / Music: 1:12 A / Correction: 5:12 B / 6:10 C", menu, [
    "music 72 A 0", "correction 312 B 2", "correction 370 C 2",
  ])
}

test "a note heads a longer list if the line above it is in a side list" {
  above = each("Errata: 4:20 A", "Errata / 4:20 A", "(blank) / Correction: 4:20 A")
  expect_answer("{list} / {above} / Correction: 5:12 B / 6:10 C", menu, [
    "correction 260 A 2", "correction 312 B 2", "correction 370 C 2",
  ])
}

test "a line beside a note that has a time at each end is read as the other is" {
  expect_answer(
    "0:00 Intro / 1:32 John 3:16 / Correction: 1:50 Salt / 4:10 Pie",
    "0:00 Intro; 1:32 John 3:16; 4:10 Pie",
    ["correction 110 Salt 1"],
  )
  expect_answer(
    "16:10 screens 0:00 / Correction: 0:50 Salt / Soup 1:32 / Pie 4:10",
    "0:00 16:10 screens; 1:32 Soup; 4:10 Pie",
    ["correction 50 Salt 0"],
  )
}
