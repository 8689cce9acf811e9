// What a link does to the times on its line. tests/links.tests has what it does to a title.

import ./helpers { answer, expect_answer, filled, menu, menu_chapters, spaces }

test "nothing inside a link is a time" {
  link = "https://a.example/?q={each("John+3:16", "John%203:16")}"
  expect_answer("Intro 0:00 / Soup 1:32 {link} / Pie 4:10", menu_chapters)
  expect_answer("{menu} / Errata / Grams 5:12 {link} / Salt 6:10", menu_chapters, [
    "correction 312 Grams 2",
    "correction 370 Salt 2",
  ])
  expect_answer("0:00 Intro {link} | 1:32 Soup | 4:10 Pie", menu_chapters)
}

test "a description whose only times are in links has none" {
  links =
    "https://a.example/John_3:16 / https://a.example/Romans_8:28 / https://a.example/Matthew_11:28"
  expect answer(links, 900) == "no_times"
  expect answer("{links} / Correction: 5:12 Grams", 900) == "only_corrections"
}

test "a time after a link's end is still one" {
  words = each("[Soup](https://a.example)", "Soup www.a.example\u{a0}", "Soup（www.a.example）")
  expect_answer("Intro 0:00 / {words}1:32 / Pie 4:10", menu_chapters)
}

test "a link after a time costs neither its title nor its chapter" {
  lines = each(
    "1. [0:00](https://a.example/?t=0) Intro / 2. [1:32](https://a.example/?t=92) Soup / "
      + "3. [4:10](https://a.example/?t=250) Pie",
    "1. 0:00 Intro / 2. [1:32](https://a.example/?t=92) Soup / 3. 4:10 Pie",
    "1. 0:00 Intro / 2. 1:32 https://a.example/s Soup / 3. 4:10 Pie",
    "Intro 0:00 / Soup 1:32 www.a.example / Pie 4:10 HTTPS://a.example",
    "0:00 Intro / 1:32 Soup / (blank) / [4:10](https://scores.example) Pie",
  )
  expect_answer(lines, menu_chapters)
  expect_answer(
    "Part 1 0:00 (www.a.example) / Part 2 1:32 (www.a.example)",
    "0:00 Part 1; 1:32 Part 2",
  )
  expect_answer("Intro 0:00 / 22 1:32 www.a.example / Pie 4:10", "0:00 Intro; 1:32 22; 4:10 Pie")
}

test "a range whose times are both links counts as its start" {
  style = each("[T](https://a.example)_[U](www.a.example/1_1:00) W", "W [T](www.a)_[U](https://a)")
  line = style.replace("_[", each(" - [", "–[", " to ["))
  first = filled(line, "0:00", "Intro", until: "1:32")
  second = filled(line, "1:32", "Soup", until: "4:10")
  expect_answer("{first} / {second}", "0:00 Intro; 1:32 Soup")

  rule = "[0:00](www.a) - 5:00 rule / [1:32](www.a) and [4:10] too"
  expect_answer(rule, "0:00 5:00 rule; 1:32 and [4:10] too")
}

test "a link after a time doesn't cost its moment" {
  line = each("1. [5:12](https://a.example/?t=312) Grams", "Grams 5:12 www.a.example")
  expect_answer("{menu} / (blank) / Corrections / {line}", menu_chapters, [
    "correction 312 Grams 2",
  ])
}

test "a title before a time may have words after its https link" {
  expect_answer(
    "Intro: 0:00 https://a.example by me / Take 5 1:32 https://a.example by Dave / Pie 4:10 https://a.example by me",
    "0:00 Intro; 1:32 Take 5; 4:10 Pie",
  )
}

test "a sentence with another kind of link after its time is still a sentence" {
  link = each("www.a.example", "HTTPS://a.example", "www.a.example https://")
  expect answer("See 0:00 {link} for soup / Or 4:10 {link} for pie", 900) == "no_list"
}

test "it's still one if it goes on to another link, or to brackets" {
  lines = each(
    "See 0:00 www.a.example for more at www.b.example / Or 4:10 www.a.example for pie at www.b.example",
    "See 0:00 www.a.example for (more) soup / Or 4:10 www.a.example for (more) pie",
  )
  expect answer(lines, 900) == "no_list"
}

// The claim about sentences takes a link to run on to the next ASCII whitespace.
test "it's still one if a bracket or another kind of space ends the link" {
  for space in spaces { expect_sentences("www.a.example{space}for{space}more") }

  expect_sentences(each("<www.a.example>for", "【www.a.example】for", "\{www.a.example}for"))
}

test "it's still one if what follows the time only starts like a link" {
  expect_sentences(each("www.?", "HTTP://?", "www.? (more)", "www.a.example www.?"))
}

fn expect_sentences(after: Str) {
  expect answer("See 0:00 {after} / Or 4:10 {after}", 900) == "no_list"
}

test "a line with no title but a link is read as it's written" {
  expect_answer("[0:00](www.a) / Intro / [1:32](www.b) / Soup", "0:00 www.a; 1:32 www.b")
  expect_answer("1. 0:00 www.a / 2. 1:32 www.b", "0:00 www.a; 1:32 www.b")
  expect_answer("1. 0:00 https://a / 2. 1:32 https://b", "0:00 1.; 1:32 2.")
}
