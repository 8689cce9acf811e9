import ./helpers { answer, skipped }

const courses = "0:00 Intro; 1:30 Soup; 4:10 Pie"

test "a time may have its own line, above its title" {
  expect answer("0:00\nIntro\n\n1:30\nSoup\n\n4:10\nPie", 600) == courses
  expect answer("Chapters:\n0:00\nIntro\n1:30\nSoup\n4:10\nPie\n", 600) == courses
}

test "a time may have its own line, below its title" {
  expect answer("Intro\n0:00\nSoup\n1:30\nPie\n4:10", 600) == courses
  expect answer("1. Intro\n1:30\n\n2. Soup\n2:40\n\n3. Pie\n5:50\n", 600) == courses
}

test "bare times aren't each other's titles" { expect answer("0:00\n1:30\n4:10", 600) == "no_list" }

test "a whole list may be on one line" {
  expect answer("0:00 Intro | 1:30 Soup | 4:10 Pie", 600) == courses
  expect answer("We cook. Chapters: 0:00 Intro, 1:30 Soup, 4:10 Pie", 600) == courses
  expect answer("(0:00) Intro (1:30) Soup (4:10) Pie", 600) == courses
}

test "a sentence that starts with a time isn't a list on one line" {
  expect answer("0:00 was slow but 1:30 was fun and 4:10 was best", 600) == "no_list"
}

test "no kind of space separates the chapters of a list on one line" {
  space = each("\t", "\u{b}", "\u{a0}", "\u{3000}", " \u{200b}")
  expect answer("0:00 Intro{space}1:30 Soup{space}4:10 Pie", 600) == "no_list"
}

test "a line with a start and a duration is read by its start" {
  expect answer("0:00 Intro (1:30)\n1:30 Soup (8:30)", 600) == "0:00 Intro (1:30); 1:30 Soup (8:30)"
}

test "a range in brackets, or with tabs, counts as its start" {
  expect answer("Intro [0:00] - [1:30]\nSoup [1:30] - [4:10]\nPie [4:10] - [9:50]", 600) == courses
  expect answer("Intro\t0:00\t-\t1:30\nSoup\t1:30\t-\t4:10\nPie\t4:10\t-\t9:50", 600) == courses
}

test "a title in brackets may follow a numbered time" {
  expect answer("1. 0:00 Intro\n2. 1:30 [Soup]\n3. 4:10 Pie", 600) == courses
  expect answer("1. 0:00 [Intro]\n2. 1:30 [Soup]\n3. 4:10 [Pie]", 600) == courses
}

test "a title that looks like a label may still have a remark after its time" {
  expect answer("Intro 0:00\nTake 5 1:30 (live)", 600) == "0:00 Intro; 1:30 Take 5"
  remark = each("(1999)", "https://a.example")
  expect answer("Part 1 0:00 {remark}\nPart 2 1:30 {remark}", 600) == "0:00 Part 1; 1:30 Part 2"
}

test "a numbered time takes its title from the line beside it, if there is one" {
  text = "1. 0:00\nIntro\n2. 1:30\nSoup\n3. 4:10\nPie"
  expect answer(text, 900) == courses and skipped(text, 900) == 0
  expect answer("1. 0:00\n2. 1:30\n3. 4:10", 900) == "0:00 1.; 1:30 2.; 4:10 3."
}

test "numbered times keep their numbers, if only some have a line beside them" {
  text = each("Chapters:\n", "") + "1. 0:00\n2. 1:30\n{each("", "Part two\n")}3. 4:10\n4. 5:10\nBye"
  expect answer(text, 900) == "0:00 1.; 1:30 2.; 4:10 3.; 5:10 4."
}

test "a number may be a title among others, and a year is always one" {
  expect answer("Intro 0:00\nHi\n22 1:30\nHo\nPie 4:10\nHa", 900) == "0:00 Intro; 1:30 22; 4:10 Pie"
  expect answer("1999 0:00\nWe met\n2004 1:30\nWe wed", 900) == "0:00 1999; 1:30 2004"
}

test "times that end their lines still win a tie with bare times" {
  expect answer("0:00\nUn\n1:30\nDeux\n\nA 0:00\nB 1:30", 900) == "0:00 A; 1:30 B"
}
