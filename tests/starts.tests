import chapters { Chapter }
import ./helpers { answer, skipped }

test "each chapter has its start, its end and its title's place" {
  expect chapters.find("Hello!\n0:00 Intro\n1:30 – Crêpes\n", 600).chapters == [
    Chapter { start: 0, end: 90, title: "Intro", title_at: 12 },
    Chapter { start: 90, end: 600, title: "Crêpes", title_at: 27 },
  ]
}

test "times may end their lines" {
  expect answer("1. Intro ... 0:00\r\n2. Soup ... 1:01:30\r\n", 4000) == "0:00 Intro; 61:30 Soup"
}

test "a lone time never becomes a list" {
  text =
    each("Skip to 1:30 for the soup.", "0:00 Intro", "The best bit: 1:30", "0:00 - 10:00 All of it")
  expect answer(text, each(90, 91, 600)) == "no_list"
}

test "times in sentences aren't a list, however many there are" {
  expect answer("From 0:00 we chop.\nBy 3:00 it boils.\nAround 7:00 we eat.", 600) == "no_list"
}

test "a description may have no times" {
  expect answer(each("", "Shot in 16:9. https://a.example:8080"), 600) == "no_times"
}

test "any positive length is accepted" {
  expect answer("0:00 A\n0:01 B", each(0, -1, Int.min_value())) == "invalid_length"
  expect answer("0:00 A\n0:01 B", each(2, Int.max_value())) == "0:00 A; 0:01 B"
}

test "no chapter starts at the end of the video" {
  expect answer("0:00 A\n5:00 B\n10:00 End", each(599, 600)) == "0:00 A; 5:00 B"
  expect answer("0:00 A\n5:00 B\n10:00 End", 601) == "0:00 A; 5:00 B; 10:00 End"
}

test "one mistake in four lines is left out" {
  mistake = each("0:20", "1:00", "59:00")
  expect answer("0:00 A\n1:00 B\n{mistake} C\n3:00 D", 600) == "0:00 A; 1:00 B; 3:00 D"
}

test "more mistakes than that make no list" {
  expect answer("0:00 A\n5:00 B\n3:00 C", 600) == "inconsistent"
  expect answer("0:00 A\n0:00 B\n0:00 C", 600) == "inconsistent"
}

test "a clip doesn't get the full video's chapters" {
  expect answer("0:00 A\n0:40 B\n12:10 C\n31:05 D", 58) == "past_the_end"
}

test "a list that doesn't start at 0:00 needs three lines" {
  expect answer("0:45 A\n7:10 B", 600) == "no_list"
  expect answer("0:45 A\n1:10 B\n2:00 C", 600) == "0:45 A; 1:10 B; 2:00 C"
}

test "a list that starts after the first minute has to cover the video" {
  text = "2:31 A\n4:12 B\n7:48 C"
  expect answer(text, each(604, 936)) == "2:31 A; 4:12 B; 7:48 C"
  expect answer(text, each(603, 937)) == "poor_coverage"
}

test "the lines that were left out are counted" {
  expect skipped("0:00 A\n1:00 B\n2:00 C\n3:00 D", 600) == 0
  expect skipped("0:00 A\n1:00 B\n0:20 C\n3:00 D\n8:00 PM Live", 600) == 2
}

test "a title keeps its key" {
  expect answer("0:00 Sonata in B♭\n4:10 Waltz", 600) == "0:00 Sonata in B♭; 4:10 Waltz"
}

test "a fraction after a comma isn't part of the title, if its time has hours" {
  expect answer("00:00:00,000 Intro\n00:01:30,500 Soup", 900) == "0:00 Intro; 1:30 Soup"
  expect answer("0:00,Intro\n1:30,500 Miles", 900) == "0:00 Intro; 1:30 500 Miles"
}

test "a title keeps the empty brackets that touch its last word" {
  expect answer("0:00 main()\n1:30 map() and filter()\n4:10 int[]\n5:10 Soup ()", 900)
    == "0:00 main(); 1:30 map() and filter(); 4:10 int[]; 5:10 Soup"
  expect answer("main() (0:00)\ninterface\{} (1:30)", 900) == "0:00 main(); 1:30 interface\{}"
}
