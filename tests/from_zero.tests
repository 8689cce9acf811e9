// A list that starts at 0:00 keeps some lines that any other list would drop.

import sim
import ./helpers { answer, filled, menu, menu_chapters, minutes, skipped }

test "an ordinary word doesn't cost a chapter" {
  story = "Who she is 0:00\nSchool 1:32\nMoving 4:10\nMy new job 5:10"
  expect answer(story, 900) == "0:00 Who she is; 1:32 School; 4:10 Moving; 5:10 My new job"
  routine = "0:00 Intro\n2:10 AM routine\n9:40 PM routine"
  expect answer(routine, 900) == "0:00 Intro; 2:10 AM routine; 9:40 PM routine"
  expect skipped(story, 900) == 0 and skipped(routine, 900) == 0
}

test "a last lookalike on a quarter hour is dropped and counted" {
  text = "Intro 0:00\nPeter 4:20\nJames 5:40\nWe're live at 20:00"
  expect answer(text, 1800) == "0:00 Intro; 4:20 Peter; 5:40 James"
  expect skipped(text, 1800) == 1
}

test "nothing but lookalikes, or two lines with one, aren't a list" {
  expect answer("It starts at 0:00\nHe falls at 1:12\nSkip to 8:01", 1800) == "no_list"
  expect answer("Sale ends at 0:00\nLive Friday 20:00", 1800) == "no_list"
}

// A `misleading` title makes a lookalike of any time from
// 1:00 to 23:59 that isn't a whole minute, and the first of them does on a whole minute too.
table Style  | line: Str | misleading: List<Text> {
  time_first | "T W"     | ["AM routine", "ET goes home"]
  time_last  | "W T"     | ["Who she is", "My new job", "Matthew"]
}

fn Style.write(self, seconds: Int, title: Str) -> Text { filled(@line, minutes(seconds), title) }

data Line { seconds: Int, title: Text, is_lookalike: Bool }

fn shown(lines: [Line]) -> Text {
  lines.map(line => "{minutes(line.seconds)} {line.title}").join("; ")
}

fn any_line(style: Style, seconds: Int) -> Line {
  is_lookalike = Sim.below(2) == 1 and (seconds > 0 or style is :time_last)
  misleading = if seconds % 60 == 0 { style.misleading[0] } else { sim.one_of(style.misleading) }
  Line { seconds, title: if is_lookalike { misleading } else { "Soup" }, is_lookalike }
}

test "even lines that rise from 0:00 lose only their last lookalikes on quarter hours" (
  style: Style,
) {
  var lines = List.filled_by(3 + Sim.below(6), i => {
    any_line(style, if i == 0 { 0 } else { 120 * i + sim.one_of([7, 0, 15, 52]) })
  })

  list = lines
    .map(line => style.write(line.seconds, line.title))
    .join(sim.one_of(["\n", "\r\n", "\n\n", "\nWe cook.\n\n"]))

  // A stray time that touches the list moves the edges of its blocks.
  stray = style.write(sim.one_of([61, 75]), style.misleading[0])
  before = sim.one_of(["", "{stray}\n", "Sale ends at 0:00\n"])
  text = before + list + sim.one_of(["", "\n{stray}"])

  size = lines.size
  are_all_lookalikes = lines.all(line => line.is_lookalike)
  while lines is [.., last] and last.is_lookalike and last.seconds % 15 == 0 { _ = lines.pop() }
  if are_all_lookalikes or lines.size < 2 {
    reason = answer(text, 7200)
    expect if style is :time_last {
      reason is "no_list" | "scripture"
    } else {
      reason == "times_of_day"
    }
  } else {
    expect answer(text, 7200) == shown(lines)
    expect skipped(list, 7200) == size - lines.size
  }
}

test "a last lookalike is dropped if it's set apart, doesn't rise or is past the end" {
  last = each("\nJohn 5:16", "John 3:16", "John 4:10", "John 10:16")
  expect answer("A 0:00\nB 1:32\nC 4:10\n{last}", 616) == "0:00 A; 1:32 B; 4:10 C"
}

test "a list that starts a second later drops its last lookalike" {
  expect answer("A 0:01\nB 1:32\nC 4:10\nJohn 5:16", 600) == "0:01 A; 1:32 B; 4:10 C"
}

test "a round time after a break is a chapter, even if a schedule follows" {
  text =
    "{menu}\n\n6:00 Outro" + each("", "\n\n18:00 Doors\n19:30 Show", "\n18:00 Doors\n19:30 Show")
  expect answer(text, 600) == "{menu_chapters}; 6:00 Outro"
  expect skipped(text, 600) == 0
}

test "a workout keeps its sections of round times" {
  text = "0:00 Intro\n0:42 Warm-up\n\nCircuit\n5:00 Squats\n10:00 Lunges\n15:00 Plank\n\n"
    + "Cool down\n20:00 Stretch"
  expect answer(text, 1400)
    == "0:00 Intro; 0:42 Warm-up; 5:00 Squats; 10:00 Lunges; 15:00 Plank; 20:00 Stretch"
  expect skipped(text, 1400) == 0
}

test "round times after a break have to start before 17:00, and not be lookalikes" {
  expect answer("{menu}\n\n16:45 Outro", 1400) == "{menu_chapters}; 16:45 Outro"
  text = "{menu}\n\n" + each("17:00 Doors", "6:00 PM Doors")
  expect answer(text, 1400) == menu_chapters
  expect skipped(text, 1400) == 0 and skipped("{menu}\n\n16:45 Outro", 1400) == 0
}

test "a list from 0:00 keeps its round times, wherever it has breaks and whatever follows them" (
  style: Style,
  is_all_round: Bool,
) {
  // The last two times are round, before 17:00, and set apart together.
  size = 5 + Sim.below(5)
  lines = List.filled_by(size, i => {
    is_round = is_all_round or i == 0 or i >= size - 2 or (i > 2 and Sim.below(2) == 0)
    Line { seconds: 120 * i + if is_round { 0 } else { 7 }, title: "Soup", is_lookalike: false }
  })

  var text = ""
  for i, line in lines {
    if i == size - 2 or (2 < i < size - 2 and Sim.below(3) == 0) { text.add("\nNext part\n") }
    text.add(style.write(line.seconds, line.title) + "\n")
  }

  // These are past the end of the video, or don't rise. No times add up to its length.
  first = sim.one_of([1140, 1155, 120, 120 * (size - 1)])
  text.add(sim.one_of(["", "\nTonight\n"]))
  for _ in 0..Sim.below(9) { text.add(style.write(first, "Doors") + "\n") }

  expect answer(text, 1140) == shown(lines)

  // A list of round times counts a few such lines as its mistakes.
  expect is_all_round or skipped(text, 1140) == 0
}

test "round times after a break are chapters as far as they rise from the last chapter" {
  expect answer("{menu}\n\n6:00 A\n5:00 B\n7:00 C", 600) == "{menu_chapters}; 6:00 A"
  expect answer("{menu}\n\n3:00 A\n6:00 B", 600) == menu_chapters
  text = "{menu}\n{each("0:20", "44:10", "10:00")} Oops\n\n5:00 A\n6:00 B"
  expect answer(text, 600) == "{menu_chapters}; 5:00 A; 6:00 B"
  expect skipped(text, 600) == 1
}

test "round times don't bring back a line that's dropped for another reason" {
  dropped = each("\n\n6:00 PM Doors\n", "\n6:00 PM Doors\n\n", "\n\n6:00 Final score\n\n")
  expect answer("{menu}{dropped}7:00 A\n8:00 B", 600) == "{menu_chapters}; 7:00 A; 8:00 B"
  expect answer("{menu}\n\n5:00 A\n6:00 PM Doors", 600) == "{menu_chapters}; 5:00 A"
  expect answer("Intro 0:00\nSoup 1:32\nPie 4:10\n\nKiel - Flensburg 6:15", 600) == menu_chapters
}

test "a lookalike in the middle of a round section is a chapter" {
  expect answer("{menu}\n\n5:00 A\n6:00 PM routine\n7:00 B", 600)
    == "{menu_chapters}; 5:00 A; 6:00 PM routine; 7:00 B"
}

test "a list that starts a second later drops its round ending" {
  expect answer("0:01 A\n1:32 B\n4:10 C\n\n6:00 Outro", 600) == "0:01 A; 1:32 B; 4:10 C"
}

test "a single line that ends in a time stays, if it's not the last of its list" {
  expect answer("Intro 0:00\nSoup 1:32\n\nPie 4:10\n\nA 5:00\nB 6:00", 600)
    == "{menu_chapters}; 5:00 A; 6:00 B"
  expect answer("Sale ends at 0:00\nA 0:00\n\nB 2:07\n\nLive at 4:00\nJohn 1:01", 600)
    == "0:00 A; 2:07 B"
}

test "a schedule doesn't spoil a list whose own times are all round" {
  text = "0:00 Walk\n5:00 Run\n\n6:00 Rest\n\n18:00 Doors\n19:30 Show"
  expect answer(text, 600) == "0:00 Walk; 5:00 Run; 6:00 Rest" and skipped(text, 600) == 0
}

test "such a list still carries on past a mistake, and counts it" {
  text = "0:00 Walk\n5:00 Run\n\n6:00 Rest\n1:00 Oops\n8:00 Bye"
  expect answer(text, 600) == "0:00 Walk; 5:00 Run; 6:00 Rest; 8:00 Bye"
  expect skipped(text, 600) == 1
}
