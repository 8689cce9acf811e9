import chapters
import sim
import ./helpers { answer, expect_agreement, filled, minutes }

const titles: List<Text> = [
  "Intro",
  "Q&A",
  "Why C++?",
  "Crêpes (part 2)",
  "99 Balloons",
  "日本の歌",
  "Глава",
  "[Bonus] Pie",
  "A title that is a good deal longer than two whole windows of the vector scan",
]

const prose: List<Text> = [
  "",
  "Subscribe: https://a.example/watch?t=1:30",
  "We're live at 8:00 PM EST every Friday 🎉",
  "Kiel won 28:25 after trailing 2:1.",
  "As John 3:16 says, it's love.",
  "━━━━━━━━━━━━━━━━━━━━━━",
]

const styles: List<Text> = [
  "T W", "T - W", "[T] W", "⏱️ (T) | W", "N. T – W", "W T", "N) W (T)", "W ........ T", "W: T",
  "► W【T】", "T\nW\n", "W\nT\n",
]

fn some_prose() -> Text {
  List.filled_by(Sim.below(4), _ => sim.one_of(prose)).join("\n")
}

fn hours(seconds: Int) -> Text {
  "{seconds / 3600}:{minutes(seconds % 3600).pad_start(5, '0')}"
}

test "a list that was written from known chapters gives them back" (
  as_durations: Bool,
  with_hours: Bool,
) {
  style = sim.one_of(styles)
  var lines = List<Text>(), expected = List<Text>(), start = 0
  for i in 0..2 + Sim.below(12) {
    (title, duration) = (sim.one_of(titles), 60 + Sim.below(900))
    seconds = if as_durations { duration } else { start }
    time = if with_hours { hours(seconds) } else { minutes(seconds) }
    lines.push(filled(style, time, title, i + 1))
    expected.push("{minutes(start)} {title}")
    start += duration
  }

  text = "{some_prose()}\n\n{lines.join(sim.one_of(["\n", "\r\n", "\n\n"]))}\n\n{some_prose()}"
  expect answer(text, start) == expected.join("; ")
}

test "a sign that's part of a title's last word stays, in every style" {
  title = "Air in C" + each("♭", "♮", "♯", "#", "+", "++")
  for style in styles {
    text = filled(style, "0:00", title, 1) + "\n" + filled(style, "4:10", title, 1)
    expect answer(text, 600) == "0:00 {title}; 4:10 {title}"
  }
}

test "empty brackets stay on a title's last word, but not after a space, in every style" {
  pair = each("()", "[]", "\{}", "<>", "【】", "（）")
  for shape in ["f_", "f__", "f_ and g_", "f++_", "f<a>_", "a (f_)", "a (f<b>_)", "a (f _)"] {
    title = shape.replace("_", pair)
    for style in styles {
      first = filled(style, "0:00", title, 1)
      second = filled(style, "4:10", "{title} {pair}", 1)
      expect answer("{first}\n{second}", 600) == "0:00 {title}; 4:10 {title}"
    }
  }
}

test "fractions of a second don't change a list's chapters, in any style" (is_range: Bool) {
  (style, point) = (sim.one_of(styles), sim.one_of([".", ","]))
  var text = "", expected = List<Text>()
  for i in 0..2 + Sim.below(4) {
    (title, fraction) = (sim.one_of(titles), point + Sim.below(1000).zero_pad(3))
    var time = hours(70 * i) + fraction
    if is_range { time.add(" --> {hours(70 * i + 70)}{fraction}") }
    text.add(filled(style, time, title, i + 1) + "\n")
    expected.push("{minutes(70 * i)} {title}")
  }

  expect answer(text, 600) == expected.join("; ")
}

test "labels before a list's times don't change its chapters" (has_heading: Bool) {
  label = sim.one_of(["N. ", "N) ", "N ", "#N - ", "Part N: "])
  var bare = "", labeled = ""
  for i in 0..2 + Sim.below(6) {
    title = sim.one_of(["Soup", "(Soup)", "[Soup]", "(Not) Soup (live)"])
    line = "{minutes(70 * i)}{sim.one_of([" ", " - "])}{title}\n"
    bare.add(line)
    is_heading = i == 0 and has_heading
    labeled.add((if is_heading { "Chapters: " } else { filled(label, number: i + 1) }) + line)
  }

  expect answer(labeled, 600) == answer(bare, 600)
}

test "numbers before bare times don't change their chapters" (as_durations: Bool) {
  label = sim.one_of(["N. ", "N) ", "0N ", "#N - ", "[N] ", "► N: "])
  style = sim.one_of(["T\nW\n", "T\nW\n\n", "(T)\r\nW\r\n", "W\nT\n", "W\nT\n\n"])
  var text: Text = sim.one_of(["", "Chapters:\n"]), expected = List<Text>(), start = 0
  for i in 0..2 + Sim.below(12) {
    (title, duration) = (sim.one_of(titles), 60 + Sim.below(900))

    // An intro or an outro often has no number.
    number = if as_durations or Sim.below(4) < 3 { filled(label, number: i + 1) } else { "" }
    time = minutes(if as_durations { duration } else { start })
    text.add(filled(style, number + time, title))
    expected.push("{minutes(start)} {title}")
    start += duration
  }

  expect answer(text, start) == expected.join("; ")
}

test "titles don't let in a numbered list with no 0:00 that's refused without them" (
  rest_adds_up: Bool,
) {
  times = List.filled_by(2 + Sim.below(6), _ => 60 + Sim.below(900))
  video_seconds = if rest_adds_up { times[1..].sum() } else { sim.one_of([600, 1000]) }
  var untitled = "", titled = ""
  for i, seconds in times {
    untitled.add("{i + 1}. {minutes(seconds)}\n\n")
    titled.add("{i + 1}. {minutes(seconds)}\n{sim.one_of(["Talk", "Talk", "Talk", ""])}\n")
  }

  _ = chapters.find(untitled, video_seconds) catch reason {
    expect answer(titled, video_seconds) == reason.name
  }
}

const words: List<Text> = [
  " ", " ", "\n", "\n", "\r\n", " - ", "|", "(", ")", "【", "）", ".", "#", "+", "🍲", "—", "é",
  "Soup", "John ", " PM", " at ", "score", "https://", "========================================",
]

fn some_words(limit: Int) -> Text {
  List.filled_by(Sim.below(limit), _ => sim.one_of(words)).join("")
}

test "one time is never a list, whatever is around it" (seconds: u16, video_seconds: u16) {
  text = some_words(12) + minutes(seconds) + some_words(12)
  expect chapters.find(text, video_seconds) fails _
  expect chapters.find(text, seconds) fails _
}

const sentences: List<Text> = [
  "From T we chop.",
  "By T, it boils.",
  "🍲 Our soup (T) is hot!",
  "Go to T to see why.",
  "В T мы едим.",
  "配信はTから",
  "He falls at T",
  "For the end, skip to T.",

  // The claims about sentences don't cover a time beside a number, a bracket or "http".
  "See T - 9:59:59 for the soup.",
  "See T, 2:00 and so on.",
  "We met in 2019, T was fun.",
  "By T (or so) we eat.",
  "By T httpd is up.",
]

// The times rise from 0:00 or add up to the video's length, so only the words give them away.
test "sentences with a time in each are never a list" (as_durations: Bool, with_hours: Bool) {
  var lines = List<Text>(), start = 0
  for _ in 0..2 + Sim.below(12) {
    duration = 60 + Sim.below(900)
    seconds = if as_durations { duration } else { start }
    lines.push(
      filled(sim.one_of(sentences), if with_hours { hours(seconds) } else { minutes(seconds) })
    )
    start += duration
  }

  expect answer(lines.join(sim.one_of([" ", "\n", "\r\n", "\n\n"])), start) == "no_list"
}

test "the rules hold for a messy list" (size: u8) {
  var text = "", seconds = 0, total = 0
  for _ in 0..size % 12 {
    text.add("{some_words(3)}{minutes(seconds)}{some_words(3)} é{some_words(4)}\n")
    total += seconds
    seconds = max(seconds + Sim.below(200) - 30, 0)
  }

  video_seconds = sim.one_of([seconds, seconds + 100, total, Sim.below(1000)])
  expect_agreement(text, video_seconds)
  found = chapters.find(text, video_seconds) catch _ { return }

  expect found.chapters.size >= 2
  var previous_start = -1, previous_title_end = 0
  for chapter in found.chapters {
    expect previous_start < chapter.start < video_seconds
    expect previous_title_end <= chapter.title_at
    (previous_start, previous_title_end) = (chapter.start, chapter.title_at + chapter.title.size)
    expect text[chapter.title_at..previous_title_end] == chapter.title
    expect not chapter.title.is_blank() and not chapter.title.has('\n')
  }
}

test "a mistake with three lines after it costs one chapter, wherever the list has breaks" (
  extra: u8,
) {
  size = 5 + Int(extra % 8)
  (wrong, video_seconds) = (1 + Sim.below(size - 4), 60 * size)
  var text = "0:00 Intro"
  for i in 1..size {
    // None of these is a quarter hour, which would be doubted after a break.
    seconds = 60 * (if i == wrong { Sim.below(2 * size) } else { i }) + 7
    text.add("{sim.one_of(["\n", "\n", "\n\n", "\n\nDay two\n"])}{minutes(seconds)} Soup")
  }

  expect_agreement(text, video_seconds)
  found = chapters.find(text, video_seconds)
  expect found.skipped <= 1 and found.chapters.size + found.skipped == size
}

table Notation | reason: Str    | lines: List<Text> {
  hours        | "times_of_day" | ["T PM Show", "T-U PM Show", "T–Upm", "T-U hrs", "T-1:00 p.m. Show", "T-23:59 MSK"]
  verses       | "scripture"    | ["Luke T", "Luke T-U", "Luke T–U", "Luke 1:1-T", "Luke T, U", "Luke 1:5-9,12; T", "Read 1 Cor. 1:18–T;U"]
}

test "no way to write hours or verses makes a chapter" (notation: Notation) {
  line = sim.one_of(notation.lines)
  noise = [140, 320, 560]
    .map(about => {
      seconds = about + Sim.below(30)
      filled(line, minutes(seconds), until: minutes(seconds + 61))
    })
    .join("\n")

  expect answer(noise, 960) == notation.reason
  list = sim.one_of(["0:00 A\n1:10 B\n", "A 0:00\nB 1:10\n"])
  expect answer("{list}\n{noise}", 960) == "0:00 A; 1:10 B"

  // With no break, they could join a list that starts at 0:00.
  later = sim.one_of(["0:01 A\n0:30 B\n1:10 C\n", "A 0:01\nB 0:30\nC 1:10\n"])
  expect answer(later + noise, 960) == "0:01 A; 0:30 B; 1:10 C"
}
