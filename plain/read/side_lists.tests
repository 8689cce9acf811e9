// Shows the first side list in some lines as "correction: 312 Grams; 400 Year".
fn first_list(lines: Str) -> Text {
  text = lines.replace(" / ", "\n").replace("(blank)", "")
  var from = 0
  for line in text.split('\n') {
    if head_at(text, from) is some(head) {
      list = list_of(text, head, text.size + 1)
      timed = list.lines.map(each => "{each.stamp.seconds} {text[each.title.from..each.title.to]}")
      return "{list.kind.name}: {timed.join("; ")}"
    }

    from += line.size + 1
  }

  "none"
}

test "each name heads its kind of list" {
  expect first_list("{each("Correction", "CORRECTIONS:", "⚠️ [errata]")} / 0:10 A")
    == "correction: 10 A"
  expect first_list("{each("Music", "🎵 Music Used:", "songs", "Soundtrack")} / 0:10 A")
    == "music: 10 A"
  expect first_list("{each("Highlights", "【Best moments】")} / 0:10 A") == "highlight: 10 A"
  expect first_list("{each("Chapters", "Song", "Musical", "Music use", "No errata")} / 0:10 A")
    == "none"
}

test "the first timed line is directly under the heading, or after its colon" {
  line = each("0:10 A", "A (0:10)", "2. 0:10 - A", "2. A 0:10", "A 0:10 https://a.example")
  before =
    each("Errata / ", "Errata: / (blank) / (blank) / ", "Errata: ", "**Errata:** ", "[Errata] : ")
  expect first_list(before + line) == "correction: 10 A"
}

test "lines of decoration may come between them" {
  expect first_list("Errata / {each("---", "(blank) / ━━ / 👇 / (blank)")} / 0:20 A")
    == "correction: 20 A"
}

test "otherwise the heading is ordinary text" {
  expect first_list("Errata / {each("Sorry", "!!!", "0:10", "1. 0:10", "At 0:10 I err")} / 0:20 A")
    == "none"
  expect first_list("Errata: {each("sorry", "0:10", "1. 0:10", "at 0:10 I err")} / 0:20 A")
    == "none"
  expect first_list(each("Errata - 0:10 A", "Errata 0:10 A", "More errata: 0:10 A")) == "none"
}

test "a list ends before a chapters heading, or a later 0:00" {
  stop = each("Chapters", "0:00 Intro", "Intro 0:00", "0:00", "1. 0:00")
  expect first_list("Songs / 0:00 A / {stop} / 0:20 B") == "music: 0 A"
  other = each("Chapters: none", "By 0:00 we chop", "0:05", "Music")
  expect first_list("Songs / 0:00 A / {other} / Words / 0:20 B") == "music: 0 A; 20 B"
}

test "a list goes on after eight untimed lines, but not nine" {
  untimed = each("Words / ", "(blank) / ")
  expect first_list("Songs / 0:10 A / {untimed.repeat(8)}0:20 B") == "music: 10 A; 20 B"
  expect first_list("Songs / 0:10 A / {untimed.repeat(9)}0:20 B") == "music: 10 A"
}

test "times only have to rise after an untimed line" {
  expect first_list("Errata / 0:30 A / 0:10 B / 0:10 C / (blank) / 0:11 D")
    == "correction: 30 A; 10 B; 10 C; 11 D"
  expect first_list("Errata / 0:30 A / (blank) / {each("0:30", "0:10")} B / 0:40 C")
    == "correction: 30 A"
}

test "a line that fits both layouts is read as most of the others are" {
  expect first_list("Songs / Part 1 0:10 (A) / B 0:20") == "music: 10 Part 1; 20 B"
  expect first_list("Songs / Part 1 0:10 (A) / 0:20 B") == "music: 10 A; 20 B"
  expect first_list("Errata / 0:10 I meant John 3:16") == "correction: 10 I meant John 3:16"
  expect first_list("Songs / 0:10 A / B 0:20") == "music: 10 A; 20 B"
}
