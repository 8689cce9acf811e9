import chapters
import random
import sim
import ../bench/oddities
import ./helpers { answer, expect_answer, filled, minutes, moments_in }

const styles: List<Text> = ["T W\n", "► [T] - W\r\n", "W T\n", "T\nW\n", "W\nT\n\n", "T W | "]

const titles: List<Text> = [
  "Soup",
  "C++",
  "F#",
  ".NET",
  "#1 tip",
  "Soup (hot)",
  "[Live] soup",
  "main()",
  "Why?",
  "スープ",
  "Amazon.com",
  "Awww.nice",
  "Why https:// matters",
  "See www.a.example for more",
]

// L stands for a link.
const wrappings: List<Text> = [
  "L", "(L)", "[L]", "<L>", "【L】", "（L）", "[L](L)", "(L, L)", "👉L",
]

fn link() -> Text {
  sim.one_of(["http://", "https://", "HTTPS://", "www.", "Www."])
    + sim.one_of(["a.example", "9.example", "пример.example"])
    + sim.one_of(["", "/", "/a_(b)", "/a_(b)_c", "/?a[]=1&b=2", "/#", "/c++", "/www.a"])
}

fn links() -> Text {
  gap = sim.one_of([" ", " - ", "\t", "\u{a0}| ", " 🍲 "])
  List.filled_by(Sim.below(3), _ => gap + sim.one_of(wrappings).replace("L", link()) + " ").join("")
}

test "titles that were written with links around them are given back" (count: u8) {
  style = sim.one_of(styles)
  var text = "", expected = List<Text>()
  for i in 0..3 + count % 8 {
    (time, title) = (minutes(61 * i), sim.one_of(titles))
    text.add(filled(style, time, "{links()} {title}{links()}"))
    expected.push("{time} {title}")
  }

  title = sim.one_of(titles)
  text.add("\n\nErrata\n0:10 {links()} {title}{links()}")
  expect answer(text, 900) == expected.join("; ")
  expect moments_in(text, 900) == ["correction 10 {title} 0"]
}

// These may hold what would be a time, or a score, outside a link.
fn misleading_links() -> Text {
  path =
    sim.one_of(["", "/John_3:16", "?q=John+3:16", "/%203:16", "/a_(0:00)", "/é-1:02:03", "/score"])
  links().replace(".example", ".example{path}")
}

// L stands for the links after a line's time.
const linked_styles: List<Text> = [
  "TL W",
  "N. TL W",
  "N. [T]L W",
  "Part N: TL - W",
  "W TL",
  "N) W (T)L",
  "W: TL (live)",
]

fn linked_line(style: Str, number: Int, seconds: Int, title: Str) -> Text {
  filled(style, minutes(seconds), title, number).replace("L", misleading_links())
}

test "links after a list's times change none of its chapters or moments" (count: u8) {
  (style, gap) = (sim.one_of(linked_styles), sim.one_of([" / ", "\r / ", " / (blank) / "]))
  choices = ["Soup", "C++", "Soup (hot)", "Why?", "スープ", "Amazon.com", "Top 5 pies"]
  var lines = List<Text>(), shown = List<Text>(), moments = List<Text>()
  for i in 0..3 + count % 8 {
    title = sim.one_of(choices)
    lines.push(linked_line(style, i + 1, 61 * i, title))
    shown.push("{minutes(61 * i)} {title}")
  }

  lines.push("Errata")
  for i in 1..=1 + Sim.below(3) {
    title = sim.one_of(choices)
    lines.push(linked_line(style, i, i, title))
    moments.push("correction {i} {title} 0")
  }

  expect_answer(lines.join(gap), shown.join("; "), moments)
}

test "links alone have no times" (count: u8) {
  lines = List.filled_by(count % 8, _ => sim.one_of(["", "Soup", "1."]) + misleading_links())
  expect answer(lines.join("\n"), 900) == "no_times"
}

// Shows all of an answer but its titles.
fn timing(text: Str, video_seconds: Int) -> Text {
  found = chapters.find(text, video_seconds) catch reason { return reason.name }
  starts = found.chapters.map(chapter => chapter.start)
  moments = found.moments.map(moment => (moment.kind, moment.start, moment.chapter else -1))
  "{found.reading} {found.skipped} {starts} {moments}"
}

test "an odd description has the starts that it would if its links were only words" (seed: u32) {
  var rng = random.new(seed)
  video = oddities.video(edit rng)

  // These links neither follow a time directly nor run on into one.
  linked =
    video.description.replace("Soup", sim.one_of([" a www.xx ", " a https://xx ", " a (www.xx)"]))
  unlinked = linked.replace("www.xx", "www.?x").replace("://xx", "://?x")
  expect timing(linked, video.seconds) == timing(unlinked, video.seconds)
}
