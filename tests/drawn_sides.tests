import chapters
import random
import sim
import ../bench/oddities
import ../bench/uploads
import ./helpers { answer, filled, minutes }

table Side   | names: List<Text> {
  correction | ["Correction", "corrections", "ERRATA"]
  music      | ["Music", "Music used", "songs", "Soundtrack"]
  highlight  | ["Highlights", "Best Moments"]
}

const styles: List<Text> = [
  "T W",
  "[T] - W",
  "► T | W 🎉",
  "W T",
  "2. W (T)",
  "W T https://a.example",
]

data Written { text: Text, times: List<Int> }

// The times rise, and the title of each is "Item" and its seconds.
fn side_list(side: Side, first: Int) -> Written {
  var text = filled(sim.one_of(["W", "🎵 W 🎵", "**W**", "[W]"]), words: sim.one_of(side.names))
  var times = List<Int>(), seconds = first
  for i in 0..1 + Sim.below(6) {
    text.add(
      if i == 0 {
        sim.one_of(["\n", ":\r\n\r\n", ": ", "\n-----\n", ":\r\n\r\n━━━\r\n"])
      } else {
        sim.one_of(["\n", "\n\n", "\nBy me\n"])
      }
    )
    text.add(filled(sim.one_of(styles), minutes(seconds), "Item {seconds}!"))
    times.push(seconds)
    seconds += 1 + Sim.below(300)
  }

  Written { text, times }
}

test "side lists that were written from known moments give them back" (
  before: [Side; 2],
  after: [Side; 2],
) {
  style = sim.one_of(["T W", "W T", "T\nW", "W\nT\n"])
  list = ["0:00", "1:32", "4:10"].map(time => filled(style, time, "Soup")).join("\n")
  var text = "", expected = List<(Int, Text)>()
  for i, side in [before[0], before[1], after[0], after[1]] {
    if i == 2 { text.add("{list}\n\n") }
    if Sim.below(2) == 0 { continue }

    // After the chapters, music or highlights that began later would be a section.
    written = side_list(side, Sim.below(if i < 2 or side is :correction { 900 } else { 251 }))
    text.add("{written.text}\n\n")
    for time in written.times.filter(time => time < 900) {
      expected.push((time, "{side.name} Item {time}! {Int(time >= 92) + Int(time >= 250)}"))
    }
  }

  expect answer(text, 900) == "0:00 Soup; 1:32 Soup; 4:10 Soup"
  found = chapters.find(text, 900)
  expect found.skipped == 0
  expect found.moments.map(
    moment => (moment.start, "{moment.kind.name} {moment.title} {moment.chapter else -1}")
  ) == expected.sorted_by(pair => pair.0)
}

test "corrections anywhere in an upload leave the answer that blank lines would" (
  seed: u32,
  kind: uploads.Kind,
) {
  var rng = random.new(seed)
  video = uploads.video(edit rng, kind)
  lines = video.description.split('\n').map(line => "{line}\n")
  at = Sim.below(lines.size + 1)

  // The last time is too late for any of the upload's own lines to carry on from it.
  var corrections = "{side_list(:correction, Sim.below(900)).text}\n999:00:00 Late\n"

  // Directly under a timed line, a note might head no other line.
  first_line = corrections.cut('\n').0
  if first_line.contains("Correction") and first_line.contains("Item") {
    corrections.insert(0, "\n")
  }

  blank = "\n".repeat(corrections.count("\n"))
  around = [lines[..at].join(""), "\n" + lines[at..].join("")]
  expect answer(around.join(corrections), video.seconds)
    == answer(around.join(blank), video.seconds).replace("no_times", "only_corrections")
}

test "a moment is in the video, in its chapter, and on a line with no chapter" (seed: u32) {
  var rng = random.new(seed)
  video = oddities.video(edit rng)
  text = video.description
  found = chapters.find(text, video.seconds) catch _ { return }
  for moment in found.moments {
    expect 0 <= moment.start < video.seconds
    expect moment.chapter
      == found.chapters.find_where(chapter => chapter.start <= moment.start < chapter.end)
    expect text[moment.title_at..].starts_with(moment.title) and not moment.title.is_blank()
    line = text[..moment.title_at].count("\n")
    expect found.chapters.all(chapter => text[..chapter.title_at].count("\n") != line)
  }
}
