// Gives the package descriptions that are thousands of times longer than real ones, and shaped to
// make a careless search go over the same text again and again.

import chapters

const count = 300_000

// Each case takes well under a second. Work that grew with the square of the size would take
// minutes.
const time_limit = 30s

fn main() {
  check("a long list", lines(i => "{hours(i)} Part"), count, "{count} chapters")
  check(
    "many mistakes",
    lines(i => "{hours(if i % 5 == 4 { 1 } else { i })} Part"),
    count,
    "{count * 4 / 5} chapters",
  )
  check("a falling list", lines(i => "{hours(count - i)} Part"), count + 1, "inconsistent")
  check("many short lists", lines(i => "0:0{i % 2} Part"), 60, "2 chapters")
  check("many blocks of tracks", lines(_ => "A 1:00\nB 1:00\n"), 1200, "20 chapters")
  check(
    "many doubtful blocks",
    lines(i => "Go to {i / 60 % 999 + 1}:{(i % 60).zero_pad(2)}" + "\n".repeat(i % 2)),
    1 << 40,
    "no_list",
  )
  check("one line of times", "0:00 " + "a 1:00 ".repeat(count), 600, "no_list")
  check("only colons", "1:".repeat(count * 10), 600, "no_times")
  check(
    "decoration",
    "0:00 {"-🍲".repeat(count)} A\n1:00 B {"—=".repeat(count)}",
    600,
    "2 chapters",
  )
  check("brackets", "0:00 A{"(".repeat(count)}a{")".repeat(count)}\n1:00 B", 600, "2 chapters")
}

fn check(name: Str, description: Str, video_seconds: Int, expected: Str) {
  start = Clock.monotonic()
  actual = answer(description, video_seconds)
  elapsed = Clock.monotonic() - start
  Console.print("{name}: {description.size} bytes gave {actual} in {elapsed}")
  if actual != expected { panic("that's the wrong answer") }
  if elapsed > time_limit { panic("that's too slow") }
}

fn answer(description: Str, video_seconds: Int) -> Text {
  found = chapters.find(description, video_seconds) catch reason { return reason.name }
  "{found.chapters.size} chapters"
}

fn lines(line: fn(Int) -> Text) -> Text { List.filled_by(count, i => line(i)).join("\n") }

fn hours(seconds: Int) -> Text {
  "{seconds / 3600}:{(seconds / 60 % 60).zero_pad(2)}:{(seconds % 60).zero_pad(2)}"
}
