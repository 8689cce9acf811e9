// Gives the package descriptions that are thousands of times longer than real ones, and shaped to
// make a careless search go over the same text again and again.

import chapters { ChapterList, NoChapters }

const count = 1_000_000

// Each case takes about a second at most. Work that grew with the square of the size would take
// minutes, even at 64 bytes a step.
const time_limit = 20s

fn main() {
  check("a long list", lines(i => "{hours(i)} Part"), count, "{count} chapters")
  check(
    "many mistakes",
    lines(i => "{hours(if i % 5 == 4 { 1 } else { i })} Part"),
    count,
    "{count * 4 / 5} chapters",
  )
  check("a falling list", lines(i => "{hours(count - i)} Part"), count + 1, "inconsistent")
  check("many short lists", lines(i => "0:0{i % 2} Part"), 60, "2 chapters")
  check("many blocks of tracks", lines(_ => "A 1:00\nB 1:00\n"), 1200, "20 chapters")
  check(
    "many doubtful blocks",
    lines(i => "Go to {i / 60 % 999 + 1}:{(i % 60).zero_pad(2)}" + "\n".repeat(i % 2)),
    1 << 40,
    "no_list",
  )
  check("one line of times", "0:00 " + "a 1:00 ".repeat(count), 600, "no_list")
  check("only colons", "1:".repeat(count * 10), 600, "no_times")
  check(
    "decoration",
    "0:00 {"-🍲".repeat(count)} A\n1:00 B {"—=".repeat(count)}",
    600,
    "2 chapters",
  )
  check("brackets", "0:00 A{"(".repeat(count)}a{")".repeat(count)}\n1:00 B", 600, "2 chapters")
  check(
    "a long list on one line",
    List.filled_by(count, i => "{hours(i)} Part").join(" | "),
    count,
    "{count} chapters",
  )
  check(
    "times above their titles",
    lines(i => "{hours(i)}\n{i % 999}. #Part (b"),
    count,
    "{count} chapters",
  )
  check("numbered times", lines(i => "{i % 999}. {hours(i)}\nPart"), count, "{count} chapters")
  check("empty pairs", "0:00 a (b{"()".repeat(count * 10)}\n1:00 B", 600, "2 chapters")
  check(
    "a long run of lookalikes",
    "A 0:00\n" + lines(i => "Go to {hours(i + 1)}"),
    count + 1,
    "{count + 1} chapters",
  )
  check("many openings", lines(i => "Go to 0:00" + "\n".repeat(i % 3)), 600, "no_list")
  check(
    "many round sections",
    "0:00 A\n0:42 B\n" + lines(_ => "\n5:00 C\n6:00 D"),
    600,
    "4 chapters",
  )
  check("many round endings", lines(_ => "0:00 A\n0:42 B\n\n6:00 C"), 600, "3 chapters")
  check("bare times", lines(i => hours(i)), count, "no_list")
  check("one line of ranges", "0:10 to 0:20, ".repeat(count), 600, "no_list")
  check("one reference", "John {"3:16-4:10,".repeat(count)}", 600, "no_list")
  check("a long album", lines(_ => "Part 0:01"), count, "{count} chapters")
  check("long numbers", "{"1".repeat(count)}:1 0:00.{"1".repeat(count)}:10", 600, "no_list")
  check("near misses of a score", "2:10 {"scor".repeat(count)}", 600, "no_list")
  check("blank lines", "0:00 A{"\n".repeat(count * 10)}1:00 B", 600, "no_list")
}

fn check(name: Str, description: Str, video_seconds: Int, expected: Str) {
  Console.print("{name}, in {description.size} bytes:")
  check_scan(expected, () => chapters.find(description, video_seconds))
  check_scan(expected, () => chapters.find_by_plain_scan(description, video_seconds))
}

fn check_scan(expected: Str, find: fn() -> ChapterList fails NoChapters) {
  start = Clock.monotonic()
  actual = ("{find().chapters.size} chapters") catch reason { reason.name }
  elapsed = Clock.monotonic() - start
  Console.print("  {actual} in {elapsed}")
  if actual != expected { panic("that's the wrong answer") }
  if elapsed > time_limit { panic("that's too slow") }
}

fn lines(line: fn(Int) -> Text) -> Text { List.filled_by(count, i => line(i)).join("\n") }

fn hours(seconds: Int) -> Text {
  "{seconds / 3600}:{(seconds / 60 % 60).zero_pad(2)}:{(seconds % 60).zero_pad(2)}"
}
