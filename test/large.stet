// Gives the package descriptions that are thousands of times longer than real ones, and shaped to
// make a careless search go over the same text again and again.

import chapters { ChapterList, NoChapters }

const count = 1_000_000

// Each case takes about a second at most. Work that grew with the square of the size would take
// minutes, even at 64 bytes a step.
const time_limit = 20s

fn main() {
  check("a long list", lines(i => "{hours(i)} Part"), count, "{count} chapters")
  check(
    "many mistakes",
    lines(i => "{hours(if i % 5 == 4 { 1 } else { i })} Part"),
    count,
    "{count * 4 / 5} chapters",
  )
  check("a falling list", lines(i => "{hours(count - i)} Part"), count + 1, "inconsistent")
  check("many short lists", lines(i => "0:0{i % 2} Part"), 60, "2 chapters")
  check("many blocks of tracks", lines(_ => "A 1:00\nB 1:00\n"), 1200, "20 chapters")
  check(
    "many doubtful blocks",
    lines(i => "Go to {i / 60 % 999 + 1}:{(i % 60).zero_pad(2)}" + "\n".repeat(i % 2)),
    1 << 40,
    "no_list",
  )
  check("one line of times", "0:00 " + "a 1:00 ".repeat(count), 600, "no_list")
  check("only colons", "1:".repeat(count * 10), 600, "no_times")
  check(
    "decoration",
    "0:00 {"-🍲".repeat(count)} A\n1:00 B {"—=".repeat(count)}",
    600,
    "2 chapters",
  )
  check("brackets", "0:00 A{"(".repeat(count)}a{")".repeat(count)}\n1:00 B", 600, "2 chapters")
  check(
    "a long list on one line",
    List.filled_by(count, i => "{hours(i)} Part").join(" | "),
    count,
    "{count} chapters",
  )
  check(
    "times above their titles",
    lines(i => "{hours(i)}\n{i % 999}. #Part (b"),
    count,
    "{count} chapters",
  )
  check("numbered times", lines(i => "{i % 999}. {hours(i)}\nPart"), count, "{count} chapters")
  check(
    "verses as titles",
    lines(i => "{i % 999}. {hours(i)}\nJohn 3:16"),
    count,
    "{count} chapters",
  )
  check(
    "many short lists after a numbered one",
    lines(i => "{i % 999}. {hours(i)}") + "\n" + lines(i => "A 0:0{i % 2}"),
    count,
    "{count} chapters",
  )
  check("empty pairs", "0:00 a (b{"()".repeat(count * 10)}\n1:00 B", 600, "2 chapters")
  check(
    "a long run of lookalikes",
    "A 0:00\n" + lines(i => "Go to {hours(i + 1)}"),
    count + 1,
    "{count + 1} chapters",
  )
  check("many openings", lines(i => "Go to 0:00" + "\n".repeat(i % 3)), 600, "no_list")
  check(
    "many round sections",
    "0:00 A\n0:42 B\n" + lines(_ => "\n5:00 C\n6:00 D"),
    600,
    "4 chapters",
  )
  check("many round endings", lines(_ => "0:00 A\n0:42 B\n\n6:00 C"), 600, "3 chapters")
  check("bare times", lines(i => hours(i)), count, "no_list")
  check("one line of ranges", "0:10 to 0:20, ".repeat(count), 600, "no_list")
  check(
    "ranges after a book's name",
    "A 0:00-0:01\n" + lines(i => "Mark {if i % 2 == 0 { "1:01" } else { "1:02" }} - 2:00"),
    600,
    "3 chapters",
  )
  check("one reference", "John {"3:16-4:10,".repeat(count)}", 600, "no_list")
  check("a long album", lines(_ => "Part 0:01"), count, "{count} chapters")
  check(
    "many sentences around an album",
    lines(i => if i == count / 2 { "A 5:00\nB 5:00\n" } else { "Sorry at 0:01\n" }),
    600,
    "2 chapters",
  )
  check("long numbers", "{"1".repeat(count)}:1 0:00.{"1".repeat(count)}:10", 600, "no_list")
  check("near misses of a score", "2:10 {"scor".repeat(count)}", 600, "no_list")
  check("blank lines", "0:00 A{"\n".repeat(count * 10)}1:00 B", 600, "no_list")
  check_headings()
  check_links()
}

fn check_links() {
  check(
    "a long list of links",
    lines(i => "[{hours(i)}](www.a) Part www.b"),
    count,
    "{count} chapters",
  )
  check(
    "links on one line",
    List.filled_by(count, i => "{hours(i)} (Part www.a").join(" | "),
    count,
    "{count} chapters",
  )

  check(
    "numbered times that are links",
    lines(i => "{i % 999}. [{hours(i)}](www.a) Part"),
    count,
    "{count} chapters",
  )
  check("one link of times", "www.a/{"_1:00".repeat(count)}", 600, "no_times")
  check("one line of links with times", "(www.a/_1:00)".repeat(count), 600, "no_times")
  check("one line of times that could be in links", "Part_1:00_".repeat(count), 600, "no_list")
  check("many links after a time", "A 0:00\nB 1:01{" www.a".repeat(count)}", 600, "2 chapters")

  (links, opening, closing) = ("(www.a) ".repeat(count), "(".repeat(count), ")".repeat(count))
  check_title("many links around a title", "{links}A {links}")
  check_title("many links in a title", "A {links}B")
  check_title("only links", links)
  check_title("links with no spaces", "{opening}A {"www.a)".repeat(count)}")
  check_title("one link of many", "A {"https://www.a/".repeat(count)}")
  check_title("brackets in a link", "{opening}www.a{opening}{closing}{closing} A{closing}")
  check_title("near misses of a link", "www. http:// ".repeat(count) + "w".repeat(count))
}

fn check_title(name: Str, title: Str) {
  check(name, "0:00 {title}\n1:01 B\nErrata: 0:10 {title}", 600, "2 chapters, 1 moments")
}

fn check_headings() {
  (list, blanks) = ("0:00 A\n1:01 B\n", "\n".repeat(count * 10))
  check(
    "many corrections",
    list + "Errata\n" + lines(i => "{hours(count - i)} X"),
    count + 1,
    "2 chapters, {count} moments",
  )
  check("many side lists", list + lines(_ => "Music: 0:10 X"), 600, "2 chapters, {count} moments")
  check(
    "many sections",
    "0:00 A\n" + lines(i => "Music\n{hours(i + 1)} B"),
    count + 1,
    "{count + 1} chapters",
  )
  check(
    "side lists between chapters",
    lines(i => "{hours(i)} A\nErrata: 999:00:00 X\n"),
    count,
    "{count} chapters",
  )
  check(
    "many notes in a row",
    list + lines(i => "Correction: X {hours(i + 62)}") + "\n{hours(count + 62)} C",
    count + 63,
    "2 chapters, {count} moments",
  )
  check(
    "notes between chapters",
    lines(i => "{hours(2 * i)} A\nMusic: {hours(2 * i + 1)} X"),
    2 * count,
    "{count} chapters, {count} moments",
  )
  check("only corrections", lines(_ => "Errata: 0:10 X"), 600, "only_corrections")
  check("many headed lists", lines(_ => "Chapters\n0:00 A\n0:10 B"), 600, "2 chapters")
  check(
    "many lists far below a heading",
    "Chapters{blanks}" + "0:00 A | 0:10 B | ".repeat(count),
    600,
    "2 chapters",
  )
  check(
    "many lists far below a side list",
    "Errata: 0:10 X{blanks}" + list.repeat(count),
    600,
    "2 chapters, 1 moments",
  )
  check(
    "side lists under a heading",
    "Chapters\n{lines(_ => "Errata: 0:10 X")}\n{list}{list}2:01 C",
    600,
    "2 chapters, {count} moments",
  )
  check(
    "many albums",
    "Tracklist{blanks}A 5:00\nB 5:00\n\n" + lines(_ => "C 3:20\nD 3:20\nE 3:20\n"),
    600,
    "2 chapters",
  )
  check(
    "a decorated heading",
    "{list}{"🍲".repeat(count)}Errata{"=".repeat(count)}{blanks}0:10 X",
    600,
    "2 chapters, 1 moments",
  )
  rules = "-━-\n".repeat(count)
  check(
    "many lists far below underlined headings",
    "Chapters\n{rules}Errata\n{rules}0:10 X\n{rules}" + list.repeat(count),
    600,
    "2 chapters, 1 moments",
  )
}

fn check(name: Str, description: Str, video_seconds: Int, expected: Str) {
  Console.print("{name}, in {description.size} bytes:")
  check_scan(expected, () => chapters.find(description, video_seconds))
  check_scan(expected, () => chapters.find_by_plain_scan(description, video_seconds))
}

fn check_scan(expected: Str, find: fn() -> ChapterList fails NoChapters) {
  start = Clock.monotonic()
  actual = summary_of(find()) catch reason { reason.name }
  elapsed = Clock.monotonic() - start
  Console.print("  {actual} in {elapsed}")
  if actual != expected { panic("that's the wrong answer") }
  if elapsed > time_limit { panic("that's too slow") }
}

fn summary_of(found: ChapterList) -> Text {
  moments = if found.moments.is_empty() { "" } else { ", {found.moments.size} moments" }
  "{found.chapters.size} chapters{moments}"
}

fn lines(line: fn(Int) -> Text) -> Text { List.filled_by(count, i => line(i)).join("\n") }

fn hours(seconds: Int) -> Text {
  "{seconds / 3600}:{(seconds / 60 % 60).zero_pad(2)}:{(seconds % 60).zero_pad(2)}"
}
