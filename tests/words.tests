// Both scans share their lists of words and marks, so their agreeing says nothing about those.
// They're written out again here, so that a slip in one is noticed.

import ./helpers { answer, filled, spaces }

test "each word for a time of day" {
  words = "am AM a.m. A.M. pm PM p.m. P.M. Uhr hrs h UTC GMT BST CET CEST EET MSK ET EST EDT "
    + "CST CDT MST MDT PT PST PDT BRT IST WIB SGT JST KST AEST AEDT"
  for word in words.words() { expect answer("8:05 {word} live", 600) == "times_of_day" }
}

test "each word for a score" {
  word = each("Score", "Halftime", "half-time", "Half time", "FULL-TIME", "full time")
  expect answer("{word} 14:17", 600) == "scores"
}

test "each word that ends a sentence in a time" {
  word = each("at", "to", "from", "until", "till", "around", "is", "was")
  expect answer("Soup {word} 0:00\nPie {word} 4:10", 600) == "no_list"
}

test "each kind of space means the same beside a time" {
  line = each(
    "T_PM Show",
    "T_p.m. Show",
    "T_Uhr",
    "Luke_T",
    "1 Cor._T",
    "Go to_T",
    "with_Luke_T",
    "T_Pie",
    "Pie_T",
  )
  text = ["2:05", "5:10", "9:20"].map(time => filled(line, time)).join("\n")
  for space in spaces {
    found = answer(text.replace("_", "{space}"), 900)
    expect found.replace("{space}", " ") == answer(text.replace("_", " "), 900)
  }
}

// Each book's names come before the number of its chapters.
const books = """
  Genesis Gen 50, Exodus Exod Ex 40, Leviticus Lev 27, Numbers Num 36, Deuteronomy Deut 34,
  Joshua Josh 24, Judges Judg 21, Ruth 4, Samuel Sam 31, Kings Kgs 25, Chronicles Chron Chr 36,
  Ezra 10, Nehemiah Neh 13, Esther 10, Job 42, Psalms Psalm Ps 150, Proverbs Prov 31,
  Ecclesiastes Eccl 12, Solomon Songs 8, Isaiah Isa 66, Jeremiah Jer 52, Lamentations Lam 5,
  Ezekiel Ezek 48, Daniel Dan 12, Hosea Hos 14, Joel 3, Amos 9, Obadiah 1, Jonah 4, Micah 7,
  Nahum 3, Habakkuk Hab 3, Zephaniah Zeph 3, Haggai 2, Zechariah Zech 14, Malachi Mal 4,
  Matthew Matt Mt 28, Mark Mk 16, Luke Lk 24, John Jn 21, Acts 28, Romans Rom 16,
  Corinthians Cor 16, Galatians Gal 6, Ephesians Eph 6, Philippians Phil 4, Colossians Col 4,
  Thessalonians Thess 5, Timothy Tim 6, Titus 3, Philemon 1, Hebrews Heb 13, James Jas 5,
  Peter Pet 5, Jude 1, Revelation Rev 22
  """

test "each book of the Bible, up to its last chapter" {
  for book in books.split(',') {
    (names, count) = book.cut_last(' ')
    last = try (try count).to_int()
    for name in names.words() {
      expect answer("{name} {last}:10", 600) == "scripture"
      expect answer("{name} {last + 1}:10", 600) == "no_list"
    }
  }
}

test "each kind of remark after a time" {
  remark = each("http://a.example", "https://a.example", "(hot)", "[hot] \r")
  expect answer("Soup 0:00 {remark}\nPie 4:10 {remark}", 600) == "0:00 Soup; 4:10 Pie"
  words = each("httpd", "(hot) now", "is hot)")
  expect answer("Soup 0:00 {words}\nPie 4:10 {words}", 600) == "no_list"
}

test "each mark that stays on a title" {
  title = each(
    "#1",
    "@ann",
    ".NET",
    "-5",
    "C++",
    "A+",
    "C#",
    "Jr.",
    "\{a} \{b}",
    "<a> <b>",
    "[a] [b]",
    "【a】【b】",
    "（a）（b）",
    "((a) b) (c (d))",
  )
  expect answer("0:00 A\n4:10 - {title} -", 600) == "0:00 A; 4:10 {title}"
  expect answer("#1 0:00\n@ann 4:10", 600) == "0:00 #1; 4:10 @ann"
}

test "the marks that only resemble those are trimmed" {
  title = each("-Pie", "--Pie", "...Pie", "Pie...", "##Pie", "(Pie)", "Pie♬", "Pie♰", "Pie ♯")
  expect answer("0:00 A\n4:10 {title}", 600) == "0:00 A; 4:10 Pie"
}

test "brackets around a title are trimmed if those inside it are paired" {
  expect answer("0:00 A\n4:10 (a (b) c)", 600) == "0:00 A; 4:10 a (b) c"
}

test "a time isn't read out of a word, a number or a link" {
  joined = each("a", "B 1.", "a/", "1/", "t=", "1=")
  expect answer("Soup {joined}4:10", 600) == "no_times"
  apart = each("a.", "a:", "/", "=")
  expect answer("Soup {apart}4:10", 600) == "no_list"
}

test "a list's number of one or two digits may touch its time" {
  (first, second) = (each(1, 10), each(2, 11))
  expect answer("{first}.0:00 A\n{second}.4:10 B", 600) == "0:00 A; 4:10 B"
}

test "each way to write a range, before or after its title" {
  dash =
    each("-", "--", "‐", "‑", "‒", "–", "—", "―", "－", "~", "〜", "～", "to", "->", "-->", "→")
  line = each("T_U W", "W T_U", "(T)_(U) W", "W [T]_[U]", "W (T_U)")
  for gap in spaces.map(space => "{space}") + ["", "  ", "\t", "\u{200b} ", " \u{200f}"] {
    if dash == "to" and gap == "" { continue }  // A time isn't read out of a word.
    style = line.replace("_", gap + dash + gap)
    first = filled(style, "0:00", "A", until: "4:10")
    second = filled(style, "4:10", "B", until: "10:00")
    expect answer("{first}\n{second}", 600) == "0:00 A; 4:10 B"
  }
}

const ornaments: List<(u32, u32)> = [
  (0xa0, 0xa0),
  (0xb7, 0xb7),
  (0x2000, 0x2017),
  (0x2020, 0x206f),
  (0x20e3, 0x20e3),
  (0x2190, 0x21ff),
  (0x2300, 0x2bff),
  (0x3000, 0x3002),
  (0x3010, 0x3011),
  (0x301c, 0x301c),
  (0x30fb, 0x30fb),
  (0xfe00, 0xfe0f),
  (0xfeff, 0xfeff),
  (0xff08, 0xff0f),
  (0xff1a, 0xff1e),
  (0xff5c, 0xff5c),
  (0xff5e, 0xff5e),
  (0x1f000, 0x1faff),
  (0xe0020, 0xe007f),
]

fn is_trimmed(code_point: u32) -> Bool {
  c = Char.of(code_point) else panic("no ornament is beside a surrogate")
  answer("0:00 A\n4:10 {c}B{c}", 600) == "0:00 A; 4:10 B"
}

test "each run of ornaments is trimmed, and the characters beside it aren't" {
  for (first, last) in ornaments {
    expect is_trimmed(first) and is_trimmed(last)
    expect not is_trimmed(first - 1) and not is_trimmed(last + 1)
  }
}
