import ../plain/read/titles { bracket_at }

// Compares the searches from a position in a text. It's put between two times, since the rest of a
// text isn't indexed.
fn expect_scans_agree(inside: Str, offset: Size) {
  (text, at) = ("1:1\n{inside}\n1:1".pad_end(min_size), offset + 4)
  bitmaps = Bitmaps.of(text) else panic("the text has a time")
  (index, line) = (bitmaps.index(text), scan.line_around(text, at))
  after = Span { from: at, to: line.to }
  expect index.skip_decoration(at) == scan.skip_decoration(text, at)
  expect index.skip_decoration_back(at) == scan.skip_decoration_back(text, at)
  expect index.next_stop(at) == (scan.first_colon(text, after) else line.to)
}

test "the index covers the lines on each side of the only time, wherever that is" {
  for margin in 0..140 {
    for size in [0, 1, 30, 63, 64, 130] {
      (prose, line) = ("a".repeat(margin), "-".repeat(size))
      text = "{prose}\n{line}\n1:2\n{line}\n{prose}".pad_end(min_size)
      colon = margin + size + 3
      expect search.first_colon(text) == colon and search.last_colon(text) == colon

      bitmaps = Bitmaps.of(text) else panic("the text has a time")
      index = bitmaps.index(text)
      expect index.line_start(colon - 2) == margin + 1
      expect index.line_end(colon + 3) == colon + 3 + size
    }
  }
}

test "the scans agree wherever a match falls in a block" {
  piece = each("1:2", "\n", "é", "·", "—", "🍲", "\u{e0020}")
  for before in 0..200 {
    for after in [0, 1, 2, 3, 55, 56, 57, 64, 120] {
      text = "-".repeat(before) + piece + "-".repeat(after)
      expect_scans_agree(text, 0)
      expect_scans_agree(text, text.size)
    }
  }
}

test "the scans agree on which characters are decoration or brackets" {
  first = each(0, 0x10000, 0xe0000)
  var text = "1:1", starts = List<Size>()
  for code in first..first + 0x10000 {
    c = Char.of(u32(code)) else continue
    starts.push(text.size)
    text.add("{c}a")
  }

  text.add("1:1")
  bitmaps = Bitmaps.of(text) else panic("the text has a time")
  index = bitmaps.index(text)
  for at in starts {
    expect index.skip_decoration(at) == scan.skip_decoration(text, at)
    if bracket_at(text, at) is not none { expect index.next_special(at, at + 1) == at }
  }
}

const pieces: List<Text> = [
  "1", ":", "2:3", "\n", " ", "a", "é", "—", "🍲", "=================", "?",
]

fn text_of(choices: [u8]) -> Text { choices.map(n => pieces[n % pieces.size]).join("") }

test "the scans agree anywhere in any text" (before: List<u8>, after: List<u8>) {
  expect_scans_agree(text_of(before + after), text_of(before).size)
}
