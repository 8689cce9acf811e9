import ./plain { PlainScan }

fn expect_scans_agree(text: Str, span: Span) {
  (vector, plain) = (VectorScan {}, PlainScan {})
  expect vector.next_colon(text, span.from) == plain.next_colon(text, span.from)
  expect vector.line_around(text, span.from) == plain.line_around(text, span.from)
  expect vector.line_around(text, span.to) == plain.line_around(text, span.to)
  expect vector.count_line_feeds(text, span) == plain.count_line_feeds(text, span)
  expect vector.skip_decoration(text, span) == plain.skip_decoration(text, span)
  expect vector.skip_decoration_back(text, span) == plain.skip_decoration_back(text, span)
}

test "finds a colon between digits, its line and the decoration around a title" {
  text = "Links: https://a.example\n\n1:30 ► Soup 🍲 --\nBye"
  scan = VectorScan {}
  expect scan.next_colon(text, 0) == 27 and scan.next_colon(text, 28) == text.size
  line = scan.line_around(text, 27)
  expect text[line.from..line.to] == "1:30 ► Soup 🍲 --"
  expect scan.count_line_feeds(text, Span { from: 0, to: line.to }) == 2
  rest = Span { from: 30, to: line.to }
  expect text[scan.skip_decoration(text, rest)..scan.skip_decoration_back(text, rest)] == "Soup"
}

test "the scans agree wherever a match falls in a window" {
  piece = each("1:2", "\n", "é", "🍲")
  for before in 0..70 {
    for after in [0, 1, 2, 29, 30, 31, 32, 33] {
      text = "-".repeat(before) + piece + "-".repeat(after)
      expect_scans_agree(text, Span { from: 0, to: text.size })
    }
  }
}

test "the scans agree on every ASCII character" {
  for code in 0..128 {
    text = "{Char(u8(code))}:1 1:{Char(u8(code))}".repeat(6)
    expect_scans_agree(text, Span { from: 0, to: text.size })
  }
}

const pieces: List<Text> = [
  "1", ":", "2:3", "\n", " ", "a", "é", "—", "🍲", "=================", "?",
]

fn text_of(choices: [u8]) -> Text { choices.map(n => pieces[n % pieces.size]).join("") }

test "the scans agree on any span" (before: List<u8>, inside: List<u8>, after: List<u8>) {
  from = text_of(before).size
  span = Span { from, to: from + text_of(inside).size }
  expect_scans_agree(text_of(before + inside + after), span)
}
