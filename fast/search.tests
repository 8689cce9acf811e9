import ../scan/plain { PlainScan }
import ../scan/scan { Span }

fn expect_scans_agree(unpadded: Str, span: Span) {
  (text, plain) = (unpadded.pad_end(min_size), PlainScan {})
  expect skip_decoration(text, span.from, span.to) == plain.skip_decoration(text, span)
  expect skip_decoration_back(text, span.from, span.to) == plain.skip_decoration_back(text, span)
}

test "the scans agree wherever a match falls in a window" {
  piece = each("1:2", "\n", "é", "🍲")
  for before in 0..70 {
    for after in [0, 1, 2, 29, 30, 31, 32, 33] {
      text = "-".repeat(before) + piece + "-".repeat(after)
      expect_scans_agree(text, Span { from: 0, to: text.size })
    }
  }
}

test "the scans agree on which characters are decoration" {
  var text = " ".repeat(min_size)
  first = each(0, 0x10000, 0xe0000)
  for code in first..first + 0x10000 {
    text.truncate(min_size)
    text.push_char(Char.of(u32(code)) else continue)
    expect_scans_agree(text, Span { from: min_size, to: text.size })
  }
}

const pieces: List<Text> = [
  "1", ":", "2:3", "\n", " ", "a", "é", "—", "🍲", "=================", "?",
]

fn text_of(choices: [u8]) -> Text { choices.map(n => pieces[n % pieces.size]).join("") }

test "the scans agree on any span" (before: List<u8>, inside: List<u8>, after: List<u8>) {
  from = text_of(before).size
  span = Span { from, to: from + text_of(inside).size }
  expect_scans_agree(text_of(before + inside + after), span)
}
