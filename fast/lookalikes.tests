import ../plain/read/ranges

fn expect_agreement(text: Str) {
  all = Span { from: 0, to: text.size }
  for stamp in ranges.stamps_in(text, all) {
    expect of(text, stamp) == plain.of(text, stamp)
    expect is_score(text, all, stamp) == plain.is_score(text, all, stamp)
  }
}

test "agrees with the plain rules on the words beside a stamp" {
  margin = each(0, 40, 70)
  for before in ["", " ", "at ", "At ", "cat ", "John ", "with Job ", "THESSALONIANS. ", ". "] {
    for time in ["0:30", "3:16", "3:00", "45:10", "1:03:16"] {
      for after in ["", " ", "pm", " p.m.", " AEST.", " AEST..", " hôtel", " Soup"] {
        expect_agreement("-".repeat(margin) + before + time + after)
        expect_agreement("a".repeat(margin) + before + time + after + "a".repeat(margin))
      }
    }
  }
}

test "finds each score word wherever it falls in a window" {
  for word in score_words {
    for margin in 0..70 {
      expect_agreement("3:16{" ".repeat(margin)}{word.upper_ascii()}")
      expect_agreement("3:16{" ".repeat(margin)}{word[..word.size - 1]}")
    }
  }
}
