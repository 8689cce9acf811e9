import ../tests/helpers { expect_agreement }

test "agrees with the plain rules on a title's marks, brackets and number" {
  padding = each("", "a".repeat(60))
  for before in [
    "", "#", ".", "-", "(", "【", "[a] ", "1. ", "04 ", "99 ", "3.", "21 (", "1999 - ",
  ] {
    for after in [
      "", "++", "#", ".", "...", ")", " (b)", " (b).", " ((b))", "（b）", "<b>", " 🍲", "()",
      "(b)[]",
    ] {
      title = "{before}5{padding}{after}"
      expect_agreement("0:00 {title}\n1:30 - {title}", 600)
      expect_agreement("{title} 0:00\n{title} (1:30)", 600)
      expect_agreement("0:00\n{title}\n1:30\n{title}", 600)
    }
  }
}
