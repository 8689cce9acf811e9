test "agrees with the plain rules on every form of time, whatever is beside it" {
  time = each("1:05", "12:59", "123:00", "1:5", "1:60", "1:005", "1:02:03", "12:59:60", "1:2:03")
  for before in ["", "\n", "ab ", "abc", "a/", " /", "1.", "\n\n2.", "a 1:", "é"] {
    for after in ["", " ", ": a", ":1", ".", ".5", ",", ",5", ",500", "a"] {
      for margin in ["", "        "] {
        text = margin + before + time + after + margin
        colon = margin.size + before.size + try time.find(':')
        expect stamp_at(text, colon) == plain.stamp_at(text, colon)
      }
    }
  }
}
