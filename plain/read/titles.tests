fn title(text: Str) -> Str {
  span = with_marks(text, trimmed(text, Span { from: 0, to: text.size }))
  text[span.from..span.to]
}

fn unnumbered(text: Str) -> Str {
  span = with_marks(text, without_list_number(text, trimmed(text, Span { from: 0, to: text.size })))
  text[span.from..span.to]
}

test "decoration is trimmed" {
  text = each(" - Soup", "] | Soup\r", "**Soup** ..... (", " ➡️ Soup 🍲🔥", "】Soup｜", "[Soup] ")
  expect title(text) == "Soup"
}

test "marks that belong to the words are kept" {
  words = each(
    "Why?",
    "\"Go!\"",
    "“Go”",
    "100%",
    "$5",
    "C++",
    "F#",
    ".NET",
    "#1 tip",
    "-5 degrees",
    "U.S.",
  )
  expect title(" - {words} - ") == words
}

test "brackets stay in pairs" {
  words = each("Soup (hot)", "(Don't Fear) It", "[a] b (c [d...])", "【新】歌（生）", "List<T>")
  expect title(") {words} (") == words
  expect title(" {words}]") == words
}

test "a list's number is removed" {
  expect unnumbered(each("1. Soup", "01 Soup", "#12) Soup", "3 - Soup", "4.Soup", "5️⃣ Soup"))
    == "Soup"
}

test "a number that's part of the title stays" {
  words = each("99 Balloons", "3.14 is pi", "1-800", "21 (Remix)", "1999 - Prince", "2nd", "42")
  expect unnumbered(words) == words
}
