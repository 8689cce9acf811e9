test "finds a colon between digits, its line and the decoration around a title" {
  text = "Links: https://a.example\n\n1:30 ► Soup 🍲 --\nBye"
  expect next_colon(text, 0) == 27 and next_colon(text, 28) == text.size
  line = line_around(text, 27)
  expect text[line.from..line.to] == "1:30 ► Soup 🍲 --"
  expect count_line_feeds(text, Span { from: 0, to: line.to }) == 2
  rest = Span { from: 30, to: line.to }
  expect text[skip_decoration(text, rest)..skip_decoration_back(text, rest)] == "Soup"
}
