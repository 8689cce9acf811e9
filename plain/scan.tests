test "finds a colon between digits, its line and the decoration around a title" {
  text = "Links: https://a.example\n\n1:30 ► Soup 🍲 --\nBye"
  expect first_colon(text, Span { from: 0, to: text.size }) == 27
  expect first_colon(text, Span { from: 28, to: text.size }) is none
  line = line_around(text, 27)
  expect text[line.from..line.to] == "1:30 ► Soup 🍲 --"
  expect count_line_feeds(text, Span { from: 0, to: line.to }) == 2
  expect text[skip_decoration(text, 30)..skip_decoration_back(text, line.to)] == "Soup"
}
