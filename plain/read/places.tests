import ./entries { by_layout }

// Tells a time's place by the layouts that its line is in. `place_of` isn't called directly, since
// it may only be given spans that were found in its text.
fn place(line: Str) -> Place {
  found = by_layout("{line}\nTitle") else panic("each test has a time")
  match (found.time_first.size, found.time_last.size, found.time_above.size) {
    (0, 0, 1) => :alone
    (0, 1, 1) => :numbered
    (1, 0, 0) => :start
    (0, 1, 0) => :end
    (1, 1, 0) => :either
    (0, 0, 0) => :middle
    else => panic("no place is in those layouts")
  }
}

// Returns the places of a time after words, after a label and after a number.
fn places_before(after: Str) -> List<Place> {
  ["Soup", "Part 2", "2."].map(before => place("{before} 1:30 {after}"))
}

test "a time with words on one side, or on neither" {
  expect place("► 1:30 🍲") is :alone and place("1:30 (Soup)") is :start
  expect places_before("") == [:end, :end, :numbered]
}

test "links directly after a time are passed over" {
  links = each("", "www.a ", "(www.a) HTTP://b ")
  expect places_before("{links}Soup") == [:middle, :start, :start]
  expect places_before("{links}{each("", "https://a ")}(Soup)") == [:end, :either, :either]
  expect places_before("{links}(1999)") == [:end, :end, :end]
}

test "links alone may be a numbered time's title, unless they start as a remark does" {
  expect places_before(each("www.a", "HTTPS://a", "(www.a)")) == [:end, :end, :either]
  expect places_before(each("https://a", "http://a www.b", "https:// a")) == [:end, :end, :end]
}

test "a remark may hold a link and then words" {
  expect places_before(each("https://a by Ann", "(www.a by Ann)")) == [:end, :either, :start]
}
