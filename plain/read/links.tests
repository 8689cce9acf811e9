fn links_of(text: Str) -> List<Text> {
  words = titles.trimmed(text, Span { from: 0, to: text.size })
  links_in(text, words).map(link => "{text[link.from..link.to]}")
}

test "a link starts with http://, https:// or www., in any case" {
  link = each("http://", "https://", "www.", "HTTP://", "hTtPs://", "WwW.") + each("a", "Z", "9")
  expect links_of(link) == [link]
  expect links_of("Soup{each(" ", ":", "_", "/", "👉", "é", "の")}{link}") == [link]
}

test "a link has no ASCII letter or digit before it" {
  expect links_of(each("a", "Z", "9", "Aw") + each("http://a", "https://a", "www.a")).is_empty()
}

test "a link has a letter or a digit of any script after its opening" {
  opening = each("http://", "https://", "www.")
  for next in ["é", "я", "例", "٣"] { expect links_of(opening + next) == [opening + next] }
  for rest in ["", " a", "/a", ".a", "?a", "“a", "€a", "🍲a"] {
    expect links_of(opening + rest).is_empty()
  }
}

test "nothing else is a link" {
  words = each("Amazon.com", "@bob", "ftp://a", "http:/a", "https:a", "ww.a", "wwwa", "httpss://a")
  expect links_of(words).is_empty()
}

test "a link runs to the next whitespace" {
  space = each(" ", "\t", "\r", "\u{a0}", "\u{2009}", "\u{3000}")
  expect links_of("www.a/é?b=1,c|🍲{space}Soup{space}http://www.b")
    == ["www.a/é?b=1,c|🍲", "http://www.b"]
}

test "a link ends at a bracket that closes around it, but not at its own" {
  (open, close) = each(("(", ")"), ("[", "]"), ("\{", "}"), ("<", ">"), ("【", "】"), ("（", "）"))
  expect links_of("{open}www.a{close}Soup") == ["www.a"]
  expect links_of("Soup {open}see www.a www.b{close}www.c") == ["www.a", "www.b", "www.c"]

  link = "www.a/{open}b{open}c{close}{close}d"
  expect links_of("{open}{link}{close}Soup") == [link]
}

test "a bracket that closes around nothing is part of the link" {
  before = each("", "(a) ", "[", ") ", "(www.b) ")
  expect links_of("{before}www.a)b c").last() == "www.a)b"
}
