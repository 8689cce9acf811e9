import ./helpers { expect_answer, filled, menu, menu_chapters, moments_in }

// Tries a title on each side of its time, on a line of its own, and as a moment's.
fn expect_title(written: Str, title: Str) {
  for shape in [
    "0:00 A / 1:32 W",
    "A 0:00 / W 1:32",
    "0:00 / A / 1:32 / W",
    "A / 0:00 / W / 1:32",
  ] {
    expect_answer(filled(shape, words: written), "0:00 A; 1:32 {title}")
  }

  expect moments_in("{menu} / Errata / 0:10 {written}", 900) == ["correction 10 {title} 0"]
}

test "links are left out of titles" {
  lines = each(
    "0:00 Intro / 1:32 Soup - https://a.example/soup / 4:10 Pie: HTTP://a.example/pie www.b.example",
    "0:00 Intro https://a.example/i | 1:32 Soup | 4:10 Pie",
    "[0:00](https://a.example/?t=0) Intro / [1:32](https://a.example/?t=92) Soup / "
      + "[4:10](https://a.example/?t=250) Pie",
  )
  expect_answer(lines, menu_chapters)
}

test "brackets that held only a link go with it" {
  expect_answer(
    "0:00 Intro [www.a.example] / 1:32 Soup (part 2) (https://a.example/Soup_(food)) / "
      + "4:10 C++ 👉 https://a.example/c",
    "0:00 Intro; 1:32 Soup (part 2); 4:10 C++",
  )
  written = each(
    "[Soup](https://a.example)",
    "Soup(www.a.example)",
    "Soup (www.a.example, www.b.example)",
    "【www.a.example】Soup（www.b.example）",
    "[www.a.example](https://a.example) - Soup <https://b.example> 🍲",
  )
  expect_title(written, "Soup")
}

test "what isn't a link stays" {
  expect_answer(
    "0:00 Why https:// matters / 1:32 Amazon.com / 4:10 Awww.nice @bob",
    "0:00 Why https:// matters; 1:32 Amazon.com; 4:10 Awww.nice @bob",
  )
}

test "durations and moments lose their links too" {
  expect_answer(
    "Dawn https://a.example/d 3:45 / Noon 4:10 / Dusk 2:05",
    "0:00 Dawn; 3:45 Noon; 7:55 Dusk",
    video_seconds: 600,
  )

  lines = "{menu} / (blank) / Music / 0:10 Song A https://a.example/a / 2:05 Song B"
  expect_answer(lines, menu_chapters, ["music 10 Song A 0", "music 125 Song B 1"])
}

test "what remains keeps its own marks, and takes none from a link" {
  title = each("C#", ".NET", "#1 tip", "(Hot) soup", "main()", "U.S.", "Why?", "a) b", "b (c")
  expect_title("www.a.example/b_(c_()) 👉 {title} - (https://a.example/) 🍲", title)
}

test "a link between words stays, since a title is a span" {
  title = each("See https://a.example for more", "[Soup](www.a.example) and pie")
  expect_title(title, title)
  expect_title("www.b.example {title} www.c.example", title)
  expect_title("Soup (recipe: https://a.example)", "Soup (recipe")
}

test "a title that's nothing but links stays, and so does its start" {
  title = each("https://a.example/soup", "www.a.example | www.b.example")
  expect_title("👉 {title}", title)
}

test "a link is found wherever it is in a list" {
  link = each("wWw.a", "http://a")
  for size in 1..140 {
    words = "a".repeat(size)
    expect_answer("0:00 {link} A / 1:32 {words}", "0:00 A; 1:32 {words}")
    expect_answer("0:00 {words} / 1:32 B {link}", "0:00 {words}; 1:32 B")
    expect_answer(
      "0:00 {words} {link} / 1:32 {"b".repeat(70)}",
      "0:00 {words}; 1:32 {"b".repeat(70)}",
    )
  }
}
