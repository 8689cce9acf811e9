import ./helpers { answer, reading_of }

const album = "1. Dawn (3:45)\n2. Noon (4:10)\n3. Dusk (2:05)"
const album_chapters = "0:00 Dawn; 3:45 Noon; 7:55 Dusk"

test "times that add up to the video's length are durations" {
  expect answer(album, 600) == album_chapters
  expect reading_of(album, 600) == :durations
  expect answer("3:45 Dawn\n4:10 Noon\n2:05 Dusk", 600) == album_chapters
}

test "the total may be off by three seconds a track" {
  expect answer(album, each(591, 609)) == album_chapters
  expect answer(album, each(590, 610)) == "inconsistent"
}

test "the video's length decides what rising times mean" {
  text = "A 0:50\nB 3:10\nC 6:00"
  expect answer(text, 600) == "0:00 A; 0:50 B; 4:00 C"
  expect answer(text, 480) == "0:50 A; 3:10 B; 6:00 C"
  expect reading_of(text, 480) == :starts
}

test "a list with 0:00 or a range in it isn't durations, even if it adds up" {
  expect answer("A 0:00\nB 4:00\nC 6:00", 600) == "0:00 A; 4:00 B; 6:00 C"
  expect answer("A 0:50-1:00\nB 3:10-4:00\nC 6:00-7:00", 600) == "0:50 A; 3:10 B; 6:00 C"
}

test "a total isn't a track" {
  text = each("{album}\nTotal: 10:00", "Running time 10:00\n{album}", "{album}\n\nGesamt 9:59")
  expect answer(text, 603) == album_chapters
}

test "an album's sides add up, without the stray times around them" {
  text = "Best solo: 1:12\n\nSide A\nDawn 3:45\nNoon 4:10\n\nSide B\nDusk 2:05\nDark 5:00\n\nOur single 2:59"
  expect answer(text, 900) == "{album_chapters}; 10:00 Dark"
}

test "a track can't start after the video has ended" {
  expect answer("A 5:00\nB 5:00\nC 0:04", 600) == "inconsistent"
  expect answer("A 5:00\nB 5:00\nC 0:04", 601) == "0:00 A; 5:00 B; 10:00 C"
}

test "a total doesn't make rising tracks look like starts" {
  expect answer("A 0:50\nB 3:10\nC 6:00\nTotal 10:00", 603) == "0:00 A; 0:50 B; 4:00 C"
}

test "tracks that don't add up aren't mended into starts" {
  expect answer("Intro 0:50\nA 3:10\nB 4:00\nC 3:30", 900) == "poor_coverage"
}
