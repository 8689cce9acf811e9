// A lookalike that's set apart from an album is no track, unless the album needs it.

import sim
import ./helpers { answer, expect_answer, minutes, moments_in, reading_of, skipped }

const album = "Dawn 3:45 / Noon 4:10 / Dusk 2:05"
const tracks = "0:00 Dawn; 3:45 Noon; 7:55 Dusk"
const sorry = "Sorry for the glitch at 0:09"

fn expect_tracks(lines: Str, shown: Str, video_seconds: Int = 600) {
  expect_answer(lines, shown, video_seconds: video_seconds)
  expect reading_of(lines, video_seconds) == :durations
}

test "a sentence before or after an album is no track" {
  lines = each(album, "{sorry} / (blank) / {album}", "{album} / (blank) / {sorry}")
  expect_tracks(lines, tracks, each(600, 603))
}

test "that holds under a heading, and if the tracks have blank lines between them" {
  spaced = album.replace(" / ", " / (blank) / ")
  longer = "{"Words / ".repeat(9)}A 2:00 / B 2:00 / C 2:00 / D 2:00 / E 2:00"
  lines = each(
    "Tracklist / {sorry} / (blank) / {album}",
    "{longer} / {"Words / ".repeat(9)}Tracklist / {album} / (blank) / {sorry}",
    "The solo is at 1:12 / (blank) / {spaced}",
    "{spaced} / (blank) / Live at 10:00",
  )
  expect_tracks(lines, tracks)
}

test "an album is still under a heading if only such sentences come between" {
  expect_tracks(
    "Tracklist / {each("", "Skip to 0:02 / ")}{sorry} / (blank) / A 0:50 / B 3:10 / C 6:00",
    "0:00 A; 0:50 B; 4:00 C",
  )
  expect_tracks(
    "Tracklist / {sorry} / (blank) / {album} / 0:00 A / 1:01 B / 2:01 C / 3:01 D",
    tracks,
  )
}

test "an album under a heading beats a longer one, though only its total brings it within reach" {
  longer = "A 2:00 / B 2:00 / C 2:00 / D 2:00 / E 2:00 / {"Words / ".repeat(9)}"
  lines = "{longer}Tracklist / Dawn 5:00 / Noon 5:07 / (blank) / Total 10:00"
  expect answer(lines, 600) == "0:00 Dawn; 5:00 Noon"
}

test "side lists may stand around an album, or among its tracks" {
  lines = "{sorry} / (blank) / {album} / Total 10:00 / (blank) / Highlights / The solo 5:30"
  expect answer(lines, 600) == tracks and skipped(lines, 600) == 1
  expect moments_in(lines, 600) == ["highlight 330 The solo 1"]

  headed = "{sorry} / Errata: 1:12 Grams / Tracklist / {album}"
  expect_answer(headed, tracks, ["correction 72 Grams 0"], 600)

  with_note = "Dawn 3:45 / Correction: 3:50 Wrong key / Noon 4:10 / Dusk 2:05"
  expect_answer(with_note, tracks, ["correction 230 Wrong key 1"], 600)
}

test "a sentence doesn't take the place of a short track" {
  expect_tracks(
    "Sorry for the glitch at 0:19 / (blank) / Dawn 3:45 / Noon 4:10 / Dusk 1:57 / (blank) / Outro 0:08",
    "{tracks}; 9:52 Outro",
  )
}

test "a lookalike that the album needs is a track" {
  expect_tracks(
    "Dawn 3:45 / Noon 4:10 / (blank) / Song for John 2:05",
    "0:00 Dawn; 3:45 Noon; 7:55 Song for John",
  )
  expect_tracks("Who it is 0:01 / (blank) / A 5:00 / B 5:07", "0:00 Who it is; 0:01 A; 5:01 B")
}

test "so is any other line that's set apart" {
  expect_tracks("Dawn 3:45 / Noon 4:10 / Dusk 1:57 / (blank) / Outro 0:08", "{tracks}; 9:52 Outro")
}

test "so is a lookalike between tracks, or with no blank line between it and them" {
  expect_tracks(
    "Dawn 3:45 / (blank) / Who it is 0:02 / (blank) / Noon 6:13",
    "0:00 Dawn; 3:45 Who it is; 3:47 Noon",
  )
  expect_tracks(
    "Dawn 3:45 / Noon 6:13 / {each("", "B / ")}Who it is 0:02 / (blank) / (blank) / Single 2:59",
    "0:00 Dawn; 3:45 Noon; 9:58 Who it is",
  )
}

test "a sentence doesn't leave other stray times to join an album" {
  lines = each(
    "{album} / Thanks / {sorry} / (blank) / Our single 2:59",
    "Our single 2:59 / (blank) / {sorry} / Side A / {album}",
  )
  expect_tracks(lines, tracks)
}

test "a part of a reading list is no album" {
  verses = "Juan 2:10 / John 3:16 / Juan 4:10 / Juan 5:50 / Luke 4:10 / Juan 1:10"
  expect answer(verses.replace(" / ", " / (blank) / "), 600) == "scripture"
}

test "a sentence at 0:00 is no track, but even lines that rise from it are starts" {
  expect_tracks("Sorry at 0:00 / {album}".replace(" / ", " / (blank) / "), tracks)
  rising = "Sorry at 0:00 / A 0:50 / B 3:10 / C 6:00".replace(" / ", " / (blank) / ")
  expect answer(rising, 600) == "0:00 Sorry at; 0:50 A; 3:10 B; 6:00 C"
}

// Returns up to three sentences, most of whose times could hide in an album's slack.
fn sentences() -> List<Text> {
  List.filled_by(Sim.below(4), _ => {
    "{sim.one_of(["Sorry at", "Skip to"])} {minutes(1 + Sim.below(sim.one_of([10, 60, 900])))}"
  })
}

test "sentences that are set apart from an album leave it as it was written" (count: u8) {
  gap = sim.one_of([" / ", "\r / ", " / (blank) / ", " / By me / "])
  var lines = List<Text>(), shown = List<Text>(), start = 0
  for i in 0..3 + count % 12 {
    seconds = 100 + Sim.below(300)
    title = if i == 1 { sim.one_of(["Noon", "Who it is"]) } else { "Dawn" }
    lines.push("{title} {minutes(seconds)}")
    shown.push("{minutes(start)} {title}")
    start += seconds
  }

  between = sim.one_of([" / ", " / (blank) / ", " / Words / Words / "])
  (before, after) = (sentences().join(between), sentences().join(between))
  heading = sim.one_of(["", "Tracklist / ", "Side A / "])
  text =
    "{before} / (blank) / {heading}{lines.join(gap)} / {sim.one_of(["(blank)", " \r"])} / {after}"
  expect_tracks(text, shown.join("; "), start + sim.one_of([0, 3, -3, 9, -9]))
}
