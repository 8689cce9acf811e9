import chapters

// Shows an answer as "0:00 Intro; 1:30 Soup", or as the name of the reason. Both scans must give
// it.
pub fn answer(description: Str, video_seconds: Int) -> Text {
  found = chapters.find(description, video_seconds) catch reason {
    _ = chapters.find_by_plain_scan(description, video_seconds) catch plain_reason {
      expect plain_reason == reason
      return reason.name
    }

    panic("only the plain scan found chapters")
  }

  expect chapters.find_by_plain_scan(description, video_seconds) == found
  found.chapters.map(chapter => "{minutes(chapter.start)} {chapter.title}").join("; ")
}

// Takes a description as README.md writes one, with " / " between its lines.
pub fn answer_to(lines: Str, video_seconds: Int) -> Text { answer(unfolded(lines), video_seconds) }

pub fn unfolded(lines: Str) -> Text { lines.replace(" / ", "\n").replace("(blank)", "") }

// Shows the moments as "correction 312 Grams 2", which ends with the chapter's position.
pub fn moments_in(lines: Str, video_seconds: Int) -> List<Text> {
  description = unfolded(lines)
  found = chapters.find(description, video_seconds)
  expect chapters.find_by_plain_scan(description, video_seconds) == found
  found.moments.map(moment => {
    expect description[moment.title_at..].starts_with(moment.title)
    chapter = if moment.chapter is some(i) { "{i}" } else { "none" }
    "{moment.kind.name} {moment.start} {moment.title} {chapter}"
  })
}

// Expects a whole answer, with nothing skipped.
pub fn expect_answer(lines: Str, shown: Str, moments: List<Text>, video_seconds: Int = 900) {
  expect answer_to(lines, video_seconds) == shown
  expect moments_in(lines, video_seconds) == moments
  expect skipped(unfolded(lines), video_seconds) == 0
}

pub fn skipped(description: Str, video_seconds: Int) -> Size {
  chapters.find(description, video_seconds).skipped
}

pub fn minutes(seconds: Int) -> Text { "{seconds / 60}:{(seconds % 60).zero_pad(2)}" }

// These are all of Unicode's spaces, apart from Ogham's, which is drawn as a line.
pub const spaces: List<Char> = (
  " \u{a0}\u{2000}\u{2001}\u{2002}\u{2003}\u{2004}\u{2005}\u{2006}"
    + "\u{2007}\u{2008}\u{2009}\u{200a}\u{202f}\u{205f}\u{3000}"
).char_list()
