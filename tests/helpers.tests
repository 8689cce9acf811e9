// These take a description as README.md writes one, with " / " between its lines and "(blank)" for
// an empty one. A line feed will do too. They all expect both scans to give the same answer.

import chapters { ChapterList, NoChapters, Reading }

// Many tests put other lines around this list.
pub const menu = "0:00 Intro / 1:32 Soup / 4:10 Pie"
pub const menu_chapters = "0:00 Intro; 1:32 Soup; 4:10 Pie"

// Shows an answer as "0:00 Intro; 1:30 Soup", or as the name of the reason.
pub fn answer(lines: Str, video_seconds: Int) -> Text {
  description = unfolded(lines)
  found = find_by_both(description, video_seconds) catch reason { return reason.name }
  found.chapters.map(chapter => "{minutes(chapter.start)} {chapter.title}").join("; ")
}

// Shows the moments as "correction 312 Grams 2", which ends with the chapter's position.
pub fn moments_in(lines: Str, video_seconds: Int) -> List<Text> {
  description = unfolded(lines)
  find_by_both(description, video_seconds).moments.map(moment => {
    expect description[moment.title_at..].starts_with(moment.title)
    chapter = if moment.chapter is some(i) { "{i}" } else { "none" }
    "{moment.kind.name} {moment.start} {moment.title} {chapter}"
  })
}

pub fn skipped(lines: Str, video_seconds: Int) -> Size {
  find_by_both(unfolded(lines), video_seconds).skipped
}

pub fn reading_of(lines: Str, video_seconds: Int) -> Reading {
  find_by_both(unfolded(lines), video_seconds).reading
}

// Expects a whole answer, with nothing skipped.
pub fn expect_answer(lines: Str, shown: Str, moments: List<Text> = [], video_seconds: Int = 900) {
  expect answer(lines, video_seconds) == shown
  expect moments_in(lines, video_seconds) == moments
  expect skipped(lines, video_seconds) == 0
}

// This alone takes its description as it is, since a made-up one may have " / " inside a line.
pub fn expect_agreement(description: Str, video_seconds: Int) {
  _ = find_by_both(description, video_seconds) catch _ { return }
}

fn find_by_both(description: Str, video_seconds: Int) -> ChapterList fails NoChapters {
  found = chapters.find(description, video_seconds) catch reason {
    _ = chapters.find_by_plain_scan(description, video_seconds) catch plain_reason {
      expect plain_reason == reason
      fail reason
    }

    panic("only the plain scan found chapters")
  }

  plain = chapters.find_by_plain_scan(description, video_seconds) catch _ {
    panic("only the plain scan found no chapters")
  }

  expect plain == found
  found
}

fn unfolded(lines: Str) -> Text { lines.replace(" / ", "\n").replace("(blank)", "") }

// Fills in a style of line, such as "N. T W". N stands for its number, T for its time, U for a
// later time and W for its words. A letter that isn't given stays.
pub fn filled(
  style: Str,
  time: Str = "T",
  words: Str = "W",
  number: Int? = none,
  until: Str = "U",
) -> Text {
  var line = ""
  for c in style.chars {
    match (c, number) {
      ('T', _) => line.add(time)
      ('U', _) => line.add(until)
      ('W', _) => line.add(words)
      ('N', some(n)) => line.add_int(n)
      else => line.push_char(c)
    }
  }

  line
}

pub fn minutes(seconds: Int) -> Text { "{seconds / 60}:{(seconds % 60).zero_pad(2)}" }

// These are all of Unicode's spaces, apart from Ogham's, which is drawn as a line.
pub const spaces: List<Char> = (
  " \u{a0}\u{2000}\u{2001}\u{2002}\u{2003}\u{2004}\u{2005}\u{2006}"
    + "\u{2007}\u{2008}\u{2009}\u{200a}\u{202f}\u{205f}\u{3000}"
).char_list()
