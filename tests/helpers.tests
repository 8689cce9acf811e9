import chapters

// Shows an answer as "0:00 Intro; 1:30 Soup", or as the name of the reason. Both scans must give
// it.
pub fn answer(description: Str, video_seconds: Int) -> Text {
  found = chapters.find(description, video_seconds) catch reason {
    _ = chapters.find_by_plain_scan(description, video_seconds) catch plain_reason {
      expect plain_reason == reason
      return reason.name
    }

    panic("only the plain scan found chapters")
  }

  expect chapters.find_by_plain_scan(description, video_seconds) == found
  found.chapters.map(chapter => "{minutes(chapter.start)} {chapter.title}").join("; ")
}

pub fn minutes(seconds: Int) -> Text { "{seconds / 60}:{(seconds % 60).zero_pad(2)}" }
