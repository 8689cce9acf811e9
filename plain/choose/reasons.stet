// Why a description has no chapters. If it has several would-be lists, this is about the longest.
pub table NoChapters | message: Str {
  invalid_length     | "the video's length isn't at least one second"
  no_times           | "the description has no time stamps"
  no_list            | "the times stand alone, or in sentences, and not in a list"
  times_of_day       | "the times look like times of day"
  scripture          | "the times look like scripture references"
  scores             | "the times look like scores"
  inconsistent       | "the times neither rise nor add up to the video's length"
  past_the_end       | "the times run past the end of the video"
  poor_coverage      | "the times leave out too much of the video"
  only_corrections   | "the only times are in corrections"
}

pub NoChapters is Shown {
  fn text(self) -> Text { @message }
}
