// The rules in their plainest form. This is what fast/ is checked against, so change a rule here
// first.

import ../chapters { Chapter, ChapterList, NoChapters }
import ./choose/lists
import ./read/entries
import ./read/titles

pub fn find(description: Str, video_seconds: Int) -> ChapterList fails NoChapters {
  from description

  if video_seconds < 1 { fail :invalid_length }
  layouts = entries.by_layout(description) else fail :no_times
  choice = lists.best(description, layouts, video_seconds)

  marks = choice.marks
  var chapters = List<Chapter>()
  chapters.reserve(marks.size)
  for i, mark in marks {
    end = if i + 1 < marks.size { marks[i + 1].start } else { video_seconds }
    span = titles.with_marks(description, mark.title)
    title = description[span.from..span.to]
    chapters.push(Chapter { start: mark.start, end, title, title_at: span.from })
  }

  ChapterList { reading: choice.reading, chapters, skipped: choice.skipped }
}
