// Turns the timed lines that were set aside into moments.

import ../chapters { Chapter, Moment }
import ./read/lookalikes
import ./read/side_lists { SideList, TimedLine }
import ./read/titles

pub inline fn of(
  description: Str,
  asides: [SideList],
  chapters: [Chapter],
  video_seconds: Int,
) -> List<Moment> {
  from description
  claim never panics
  claim terminates

  var moments = List<Moment>()
  if asides.is_empty() { return moments }
  for list in asides {
    // These may be the songs' lengths.
    if list.kind is :music and not do_rise(list.lines) { continue }

    for line in list.lines {
      start = line.stamp.seconds
      if start >= video_seconds or lookalikes.of(description, line.stamp) is not none { continue }
      span = titles.with_marks(description, line.title)
      moments.push(Moment {
        kind: list.kind,
        start,
        title: description[span.from..span.to],
        title_at: span.from,
        chapter: chapter_at(chapters, start),
      })
    }
  }

  moments.sort_by_int(moment => moment.start)
  moments
}

fn do_rise(lines: [TimedLine]) -> Bool {
  for i in 1..lines.size {
    if lines[i - 1].stamp.seconds >= lines[i].stamp.seconds { return false }
  }

  true
}

fn chapter_at(chapters: [Chapter], seconds: Int) -> Size? {
  Size.of(chapters.partition_point(chapter => chapter.start <= seconds) - 1)
}
