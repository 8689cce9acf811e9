// Turns the timed lines that were set aside into moments.

import ../chapters { Chapter, Moment, are_in_order, divide_the_video, falls_in, is_written_in }
import ./choose/set_aside { are_side_lists_in }
import ./read/links { finished_title }
import ./read/lookalikes
import ./read/side_lists { SideList, TimedLine }

pub inline fn of(
  description: Str,
  side_lists: [SideList],
  chapters: [Chapter],
  video_seconds: Int,
) -> List<Moment> {
  from description
  proved require are_side_lists_in(side_lists, description)
  claim are_in_order(result)
  claim every moment in result {
    keeps_rules(moment, description, side_lists, chapters, video_seconds)
  }

  claim never panics
  claim terminates

  var moments = List<Moment>()
  if side_lists.is_empty() { return moments }
  for list in side_lists {
    invariant every moment in moments {
      keeps_rules(moment, description, side_lists, chapters, video_seconds)
    }

    // These may be the songs' lengths.
    if list.kind is :music and not do_rise(list.lines) { continue }

    for line in list.lines {
      is_inside = line.stamp.seconds < video_seconds
      if is_inside and lookalikes.of(description, line.stamp) is none {
        moments.push(moment_of(description, list, line, chapters))
      }
    }
  }

  moments.sort_by_int(moment => moment.start)
  moments
}

fn moment_of(description: Str, list: SideList, line: TimedLine, chapters: [Chapter]) -> Moment {
  from description
  proved require list.is_in(description), line.is_in(description, list.span)
  claim is_written_in(result, description), list.span.from <= result.title_at <= list.span.to
  claim result.start == line.stamp.seconds, result.chapter == chapter_at(chapters, result.start)
  claim never panics
  claim terminates

  (start, span) = (line.stamp.seconds, finished_title(description, line.title))
  Moment {
    kind: list.kind,
    start,
    title: description[span.from..span.to],
    title_at: span.from,
    chapter: chapter_at(chapters, start),
  }
}

fn do_rise(lines: [TimedLine]) -> Bool {
  for i in 1..lines.size {
    if lines[i - 1].stamp.seconds >= lines[i].stamp.seconds { return false }
  }

  true
}

fn chapter_at(chapters: [Chapter], seconds: Int) -> Size? {
  Size.of(chapters.partition_point(chapter => chapter.start <= seconds) - 1)
}

pub spec fn keeps_rules(
  moment: Moment,
  description: Str,
  side_lists: [SideList],
  chapters: [Chapter],
  video_seconds: Int,
) -> Bool {
  is_written_in(moment, description)
    and (any list in side_lists { list.span.from <= moment.title_at <= list.span.to })
    and (chapters.is_empty()
      or not divide_the_video(chapters, video_seconds)
      or falls_in(moment, chapters, video_seconds))
}
