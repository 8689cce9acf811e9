// Finds the chapter list in a video's description, or says why there isn't one.
//
//     found = chapters.find("0:00 Intro\n1:30 Soup", 600)
//     for chapter in found.chapters { Console.print("{chapter.start} {chapter.title}") }

pub module

// One description must never crash or hang a batch.
must not panic
must terminate

import ./fast/find as fast
import ./plain/choose/set_aside { side_lists_of }
import ./plain/choose/lists
import ./plain/choose/reasons
import ./plain/find as plain
import ./plain/read/headings
import ./plain/read/links { is_in_link }
import ./terms/text { end_of_line_below, share_a_line, start_of_line_above }
import ./terms/times { is_in_sentence, time_at }

// `start` and `end` are seconds into the video. The title borrows from the description, in which it
// begins at the byte `title_at`.
pub data Chapter { start: Int, end: Int, title: Str, title_at: Size }

// A moment is a `:correction`, some `:music` or a `:highlight`.
pub type MomentKind = headings.SideKind

// A timed line from a list beside the chapters. `start`, `title` and `title_at` are as for a
// chapter. `chapter` is the position of the chapter that it falls in, or none if it's before the
// first.
pub data Moment { kind: MomentKind, start: Int, title: Str, title_at: Size, chapter: Size? }

// Whether the description's times were `:starts` or `:durations`.
pub type Reading = lists.Reading

// `skipped` counts the list's lines that had a time and a title but didn't become chapters, such as
// one that was out of order. It leaves out any that were set apart and taken for something else.
// `moments` are in order of time, and as written in a tie.
pub data ChapterList {
  reading: Reading,
  chapters: List<Chapter>,
  skipped: Size,
  moments: List<Moment>,
}

pub type NoChapters = reasons.NoChapters

// Returns the chapters and moments that a description lists, for a video that lasts
// `video_seconds`.
pub fn find(description: Str, video_seconds: Int) -> ChapterList fails NoChapters {
  claim if succeeds { result.chapters.size >= 2 }
  claim if succeeds { divide_the_video(result.chapters, video_seconds) }
  claim if succeeds {
    every chapter in result.chapters { is_titled_from(chapter, description) }
  }

  claim if succeeds { have_their_own_titles(result.chapters) }
  claim if succeeds {
    have_their_own_times(result.chapters, result.reading, description, video_seconds)
  }

  claim if succeeds { are_in_order(result.moments) }
  claim if succeeds {
    every moment in result.moments {
      is_written_in(moment, description) and falls_in(moment, result.chapters, video_seconds)
    }
  }

  claim if succeeds { keep_off_side_lines(result, description, video_seconds) }

  // A lone time never becomes a list, and nor do any number of times in the middle of sentences or
  // inside links.
  claim if has_one_listable_time_at_most(description) { fails }

  claim never panics
  claim terminates
  claim same as find_by_plain_scan

  fast.find(description, video_seconds)
}

// Gives the same answers as `find`, without SIMD. It's here to check and time `find` against.
pub fn find_by_plain_scan(description: Str, video_seconds: Int) -> ChapterList fails NoChapters {
  claim never panics
  claim terminates

  plain.find(description, video_seconds)
}

// Each chapter lasts at least a second, and ends where the next one starts, or with the video.
pub spec fn divide_the_video(chapters: [Chapter], video_seconds: Int) -> Bool {
  every i, chapter in chapters {
    0 <= chapter.start < chapter.end <= video_seconds
      and chapter.end == if i + 1 < chapters.size { chapters[i + 1].start } else { video_seconds }
  }
}

pub spec fn is_titled_from(chapter: Chapter, description: Str) -> Bool {
  end = chapter.title_at + chapter.title.size
  end <= description.size and chapter.title.bytes == description.bytes[chapter.title_at..end]
}

// Each title is a part of one line, with no space at its ends, and comes after the one before it.
pub spec fn have_their_own_titles(chapters: [Chapter]) -> Bool {
  (every chapter in chapters { is_tidy(chapter.title) })
    and (every i in 1..chapters.size {
      chapters[i - 1].title_at + chapters[i - 1].title.size < chapters[i].title_at
    })
}

pub spec fn is_tidy(title: [u8]) -> Bool {
  title.size > 0 and title[0] > ' ' and title[title.size - 1] > ' ' and not title.has('\n')
}

// Each chapter comes from a different time that's written in the description, in the same order.
pub spec fn have_their_own_times(
  chapters: [Chapter],
  reading: Reading,
  description: Str,
  video_seconds: Int,
) -> Bool {
  any places: List<Size> {
    are_timed_at(places, chapters, reading, description, video_seconds)
  }
}

pub spec fn are_timed_at(
  places: [Size],
  chapters: [Chapter],
  reading: Reading,
  description: Str,
  video_seconds: Int,
) -> Bool {
  places.size == chapters.size
    and (every i in 1..places.size { places[i - 1] < places[i] })
    and (every at in places { has_listable_time(description, at) })
    and (every i, at in places { is_titled_beside(chapters[i], description, at) })
    and (every i, at in places {
      time_at(description, at) is some(seconds)
        and is_timed_by(seconds, chapters, i, reading, video_seconds)
    })
}

// Durations run on from 0:00, and the last chapter absorbs a difference of up to 5% of the video.
spec fn is_timed_by(
  seconds: Int,
  chapters: [Chapter],
  i: Int,
  reading: Reading,
  video_seconds: Int,
) -> Bool {
  require 0 <= i < chapters.size

  if reading is :starts { return chapters[i].start == seconds }
  slack = if i + 1 == chapters.size { video_seconds / 20 } else { 0 }
  chapters[0].start == 0 and (chapters[i].end - chapters[i].start - seconds).abs() <= slack
}

// The title is on the line of the time at `at`, or on a line next to it, and doesn't hold that
// time.
pub spec fn is_titled_beside(chapter: Chapter, description: Str, at: Int) -> Bool {
  (from, to) = (chapter.title_at, chapter.title_at + chapter.title.size)
  start_of_line_above(description, at) <= from
    and to <= end_of_line_below(description, at)
    and not from <= at < to
}

pub spec fn are_in_order(moments: [Moment]) -> Bool {
  every i in 1..moments.size { moments[i - 1].start <= moments[i].start }
}

// The moment's title is a span of the description, and its time is written on the same line,
// outside any link.
pub spec fn is_written_in(moment: Moment, description: Str) -> Bool {
  end = moment.title_at + moment.title.size
  end <= description.size
    and moment.title.bytes == description.bytes[moment.title_at..end]
    and is_tidy(moment.title)
    and (any at: Size {
      time_at(description, at) == moment.start
        and not is_in_link(description, at)
        and share_a_line(description, at, moment.title_at)
    })
}

pub spec fn falls_in(moment: Moment, chapters: [Chapter], video_seconds: Int) -> Bool {
  0 <= moment.start < video_seconds
    and if moment.chapter is some(i) {
      i < chapters.size and chapters[i].start <= moment.start < chapters[i].end
    } else {
      chapters.size > 0 and moment.start < chapters[0].start
    }
}

// No chapter has its time or its title on a moment's line, or in a list of corrections.
pub spec fn keep_off_side_lines(list: ChapterList, description: Str, video_seconds: Int) -> Bool {
  any places: List<Size> {
    are_timed_at(places, list.chapters, list.reading, description, video_seconds)
      and (every at in places {
        is_off_side_lines(at, list.moments, description, video_seconds)
      })
      and (every chapter in list.chapters {
        is_off_side_lines(chapter.title_at, list.moments, description, video_seconds)
      })
  }
}

pub spec fn is_off_side_lines(
  at: Int,
  moments: [Moment],
  description: Str,
  video_seconds: Int,
) -> Bool {
  (every moment in moments { not share_a_line(description, at, moment.title_at) })
    and (every list in side_lists_of(description, video_seconds) {
      list.kind is not :correction or not list.span.from <= at <= list.span.to
    })
}

spec fn has_one_listable_time_at_most(description: Str) -> Bool {
  every second in 0..description.size {
    every first in 0..second {
      not (has_listable_time(description, first) and has_listable_time(description, second))
    }
  }
}

spec fn has_listable_time(description: Str, at: Int) -> Bool {
  opaque

  claim if result { 0 <= at < description.size }

  time_at(description, at) is not none
    and not is_in_sentence(description, at)
    and not is_in_link(description, at)
}
