// Finds the chapter list in a video's description, or says why there isn't one.
//
//     found = chapters.find("0:00 Intro\n1:30 Soup", 600)
//     for chapter in found.chapters { Console.print("{chapter.start} {chapter.title}") }

pub module

import ./fast/find as fast
import ./plain/choose/lists
import ./plain/choose/reasons
import ./plain/find as plain

// `start` and `end` are seconds into the video. The title borrows from the description, in which it
// begins at the byte `title_at`.
pub data Chapter { start: Int, end: Int, title: Str, title_at: Size }

// Whether the description's times were `:starts` or `:durations`.
pub type Reading = lists.Reading

// `skipped` counts the list's lines that had a time and a title but didn't become chapters, such as
// one that was out of order.
pub data ChapterList { reading: Reading, chapters: List<Chapter>, skipped: Size }

pub type NoChapters = reasons.NoChapters

// Returns the chapters that a description lists, for a video that lasts `video_seconds`.
pub fn find(description: Str, video_seconds: Int) -> ChapterList fails NoChapters {
  claim if succeeds { result.chapters.size >= 2 }
  claim if succeeds { divide_the_video(result.chapters, video_seconds) }
  claim if succeeds {
    every chapter in result.chapters { is_titled_from(chapter, description) }
  }

  claim never panics
  claim terminates
  claim same as find_by_plain_scan

  fast.find(description, video_seconds)
}

// Gives the same answers as `find`, without SIMD. It's here to check and time `find` against.
pub fn find_by_plain_scan(description: Str, video_seconds: Int) -> ChapterList fails NoChapters {
  claim never panics
  claim terminates

  plain.find(description, video_seconds)
}

// Each chapter lasts at least a second, and ends where the next one starts, or with the video.
pub spec fn divide_the_video(chapters: [Chapter], video_seconds: Int) -> Bool {
  every i, chapter in chapters {
    0 <= chapter.start < chapter.end <= video_seconds
      and chapter.end == if i + 1 < chapters.size { chapters[i + 1].start } else { video_seconds }
  }
}

pub spec fn is_titled_from(chapter: Chapter, description: Str) -> Bool {
  end = chapter.title_at + chapter.title.size
  end <= description.size and chapter.title.bytes == description.bytes[chapter.title_at..end]
}
