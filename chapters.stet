// Finds the chapter list in a video's description, or says why there isn't one.
//
//     found = chapters.find("0:00 Intro\n1:30 Soup", 600)
//     for chapter in found.chapters { Console.print("{chapter.start} {chapter.title}") }

pub module

import hint
import ./choose/lists
import ./choose/reasons
import ./fast/entries as fast_entries { Entry }
import ./fast/index as fast_index { Bitmaps, Index }
import ./fast/lists as fast_lists
import ./fast/search { min_size }
import ./fast/titles as fast_titles { with_marks }
import ./read/entries
import ./read/titles
import ./scan/plain { PlainScan }
import ./scan/scan { Scan }

// `start` and `end` are seconds into the video. The title borrows from the description, in which it
// begins at the byte `title_at`.
pub data Chapter { start: Int, end: Int, title: Str, title_at: Size }

// Whether the description's times were `:starts` or `:durations`.
pub type Reading = lists.Reading

// `skipped` counts the list's lines that had a time and a title but didn't become chapters, such as
// one that was out of order.
pub data ChapterList { reading: Reading, chapters: List<Chapter>, skipped: Size }

pub type NoChapters = reasons.NoChapters

// Returns the chapters that a description lists, for a video that lasts `video_seconds`.
pub fn find(description: Str, video_seconds: Int) -> ChapterList fails NoChapters {
  tested claim if succeeds { result.chapters.size >= 2 }
  tested claim if succeeds { divide_the_video(result.chapters, video_seconds) }
  tested claim if succeeds {
    every chapter in result.chapters { is_titled_from(chapter, description) }
  }

  claim terminates
  tested claim same as find_by_plain_scan

  if video_seconds < 1 { fail :invalid_length }
  if description.size >= min_size {
    return find_in(description, description.bytes, video_seconds)
  }

  // Blank lines at the end change nothing, and give the masks a whole window to read.
  var padded = [u8('\n'); min_size]
  padded[..description.size].copy_from(description.bytes)
  find_in(description, padded, video_seconds)
}

// `text` is the description, with any padding.
simd fn find_in(description: Str, text: [u8], video_seconds: Int) -> ChapterList fails NoChapters {
  from description
  require text.size >= min_size, video_seconds > 0

  colon = search.first_colon(text) else fail :no_times
  bitmaps = Bitmaps.of(text, colon)
  index = bitmaps.index(text)
  layouts = fast_entries.by_layout(index)
  choice = fast_lists.best(text, layouts, video_seconds)

  picked = choice.picks.entries()
  chapters = match choice.reading {
    :starts => chapters_of(
      description,
      index,
      picked,
      picked[0].seconds,
      video_seconds,
      (i, _) => picked[i + 1].seconds,
    )
    :durations => chapters_of(
      description,
      index,
      picked,
      0,
      video_seconds,
      (i, start) => start + picked[i].seconds,
    )
  }

  ChapterList { reading: choice.reading, chapters, skipped: choice.skipped }
}

simd fn chapters_of(
  description: Str,
  index: Index,
  entries: [Entry],
  first_start: Int,
  video_seconds: Int,
  end_of: fn(Size, Int) -> Int,
) -> List<Chapter> {
  from description

  hint.no_inline()

  var start = first_start
  List.filled_by(entries.size, i => {
    end = if i + 1 < entries.size { end_of(i, start) } else { video_seconds }
    span = with_marks(index, description, entries[i].title)
    Chapter {
      start: replace(edit start, end),
      end,
      title: description[span.from..span.to],
      title_at: span.from,
    }
  })
}

// Gives the same answers as `find`, without SIMD. It's here to check and time `find` against.
pub fn find_by_plain_scan(description: Str, video_seconds: Int) -> ChapterList fails NoChapters {
  find_with(PlainScan {}, description, video_seconds)
}

// Each chapter lasts at least a second, and ends where the next one starts, or with the video.
pub spec fn divide_the_video(chapters: [Chapter], video_seconds: Int) -> Bool {
  every i, chapter in chapters {
    0 <= chapter.start < chapter.end <= video_seconds
      and chapter.end == if i + 1 < chapters.size { chapters[i + 1].start } else { video_seconds }
  }
}

pub spec fn is_titled_from(chapter: Chapter, description: Str) -> Bool {
  end = chapter.title_at + chapter.title.size
  end <= description.size and chapter.title.bytes == description.bytes[chapter.title_at..end]
}

fn find_with(scan: any Scan, description: Str, video_seconds: Int) -> ChapterList fails NoChapters {
  from description

  if video_seconds < 1 { fail :invalid_length }
  layouts = entries.by_layout(scan, description) else fail :no_times
  choice = lists.best(description, layouts, video_seconds)

  marks = choice.marks
  var chapters = List<Chapter>()
  chapters.reserve(marks.size)
  for i, mark in marks {
    end = if i + 1 < marks.size { marks[i + 1].start } else { video_seconds }
    span = titles.title_in(scan, description, mark.words)
    title = description[span.from..span.to]
    chapters.push(Chapter { start: mark.start, end, title, title_at: span.from })
  }

  ChapterList { reading: choice.reading, chapters, skipped: choice.skipped }
}
