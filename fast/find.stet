// Gives the answers of plain/, quickly. Where a rule has a function of the same name there, that's
// where it's explained.

import ../chapters { Chapter, ChapterList, NoChapters, Reading, divide_the_video, is_titled_from }
import ../plain/choose/marks { are_marks_of, start_of, sum_of }
import ../plain/read/entry { Entry }
import ./entries
import ./index { Bitmaps, Index }
import ./lists
import ./picks { fit }
import ./search { min_size }
import ./titles { with_marks }

pub fn find(description: Str, video_seconds: Int) -> ChapterList fails NoChapters {
  claim if succeeds { result.chapters.size >= 2 }
  claim if succeeds { divide_the_video(result.chapters, video_seconds) }
  claim if succeeds {
    every chapter in result.chapters { is_titled_from(chapter, description) }
  }

  if video_seconds < 1 { fail :invalid_length }
  if description.size >= min_size {
    return find_in(description, description.bytes, video_seconds)
  }

  if not description.has(':') { fail :no_times }

  // Blank lines at the end change nothing, and give the masks a whole window to read.
  var padded = [u8('\n'); min_size]
  padded[..description.size].copy_from(description.bytes)
  find_in(description, padded, video_seconds)
}

// Only the search for colons and the bitmaps read `padded`, which is the description with any
// padding.
simd fn find_in(description: Str, padded: [u8], video_seconds: Int) -> ChapterList
    fails NoChapters {
  from description
  require padded.size >= min_size, video_seconds > 0
  claim if succeeds { result.chapters.size >= 2 }
  claim if succeeds { divide_the_video(result.chapters, video_seconds) }
  claim if succeeds {
    every chapter in result.chapters { is_titled_from(chapter, description) }
  }

  colon = search.first_colon(padded) else fail :no_times
  bitmaps = Bitmaps.of(padded, colon, proof_only(description))
  index = bitmaps.index(description)
  layouts = entries.by_layout(index)
  choice = lists.best(description, layouts, video_seconds)

  chapters = chapters_of(description, index, choice.picks.entries(), choice.reading, video_seconds)
  ChapterList { reading: choice.reading, chapters, skipped: choice.skipped }
}

simd fn chapters_of(
  description: Str,
  index: Index,
  picked: [Entry],
  reading: Reading,
  video_seconds: Int,
) -> List<Chapter> {
  from description
  require not picked.is_empty()
  proved require fit(picked, reading, video_seconds)
  claim result.size == picked.size
  claim divide_the_video(result, video_seconds)
  claim every chapter in result { is_titled_from(chapter, description) }

  var chapters = List<Chapter>()
  var start = if reading is :starts { Int(picked[0].seconds) } else { 0 }
  chapters.reserve(picked.size)
  for i, entry in picked {
    invariant chapters.size == i
    invariant i == picked.size
      or start == if reading is :starts { Int(picked[i].seconds) } else { sum_of(picked[..i]) }
    invariant i < picked.size or start == video_seconds
    invariant every k, chapter in chapters {
      0 <= chapter.start < chapter.end <= video_seconds
        and chapter.end == if k + 1 < i { chapters[k + 1].start } else { start }
    }

    end = if i + 1 == picked.size {
      video_seconds
    } else if reading is :starts {
      Int(picked[i + 1].seconds)
    } else {
      start + entry.seconds
    }

    span = with_marks(index, entry.title)
    title = description[span.from..span.to]
    chapters.push(Chapter { start, end, title, title_at: span.from })
    start = end
  }

  chapters
}
