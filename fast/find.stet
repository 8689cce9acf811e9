// Gives the answers of plain/, quickly. Where a rule has a function of the same name there, that's
// where it's explained.

import hint
import ../chapters { Chapter, ChapterList, NoChapters }
import ./entries { Entry }
import ./index { Bitmaps, Index }
import ./lists
import ./search { min_size }
import ./titles { with_marks }

pub fn find(description: Str, video_seconds: Int) -> ChapterList fails NoChapters {
  if video_seconds < 1 { fail :invalid_length }
  if description.size >= min_size {
    return find_in(description, description.bytes, video_seconds)
  }

  // Blank lines at the end change nothing, and give the masks a whole window to read.
  var padded = [u8('\n'); min_size]
  padded[..description.size].copy_from(description.bytes)
  find_in(description, padded, video_seconds)
}

// `text` is the description, with any padding.
simd fn find_in(description: Str, text: [u8], video_seconds: Int) -> ChapterList fails NoChapters {
  from description
  require text.size >= min_size, video_seconds > 0

  colon = search.first_colon(text) else fail :no_times
  bitmaps = Bitmaps.of(text, colon)
  index = bitmaps.index(text)
  layouts = entries.by_layout(index)
  choice = lists.best(text, layouts, video_seconds)

  picked = choice.picks.entries()
  chapters = match choice.reading {
    :starts => chapters_of(
      description,
      index,
      picked,
      picked[0].seconds,
      video_seconds,
      (i, _) => picked[i + 1].seconds,
    )
    :durations => chapters_of(
      description,
      index,
      picked,
      0,
      video_seconds,
      (i, start) => start + picked[i].seconds,
    )
  }

  ChapterList { reading: choice.reading, chapters, skipped: choice.skipped }
}

simd fn chapters_of(
  description: Str,
  index: Index,
  picked: [Entry],
  first_start: Int,
  video_seconds: Int,
  end_of: fn(Size, Int) -> Int,
) -> List<Chapter> {
  from description

  hint.no_inline()

  var start = first_start
  List.filled_by(picked.size, i => {
    end = if i + 1 < picked.size { end_of(i, start) } else { video_seconds }
    span = with_marks(index, description, picked[i].title)
    Chapter {
      start: replace(edit start, end),
      end,
      title: description[span.from..span.to],
      title_at: span.from,
    }
  })
}
