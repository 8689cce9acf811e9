// Gives the answers of plain/, quickly. Where a rule has a function of the same name there, that's
// where it's explained.

part proofs/find

import ../chapters {
  Chapter, ChapterList, NoChapters, Reading, are_timed_at, divide_the_video, have_their_own_times,
  have_their_own_titles, is_tidy, is_titled_beside, is_titled_from, Moment, are_in_order, falls_in,
  is_off_side_lines, is_written_in, keep_off_side_lines,
}
import ../plain/choose/set_aside {
  are_side_lists_in, corrections_in, is_in_none, is_left, lines_are_whole, reason_beside,
  side_lists_of,
}
import ../plain/choose/drafts { start_of, sum_of }
import ../plain/find as plain { has_title, is_answer, is_answer_beside, refusal_beside, refusal_of }
import ../plain/moments as plain_moments
import ../plain/read/entry { Entry, Layout }
import ../plain/read/model
import ../plain/read/side_lists { Head, SideList, all_heads }
import ../plain/read/sound { are_sound, is_sound }
import ../terms/text as terms
import ../terms/times
import ./entries { Layouts }
import ./index { Bitmaps, Index }
import ./lists
import ./picks { add_up, fit }
import ./titles { finished_title, is_indexed_title }

pub fn find(description: Str, video_seconds: Int) -> ChapterList fails NoChapters {
  claim same as plain.find
  claim never panics
  claim if succeeds { keeps_rules(result, description, video_seconds) }

  if video_seconds < 1 { fail :invalid_length }
  find_in(description, video_seconds)
}

simd fn find_in(description: Str, video_seconds: Int) -> ChapterList fails NoChapters {
  from description
  require video_seconds > 0
  claim (if fails reason { some(reason) } else { none }) == refusal_of(description, video_seconds)
  claim if succeeds { is_answer(result, description, video_seconds) }
  claim never panics
  claim terminates
  claim if succeeds { keeps_rules(result, description, video_seconds) }

  bitmaps = Bitmaps.of(description) else {
    proof model.skips_lines(description, 0, description.size + 1)
    fail :no_times
  }

  index = bitmaps.index(description)
  var heads = List<Head>()
  layouts = entries.by_layout(index, edit heads)
  if not layouts.has_times() { fail :no_times }
  if heads.is_empty() {
    proof set_aside.no_heads_change_nothing(description, video_seconds)
    return find_beside(description, index, layouts, [], video_seconds)
  }

  find_among_side_lists(description, index, layouts, heads, video_seconds)
}

simd fn find_among_side_lists(
  description: Str,
  index: Index,
  take layouts: Layouts,
  heads: [Head],
  video_seconds: Int,
) -> ChapterList fails NoChapters {
  from description
  require video_seconds > 0
  proved require index.text == description, layouts.are_of(description), layouts.has_times()
  proved require heads == all_heads(description)
  claim (if fails reason { some(reason) } else { none }) == refusal_of(description, video_seconds)
  claim if succeeds { is_answer(result, description, video_seconds) }
  claim if succeeds { keeps_rules(result, description, video_seconds) }
  claim never panics
  claim terminates

  proof set_aside.can_read_side_lists(description)
  side_lists = set_aside.of(
    description,
    heads,
    layouts.lists[Int(Layout.time_first)],
    layouts.lists[Int(Layout.time_last)],
    layouts.lists[Int(Layout.one_line)],
    video_seconds,
  )
  find_beside(description, index, layouts, side_lists, video_seconds) catch _ {
    proof set_aside.corrections_are_in(description, side_lists)
    corrections = corrections_in(side_lists)
    find_beside(description, index, layouts, corrections, video_seconds) catch reason {
      fail reason_beside(description, corrections, reason)
    }
  }
}

inline fn find_beside(
  description: Str,
  index: Index,
  take layouts: Layouts,
  side_lists: [SideList],
  video_seconds: Int,
) -> ChapterList fails NoChapters {
  from description
  require video_seconds > 0
  proved require index.text == description, layouts.are_of(description)
  proved require are_side_lists_in(side_lists, description),
    have_all_corrections(side_lists, description, video_seconds)
  claim (if fails reason { some(reason) } else { none })
    == refusal_beside(description, side_lists, video_seconds)
  claim if succeeds {
    is_answer_beside(result, description, side_lists, video_seconds)
  }

  claim if succeeds { keeps_rules(result, description, video_seconds) }
  claim never panics
  claim terminates

  layouts.prepare(description, side_lists)
  choice = lists.best(description, layouts, side_lists, video_seconds)
  chapters = chapters_of(description, index, choice.picks.entries(), choice.reading, video_seconds)
  proof chapters_keep_rules(
    chapters,
    choice.picks.entries(),
    choice.reading,
    description,
    video_seconds,
  )
  moments = plain_moments.of(description, side_lists, chapters, video_seconds)
  list = ChapterList { reading: choice.reading, chapters, skipped: choice.skipped, moments }
  proof moments_keep_rules(list, choice.picks.entries(), description, side_lists, video_seconds)
  list
}

simd fn chapters_of(
  description: Str,
  index: Index,
  picked: [Entry],
  reading: Reading,
  video_seconds: Int,
) -> List<Chapter> {
  from description
  require not picked.is_empty()
  proved require fit(picked, reading, video_seconds)
  proved require index.text == description, are_sound(description, picked)
  claim result.size == picked.size
  claim every i, chapter in result {
    chapter.start == start_of(picked, i, reading)
      and has_title(chapter, description, picked[i].title)
  }

  claim never panics
  claim terminates
  claim divide_the_video(result, video_seconds)
  claim every chapter in result { is_titled_from(chapter, description) }

  var chapters = List<Chapter>()
  var start = if reading is :starts { Int(picked[0].seconds) } else { 0 }
  chapters.reserve(picked.size)
  for i, entry in picked {
    invariant i == picked.size
      or start == if reading is :starts { Int(picked[i].seconds) } else { sum_of(picked[..i]) }
    invariant i < picked.size or start == video_seconds
    invariant every k, chapter in chapters {
      0 <= chapter.start < chapter.end <= video_seconds
        and chapter.end == if k + 1 < i { chapters[k + 1].start } else { start }
    }

    end = if i + 1 == picked.size {
      video_seconds
    } else if reading is :starts {
      Int(picked[i + 1].seconds)
    } else {
      start + entry.seconds
    }

    proof title_is_indexed(index, entry)
    span = finished_title(index, entry.title)
    title = description[span.from..span.to]
    chapters.push(Chapter { start, end, title, title_at: span.from })
    start = end
  }

  chapters
}
