// The rules in their plainest form. This is what fast/ is checked against, so change a rule here
// first.

import ../chapters { Chapter, ChapterList, NoChapters }
import ./choose/set_aside { are_side_lists_in, corrections_in, reason_beside, side_lists_of }
import ./choose/lists { search_of }
import ./choose/drafts as plain_drafts { Draft }
import ./moments as plain_moments
import ./read/entries { Layouts }
import ./read/entry { Layout }
import ./read/links { finished_title }
import ./read/model
import ./read/side_lists { SideList }
import ./scan { Span }

pub fn find(description: Str, video_seconds: Int) -> ChapterList fails NoChapters {
  from description
  claim (if fails reason { some(reason) } else { none }) == refusal_of(description, video_seconds)
  claim if succeeds { is_answer(result, description, video_seconds) }
  claim never panics
  claim terminates

  if video_seconds < 1 { fail :invalid_length }
  layouts = entries.by_layout(description) else fail :no_times
  proof set_aside.can_read_side_lists(description)
  side_lists = set_aside.of(
    description, layouts.heads, layouts.time_first, layouts.time_last, layouts.one_line,
    video_seconds,
  )
  find_beside(description, layouts, side_lists, video_seconds) catch first_reason {
    if side_lists.is_empty() { fail first_reason }

    // A mix may have no list but its music.
    proof set_aside.corrections_are_in(description, side_lists)
    corrections = corrections_in(side_lists)
    find_beside(description, layouts, corrections, video_seconds) catch reason {
      fail reason_beside(description, corrections, reason)
    }
  }
}

fn find_beside(
  description: Str,
  layouts: Layouts,
  side_lists: [SideList],
  video_seconds: Int,
) -> ChapterList fails NoChapters {
  from description
  require video_seconds > 0
  proved require are_side_lists_in(side_lists, description)
  proved require every layout: Layout {
    layouts.entries(layout) == model.all_entries(description, layout)
  }

  claim (if fails reason { some(reason) } else { none })
    == refusal_beside(description, side_lists, video_seconds)
  claim if succeeds {
    is_answer_beside(result, description, side_lists, video_seconds)
  }

  claim never panics
  claim terminates

  choice = lists.best(description, layouts, side_lists, video_seconds)
  drafts = choice.drafts
  var chapters = List<Chapter>()
  chapters.reserve(drafts.size)
  for i, draft in drafts {
    invariant chapters.size == i
      and (every k, chapter in chapters {
        is_chapter(chapter, description, drafts, k, video_seconds)
      })

    end = if i + 1 < drafts.size { drafts[i + 1].start } else { video_seconds }
    span = finished_title(description, draft.title)
    title = description[span.from..span.to]
    chapters.push(Chapter { start: draft.start, end, title, title_at: span.from })
  }

  moments = plain_moments.of(description, side_lists, chapters, video_seconds)
  ChapterList { reading: choice.reading, chapters, skipped: choice.skipped, moments }
}

// These say what `find` answers, and are claimed of fast/ too.

pub spec fn refusal_of(description: Str, video_seconds: Int) -> NoChapters? {
  if video_seconds < 1 { return :invalid_length }
  if not model.has_times(description) { return :no_times }
  side_lists = final_side_lists(description, video_seconds)
  reason_beside(description, side_lists, try refusal_beside(description, side_lists, video_seconds))
}

pub spec fn is_answer(list: ChapterList, description: Str, video_seconds: Int) -> Bool {
  require video_seconds > 0

  is_answer_beside(list, description, final_side_lists(description, video_seconds), video_seconds)
}

// Returns the side lists that are set aside in the end.
pub spec fn final_side_lists(description: Str, video_seconds: Int) -> [SideList] {
  require video_seconds > 0

  all = side_lists_of(description, video_seconds)
  if refusal_beside(description, all, video_seconds) is none { all } else { corrections_in(all) }
}

pub spec fn refusal_beside(
  description: Str,
  side_lists: [SideList],
  video_seconds: Int,
) -> NoChapters? {
  require video_seconds > 0, are_side_lists_in(side_lists, description)

  search = search_of(description, side_lists, video_seconds, Layout.all.size)
  if search.best.drafts.is_empty() { search.reason } else { none }
}

pub spec fn is_answer_beside(
  list: ChapterList,
  description: Str,
  side_lists: [SideList],
  video_seconds: Int,
) -> Bool {
  require video_seconds > 0, are_side_lists_in(side_lists, description)

  choice = search_of(description, side_lists, video_seconds, Layout.all.size).best
  list.reading == choice.reading
    and list.skipped == choice.skipped
    and list.chapters.size == choice.drafts.size
    and (every i, chapter in list.chapters {
      is_chapter(chapter, description, choice.drafts, i, video_seconds)
    })
    and list.moments == plain_moments.of(description, side_lists, list.chapters, video_seconds)
}

pub spec fn is_chapter(
  chapter: Chapter,
  description: Str,
  drafts: [Draft],
  i: Int,
  video_seconds: Int,
) -> Bool {
  require 0 <= i < drafts.size

  chapter.start == drafts[i].start
    and chapter.end == (if i + 1 < drafts.size { drafts[i + 1].start } else { video_seconds })
    and has_title(chapter, description, drafts[i].title)
}

pub spec fn has_title(chapter: Chapter, description: Str, words: Span) -> Bool {
  if not words.is_in(description) { return false }
  span = finished_title(description, words)
  chapter.title_at == span.from and chapter.title == description[span.from..span.to]
}
