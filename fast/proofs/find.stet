part of find

// These are the claims that chapters.stet makes of an answer.
pub spec fn keeps_rules(list: ChapterList, description: Str, video_seconds: Int) -> Bool {
  list.chapters.size >= 2
    and divide_the_video(list.chapters, video_seconds)
    and (every chapter in list.chapters { is_titled_from(chapter, description) })
    and have_their_own_titles(list.chapters)
    and have_their_own_times(list.chapters, list.reading, description, video_seconds)
    and keeps_moment_rules(list, description, video_seconds)
}

spec fn keeps_moment_rules(list: ChapterList, description: Str, video_seconds: Int) -> Bool {
  are_in_order(list.moments)
    and (every moment in list.moments {
      is_written_in(moment, description) and falls_in(moment, list.chapters, video_seconds)
    })
    and keep_off_side_lines(list, description, video_seconds)
}

spec fn have_all_corrections(side_lists: [SideList], description: Str, video_seconds: Int) -> Bool {
  every list in side_lists_of(description, video_seconds) {
    list.kind is not :correction or side_lists.has(list)
  }
}

proof fn moments_keep_rules(
  list: ChapterList,
  picked: [Entry],
  description: Str,
  side_lists: [SideList],
  video_seconds: Int,
) {
  spec places = picked.map(entry => entry.time.from)

  require are_side_lists_in(side_lists, description),
    have_all_corrections(side_lists, description, video_seconds)
  require picked.size <= Size.max_items(),
    are_sound(description, picked),
    every entry in picked { is_left(entry, side_lists) }
  require are_timed_at(places, list.chapters, list.reading, description, video_seconds)
  require every i, chapter in list.chapters { has_title(chapter, description, picked[i].title) }
  require every moment in list.moments { not is_in_none(moment.title_at, side_lists) }

  claim keep_off_side_lines(list, description, video_seconds)

  // Chapters are outside the side lists and moments are inside them, so they share no line.
  prove every i, chapter in list.chapters { is_in_none(chapter.title_at, side_lists) } by {
    lines_are_whole(description, side_lists, picked[i].title.from, chapter.title_at)
  }

  prove every at in places {
    is_off_side_lines(at, list.moments, description, video_seconds)
  } by {
    is_off_lines(at, list.moments, description, side_lists, video_seconds)
  }

  prove every chapter in list.chapters {
    is_off_side_lines(chapter.title_at, list.moments, description, video_seconds)
  } by {
    is_off_lines(chapter.title_at, list.moments, description, side_lists, video_seconds)
  }
}

proof fn is_off_lines(
  at: Int,
  moments: [Moment],
  description: Str,
  side_lists: [SideList],
  video_seconds: Int,
) {
  require are_side_lists_in(side_lists, description),
    have_all_corrections(side_lists, description, video_seconds)
  require is_in_none(at, side_lists),
    every moment in moments { not is_in_none(moment.title_at, side_lists) }
  claim is_off_side_lines(at, moments, description, video_seconds)

  prove every moment in moments { not terms.share_a_line(description, at, moment.title_at) } by {
    lines_are_whole(description, side_lists, at, moment.title_at)
  }
}

proof fn title_is_indexed(index: Index, entry: Entry) {
  require is_sound(index.text, entry)
  claim is_indexed_title(index, entry.title)

  (text, at) = (index.text, entry.time.from)
  colon = times.digits_end(text, at)
  prove terms.is_colon_at(text, colon) and index.first_colon <= colon <= index.last_colon
  prove terms.line_start(text, index.first_colon) <= terms.line_start(text, at)
  prove terms.line_end(text, at) <= terms.line_end(text, index.last_colon)
}

proof fn chapters_keep_rules(
  chapters: [Chapter],
  picked: [Entry],
  reading: Reading,
  description: Str,
  video_seconds: Int,
) {
  require are_sound(description, picked), add_up(picked, reading, video_seconds)
  require chapters.size == picked.size,
    picked.size <= Size.max_items(),
    divide_the_video(chapters, video_seconds)
  require every i, chapter in chapters {
    chapter.start == start_of(picked, i, reading)
      and has_title(chapter, description, picked[i].title)
  }

  claim have_their_own_titles(chapters)
  claim have_their_own_times(chapters, reading, description, video_seconds)
  claim are_timed_at(
    picked.map(entry => entry.time.from),
    chapters,
    reading,
    description,
    video_seconds,
  )

  prove every i, chapter in chapters {
    is_tidy(chapter.title) and is_titled_beside(chapter, description, picked[i].time.from)
  } by {
    title_keeps_rules(chapter, picked[i], description)
  }

  prove every i, entry in picked {
    sum_of(picked[..i + 1]) == sum_of(picked[..i]) + entry.seconds
  }

  prove are_timed_at(
    picked.map(entry => entry.time.from),
    chapters,
    reading,
    description,
    video_seconds,
  )
}

proof fn title_keeps_rules(chapter: Chapter, entry: Entry, description: Str) {
  require is_sound(description, entry), has_title(chapter, description, entry.title)
  claim is_tidy(chapter.title), is_titled_beside(chapter, description, entry.time.from)
}
