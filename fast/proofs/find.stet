part of find

proof fn title_is_indexed(index: Index, entry: Entry) {
  require is_sound(index.text, entry)
  claim is_indexed_title(index, entry.title)

  (text, at) = (index.text, entry.time.from)
  colon = times.digits_end(text, at)
  prove terms.is_colon_at(text, colon) and index.first_colon <= colon <= index.last_colon
  prove terms.line_start(text, index.first_colon) <= terms.line_start(text, at)
  prove terms.line_end(text, at) <= terms.line_end(text, index.last_colon)
}

proof fn chapters_keep_rules(
  chapters: [Chapter],
  picked: [Entry],
  reading: Reading,
  description: Str,
  video_seconds: Int,
) {
  require are_sound(description, picked), add_up(picked, reading, video_seconds)
  require chapters.size == picked.size,
    picked.size <= Size.max_items(),
    divide_the_video(chapters, video_seconds)
  require every i, chapter in chapters {
    chapter.start == start_of(picked, i, reading)
      and has_title(chapter, description, picked[i].title)
  }

  claim have_their_own_titles(chapters)
  claim have_their_own_times(chapters, reading, description, video_seconds)

  prove every i, chapter in chapters {
    is_tidy(chapter.title) and is_titled_beside(chapter, description, picked[i].time.from)
  } by {
    title_keeps_rules(chapter, picked[i], description)
  }

  prove every i, entry in picked {
    sum_of(picked[..i + 1]) == sum_of(picked[..i]) + entry.seconds
  }

  prove are_timed_at(
    picked.map(entry => entry.time.from),
    chapters,
    reading,
    description,
    video_seconds,
  )
}

proof fn title_keeps_rules(chapter: Chapter, entry: Entry, description: Str) {
  require is_sound(description, entry), has_title(chapter, description, entry.title)
  claim is_tidy(chapter.title), is_titled_beside(chapter, description, entry.time.from)
}
