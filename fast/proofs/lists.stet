part of lists

// The variables of `best` say what the plain scan's search does.
spec fn keeps_step(
  search: Search,
  best: Choice?,
  rank: Rank,
  reason: NoChapters,
  refused_size: Int,
) -> Bool {
  (if best is some(choice) { choice.is_like(search.best) } else { search.best.marks.is_empty() })
    and rank == search.rank()
    and refused_size == search.refused_size
    and search.reason == reason
}

proof fn ranks_agree(text: Str, choice: Choice, other: plain.Choice) {
  require choice.is_like(other), are_sound(text, choice.picks.entries())
  claim marks.are_titled_in(other.marks, text),
    choice.rank(text, other.is_headed) == other.rank(text)
}

spec fn is_after_offer(next: Search, search: Search, choice: Choice, list: [Entry]) -> Bool {
  require are_in(list, search.text), are_sound(search.text, choice.picks.entries())

  is_headed = list is [first, ..] and headed.is_headed(search.text, first, search.asides)
  won = winning_rank(search.text, choice, is_headed, list, search.rank(), search.refused_size)
  rank = won else return next == search
  choice.is_like(next.best)
    and next.rank() == rank
    and next.reason == search.reason
    and next.refused_size == search.refused_size
}

proof fn offers_starts(
  search: Search,
  entries: [Entry],
  extent: Extent,
  ends_in_time: Bool,
  choice: Choice,
) {
  require are_in(entries, search.text), extent.next <= entries.size
  require are_sound(search.text, choice.picks.entries())

  spec list = entries[extent.from..extent.end]
  spec judged = lines.of(search.text, entries, extent, ends_in_time, search.video_seconds)

  require plain_starts.marks_of(search.text, list, judged.listed, search.video_seconds) returns kept
    and are_marks_of(kept, choice.picks.entries(), :starts)
  require choice.reading is :starts, choice.skipped == judged.count - choice.picks.entries().size

  claim is_after_offer(search.after_starts(entries, extent, ends_in_time), search, choice, list)

  if plain_starts.marks_of(search.text, list, judged.listed, search.video_seconds) returns found {
    ranks_agree(search.text, choice, plain.Choice { marks: found, skipped: choice.skipped })
  }
}

proof fn offers_durations(search: Search, tracks: [Entry], choice: Choice) {
  require are_in(tracks, search.text), are_sound(search.text, choice.picks.entries())
  require plain_noise.trimmed(search.text, tracks).size >= 2
  require plain_durations.marks_of(tracks, search.video_seconds) is not none
  require choice.picks.entries() == plain_durations.tracks_in(tracks, search.video_seconds)
  require choice.reading is :durations, choice.skipped == tracks.size - choice.picks.entries().size
  claim is_after_offer(search.after_durations(tracks), search, choice, tracks)

  found = plain_durations.marks_of(tracks, search.video_seconds) else return
  ranks_agree(search.text, choice, plain.Choice {
    reading: :durations,
    marks: found,
    skipped: choice.skipped,
  })
}

proof fn short_layout_changes_nothing(search: Search, entries: [Entry], ends_in_time: Bool) {
  require are_in(entries, search.text),
    not search.rank().may_lose_to(entries.size, entries.size > 1)
  claim search.after_layout(entries, ends_in_time) == search

  prove search.after_durations(plain_durations.find_list(entries, search.video_seconds)) == search

  short_lists_change_nothing(search, entries, 0, ends_in_time)
}

proof fn short_lists_change_nothing(
  search: Search,
  entries: [Entry],
  from: Size,
  ends_in_time: Bool,
) {
  require are_in(entries, search.text),
    not search.rank().may_lose_to(entries.size, entries.size > 1)
  decreases max(entries.size - from, 0)
  claim search.after_lists(entries, from, ends_in_time) == search

  if from >= entries.size { return }
  extent = sections.extent_of_list(search.text, entries, from, ends_in_time, search.video_seconds)
  short_lists_change_nothing(search, entries, extent.next, ends_in_time)
}
