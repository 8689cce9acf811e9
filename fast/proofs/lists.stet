part of lists

// The variables of `best` say what the plain scan's search does.
spec fn keeps_step(
  search: Search,
  best: Choice?,
  rank: Rank,
  reason: NoChapters,
  refused_size: Int,
) -> Bool {
  (if best is some(choice) { choice.is_like(search.best) } else { search.best.marks.is_empty() })
    and rank == search.rank()
    and refused_size == search.refused_size
    and search.reason == if refused_size == 0 { :no_list } else { reason }
}

proof fn short_layout_changes_nothing(search: Search, entries: [Entry], ends_in_time: Bool) {
  require are_in(entries, search.text), not search.rank().may_lose_to(entries.size)
  claim search.after_layout(entries, ends_in_time) == search

  prove search.after_durations(plain_durations.find_list(entries, search.video_seconds)) == search

  short_lists_change_nothing(search, entries, 0, ends_in_time)
}

proof fn short_lists_change_nothing(
  search: Search,
  entries: [Entry],
  from: Size,
  ends_in_time: Bool,
) {
  require are_in(entries, search.text), not search.rank().may_lose_to(entries.size)
  decreases max(entries.size - from, 0)
  claim search.after_lists(entries, from, ends_in_time) == search

  if from >= entries.size { return }
  extent = sections.extent_of_list(search.text, entries, from, ends_in_time, search.video_seconds)
  prove search.after_starts(entries, extent, ends_in_time) == search
  short_lists_change_nothing(search, entries, extent.next, ends_in_time)
}
