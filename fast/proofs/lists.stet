part of lists

// The variables of `best` say what the plain scan's search does.
spec fn keeps_step(
  search: Search,
  best: Choice?,
  rank: Rank,
  reason: NoChapters,
  refused_size: Int,
) -> Bool {
  (if best is some(choice) { choice.is_like(search.best) } else { search.best.drafts.is_empty() })
    and rank == search.rank
    and refused_size == search.refused_size
    and search.reason == reason
}

proof fn ranks_agree(text: Str, choice: Choice, other: plain.Choice) {
  require choice.is_like(other), are_sound(text, choice.picks.entries())
  claim drafts.are_titled_in(other.drafts, text),
    choice.rank(text, other.is_headed) == other.rank(text)
}

spec fn is_after_offer(
  next: Search,
  search: Search,
  choice: Choice,
  list: [Entry],
  is_headed: Bool,
) -> Bool {
  require are_in(list, search.text), are_sound(search.text, choice.picks.entries())

  won = winning_rank(search.text, choice, is_headed, list, search.rank, search.refused_size)
  rank = won else return next == search
  choice.is_like(next.best)
    and next.rank == rank
    and next.reason == search.reason
    and next.refused_size == search.refused_size
}

proof fn offers_starts(
  search: Search,
  entries: [Entry],
  extent: Extent,
  ends_in_time: Bool,
  choice: Choice,
) {
  require are_in(entries, search.text), extent.next <= entries.size
  require are_sound(search.text, choice.picks.entries())

  spec list = entries[extent.from..extent.end]
  spec judged = lines.of(search.text, entries, extent, ends_in_time, search.video_seconds)

  require plain_starts.drafts_of(
    search.text, list, judged.listed, search.video_seconds,
  ) returns kept and are_drafts_of(kept, choice.picks.entries(), :starts)
  require choice.reading is :starts, choice.skipped == judged.count - choice.picks.entries().size

  claim is_after_offer(
    search.after_starts(entries, extent, ends_in_time),
    search,
    choice,
    list,
    headed.is_headed(search.text, list[0], search.side_lists),
  )

  if plain_starts.drafts_of(search.text, list, judged.listed, search.video_seconds) returns found {
    ranks_agree(search.text, choice, plain.Choice {
      drafts: found,
      skipped: choice.skipped,
      is_headed: headed.is_headed(search.text, list[0], search.side_lists),
    })
  }
}

proof fn offers_durations(search: Search, entries: [Entry], tracks: [Entry], choice: Choice) {
  require are_in(entries, search.text),
    are_in(tracks, search.text),
    are_sound(search.text, choice.picks.entries())
  require plain_noise.trimmed(search.text, tracks).size >= 2
  require plain_durations.drafts_of(tracks, search.video_seconds) is not none
  require choice.picks.entries() == plain_durations.tracks_in(tracks, search.video_seconds)
  require choice.reading is :durations, choice.skipped == tracks.size - choice.picks.entries().size

  spec is_headed = plain_albums.is_headed(search.text, entries, tracks, search.side_lists)
  claim is_after_offer(search.after_durations(entries, tracks), search, choice, tracks, is_headed)

  found = plain_durations.drafts_of(tracks, search.video_seconds) else return
  ranks_agree(search.text, choice, plain.Choice {
    reading: :durations,
    drafts: found,
    skipped: choice.skipped,
    is_headed,
  })
}

proof fn short_layout_changes_nothing(search: Search, entries: [Entry], ends_in_time: Bool) {
  require are_in(entries, search.text), not search.rank.may_lose_to(entries.size, entries.size > 1)
  claim search.after_layout(entries, ends_in_time) == search

  prove search.after_durations(
    entries,
    plain_albums.find(search.text, entries, search.side_lists, search.video_seconds),
  ) == search

  short_lists_change_nothing(search, entries, 0, ends_in_time)
}

proof fn short_lists_change_nothing(
  search: Search,
  entries: [Entry],
  from: Size,
  ends_in_time: Bool,
) {
  require are_in(entries, search.text),
    from <= entries.size,
    not search.rank.may_lose_to(entries.size - from, entries.size - from > 1)
  decreases max(entries.size - from, 0)
  claim search.after_lists(entries, from, ends_in_time) == search

  if from >= entries.size { return }
  extent = sections.extent_of_list(search.text, entries, from, ends_in_time, search.video_seconds)
  short_lists_change_nothing(search, entries, extent.next, ends_in_time)
}

proof fn short_layouts_change_nothing(
  text: Str,
  side_lists: [SideList],
  video_seconds: Int,
  count: Int,
) {
  require video_seconds > 0, 0 <= count <= Layout.all.size, are_side_lists_in(side_lists, text)
  require every k in count..Layout.all.size {
    entries_left(text, Layout.all[k], side_lists).size < 2
  }

  spec search = search_of(text, side_lists, video_seconds, count)

  require search.text == text, not search.best.drafts.is_empty()
  decreases Layout.all.size - count

  claim search_of(text, side_lists, video_seconds, Layout.all.size) == search

  if count == Layout.all.size { return }
  layout = Layout.all[count]
  entries_left_are_sound(text, layout, side_lists)
  short_layout_changes_nothing(search, entries_left(text, layout, side_lists), layout is :time_last)
  short_layouts_change_nothing(text, side_lists, video_seconds, count + 1)
}

proof fn only_block_changes_nothing(search: Search, entries: [Entry], ends_in_time: Bool) {
  require are_in(entries, search.text),
    not entries.is_empty(),
    plain_blocks.end_of(entries, 0) == entries.size
  require search.rank == Rank {
    is_headed: headed.is_headed(search.text, entries[0], search.side_lists),
    lines_explained: entries.size,
  }

  claim search.after_lists(entries, 0, ends_in_time) == search
}
