part of lists

// The search holds what the plain scan's does.
spec fn Search.keeps_step(self, other: plain.Search) -> Bool {
  other.text == @text
    and other.side_lists == @side_lists
    and other.video_seconds == @video_seconds
    and (if @best is some(choice) {
      @is_best_of(choice, other)
    } else {
      other.best.drafts.is_empty()
    })
    and other.rank == @rank
    and other.refused_size == @refused_size
    and other.reason == @reason
}

spec fn Search.is_best_of(self, choice: Choice, other: plain.Search) -> Bool {
  choice.is_like(other.best) and @may_return(choice)
}

spec fn Search.may_return(self, choice: Choice) -> Bool {
  choice.is_sound(@text, @side_lists, @video_seconds)
    and fit(choice.picks.entries(), choice.reading, @video_seconds)
}

// The plain scan goes through every layout, and makes the same choice.
spec fn Search.has_final_choice(self) -> Bool {
  require @video_seconds > 0, are_side_lists_in(@side_lists, @text)

  @best is some(choice) and @is_best_of(choice, @plain_after(Layout.all.size))
}

spec fn Search.has_inputs_of(self, other: Search) -> Bool {
  @text == other.text and @side_lists == other.side_lists and @video_seconds == other.video_seconds
}

// Returns the plain scan's search after its first `count` layouts.
spec fn Search.plain_after(self, count: Int) -> plain.Search {
  require @video_seconds > 0, 0 <= count <= Layout.all.size, are_side_lists_in(@side_lists, @text)

  search_of(@text, @side_lists, @video_seconds, count)
}

spec fn Search.plain_after_album(self, layouts: Layouts, layout: Int) -> plain.Search {
  require @is_ready_for(layouts, layout)

  entries = layouts.lists[layout]
  @plain_after(layout)
    .after_durations(entries, plain_albums.find(@text, entries, @side_lists, @video_seconds))
}

spec fn Search.is_ready_for(self, layouts: Layouts, layout: Int) -> Bool {
  @video_seconds > 0
    and 0 <= layout < Layout.all.size
    and are_side_lists_in(@side_lists, @text)
    and layouts.are_left_of(@text, @side_lists)
    and are_in(layouts.lists[layout], @text)
    and are_sound(@text, layouts.lists[layout])
    and (every entry in layouts.lists[layout] { is_left(entry, @side_lists) })
    and @plain_after(layout).text == @text
    and @plain_after(layout + 1)
      == @plain_after(layout).after_layout(layouts.lists[layout], layout == Int(Layout.time_last))
}

proof fn layout_is_ready(search: Search, layouts: Layouts, layout: Int) {
  require search.video_seconds > 0, 0 <= layout < Layout.all.size
  require are_side_lists_in(search.side_lists, search.text)
  require layouts.are_left_of(search.text, search.side_lists)
  require search.plain_after(layout).text == search.text
  claim search.is_ready_for(layouts, layout)

  entries_left_are_sound(search.text, Layout.all[layout], search.side_lists)
}

proof fn tracks_are_sound(text: Str, album: [Entry], video_seconds: Int) {
  require video_seconds > 0, are_sound(text, album)
  claim are_sound(text, plain_durations.tracks_in(album, video_seconds))
}

proof fn ranks_agree(text: Str, choice: Choice, other: plain.Choice) {
  require choice.is_like(other), are_sound(text, choice.picks.entries())
  claim drafts.are_titled_in(other.drafts, text),
    choice.rank(text, other.is_headed) == other.rank(text)
}

spec fn is_after_offer(
  next: plain.Search,
  search: plain.Search,
  choice: Choice,
  list: [Entry],
  is_headed: Bool,
) -> Bool {
  require are_in(list, search.text), are_sound(search.text, choice.picks.entries())

  won = winning_rank(search.text, choice, is_headed, list, search.rank, search.refused_size)
  rank = won else return next == search
  choice.is_like(next.best)
    and (next.text, next.side_lists, next.video_seconds)
      == (search.text, search.side_lists, search.video_seconds)
    and next.rank == rank
    and next.reason == search.reason
    and next.refused_size == search.refused_size
}

proof fn offers_starts(
  search: plain.Search,
  entries: [Entry],
  extent: Extent,
  ends_in_time: Bool,
  choice: Choice,
) {
  require are_in(entries, search.text), extent.next <= entries.size
  require are_sound(search.text, choice.picks.entries())

  spec list = entries[extent.from..extent.end]
  spec judged = lines.of(search.text, entries, extent, ends_in_time, search.video_seconds)

  require plain_starts.drafts_of(
    search.text, list, judged.listed, search.video_seconds,
  ) returns kept and are_drafts_of(kept, choice.picks.entries(), :starts)
  require choice.reading is :starts, choice.skipped == judged.count - choice.picks.entries().size

  claim is_after_offer(
    search.after_starts(entries, extent, ends_in_time),
    search,
    choice,
    list,
    headed.is_headed(search.text, list[0], search.side_lists),
  )

  if plain_starts.drafts_of(search.text, list, judged.listed, search.video_seconds) returns found {
    ranks_agree(search.text, choice, plain.Choice {
      drafts: found,
      skipped: choice.skipped,
      is_headed: headed.is_headed(search.text, list[0], search.side_lists),
    })
  }
}

proof fn offers_durations(search: plain.Search, entries: [Entry], tracks: [Entry], choice: Choice) {
  require are_in(entries, search.text),
    are_in(tracks, search.text),
    are_sound(search.text, choice.picks.entries())
  require plain_noise.trimmed(search.text, tracks).size >= 2
  require plain_durations.drafts_of(tracks, search.video_seconds) is not none
  require choice.picks.entries() == plain_durations.tracks_in(tracks, search.video_seconds)
  require choice.reading is :durations, choice.skipped == tracks.size - choice.picks.entries().size

  spec is_headed = plain_albums.is_headed(search.text, entries, tracks, search.side_lists)
  claim is_after_offer(search.after_durations(entries, tracks), search, choice, tracks, is_headed)

  found = plain_durations.drafts_of(tracks, search.video_seconds) else return
  ranks_agree(search.text, choice, plain.Choice {
    reading: :durations,
    drafts: found,
    skipped: choice.skipped,
    is_headed,
  })
}

proof fn short_layout_changes_nothing(search: plain.Search, entries: [Entry], ends_in_time: Bool) {
  require are_in(entries, search.text), not search.rank.may_lose_to(entries.size, entries.size > 1)
  claim search.after_layout(entries, ends_in_time) == search

  prove search.after_durations(
    entries,
    plain_albums.find(search.text, entries, search.side_lists, search.video_seconds),
  ) == search

  short_lists_change_nothing(search, entries, 0, ends_in_time)
}

proof fn short_lists_change_nothing(
  search: plain.Search,
  entries: [Entry],
  from: Size,
  ends_in_time: Bool,
) {
  require are_in(entries, search.text),
    from <= entries.size,
    not search.rank.may_lose_to(entries.size - from, entries.size - from > 1)
  decreases max(entries.size - from, 0)
  claim search.after_lists(entries, from, ends_in_time) == search

  if from >= entries.size { return }
  extent = sections.extent_of_list(search.text, entries, from, ends_in_time, search.video_seconds)
  short_lists_change_nothing(search, entries, extent.next, ends_in_time)
}

proof fn short_layouts_change_nothing(
  text: Str,
  side_lists: [SideList],
  video_seconds: Int,
  count: Int,
) {
  require video_seconds > 0, 0 <= count <= Layout.all.size, are_side_lists_in(side_lists, text)
  require every k in count..Layout.all.size {
    entries_left(text, Layout.all[k], side_lists).size < 2
  }

  spec search = search_of(text, side_lists, video_seconds, count)

  require search.text == text, not search.best.drafts.is_empty()
  decreases Layout.all.size - count

  claim search_of(text, side_lists, video_seconds, Layout.all.size) == search

  if count == Layout.all.size { return }
  layout = Layout.all[count]
  entries_left_are_sound(text, layout, side_lists)
  short_layout_changes_nothing(search, entries_left(text, layout, side_lists), layout is :time_last)
  short_layouts_change_nothing(text, side_lists, video_seconds, count + 1)
}

proof fn only_block_changes_nothing(search: plain.Search, entries: [Entry], ends_in_time: Bool) {
  require are_in(entries, search.text),
    not entries.is_empty(),
    plain_blocks.end_of(entries, 0) == entries.size
  require search.rank == Rank {
    is_headed: headed.is_headed(search.text, entries[0], search.side_lists),
    lines_explained: entries.size,
  }

  claim search.after_lists(entries, 0, ends_in_time) == search
}
