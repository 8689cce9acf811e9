// Tries each way to read a description's entries, and keeps the best.

part proofs/lists

import ../plain/choose/lists as plain { Rank, Reading, search_of }
import ../plain/choose/set_aside {
  are_side_lists_in, entries_left, entries_left_are_sound, is_left,
}
import ../plain/choose/blocks as plain_blocks
import ../plain/choose/durations as plain_durations
import ../plain/choose/headed
import ../plain/choose/lines
import ../plain/choose/drafts { are_drafts_of }
import ../plain/choose/noise as plain_noise
import ../plain/choose/numbers { count_among_verses, is_second_try }
import ../plain/choose/sections { Extent }
import ../plain/choose/starts as plain_starts
import ../plain/choose/albums as plain_albums
import ../plain/read/side_lists { SideList }
import ../plain/read/sound { are_sound }
import ../plain/choose/reasons { NoChapters }
import ../plain/read/entry { Entry, Layout, are_in }
import ../plain/read/titles { is_list_number }
import ./albums
import ./entries { Layouts }
import ./blocks { Block, are_blocks_of, end_of_first }
import ./durations
import ./noise
import ./picks { Picks, add_up, fit }
import ./starts

// `skipped` counts the list's entries that weren't picked.
pub data Choice { reading: Reading, picks: Picks, skipped: Size } where picks.entries().size >= 2

pub spec fn Choice.is_sound(self, text: Str, side_lists: [SideList], video_seconds: Int) -> Bool {
  are_sound(text, @picks.entries())
    and add_up(@picks.entries(), @reading, video_seconds)
    and (every entry in @picks.entries() { is_left(entry, side_lists) })
}

pub spec fn Choice.is_like(self, other: plain.Choice) -> Bool {
  @reading == other.reading
    and @skipped == other.skipped
    and are_drafts_of(other.drafts, @picks.entries(), @reading)
}

const room_for_most_blocks = 16

pub simd fn best(text: Str, layouts: Layouts, side_lists: [SideList], video_seconds: Int) -> Choice
    fails NoChapters {
  from text, layouts, side_lists
  require video_seconds > 0
  proved require layouts.are_left_of(text, side_lists), are_side_lists_in(side_lists, text)
  spec last = search_of(text, side_lists, video_seconds, Layout.all.size)
  claim if last.best.drafts.is_empty() {
    fails why and why == last.reason
  } else {
    succeeds and result.is_like(last.best)
  }

  claim never panics
  claim terminates
  claim if succeeds { result.is_sound(text, side_lists, video_seconds) }
  claim if succeeds { fit(result.picks.entries(), result.reading, video_seconds) }

  var search = Search { text, side_lists, video_seconds }, cuts = List<Block>()
  cuts.reserve(room_for_most_blocks)

  // In a tie, the layout that was tried first wins, and durations win over starts.
  for layout, entries in layouts.lists {
    spec before = search_of(text, side_lists, video_seconds, layout)

    invariant search.text == text
      and search.side_lists == side_lists
      and search.video_seconds == video_seconds
    invariant search.keeps_step(before)

    proof layout_is_ready(search, layouts, layout)
    if not search.rank.may_lose_to(entries.size, entries.size > 1) {
      proof short_layout_changes_nothing(before, entries, layout == Int(Layout.time_last))
      continue
    }

    blocks.cut(entries, edit cuts)
    if search.try_durations(layouts, layout, cuts) is :settled { break }
    if search.try_starts(layouts, layout, cuts) is :settled { break }
  }

  search.best else fail search.reason
}

// Holds the best list so far, and why the longest of the refused ones was refused.
type Search {
  text: Str,
  side_lists: [SideList],
  video_seconds: Int,
  best: Choice? = none,
  rank: Rank = Rank {},
  reason: NoChapters = :no_list,
  refused_size: Size = 0,
}

// A search is settled once it has a list that nothing could beat.
type Outcome = open | settled

inline fn Search.try_durations(
  edit self,
  layouts: Layouts,
  layout: Size,
  cuts: [Block],
) -> Outcome {
  from layouts
  proved require @is_ready_for(layouts, layout), are_blocks_of(cuts, layouts.lists[layout])
  proved require @keeps_step(@plain_after(layout))
  claim @has_inputs_of(old self)
  claim if result is :settled {
    @has_final_choice()
  } else {
    @keeps_step(@plain_after_album(layouts, layout))
  }

  claim never panics
  claim terminates

  entries = layouts.lists[layout]
  album = albums.find(@text, entries, cuts, @side_lists, @video_seconds)
  if album.size < 2 or not @rank.may_lose_to(album.size, true) { return :open }
  if noise.trimmed(@text, album).size < 2 { return :open }
  picks = durations.tracks_of(album, @video_seconds) else return :open

  proof plain_durations.total_is_of_tracks(album, @video_seconds)
  proof tracks_are_sound(@text, album, @video_seconds)
  choice = Choice { reading: :durations, skipped: album.size - picks.entries().size, picks }
  prove @may_return(choice)
  proof offers_durations(@plain_after(layout), entries, album, choice)

  // As starting points, the same lines could only win if these have numbers for titles.
  is_whole_layout = cuts.size == 1 and album.size == entries.size
  if is_whole_layout
      and @refused_size == 0
      and @has_no_rival(layouts, layout)
      and not choice.rank(@text, false).has_only_numbers {
    prove cuts[0].is_of(entries)
    proof only_block_changes_nothing(
      @plain_after_album(layouts, layout),
      entries,
      layout == Int(Layout.time_last),
    )
    proof short_layouts_change_nothing(@text, @side_lists, @video_seconds, layout + 1)
    @best = choice
    return :settled
  }

  @offer(choice, plain_albums.is_headed(@text, entries, album, @side_lists), album)
  :open
}

inline fn Search.try_starts(edit self, layouts: Layouts, layout: Size, cuts: [Block]) -> Outcome {
  from layouts
  proved require @is_ready_for(layouts, layout), are_blocks_of(cuts, layouts.lists[layout])
  proved require @keeps_step(@plain_after_album(layouts, layout))
  spec after = (old self).plain_after(layout + 1)
  claim @has_inputs_of(old self)
  claim if result is :settled { @has_final_choice() } else { @keeps_step(after) }
  claim never panics
  claim terminates

  (entries, ends_in_time) = (layouts.lists[layout], layout == Int(Layout.time_last))
  spec var search = @plain_after_album(layouts, layout)
  var next: Size = 0
  while next < cuts.size {
    invariant next <= cuts.size and @has_inputs_of(old self) and @keeps_step(search)
    invariant search.after_lists(entries, end_of_first(cuts, next), ends_in_time) == after

    found = starts.extent_of_list(@text, entries, cuts, next, ends_in_time, @video_seconds)
    extent = found.entries
    next = found.next
    spec previous = search
    spec search = search.after_starts(entries, extent, ends_in_time)
    if not may_win(@text, entries, extent, @side_lists, @rank)
        or (extent.reach() == 1 and @refused_size >= 1) {
      continue
    }

    list = entries[extent.from..extent.end]
    choice = starts.choice_of(
      @text, entries, extent, found.is_rising, ends_in_time, @video_seconds,
    ) catch reason {
      if list.size > @refused_size { (@reason, @refused_size) = (reason, list.size) }
      continue
    }

    prove @may_return(choice)
    proof offers_starts(previous, entries, extent, ends_in_time, choice)

    // After a refusal, a list with no 0:00 may be a second try at the same lines.
    is_last_list = extent.next + 1 >= entries.size
    if is_last_list
        and (@refused_size == 0 or list[0].seconds == 0)
        and @has_no_rival(layouts, layout) {
      proof short_lists_change_nothing(search, entries, extent.next, ends_in_time)
      proof short_layouts_change_nothing(@text, @side_lists, @video_seconds, layout + 1)
      @best = choice
      return :settled
    }

    @offer(choice, headed.is_headed(@text, list[0], @side_lists), list)
  }

  :open
}

// Says whether no list has been found so far, and no later layout could have one. Most descriptions
// have just one list, which is then spared a rank and a look at the lines above it.
inline fn Search.has_no_rival(self, layouts: Layouts, layout: Size) -> Bool {
  @best is none and layouts.are_short_after(layout)
}

inline fn Search.offer(edit self, take choice: Choice, is_headed: Bool, list: [Entry]) {
  proved require @may_return(choice), are_in(list, @text)
  claim @has_inputs_of(old self)
  claim every before: plain.Search {
    every after: plain.Search {
      if (old self).keeps_step(before)
          and is_after_offer(after, before, old choice, list, is_headed) {
        @keeps_step(after)
      }
    }
  }

  claim never panics
  claim terminates

  if winning_rank(@text, choice, is_headed, list, @rank, @refused_size) is some(rank) {
    (@best, @rank) = (choice, rank)
  }
}

// This only looks for a heading if the list would need one.
inline fn may_win(
  text: Str,
  entries: [Entry],
  extent: Extent,
  side_lists: [SideList],
  to_beat: Rank,
) -> Bool {
  proved require extent.next <= entries.size,
    are_in(entries, text),
    are_side_lists_in(side_lists, text)
  claim result == to_beat.may_lose_to(
    extent.reach(),
    extent.reach() > 1 and headed.is_headed(text, entries[extent.from], side_lists),
  )
  claim never panics
  claim terminates

  size = extent.reach()
  to_beat.may_lose_to(size, false)
    or (size > 1
      and to_beat.may_lose_to(size, true)
      and to_beat.may_lose_to(size, headed.is_headed(text, entries[extent.from], side_lists)))
}

// Returns the rank of the choice that was made from `list`, if it replaces the best so far.
fn winning_rank(
  text: Str,
  choice: Choice,
  is_headed: Bool,
  list: [Entry],
  to_beat: Rank,
  refused_size: Size,
) -> Rank? {
  proved require are_sound(text, choice.picks.entries()), are_in(list, text)
  claim never panics
  claim terminates

  if refused_size > 0 and not to_beat.has_only_numbers and is_second_try(text, list) { return none }
  rank = choice.rank(text, is_headed)
  if rank.beats(to_beat) { rank } else { none }
}

inline fn Choice.rank(self, text: Str, is_headed: Bool) -> Rank {
  proved require are_sound(text, @picks.entries())
  claim result.lines_explained >= 2
  claim never panics
  claim terminates

  picked = @picks.entries()
  has_number = picked.any(entry => is_list_number(text, entry.title))
  numbered = if has_number {
    count_among_verses(text, picked.map(entry => entry.title))
  } else {
    none
  }

  size = numbered else picked.size
  Rank {
    is_headed,
    lines_explained: if @reading is :durations { size + @skipped } else { size },
    has_only_numbers: numbered is not none,
  }
}
