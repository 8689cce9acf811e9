// Tries each way to read a description's entries, and keeps the best.

part proofs/lists

import ../plain/choose/lists as plain { Rank, Reading, Search, search_of }
import ../plain/choose/set_aside {
  are_side_lists_in, entries_left, entries_left_are_sound, is_left,
}
import ../plain/choose/blocks as plain_blocks
import ../plain/choose/durations as plain_durations
import ../plain/choose/headed
import ../plain/choose/lines
import ../plain/choose/drafts { are_drafts_of }
import ../plain/choose/noise as plain_noise
import ../plain/choose/numbers { count_among_verses, is_second_try }
import ../plain/choose/sections { Extent }
import ../plain/choose/starts as plain_starts
import ../plain/choose/albums as plain_albums
import ../plain/read/side_lists { SideList }
import ../plain/read/sound { are_sound }
import ../plain/choose/reasons { NoChapters }
import ../plain/read/entry { Entry, Layout, are_among, are_in, parts_are_in }
import ../plain/read/titles { is_list_number }
import ./albums
import ./entries { Layouts }
import ./blocks { Block, are_blocks_of, end_of_first }
import ./durations
import ./noise
import ./picks { Picks, add_up, fit }
import ./starts

// `skipped` counts the list's entries that weren't picked.
pub data Choice { reading: Reading, picks: Picks, skipped: Size } where picks.entries().size >= 2

pub spec fn Choice.is_sound(self, text: Str, side_lists: [SideList], video_seconds: Int) -> Bool {
  are_sound(text, @picks.entries())
    and add_up(@picks.entries(), @reading, video_seconds)
    and (every entry in @picks.entries() { is_left(entry, side_lists) })
}

pub spec fn Choice.is_like(self, other: plain.Choice) -> Bool {
  @reading == other.reading
    and @skipped == other.skipped
    and are_drafts_of(other.drafts, @picks.entries(), @reading)
}

const room_for_most_blocks = 16

pub simd fn best(text: Str, layouts: Layouts, side_lists: [SideList], video_seconds: Int) -> Choice
    fails NoChapters {
  from layouts
  require video_seconds > 0
  proved require layouts.are_left_of(text, side_lists), are_side_lists_in(side_lists, text)
  spec last = search_of(text, side_lists, video_seconds, Layout.all.size)
  claim if last.best.drafts.is_empty() {
    fails why and why == last.reason
  } else {
    succeeds and result.is_like(last.best)
  }

  claim never panics
  claim terminates
  claim if succeeds { result.is_sound(text, side_lists, video_seconds) }
  claim if succeeds { fit(result.picks.entries(), result.reading, video_seconds) }

  var best: Choice? = none, rank = Rank {}, cuts = List<Block>()
  cuts.reserve(room_for_most_blocks)

  // These are about the longest list that has been refused.
  var reason: NoChapters = :no_list
  var refused_size: Size = 0

  // In a tie, the layout that was tried first wins, and durations win over starts.
  for layout, entries in layouts.lists {
    invariant if best is some(choice) { fit(choice.picks.entries(), choice.reading, video_seconds) }
    invariant if best is some(choice) { choice.is_sound(text, side_lists, video_seconds) }

    spec before = search_of(text, side_lists, video_seconds, layout)

    invariant before.text == text
      and before.side_lists == side_lists
      and before.video_seconds == video_seconds
    invariant keeps_step(before, best, rank, reason, refused_size)

    ends_in_time = layout == Int(Layout.time_last)
    prove entries == entries_left(text, Layout.all[layout], side_lists)
    proof entries_left_are_sound(text, Layout.all[layout], side_lists)
    spec after = search_of(text, side_lists, video_seconds, layout + 1)
    prove after == before.after_layout(entries, ends_in_time)
    if not rank.may_lose_to(entries.size, entries.size > 1) {
      proof short_layout_changes_nothing(before, entries, ends_in_time)
      continue
    }

    blocks.cut(entries, edit cuts)

    tracks = albums.find(text, entries, cuts, side_lists, video_seconds)
    if tracks.size > 1
        and rank.may_lose_to(tracks.size, true)
        and noise.trimmed(text, tracks).size >= 2
        and durations.tracks_of(tracks, video_seconds) is some(picks) {
      proof plain_durations.total_is_of_tracks(tracks, video_seconds)
      choice = Choice { reading: :durations, skipped: tracks.size - picks.entries().size, picks }
      prove are_sound(text, choice.picks.entries())
      proof offers_durations(before, entries, tracks, choice)

      // As starting points, the same lines could only win if these have numbers for titles.
      is_only_list = best is none
        and refused_size == 0
        and cuts.size == 1
        and tracks.size == entries.size
        and layouts.are_short_after(layout)
      if is_only_list and not choice.rank(text, false).has_only_numbers {
        prove cuts[0].is_of(entries)
        proof only_block_changes_nothing(
          before.after_durations(entries, tracks),
          entries,
          ends_in_time,
        )
        proof short_layouts_change_nothing(text, side_lists, video_seconds, layout + 1)
        return choice
      }

      is_headed = plain_albums.is_headed(text, entries, tracks, side_lists)
      if winning_rank(text, choice, is_headed, tracks, rank, refused_size) is some(higher) {
        (best, rank) = (choice, higher)
      }
    }

    spec var search =
      before.after_durations(entries, plain_albums.find(text, entries, side_lists, video_seconds))
    var next: Size = 0
    while next < cuts.size {
      invariant next <= cuts.size
        and search.text == text
        and search.side_lists == side_lists
        and search.video_seconds == video_seconds
      invariant search.after_lists(entries, end_of_first(cuts, next), ends_in_time) == after
      invariant keeps_step(search, best, rank, reason, refused_size)
      invariant if best is some(choice) { choice.is_sound(text, side_lists, video_seconds) }

      found = starts.extent_of_list(text, entries, cuts, next, ends_in_time, video_seconds)
      extent = found.entries
      next = found.next
      spec previous = search
      spec search = search.after_starts(entries, extent, ends_in_time)
      if not may_win(text, entries, extent, side_lists, rank)
          or (extent.reach() == 1 and refused_size >= 1) {
        continue
      }

      list = entries[extent.from..extent.end]
      choice = starts.choice_of(
        text, entries, extent, found.is_rising, ends_in_time, video_seconds,
      ) catch refusal {
        if list.size > refused_size { (reason, refused_size) = (refusal, list.size) }
        continue
      }

      proof offers_starts(previous, entries, extent, ends_in_time, choice)

      // Most descriptions have one list, and are spared a look at the lines above it.
      is_only_list =
        best is none and extent.next + 1 >= entries.size and layouts.are_short_after(layout)
      if is_only_list and (refused_size == 0 or list[0].seconds == 0) {
        proof short_lists_change_nothing(search, entries, extent.next, ends_in_time)
        proof short_layouts_change_nothing(text, side_lists, video_seconds, layout + 1)
        return choice
      }

      is_headed = headed.is_headed(text, list[0], side_lists)
      if winning_rank(text, choice, is_headed, list, rank, refused_size) is some(higher) {
        (best, rank) = (choice, higher)
      }
    }
  }

  best else fail reason
}

// This only looks for a heading if the list would need one.
inline fn may_win(
  text: Str,
  entries: [Entry],
  extent: Extent,
  side_lists: [SideList],
  to_beat: Rank,
) -> Bool {
  proved require extent.next <= entries.size,
    are_in(entries, text),
    are_side_lists_in(side_lists, text)
  claim result == to_beat.may_lose_to(
    extent.reach(),
    extent.reach() > 1 and headed.is_headed(text, entries[extent.from], side_lists),
  )
  claim never panics
  claim terminates

  size = extent.reach()
  to_beat.may_lose_to(size, false)
    or (size > 1
      and to_beat.may_lose_to(size, true)
      and to_beat.may_lose_to(size, headed.is_headed(text, entries[extent.from], side_lists)))
}

// Returns the rank of the choice that was made from `list`, if it replaces the best so far.
fn winning_rank(
  text: Str,
  choice: Choice,
  is_headed: Bool,
  list: [Entry],
  to_beat: Rank,
  refused_size: Size,
) -> Rank? {
  proved require are_sound(text, choice.picks.entries()), are_in(list, text)
  claim never panics
  claim terminates

  if refused_size > 0 and not to_beat.has_only_numbers and is_second_try(text, list) { return none }
  rank = choice.rank(text, is_headed)
  if rank.beats(to_beat) { rank } else { none }
}

inline fn Choice.rank(self, text: Str, is_headed: Bool) -> Rank {
  proved require are_sound(text, @picks.entries())
  claim result.lines_explained >= 2
  claim never panics
  claim terminates

  picked = @picks.entries()
  has_number = picked.any(entry => is_list_number(text, entry.title))
  numbered = if has_number {
    count_among_verses(text, picked.map(entry => entry.title))
  } else {
    none
  }

  size = numbered else picked.size
  Rank {
    is_headed,
    lines_explained: if @reading is :durations { size + @skipped } else { size },
    has_only_numbers: numbered is not none,
  }
}
