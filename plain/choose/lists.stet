// Tries each way to read a description's entries, and keeps the best. That's one under a chapters
// heading, or else the one that explains the most lines.

part proofs/lists

import ../read/entries { Layouts }
import ../read/entry { Entry, Layout, are_in }
import ../read/model { all_entries }
import ../read/side_lists { SideList }
import ./set_aside { are_side_lists_in, entries_left, entries_left_are_sound }
import ./albums
import ./durations
import ./headed
import ./lines { Lines }
import ./drafts { Draft, are_in_order_within, are_titled_in }
import ./noise
import ./numbers
import ./reasons { NoChapters }
import ./sections { Extent }
import ./starts

// What the times in a list turned out to mean.
pub type Reading = starts | durations

// `skipped` counts the list's entries that made no draft.
pub data Choice {
  reading: Reading = :starts,
  drafts: List<Draft> = [],
  skipped: Size = 0,
  is_headed: Bool = false,
}

pub fn best(text: Str, layouts: Layouts, side_lists: [SideList], video_seconds: Int) -> Choice
    fails NoChapters {
  require video_seconds > 0
  proved require every layout: Layout { layouts.entries(layout) == all_entries(text, layout) }
  proved require are_side_lists_in(side_lists, text)
  spec last = search_of(text, side_lists, video_seconds, Layout.all.size)
  claim if last.best.drafts.is_empty() {
    fails reason and reason == last.reason
  } else {
    succeeds and result == last.best
  }

  claim never panics
  claim terminates
  claim if succeeds {
    result.drafts.size >= 2 and are_in_order_within(result.drafts, video_seconds)
  }

  claim if succeeds { are_titled_in(result.drafts, text) }

  // In a tie, the layout that was tried first wins.
  var search = Search { text, side_lists, video_seconds }
  for i, layout in Layout.all {
    invariant search == search_of(text, side_lists, video_seconds, i)

    proof entries_left_are_sound(text, layout, side_lists)
    var entries = copy layouts.entries(layout)
    set_aside.prepare(text, edit entries, layout, side_lists)
    search.try_layout(entries, layout is :time_last)
  }

  if search.best.drafts.is_empty() { fail search.reason }
  search.best
}

// Holds the best list so far, and why the longest of the refused ones was refused.
pub type Search {
  pub readonly text: Str,
  pub readonly side_lists: [SideList],
  pub readonly video_seconds: Int,
  pub readonly best: Choice = Choice {},
  pub readonly rank: Rank = Rank {},
  pub readonly reason: NoChapters = :no_list,
  pub readonly refused_size: Size = 0,
} where video_seconds > 0
  claim @best.drafts.size != 1 and are_in_order_within(@best.drafts, @video_seconds)
  claim are_titled_in(@best.drafts, @text), are_side_lists_in(@side_lists, @text)
  claim if @best.drafts.is_empty() { @rank == Rank {} } else { @rank.lines_explained >= 2 }

fn Search.try_layout(edit self, entries: [Entry], ends_in_time: Bool) {
  proved require are_in(entries, @text)
  claim self == (old self).after_layout(entries, ends_in_time)
  claim never panics
  claim terminates

  // Durations go first, to win a tie. A few times often rise by chance, but seldom add up by
  // chance.
  @try_durations(entries, albums.find(@text, entries, @side_lists, @video_seconds))

  var from: Size = 0
  while from < entries.size {
    invariant @text == old @text
      and @after_lists(entries, from, ends_in_time)
        == (old self).after_layout(entries, ends_in_time)

    extent = sections.extent_of_list(@text, entries, from, ends_in_time, @video_seconds)
    @try_starts(entries, extent, ends_in_time)
    from = extent.next
  }
}

fn Search.try_durations(edit self, entries: [Entry], list: [Entry]) {
  proved require are_in(entries, @text), are_in(list, @text)
  claim never panics
  claim terminates

  // Adding up is strong evidence, so it's only overruled if hardly anything but lookalikes is
  // listed.
  if noise.trimmed(@text, list).size < 2 { return }
  found = durations.drafts_of(list, @video_seconds) else return
  is_headed = albums.is_headed(@text, entries, list, @side_lists)
  @offer(
    Choice { reading: :durations, drafts: found, skipped: list.size - found.size, is_headed },
    list,
  )
}

fn Search.try_starts(edit self, entries: [Entry], extent: Extent, ends_in_time: Bool) {
  proved require are_in(entries, @text), extent.next <= entries.size
  claim never panics
  claim terminates

  is_headed = extent.reach() > 1 and headed.is_headed(@text, entries[extent.from], @side_lists)
  if not @rank.may_lose_to(extent.reach(), is_headed) { return }

  list = entries[extent.from..extent.end]
  Lines { listed, count } = lines.of(@text, entries, extent, ends_in_time, @video_seconds)
  found = starts.drafts_of(@text, list, listed, @video_seconds) catch reason {
    if list.size > @refused_size { (@reason, @refused_size) = (reason, list.size) }
    return
  }

  @offer(Choice { reading: :starts, drafts: found, skipped: count - found.size, is_headed }, list)
}

fn Search.offer(edit self, take choice: Choice, list: [Entry]) {
  proved require choice.drafts.size >= 2 and are_in_order_within(choice.drafts, @video_seconds)
  proved require are_titled_in(choice.drafts, @text), are_in(list, @text)
  claim never panics
  claim terminates

  may_have_been_refused = @refused_size > 0 and not @rank.has_only_numbers
  if may_have_been_refused and numbers.is_second_try(@text, list) { return }
  rank = choice.rank(@text)
  if rank.beats(@rank) { (@best, @rank) = (choice, rank) }
}

pub data Rank { is_headed: Bool = false, lines_explained: Int = 0, has_only_numbers: Bool = false }

// A list with only numbers for titles loses a tie, so that "1. 0:00" can take the title beside it.
pub inline fn Rank.beats(self, other: Rank) -> Bool {
  if @is_headed != other.is_headed { return @is_headed }
  if @lines_explained != other.lines_explained { return @lines_explained > other.lines_explained }
  other.has_only_numbers and not @has_only_numbers
}

pub inline fn Rank.may_lose_to(self, size: Size, is_headed: Bool) -> Bool {
  Rank { is_headed, lines_explained: size }.beats(self)
}

// A list of durations only skips its total, which counts in its favor. Verses among numbered
// times don't count, since they may be the titles of those.
pub fn Choice.rank(self, text: Str) -> Rank {
  proved require are_titled_in(@drafts, text)
  claim never panics
  claim terminates

  numbered = numbers.count_among_verses(text, @drafts.map(draft => draft.title))
  size = numbered else @drafts.size
  Rank {
    is_headed: @is_headed,
    lines_explained: if @reading is :durations { size + @skipped } else { size },
    has_only_numbers: numbered is not none,
  }
}
