// Tries each way to read a description's entries, and keeps the one with the most chapters.

import /read/entries { Entry, Layouts }
import ./durations
import ./marks { Mark, are_in_order_within }
import ./noise
import ./reasons { NoChapters }
import ./sections
import ./starts

// What the times in a list turned out to mean.
pub type Reading = starts | durations

pub data Choice { reading: Reading, marks: List<Mark> }

pub fn best(text: Str, layouts: Layouts, video_seconds: Int) -> Choice fails NoChapters {
  require video_seconds > 0
  claim if succeeds {
    result.marks.size >= 2 and are_in_order_within(result.marks, video_seconds)
  }

  // In a tie, the layout that was tried first wins.
  var search = Search { text, video_seconds }
  search.try_layout(layouts.time_first)
  search.try_layout(layouts.time_last)
  if search.marks.is_empty() { fail search.reason }
  Choice { reading: search.reading, marks: search.marks }
}

// Holds the best list so far, and why the longest of the refused ones was refused.
type Search {
  text: Str,
  video_seconds: Int,
  reading: Reading = :starts,
  marks: List<Mark> = [],
  reason: NoChapters = :no_list,
  refused_size: Size = 0,
} where video_seconds > 0
  claim @marks.size != 1 and are_in_order_within(@marks, @video_seconds)

fn Search.try_layout(edit self, entries: [Entry]) {
  // Durations go first, to win a tie. A few times often rise by chance, but seldom add up by
  // chance.
  @try_durations(durations.find_list(entries, @video_seconds))

  var from: Size = 0
  while from < entries.size {
    extent = sections.extent_of_list(@text, entries, from, @video_seconds)
    @try_starts(entries[from..extent.end])
    from = extent.next
  }
}

fn Search.try_durations(edit self, list: [Entry]) {
  // Adding up is strong evidence, so it's only overruled if hardly anything but lookalikes is
  // listed.
  if noise.trimmed(@text, list).size < 2 { return }
  found = durations.marks_of(list, @video_seconds) else return
  if found.size > @marks.size { (@reading, @marks) = (:durations, found) }
}

fn Search.try_starts(edit self, list: [Entry]) {
  if list.size <= @marks.size { return }

  found = starts.marks_of(@text, list, @video_seconds) catch reason {
    if list.size > @refused_size { (@reason, @refused_size) = (reason, list.size) }
    return
  }

  if found.size > @marks.size { (@reading, @marks) = (:starts, found) }
}
