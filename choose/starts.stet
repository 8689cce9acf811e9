// Reads a list's times as the points where its chapters start.

import /read/entries { Entry }
import ./blocks
import ./marks { Mark, are_in_order_within, longest_rising }
import ./reasons { NoChapters }

// Returns where the list that starts at `from` ends. It takes in each block that carries on from
// it.
pub fn end_of_list(entries: [Entry], from: Size, video_seconds: Int) -> Size {
  require from < entries.size
  claim from < result <= entries.size

  var end = blocks.end_of(entries, from)
  while end < entries.size and not blocks.must_start_list(entries, end) {
    next_end = blocks.end_of(entries, end)
    if not carries_on(entries[from..end], entries[end..next_end], video_seconds) { break }
    end = next_end
  }

  end
}

fn carries_on(list: [Entry], block: [Entry], video_seconds: Int) -> Bool {
  require not list.is_empty(), not block.is_empty()

  (last, next) = (list[list.size - 1].stamp.seconds, block[0].stamp.seconds)
  if block.size == 1 { return last < next < video_seconds }

  // Several lines are enough to carry on past a mistake in the list's last line.
  last < next or (list is [.., _, before_last, _] and before_last.stamp.seconds < next)
}

pub fn marks_of(list: [Entry], video_seconds: Int) -> List<Mark> fails NoChapters {
  require video_seconds > 0
  claim if succeeds {
    result.size >= 2 and are_in_order_within(result, video_seconds)
  }

  listed = without_end_marker(list, video_seconds)
  if listed.size < 2 { fail :no_list }

  var inside = List<Mark>()
  inside.reserve(listed.size)
  for entry in listed {
    start = entry.stamp.seconds
    if start < video_seconds { inside.push(Mark { start, words: entry.words }) }
  }

  if loses_too_many(inside.size, listed.size) { fail :past_the_end }
  kept = longest_rising(inside)
  if loses_too_many(kept.size, listed.size) { fail :inconsistent }

  // Any two times are in order half the time, so they only count if the first is 0:00.
  (first, last) = (kept[0].start, kept[kept.size - 1].start)
  if kept.size == 2 and first != 0 { fail :no_list }
  if not is_opening(first) and not covers(first, last, video_seconds) { fail :poor_coverage }
  kept
}

// A time in the first minute is the best sign of a chapter list, since verses, scores and shows
// hardly ever have one.
fn is_opening(seconds: Int) -> Bool { seconds < 60 }

fn covers(first: Int, last: Int, video_seconds: Int) -> Bool {
  first * 4 <= video_seconds and last * 2 >= video_seconds
}

// Up to a quarter of a list may be typing mistakes.
fn loses_too_many(kept: Size, listed: Size) -> Bool { kept * 4 < listed * 3 }

// A last line such as "10:00 End" isn't a mistake. Its writer may have rounded the length up.
fn without_end_marker(list: [Entry], video_seconds: Int) -> [Entry] {
  has_marker = list is [.., last] and last.stamp.seconds - video_seconds is 0 | 1
  if has_marker { list[..list.size - 1] } else { list }
}
