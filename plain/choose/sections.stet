// Joins the blocks that are sections of one list of starting points.

import ../read/entry { Entry, are_in }
import ./blocks
import ./noise

// A list's entries are in from..end. Those in end..next carry on from it, but are doubtful.
pub data Extent { from: Size, end: Size, next: Size } where from < end <= next

// The list has at most this many lines, even if the doubtful ones are taken back.
pub inline fn Extent.reach(self) -> Size { @next - @from }

// Finds the end of the list that starts at `from`. It takes in each block that carries on from it,
// but a doubtful block only counts if a sound one comes after it.
pub fn extent_of_list(
  text: Str,
  entries: [Entry],
  from: Size,
  ends_in_time: Bool,
  video_seconds: Int,
) -> Extent {
  require from < entries.size
  proved require are_in(entries, text)
  claim result.from == from, result.next <= entries.size
  claim never panics
  claim terminates

  first_end = blocks.end_of(entries, from)
  var end = first_end, next = first_end, is_round = noise.is_timetable(entries[from..first_end])
  while next < entries.size and not blocks.must_start_list(entries, next) {
    block = entries[next..blocks.end_of(entries, next)]
    is_in_order = carries_on(entries[from..next], block, video_seconds)
    if not is_in_order and not has_mistake_at_break(entries, from, next) { break }

    is_doubtful = noise.are_all_doubtful(text, block)
      or (block.size == 1 and not is_in_order)
      or (noise.is_timetable(block) and not is_round)
      or (next == first_end and is_afterthought(entries[from..next], block, ends_in_time))
    is_round = is_round and noise.is_timetable(block)
    next += block.size
    if not is_doubtful { end = next }
  }

  Extent { from, end, next }
}

pub fn carries_on(list: [Entry], block: [Entry], video_seconds: Int) -> Bool {
  require not list.is_empty(), not block.is_empty()

  (last, next) = (list[list.size - 1].seconds, block[0].seconds)
  if block.size == 1 { return last < next < video_seconds }

  // Several lines are enough to carry on past a mistake in the list's last line.
  last < next or (list is [.., _, before_last, _] and before_last.seconds < next)
}

// Says whether the list that starts at `from` goes on past the break before `next`, but for one
// line beside that break. A list of one line may be a stray itself, so it has to come first in
// time.
pub fn has_mistake_at_break(entries: [Entry], from: Size, next: Size) -> Bool {
  require from < next < entries.size
  claim never panics

  if next - from == 1 {
    entries[from].seconds < entries[next].seconds and resumes_after(entries, next)
  } else {
    resumes_after(entries, next - 1) or resumes_after(entries, next)
  }
}

// Fewer lines than this could well be strays, or the last of some highlights.
const lines_to_resume = 3

// Says whether the lines after entries[mistake] rise from the one before it.
fn resumes_after(entries: [Entry], mistake: Size) -> Bool {
  require 1 <= mistake < entries.size

  if mistake + lines_to_resume >= entries.size { return false }
  var previous = entries[mistake - 1].seconds
  for i in mistake + 1..=mistake + lines_to_resume {
    if blocks.must_start_list(entries, i) or entries[i].seconds <= previous { return false }
    previous = entries[i].seconds
  }

  true
}

// One line that ends in a time, set apart from a list with no other breaks, is likelier to be a
// result such as "Kiel - Flensburg 28:25" than a chapter.
pub fn is_afterthought(list: [Entry], block: [Entry], ends_in_time: Bool) -> Bool {
  list.size >= 2 and block.size == 1 and ends_in_time
}
