// Takes back the round times that are set apart at the end of a list from 0:00, such as a workout's
// sections or "6:00 Outro". After any other list, they're taken for a schedule.

import ../read/entry { Entry, are_in }
import ../read/lookalikes { is_quarter_hour }
import ../read/sound { are_taken_from }
import ./blocks
import ./drafts { longest_rising }
import ./noise
import ./sections { Extent }
import ./starts { drafts_inside }

// From 17:00 on, a quarter hour is likelier to start a show than a chapter.
const evening = 17 * 60

// Returns the doubtful entries that are chapters after the `listed` ones. They all rise from the
// last chapter of those, inside the video, so they can't spoil the list.
pub fn round_times_after(
  listed: [Entry],
  text: Str,
  entries: [Entry],
  extent: Extent,
  ends_in_time: Bool,
  video_seconds: Int,
) -> List<Entry> {
  require extent.next <= entries.size
  proved require are_in(entries, text)
  claim are_taken_from(result, text, entries, extent.end, extent.next)
  claim never panics
  claim terminates

  var found = candidates(text, entries, extent, video_seconds)
  first = found.first_where(entry => is_quarter_hour(entry.stamp())) else return []
  if first.seconds >= evening { return [] }

  chapters = longest_rising(drafts_inside(listed, video_seconds))
  last = chapters.last() else return []
  found.truncate(count_rising(found, last.start, video_seconds))
  if is_afterthought(found, entries, extent.from, ends_in_time) { [] } else { found }
}

// Gathers the blocks that are only doubtful for being round, or for coming last, without the
// lookalikes at their ends.
fn candidates(text: Str, entries: [Entry], extent: Extent, video_seconds: Int) -> List<Entry> {
  require extent.next <= entries.size
  proved require are_in(entries, text)
  claim are_taken_from(result, text, entries, extent.end, extent.next)
  claim never panics
  claim terminates

  var found = List<Entry>(), from = extent.end
  while from < extent.next {
    invariant are_taken_from(found, text, entries, extent.end, from)

    block = entries[from..min(blocks.end_of(entries, from), extent.next)]
    fits = noise.is_timetable(block) or sections.carries_on(entries[..from], block, video_seconds)
    if fits and not noise.are_all_doubtful(text, block) { found.extend(noise.trimmed(text, block)) }

    from += block.size
  }

  found
}

fn count_rising(lines: [Entry], after: Int, video_seconds: Int) -> Size {
  var previous = after
  for i, line in lines {
    if not previous < line.seconds < video_seconds { return i }
    previous = line.seconds
  }

  lines.size
}

// Says whether all that was found is a line that would be dropped even if its time weren't round.
fn is_afterthought(found: [Entry], entries: [Entry], from: Size, ends_in_time: Bool) -> Bool {
  require from < entries.size

  first_end = blocks.end_of(entries, from)
  sections.is_afterthought(entries[from..first_end], found, ends_in_time)
    and first_end < entries.size
    and found == entries[first_end..blocks.end_of(entries, first_end)]
}
