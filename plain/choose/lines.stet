// Says which of a list's lines are judged as starting points. Verses, scores and shows hardly ever
// have a 0:00, so a list that starts there keeps some lines that any other would drop.

import ../read/entry { Entry, are_among, are_in, is_part_of }
import ../read/lookalikes { is_quarter_hour }
import ../read/sound { are_sound }
import ./blocks
import ./endings
import ./drafts { longest_rising }
import ./noise
import ./sections { Extent }
import ./starts { loses_too_many, drafts_inside, without_end_marker }

// `count` also counts the list's lines that were dropped, unless they were set apart.
pub data Lines { listed: List<Entry>, count: Size } where listed.size <= count

pub fn of(
  text: Str,
  entries: [Entry],
  extent: Extent,
  ends_in_time: Bool,
  video_seconds: Int,
) -> Lines {
  require video_seconds > 0, extent.next <= entries.size
  proved require are_in(entries, text)
  spec list = entries[extent.from..extent.end]
  claim result.count <= extent.reach(),
    are_in(result.listed, text),
    are_among(result.listed, entries)
  claim if are_sound(text, entries) { are_sound(text, result.listed) }

  // A list gains no line unless it starts at 0:00, and is all round or was going to lose one.
  claim if list[0].seconds > 0
      or (noise.trimmed(text, list).size == extent.reach() and not noise.is_timetable(list)) {
    result.listed == without_end_marker(noise.trimmed(text, list), video_seconds)
      and result.count == list.size
  }

  claim never panics
  claim terminates

  whole = taken_back(text, entries, extent, ends_in_time, video_seconds)
  is_round =
    entries[extent.from].seconds == 0 and noise.is_timetable(entries[extent.from..extent.end])
  if not is_round or not is_spoiled(whole.listed, video_seconds) { return whole }

  // A list of round times takes in any that follow it, even a schedule. So doubt them after all.
  first_block = Extent { ..extent, end: min(blocks.end_of(entries, extent.from), extent.end) }
  mended = taken_back(text, entries, first_block, ends_in_time, video_seconds)
  if mended.count > first_block.end - extent.from { mended } else { whole }
}

fn is_spoiled(listed: [Entry], video_seconds: Int) -> Bool {
  claim never panics
  claim terminates

  loses_too_many(longest_rising(drafts_inside(listed, video_seconds)).size, listed.size)
}

// Trims a list, but takes back the lookalikes and the round ending that its 0:00 speaks for.
fn taken_back(
  text: Str,
  entries: [Entry],
  extent: Extent,
  ends_in_time: Bool,
  video_seconds: Int,
) -> Lines {
  require video_seconds > 0, extent.next <= entries.size
  proved require are_in(entries, text)
  claim result.count <= extent.reach(),
    are_in(result.listed, text),
    are_among(result.listed, entries)
  claim if are_sound(text, entries) { are_sound(text, result.listed) }
  claim never panics
  claim terminates

  (lines, size) = (entries[extent.from..extent.next], extent.end - extent.from)
  trimmed = noise.trimmed(text, entries[extent.from..extent.end])
  if lines[0].seconds > 0 or trimmed.size == lines.size {
    return Lines { listed: without_end_marker(trimmed, video_seconds), count: size }
  }

  trusted = trusted_run(text, lines, video_seconds)
  count = if trusted is some(run) { max(size, run.to) } else { size }
  end = extent.from + count
  kept = if trusted is some(run) {
    trimmed_around(text, entries[extent.from..end], run)
  } else {
    trimmed
  }

  listed = without_end_marker(kept, video_seconds)

  widened = Extent { ..extent, end }
  ending = endings.round_times_after(listed, text, entries, widened, ends_in_time, video_seconds)
  proof sound.part_is_taken(kept, text, entries, extent.from, end)
  Lines { listed: listed + ending, count: count + ending.size }
}

// Some of a list's lines, by their places in it.
data Run { from: Size, to: Size } where from < to

// Any two times are in order half the time.
const lines_to_trust = 3

// In a steady run, a word such as "is" or "job" is just part of a title. Returns that run as far as
// its last lookalike, since any lines after that may be doubtful for other reasons.
fn trusted_run(text: Str, lines: [Entry], video_seconds: Int) -> Run? {
  require not lines.is_empty()
  proved require are_in(lines, text)
  claim if result is some(run) { run.to <= lines.size }
  claim never panics
  claim terminates

  run = steady_run(lines, video_seconds)
  steady = lines[run.from..run.to]
  if steady.size < lines_to_trust or steady.all(line => is_lookalike(text, line)) { return none }

  // "We're live at 20:00" often comes directly after a list.
  last = try steady.find_last_where(line => {
    not (is_lookalike(text, line) and is_quarter_hour(line.stamp()))
  })

  last_lookalike = try steady.find_last_where(line => is_lookalike(text, line))
  Run { from: run.from, to: run.from + min(last, last_lookalike) + 1 }
}

// Finds the evenly spaced lines that rise inside the video, from the last of a list's opening
// 0:00s.
fn steady_run(lines: [Entry], video_seconds: Int) -> Run {
  require not lines.is_empty()
  claim result.to <= lines.size
  claim never panics
  claim terminates

  var from: Size = 0
  while from + 1 < lines.size and lines[from + 1].seconds == 0 { from += 1 }
  for to in from + 1..lines.size {
    is_even = lines[to].line - lines[to - 1].line == lines[from + 1].line - lines[from].line
    rises = lines[to - 1].seconds < lines[to].seconds < video_seconds
    if not (is_even and rises) { return Run { from, to } }
  }

  Run { from, to: lines.size }
}

// Drops the lookalikes at each end of a list, as far as the run.
fn trimmed_around(text: Str, list: [Entry], run: Run) -> [Entry] {
  from list
  require run.to <= list.size
  proved require are_in(list, text)
  claim is_part_of(result, list)
  claim never panics
  claim terminates

  var from: Size = 0, to = list.size
  while from < run.from and is_lookalike(text, list[from]) { from += 1 }
  while to > run.to and is_lookalike(text, list[to - 1]) { to -= 1 }
  list[from..to]
}

fn is_lookalike(text: Str, line: Entry) -> Bool {
  proved require line.is_in(text)

  lookalikes.of(text, line.stamp()) is not none
}
