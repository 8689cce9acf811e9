// Reads a list's times as how long its chapters last, as on an album. The evidence for that reading
// is that they add up to the video's length.

part proofs/durations

import ../read/entry { Entry, are_in, is_part_of, part_of_part, slice_is_part }
import ../read/side_lists { SideList }
import ./set_aside { are_side_lists_in }
import ./blocks
import ./headed { is_headed }
import ./drafts { Draft, are_in_order_within, are_drafts_of, sum_of }
import ./noise
import ./strays

// Returns the longest stretch of whole blocks that adds up to the video's length, which may be
// empty. A part of a block won't do, since too many of those would add up by chance.
pub fn find_list(entries: [Entry], video_seconds: Int) -> [Entry] {
  require video_seconds > 0
  claim is_part_of(result, entries)
  claim result.is_empty()
    or (total_of(result, video_seconds) - video_seconds).abs() <= video_seconds / 20
  claim never panics
  claim terminates

  var best = entries[..0], from: Size = 0, end: Size = 0, total: i128 = 0
  while end < entries.size {
    invariant from <= end <= entries.size and total == total_of(entries[from..end], video_seconds)

    if end > 0 and blocks.must_start_list(entries, end) { (from, total) = (end, 0) }
    block = entries[end..blocks.end_of(entries, end)]
    end += block.size
    if block.any(entry => entry.seconds == 0 or entry.is_range) {
      (from, total) = (end, 0)
      continue
    }

    total += total_of(block, video_seconds)
    while from < end and total - video_seconds > slack(end - from, video_seconds) {
      invariant from <= end and total == total_of(entries[from..end], video_seconds)

      oldest = entries[from..blocks.end_of(entries, from)]
      total -= total_of(oldest, video_seconds)
      from += oldest.size
    }

    adds_up = video_seconds - total <= slack(end - from, video_seconds)
    proof slice_is_part(entries, from, end)
    if adds_up and end - from > best.size { best = entries[from..end] }
  }

  best
}

// Returns a stretch under a chapters heading in place of the `longest`, if one makes chapters.
pub inline fn prefer_headed(
  text: Str,
  entries: [Entry],
  longest: [Entry],
  side_lists: [SideList],
  video_seconds: Int,
) -> [Entry] {
  from entries, longest
  require video_seconds > 0
  proved require are_in(entries, text), are_in(longest, text), are_side_lists_in(side_lists, text)
  claim result == longest
    or (result.size >= 2
      and is_part_of(result, entries)
      and (total_of(result, video_seconds) - video_seconds).abs() <= video_seconds / 20)
  claim if longest.is_empty() or longest.size == entries.size { result == longest }
  claim never panics
  claim terminates

  if longest.size == entries.size or longest.is_empty() or is_headed(text, longest[0], side_lists) {
    return longest
  }

  headed = find_headed_list(text, entries, side_lists, video_seconds)
  list = strays.prefer_none(text, headed, headed, side_lists, video_seconds)
  proof if list != headed { part_of_part(list, headed, entries) }
  is_list = noise.trimmed(text, list).size >= 2 and drafts_of(list, video_seconds) is not none
  if is_list { list } else { longest }
}

// Does what `find_list` does, for the stretches that begin under a chapters heading.
fn find_headed_list(
  text: Str,
  entries: [Entry],
  side_lists: [SideList],
  video_seconds: Int,
) -> [Entry] {
  from entries
  require video_seconds > 0
  proved require are_in(entries, text), are_side_lists_in(side_lists, text)
  claim is_part_of(result, entries)
  claim result.is_empty()
    or (total_of(result, video_seconds) - video_seconds).abs() <= video_seconds / 20
  claim never panics
  claim terminates

  var best = entries[..0], start: Size? = none, end: Size = 0, total: i128 = 0
  while end < entries.size {
    invariant end <= entries.size
    invariant if start is some(first) {
      first <= end and total == total_of(entries[first..end], video_seconds)
    }

    if end > 0 and blocks.must_start_list(entries, end) { start = none }
    if is_headed(text, entries[end], side_lists) { (start, total) = (end, 0) }
    block = entries[end..blocks.end_of(entries, end)]
    end += block.size
    if block.any(entry => entry.seconds == 0 or entry.is_range) { start = none }
    from = start else continue

    total += total_of(block, video_seconds)
    adds_up = (total - video_seconds).abs() <= slack(end - from, video_seconds)
    proof slice_is_part(entries, from, end)
    if adds_up and end - from > best.size { best = entries[from..end] }
  }

  best
}

// Returns none if a chapter would start after the video has ended.
pub fn drafts_of(list: [Entry], video_seconds: Int) -> List<Draft>? {
  require video_seconds > 0
  spec tracks = tracks_in(list, video_seconds)
  claim (result is not none)
    == (tracks.size >= 2 and sum_of(tracks[..tracks.size - 1]) < video_seconds)
  claim if result is some(drafts) { are_drafts_of(drafts, tracks, :durations) }
  claim never panics
  claim terminates
  claim if result is some(drafts) {
    drafts.size >= 2 and are_in_order_within(drafts, video_seconds)
  }

  var drafts = List<Draft>(), start: i128 = 0
  for i, entry in list {
    spec done = tracks_in(list[..i], video_seconds)

    invariant start == sum_of(done) and start >= 0 and are_drafts_of(drafts, done, :durations)

    proof tracks_are_in_order(list, i, video_seconds)
    if not is_track(entry, video_seconds) { continue }
    if start >= video_seconds { return none }
    drafts.push(Draft { start: Int(start), title: entry.title })
    start += entry.seconds
  }

  if drafts.size >= 2 { drafts } else { none }
}

pub spec fn tracks_in(list: [Entry], video_seconds: Int) -> [Entry] {
  require video_seconds > 0

  list.filter(entry => is_track(entry, video_seconds))
}

// Each track may be off by a second of rounding and two of silence, up to 5% of the video in all.
pub fn slack(tracks: Size, video_seconds: Int) -> Int { min(3 * tracks, video_seconds / 20) }

pub fn total_of(block: [Entry], video_seconds: Int) -> i128 {
  require video_seconds > 0
  claim 0 <= result <= block.size * u32.max_value()
  claim never panics

  block.sum(entry => if is_track(entry, video_seconds) { i128(entry.seconds) } else { 0 })
}

// A time within 5% of the video's length is the list's total, and not one of its tracks.
pub fn is_track(entry: Entry, video_seconds: Int) -> Bool {
  require video_seconds > 0

  seconds = entry.seconds
  seconds > 0 and (seconds - video_seconds).abs() > video_seconds / 20
}
