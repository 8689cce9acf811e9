// Reads an album's times as how long its chapters last.

part proofs/durations

import ../read/entry { Entry }
import ./drafts { Draft, are_in_order_within, are_drafts_of, sum_of }

// Returns none if a chapter would start after the video has ended.
pub fn drafts_of(list: [Entry], video_seconds: Int) -> List<Draft>? {
  require video_seconds > 0
  spec tracks = tracks_in(list, video_seconds)
  claim (result is not none)
    == (tracks.size >= 2 and sum_of(tracks[..tracks.size - 1]) < video_seconds)
  claim if result is some(drafts) { are_drafts_of(drafts, tracks, :durations) }
  claim never panics
  claim terminates
  claim if result is some(drafts) {
    drafts.size >= 2 and are_in_order_within(drafts, video_seconds)
  }

  var drafts = List<Draft>(), start: i128 = 0
  for i, entry in list {
    spec done = tracks_in(list[..i], video_seconds)

    invariant start == sum_of(done) and start >= 0 and are_drafts_of(drafts, done, :durations)

    proof tracks_are_in_order(list, i, video_seconds)
    if not is_track(entry, video_seconds) { continue }
    if start >= video_seconds { return none }
    drafts.push(Draft { start: Int(start), title: entry.title })
    start += entry.seconds
  }

  if drafts.size >= 2 { drafts } else { none }
}

pub spec fn tracks_in(list: [Entry], video_seconds: Int) -> [Entry] {
  require video_seconds > 0

  list.filter(entry => is_track(entry, video_seconds))
}

// Each track may be off by a second of rounding and two of silence, up to 5% of the video in all.
pub fn slack(tracks: Size, video_seconds: Int) -> Int { min(3 * tracks, video_seconds / 20) }

pub fn total_of(block: [Entry], video_seconds: Int) -> i128 {
  require video_seconds > 0
  claim 0 <= result <= block.size * u32.max_value()
  claim never panics

  block.sum(entry => if is_track(entry, video_seconds) { i128(entry.seconds) } else { 0 })
}

// A time within 5% of the video's length is the list's total, and not one of its tracks.
pub fn is_track(entry: Entry, video_seconds: Int) -> Bool {
  require video_seconds > 0

  seconds = entry.seconds
  seconds > 0 and (seconds - video_seconds).abs() > video_seconds / 20
}
