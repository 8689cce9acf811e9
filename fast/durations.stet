// Reads an album's times as how long its chapters last.

import ../plain/choose/durations as plain
import ../plain/choose/drafts { sum_of }
import ../plain/read/entry { Entry }
import ./picks { Picks, fit }

// Returns none if a chapter would start after the video has ended.
pub fn tracks_of(list: [Entry], video_seconds: Int) -> Picks? {
  from list
  require video_seconds > 0
  claim (result is none) == (plain.drafts_of(list, video_seconds) is none)
  claim if result is some(picks) { picks.entries() == plain.tracks_in(list, video_seconds) }
  claim never panics
  claim terminates
  claim if result is some(picks) { picks.entries().size >= 2 }
  claim if result is some(picks) { fit(picks.entries(), :durations, video_seconds) }

  picks: Picks = if list.all(entry => is_track(entry, video_seconds)) {
    :all(list)
  } else {
    :only(list.filter(entry => is_track(entry, video_seconds)))
  }

  tracks = picks.entries()
  prove tracks == plain.tracks_in(list, video_seconds)
  if tracks.size < 2 { return none }
  last_start = tracks[..tracks.size - 1].sum(entry => i128(entry.seconds))
  prove last_start == sum_of(tracks[..tracks.size - 1])
  if last_start < video_seconds { picks } else { none }
}

pub inline fn total_of(block: [Entry], video_seconds: Int) -> i128 {
  require video_seconds > 0
  claim result == plain.total_of(block, video_seconds)
  claim never panics

  block.sum(entry => if is_track(entry, video_seconds) { i128(entry.seconds) } else { 0 })
}

// A time within 5% of the video's length is the list's total, and not one of its tracks.
inline fn is_track(entry: Entry, video_seconds: Int) -> Bool {
  entry.seconds > 0 and (entry.seconds - video_seconds).abs() > video_seconds / 20
}
