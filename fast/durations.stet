// Reads a list's times as how long its chapters last.

import ../plain/choose/durations as plain { slack }
import ../plain/choose/drafts { sum_of }
import ../plain/read/entry { Entry }
import ./blocks { Block, are_blocks_of, end_of_first }
import ./picks { Picks, fit }

// Returns the longest stretch of whole blocks that adds up to the video's length, which may be
// empty.
pub inline fn find_list(entries: [Entry], blocks: [Block], video_seconds: Int) -> [Entry] {
  from entries
  require video_seconds > 0
  proved require are_blocks_of(blocks, entries)
  claim if entries.size < 2 {
    result.is_empty()
  } else {
    result == plain.find_list(entries, video_seconds)
  }

  claim never panics
  claim terminates

  var best = entries[..0], oldest: Size = 0, total: i128 = 0
  if entries.size < 2 { return best }
  for i, block in blocks {
    invariant oldest <= i
    invariant plain.find_list.given(entries, video_seconds).after(i).end == end_of_first(blocks, i)
    invariant plain.find_list.given(entries, video_seconds).after(i).from
      == end_of_first(blocks, oldest)
    invariant plain.find_list.given(entries, video_seconds).after(i).total == total
    invariant plain.find_list.given(entries, video_seconds).after(i).best == best
    invariant total == plain.total_of(
      entries[end_of_first(blocks, oldest)..end_of_first(blocks, i)],
      video_seconds,
    )

    prove block.is_of(entries) and block.from == end_of_first(blocks, i)
    if block.starts_list { (oldest, total) = (i, 0) }
    added = entries[block.from..block.to]
    if added.any(entry => entry.seconds == 0 or entry.is_range) {
      (oldest, total) = (i + 1, 0)
      continue
    }

    total += total_of(added, video_seconds)
    var from = blocks[oldest].from
    spec first = oldest
    while oldest <= i and total - video_seconds > slack(block.to - from, video_seconds) {
      invariant first <= oldest <= i + 1 and from == end_of_first(blocks, oldest)
      invariant plain.find_list.given(entries, video_seconds).after(i, oldest - first).from == from
      invariant plain.find_list.given(entries, video_seconds).after(i, oldest - first).total
        == total
      invariant total == plain.total_of(entries[from..block.to], video_seconds)

      prove blocks[oldest].is_of(entries)
        and blocks[oldest].from == from
        and blocks[oldest].to <= block.to
      total -= total_of(entries[from..blocks[oldest].to], video_seconds)
      from = blocks[oldest].to
      oldest += 1
    }

    adds_up = video_seconds - total <= slack(block.to - from, video_seconds)
    if adds_up and block.to - from > best.size { best = entries[from..block.to] }
  }

  best
}

// Returns none if a chapter would start after the video has ended.
pub fn tracks_of(list: [Entry], video_seconds: Int) -> Picks? {
  from list
  require video_seconds > 0
  claim (result is none) == (plain.drafts_of(list, video_seconds) is none)
  claim if result is some(picks) { picks.entries() == plain.tracks_in(list, video_seconds) }
  claim never panics
  claim terminates
  claim if result is some(picks) { picks.entries().size >= 2 }
  claim if result is some(picks) { fit(picks.entries(), :durations, video_seconds) }

  picks: Picks = if list.all(entry => is_track(entry, video_seconds)) {
    :all(list)
  } else {
    :only(list.filter(entry => is_track(entry, video_seconds)))
  }

  tracks = picks.entries()
  prove tracks == plain.tracks_in(list, video_seconds)
  if tracks.size < 2 { return none }
  last_start = tracks[..tracks.size - 1].sum(entry => i128(entry.seconds))
  prove last_start == sum_of(tracks[..tracks.size - 1])
  if last_start < video_seconds { picks } else { none }
}

inline fn total_of(block: [Entry], video_seconds: Int) -> i128 {
  require video_seconds > 0
  claim result == plain.total_of(block, video_seconds)
  claim never panics

  block.sum(entry => if is_track(entry, video_seconds) { i128(entry.seconds) } else { 0 })
}

// A time within 5% of the video's length is the list's total, and not one of its tracks.
inline fn is_track(entry: Entry, video_seconds: Int) -> Bool {
  entry.seconds > 0 and (entry.seconds - video_seconds).abs() > video_seconds / 20
}
