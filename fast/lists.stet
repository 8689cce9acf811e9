// Tries each way to read a description's entries, and keeps the one that explains the most lines.

import ../plain/choose/lists as plain { Reading }
import ../plain/choose/reasons { NoChapters }
import ../plain/read/entry { Layout, are_in }
import ./entries { Layouts }
import ./blocks { Block }
import ./durations
import ./noise
import ./picks { Picks, fit }
import ./starts

// `skipped` counts the list's entries that weren't picked.
pub data Choice { reading: Reading, picks: Picks, skipped: Size } where picks.entries().size >= 2

const room_for_most_blocks = 16

pub simd fn best(text: Str, layouts: Layouts, video_seconds: Int) -> Choice fails NoChapters {
  from layouts
  require video_seconds > 0
  proved require every list in layouts.lists { are_in(list, text) }
  claim if succeeds { fit(result.picks.entries(), result.reading, video_seconds) }

  var best: Choice? = none, lines_explained: Size = 0, cuts = List<Block>()
  cuts.reserve(room_for_most_blocks)

  // These are about the longest list that has been refused.
  var reason: NoChapters = if layouts.may_have_other_times { :no_list } else { :no_times }
  var refused_size: Size = 0

  // In a tie, the layout that was tried first wins, and durations win over starts.
  for layout, entries in layouts.lists {
    invariant if best is some(choice) { fit(choice.picks.entries(), choice.reading, video_seconds) }

    if entries.size <= lines_explained { continue }
    blocks.cut(entries, edit cuts)

    tracks = durations.find_list(entries, cuts, video_seconds)
    if tracks.size > max(lines_explained, 1)
        and noise.trimmed(text, tracks).size >= 2
        and durations.tracks_of(tracks, video_seconds) is some(picks) {
      lines_explained = tracks.size
      best = Choice { reading: :durations, skipped: tracks.size - picks.entries().size, picks }
    }

    ends_in_time = layout == Int(Layout.time_last)
    var next: Size = 0
    while next < cuts.size {
      extent = starts.extent_of_list(text, entries, cuts, next, ends_in_time, video_seconds)
      list = entries[cuts[next].from..extent.end]
      next = extent.next
      if list.size <= lines_explained or (list.size == 1 and refused_size >= 1) { continue }

      picks = starts.picks_of(text, list, extent.is_rising, video_seconds) catch refusal {
        if list.size > refused_size { (reason, refused_size) = (refusal, list.size) }
        continue
      }

      size = picks.entries().size
      if size > lines_explained {
        best = Choice { reading: :starts, picks, skipped: list.size - size }
        lines_explained = size
      }
    }
  }

  best else fail reason
}
