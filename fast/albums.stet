// Says which of a layout's entries are its album. Strays and headings are seldom in the way, and
// are then left to the plain rules.

import ../plain/choose/albums as plain
import ../plain/choose/durations as plain_durations { slack }
import ../plain/choose/headed
import ../plain/choose/set_aside { are_side_lists_in }
import ../plain/choose/stretches { Piece, adds_up_in, are_pieces_of, whole_blocks }
import ../plain/read/entry { Entry, are_among, are_in, parts_are_in }
import ../plain/read/side_lists { SideList }
import ../plain/read/sound { are_sound }
import ./blocks { Block, are_blocks_of, end_of_first }
import ./durations { total_of }
import ./noise

pub inline fn find(
  text: Str,
  entries: [Entry],
  blocks: [Block],
  side_lists: [SideList],
  video_seconds: Int,
) -> [Entry] {
  from entries
  require video_seconds > 0
  proved require are_blocks_of(blocks, entries), are_side_lists_in(side_lists, text)
  proved require are_in(entries, text), are_sound(text, entries)
  claim result.size <= entries.size,
    are_in(result, text),
    are_sound(text, result),
    are_among(result, entries)
  claim if result.size == entries.size { result == entries }
  claim result.is_empty() or adds_up_in(result, entries, video_seconds)
  claim result == plain.find(text, entries, side_lists, video_seconds)
  claim never panics
  claim terminates

  if entries.size < 2 { return entries[..0] }
  spared = if noise.may_have_strays(text, entries, blocks) {
    plain.without_strays(text, entries, side_lists, video_seconds)
  } else {
    none
  }

  var album = spared else longest(entries, blocks, video_seconds)
  if 0 < album.size < entries.size and not headed.is_headed(text, album[0], side_lists) {
    album = plain.under_heading(text, entries, side_lists, video_seconds) else album
  }

  proof if not album.is_empty() { parts_are_in(text, album, entries) }
  album
}

// Returns the longest stretch of whole blocks that adds up to the video's length, which may be
// empty.
inline fn longest(entries: [Entry], blocks: [Block], video_seconds: Int) -> [Entry] {
  from entries
  require video_seconds > 0
  proved require are_blocks_of(blocks, entries)
  spec pieces = whole_blocks(entries)
  claim result == stretches.longest(entries, pieces, video_seconds)
  claim never panics
  claim terminates

  proof pieces_are_blocks(entries, pieces, blocks, min(pieces.size, blocks.size))
  var best = entries[..0], oldest: Size = 0, total: i128 = 0
  for i, block in blocks {
    invariant oldest <= i
    invariant stretches.longest.given(entries, pieces, video_seconds).after(i).stretch.first
      == oldest
    invariant stretches.longest.given(entries, pieces, video_seconds).after(i).stretch.total
      == total
    invariant stretches.longest.given(entries, pieces, video_seconds).after(i).best == best
    invariant if stretches.longest.given(entries, pieces, video_seconds)
        .after(i).stretch.replaces_best {
      best.size <= end_of_first(blocks, i) - end_of_first(blocks, oldest)
    }

    invariant total == plain_durations.total_of(
      entries[end_of_first(blocks, oldest)..end_of_first(blocks, i)],
      video_seconds,
    )

    prove block.is_of(entries) and block.from == end_of_first(blocks, i)
    if block.starts_list { (oldest, total) = (i, 0) }
    added = entries[block.from..block.to]
    if added.any(entry => entry.seconds == 0 or entry.is_range) {
      (oldest, total) = (i + 1, 0)
      continue
    }

    total += total_of(added, video_seconds)
    var from = blocks[oldest].from
    spec first = oldest
    while oldest <= i and total - video_seconds > slack(block.to - from, video_seconds) {
      invariant first <= oldest <= i + 1 and from == end_of_first(blocks, oldest)
      invariant stretches.longest.given(entries, pieces, video_seconds)
          .after(i, oldest - first).stretch.first
        == oldest
      invariant stretches.longest.given(entries, pieces, video_seconds)
          .after(i, oldest - first).stretch.total
        == total
      invariant if stretches.longest.given(entries, pieces, video_seconds)
          .after(i, oldest - first).stretch.replaces_best {
        best.size < block.to - from
      }

      invariant total == plain_durations.total_of(entries[from..block.to], video_seconds)

      prove blocks[oldest].is_of(entries)
        and blocks[oldest].from == from
        and blocks[oldest].to <= block.to
      total -= total_of(entries[from..blocks[oldest].to], video_seconds)
      from = blocks[oldest].to
      oldest += 1
    }

    adds_up = video_seconds - total <= slack(block.to - from, video_seconds)
    if adds_up and block.to - from > best.size { best = entries[from..block.to] }
  }

  best
}

// Both scans cut the entries in the same places.
proof fn pieces_are_blocks(entries: [Entry], pieces: [Piece], blocks: [Block], count: Int) {
  require are_pieces_of(pieces, entries), are_blocks_of(blocks, entries)
  require every piece in pieces { piece.is_block_of(entries) }
  require 0 <= count <= min(pieces.size, blocks.size)
  decreases count
  claim every k in 0..count {
    pieces[k].from == blocks[k].from and pieces[k].to == blocks[k].to
  }

  claim (count == pieces.size) == (count == blocks.size)

  if count > 0 { pieces_are_blocks(entries, pieces, blocks, count - 1) }
}
