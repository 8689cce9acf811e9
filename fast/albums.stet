// Says which of a layout's entries are its album. Strays and headings are seldom in the way, and
// are then left to the plain rules.

part proofs/albums

import ../plain/choose/albums as plain
import ../plain/choose/durations as plain_durations { slack }
import ../plain/choose/headed
import ../plain/choose/set_aside { are_side_lists_in }
import ../plain/choose/stretches {
  Piece, adds_up_in, are_pieces_of, first_kept, total_from, whole_blocks,
}
import ../plain/read/entry { Entry, are_among, are_in, parts_are_in }
import ../plain/read/side_lists { SideList }
import ../plain/read/sound { are_sound }
import ./blocks { Block, are_blocks_of, end_of_first }
import ./durations { total_of }
import ./noise

pub inline fn find(
  text: Str,
  entries: [Entry],
  blocks: [Block],
  side_lists: [SideList],
  video_seconds: Int,
) -> [Entry] {
  from entries
  require video_seconds > 0
  proved require are_blocks_of(blocks, entries), are_side_lists_in(side_lists, text)
  proved require are_in(entries, text), are_sound(text, entries)
  claim result.size <= entries.size,
    are_in(result, text),
    are_sound(text, result),
    are_among(result, entries)
  claim if result.size == entries.size { result == entries }
  claim result.is_empty() or adds_up_in(result, entries, video_seconds)
  claim result == plain.find(text, entries, side_lists, video_seconds)
  claim never panics
  claim terminates

  if entries.size < 2 { return entries[..0] }
  spared = if noise.may_have_strays(text, entries, blocks) {
    plain.without_strays(text, entries, side_lists, video_seconds)
  } else {
    none
  }

  var album = spared else longest(entries, blocks, video_seconds)
  if 0 < album.size < entries.size and not headed.is_headed(text, album[0], side_lists) {
    album = plain.under_heading(text, entries, side_lists, video_seconds) else album
  }

  proof if not album.is_empty() { parts_are_in(text, album, entries) }
  album
}

// Returns the longest stretch of whole blocks that adds up to the video's length, which may be
// empty.
inline fn longest(entries: [Entry], blocks: [Block], video_seconds: Int) -> [Entry] {
  from entries
  require video_seconds > 0
  proved require are_blocks_of(blocks, entries)
  spec pieces = whole_blocks(entries)
  claim result == stretches.longest(entries, pieces, video_seconds)
  claim never panics
  claim terminates

  proof pieces_are_blocks(entries, pieces, blocks, min(pieces.size, blocks.size))
  prove are_same_cuts(pieces, blocks)
  var best = entries[..0], oldest: Size = 0, total: i128 = 0
  for i, block in blocks {
    invariant oldest <= i
    invariant stretches.longest.given(entries, pieces, video_seconds).after(i).stretch.first
      == oldest
    invariant stretches.longest.given(entries, pieces, video_seconds).after(i).stretch.total
      == total
    invariant stretches.longest.given(entries, pieces, video_seconds).after(i).best == best
    invariant if stretches.longest.given(entries, pieces, video_seconds)
        .after(i).stretch.replaces_best {
      best.size <= end_of_first(blocks, i) - end_of_first(blocks, oldest)
    }

    invariant total == plain_durations.total_of(
      entries[end_of_first(blocks, oldest)..end_of_first(blocks, i)],
      video_seconds,
    )

    prove block.is_of(entries) and block.from == end_of_first(blocks, i)
    prove pieces[i] == Piece { from: block.from, to: block.to, start: :allowed, end: :allowed }
    if block.starts_list { (oldest, total) = (i, 0) }
    added = entries[block.from..block.to]
    if added.any(entry => entry.seconds == 0 or entry.is_range) {
      (oldest, total) = (i + 1, 0)
      continue
    }

    total += total_of(added, video_seconds)
    (oldest, total) = shortened(entries, blocks, oldest, i, total, video_seconds)
    from = if oldest <= i { blocks[oldest].from } else { block.to }
    adds_up = video_seconds - total <= slack(block.to - from, video_seconds)
    if adds_up and block.to - from > best.size { best = entries[from..block.to] }
  }

  best
}

// Drops the oldest blocks of a stretch while it's too long. Returns its first block and its total.
inline fn shortened(
  entries: [Entry],
  blocks: [Block],
  first: Size,
  last: Size,
  sum: i128,
  video_seconds: Int,
) -> (Size, i128) {
  require video_seconds > 0
  spec pieces = whole_blocks(entries)
  proved require are_same_cuts(pieces, blocks), first <= last < blocks.size
  proved require sum == total_from(entries, pieces, first, last, video_seconds)
  claim first <= result.0 <= last + 1,
    result.0 == first_kept(entries, pieces, first, last, video_seconds)
  claim result.1 == total_from(entries, pieces, result.0, last, video_seconds)
  claim result.0 > last
    or result.1 - video_seconds <= slack(blocks[last].to - blocks[result.0].from, video_seconds)
  claim never panics
  claim terminates

  var oldest = first, total = sum
  while oldest <= last {
    invariant first <= oldest <= last + 1
    invariant total == total_from(entries, pieces, oldest, last, video_seconds)
    invariant first_kept(entries, pieces, oldest, last, video_seconds)
      == first_kept(entries, pieces, first, last, video_seconds)

    block = blocks[oldest]
    prove pieces[oldest].from == block.from
      and pieces[oldest].to == block.to
      and pieces[last].to == blocks[last].to
    if total - video_seconds <= slack(blocks[last].to - block.from, video_seconds) { break }
    total -= total_of(entries[block.from..block.to], video_seconds)
    oldest += 1
  }

  (oldest, total)
}
