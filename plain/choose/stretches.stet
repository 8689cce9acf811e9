// Searches for a stretch of entries that adds up to the video's length, with one running sum. Its
// caller says where a stretch may start and end, by how it cuts the entries into pieces.

part proofs/stretches

import ../read/entry { Entry, is_part_of, slice_is_part }
import ./blocks
import ./durations { slack, total_of }

// A stretch has all of the entries in from..to, or none of them.
pub data Piece { from: Size, to: Size, start: Start, end: End } where from < to

pub type Start =
  | barred
  | allowed
  | stray    // A stretch only starts with this piece if it would be too short without it.
  | heading  // A stretch starts here, however long it gets. None comes through from above.

pub type End =
  | barred
  | allowed
  | stray  // A stretch only goes on to this piece if it doesn't add up already.

// A part of a block won't do, since too many of those would add up by chance.
pub fn whole_blocks(entries: [Entry]) -> List<Piece> {
  claim are_pieces_of(result, entries)
  claim every piece in result { piece.is_block_of(entries) }
  claim never panics
  claim terminates

  var pieces = List<Piece>(), from: Size = 0
  pieces.reserve(entries.size)
  while from < entries.size {
    to = blocks.end_of(entries, from)
    pieces.push(Piece { from, to, start: :allowed, end: :allowed })
    from = to
  }

  pieces
}

// The pieces from `first` on have been added up. It `replaces_best` if it starts where the best
// stretch does, but for strays. It's then the same album, with later tracks in place of those.
pub data Stretch {
  first: Size,
  total: i128 = 0,
  adds_up: Bool = false,
  replaces_best: Bool = false,
}

// Returns the longest stretch that adds up, or the first in a tie, unless a later one spares its
// strays. It's empty if there's none. No stretch holds a 0:00 or a range.
pub fn longest(entries: [Entry], pieces: [Piece], video_seconds: Int) -> [Entry] {
  from entries
  require video_seconds > 0
  proved require are_pieces_of(pieces, entries)
  claim result.is_empty() or adds_up_in(result, entries, video_seconds)
  claim never panics
  claim terminates

  var best = entries[..0], stretch = Stretch { first: 0 }
  for i, piece in pieces {
    invariant best.is_empty() or adds_up_in(best, entries, video_seconds)
    invariant stretch.first <= i
      and stretch.total
        == total_of(entries[end_of(pieces, stretch.first)..end_of(pieces, i)], video_seconds)

    if stretch.first < i
        and (piece.start is :heading or blocks.must_start_list(entries, piece.from)) {
      stretch = Stretch { first: i }
    }

    added = entries[piece.from..piece.to]
    if added.any(entry => entry.seconds == 0 or entry.is_range) {
      stretch = Stretch { first: i + 1 }
      continue
    }

    stretch.total += total_of(added, video_seconds)
    stretch.adds_up &= piece.end is :stray
    if stretch.adds_up or piece.end is :barred { continue }

    stretch.shorten(entries, pieces, i, video_seconds)
    if stretch.first > i { continue }
    found = entries[pieces[stretch.first].from..piece.to]
    stretch.adds_up = (stretch.total - video_seconds).abs() <= slack(found.size, video_seconds)
    proof slice_is_part(entries, pieces[stretch.first].from, piece.to)
    if stretch.adds_up and (stretch.replaces_best or found.size > best.size) {
      (best, stretch.replaces_best) = (found, true)
    }
  }

  best
}

// Drops pieces from the start of a stretch that ends with pieces[last], up to one that it keeps.
inline fn Stretch.shorten(
  edit self,
  entries: [Entry],
  pieces: [Piece],
  last: Size,
  video_seconds: Int,
) {
  require video_seconds > 0
  proved require are_pieces_of(pieces, entries), @first <= last < pieces.size
  proved require @total == total_from(entries, pieces, @first, last, video_seconds)
  claim @first == first_kept(entries, pieces, old @first, last, video_seconds)
  claim old @first <= @first <= last + 1
  claim @total == total_from(entries, pieces, @first, last, video_seconds)
  claim if @replaces_best {
    old @replaces_best and (@first == old @first or pieces[old @first].start is :stray)
  }

  claim never panics
  claim terminates

  while @first <= last {
    invariant @total == total_from(entries, pieces, @first, last, video_seconds)
    invariant first_kept(entries, pieces, @first, last, video_seconds)
      == first_kept(entries, pieces, old @first, last, video_seconds)

    first = pieces[@first]
    if keeps(first, entries, pieces[last].to, @total, video_seconds) { return }
    @total -= total_of(entries[first.from..first.to], video_seconds)
    @replaces_best &= first.start is :stray
    @first += 1
  }
}

// Says whether a stretch that ends at `to`, with this total, keeps its first piece.
inline fn keeps(first: Piece, entries: [Entry], to: Size, total: i128, video_seconds: Int) -> Bool {
  require video_seconds > 0
  proved require first.to <= to <= entries.size
  proved require total == total_of(entries[first.from..to], video_seconds)
  claim never panics

  is_too_long = total - video_seconds > slack(to - first.from, video_seconds)
  match first.start {
    :barred => false
    :allowed => not is_too_long
    :heading => true
    :stray => {
      rest = total - total_of(entries[first.from..first.to], video_seconds)
      not is_too_long and video_seconds - rest > slack(to - first.to, video_seconds)
    }
  }
}
