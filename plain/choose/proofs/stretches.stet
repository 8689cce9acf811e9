// The words that the claims about stretches use.

part of stretches

// The stretch is a part of the entries, and within 5% of the video's length.
pub spec fn adds_up_in(stretch: [Entry], entries: [Entry], video_seconds: Int) -> Bool {
  require video_seconds > 0

  is_part_of(stretch, entries)
    and stretch.size <= entries.size
    and (total_of(stretch, video_seconds) - video_seconds).abs() <= video_seconds / 20
}

pub spec fn are_pieces_of(pieces: [Piece], entries: [Entry]) -> Bool {
  entries.size <= Size.max_items() and are_pieces_to(pieces, entries.size)
}

// Each piece starts where the one before it ends, from 0 to `to`.
pub spec fn are_pieces_to(pieces: [Piece], to: Int) -> Bool {
  end_of(pieces, pieces.size) == to
    and (every k, piece in pieces { piece.from == end_of(pieces, k) and piece.to <= to })
    and (every k in 0..pieces.size {
      every j in 0..k { pieces[j].to <= pieces[k].from }
    })
}

// Returns where the first `count` pieces end.
pub spec fn end_of(pieces: [Piece], count: Int) -> Int {
  require 0 <= count <= pieces.size

  if count == 0 { 0 } else { pieces[count - 1].to }
}

pub spec fn Piece.is_block_of(self, entries: [Entry]) -> Bool {
  @to <= entries.size
    and @to == blocks.end_of(entries, @from)
    and @start is :allowed
    and @end is :allowed
}

pub spec fn total_from(
  entries: [Entry],
  pieces: [Piece],
  first: Int,
  last: Int,
  video_seconds: Int,
) -> i128 {
  require video_seconds > 0,
    are_pieces_of(pieces, entries),
    0 <= first <= last + 1,
    0 <= last < pieces.size

  total_of(entries[end_of(pieces, first)..pieces[last].to], video_seconds)
}

// Returns the piece that a stretch starts with once it has been shortened.
pub spec fn first_kept(
  entries: [Entry],
  pieces: [Piece],
  first: Int,
  last: Int,
  video_seconds: Int,
) -> Int {
  opaque

  require video_seconds > 0,
    are_pieces_of(pieces, entries),
    0 <= first <= last + 1,
    0 <= last < pieces.size
  decreases last + 1 - first

  if first > last { return first }
  total = total_from(entries, pieces, first, last, video_seconds)
  if keeps(pieces[first], entries, pieces[last].to, total, video_seconds) { return first }
  first_kept(entries, pieces, first + 1, last, video_seconds)
}
