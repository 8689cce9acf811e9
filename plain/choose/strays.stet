// A stray is a lookalike that a blank line sets apart, before or after an album. It's no track if
// the tracks add up without it.

import ../read/entry { Entry, are_in }
import ../read/lookalikes
import ../read/side_lists { SideList }
import ../scan
import ./set_aside { last_before }
import ./blocks
import ./stretches { Piece, are_pieces_of, are_pieces_to }

// Strays only matter at the ends of a block.
pub fn may_be_among(text: Str, entries: [Entry]) -> Bool {
  proved require are_in(entries, text)
  claim never panics
  claim terminates

  if not have_room(entries) { return false }
  var from: Size = 0
  while from < entries.size {
    to = blocks.end_of(entries, from)
    if is_lookalike(text, entries[from]) or is_lookalike(text, entries[to - 1]) { return true }

    from = to
  }

  false
}

// It takes two tracks, a stray and a line between them.
pub inline fn have_room(entries: [Entry]) -> Bool {
  entries is [first, _, .., last] and last.line - first.line != entries.size - 1
}

// Cuts each block into the strays at its ends, one to a piece, and the tracks between them.
pub fn pieces_of(text: Str, entries: [Entry], side_lists: [SideList]) -> List<Piece> {
  proved require are_in(entries, text)
  claim are_pieces_of(result, entries)
  claim never panics
  claim terminates

  sides = sides_of(text, entries, side_lists)
  var pieces = List<Piece>(), from: Size = 0
  pieces.reserve(entries.size)
  while from < entries.size {
    invariant pieces.size <= from <= entries.size and are_pieces_to(pieces, from)

    end = blocks.end_of(entries, from)
    var tracks_from = from, tracks_to = end
    while tracks_from < end and sides[tracks_from].is_before { tracks_from += 1 }
    while tracks_to > from and sides[tracks_to - 1].is_after { tracks_to -= 1 }

    while from < end {
      to = if tracks_from <= from < tracks_to { tracks_to } else { from + 1 }
      pieces.push(Piece {
        from,
        to,
        start: if from < tracks_from {
          :stray
        } else if from == tracks_from {
          :allowed
        } else {
          :barred
        },
        end: if to > tracks_to { :stray } else if to == tracks_to { :allowed } else { :barred },
      })

      scan.advance(edit from, to)
    }
  }

  pieces
}

// Says whether an entry would be a stray before an album, and whether it would after one.
data Sides { is_before: Bool = false, is_after: Bool = false }

// A stray has nothing but lookalikes between it and the blank line.
fn sides_of(text: Str, entries: [Entry], side_lists: [SideList]) -> List<Sides> {
  proved require are_in(entries, text)
  claim result.size == entries.size
  claim never panics
  claim terminates

  var sides = List.filled(entries.size, Sides {}), last_gap: Size = 0
  for i in 1..entries.size {
    is_apart = are_apart(text, entries[i - 1], entries[i], side_lists)
    sides[i].is_after = (is_apart or sides[i - 1].is_after) and is_lookalike(text, entries[i])
    if not is_apart { continue }

    for k in reverse last_gap..i {
      if not is_lookalike(text, entries[k]) { break }
      sides[k].is_before = true
    }

    last_gap = i
  }

  sides
}

inline fn is_lookalike(text: Str, entry: Entry) -> Bool {
  proved require entry.is_in(text)

  lookalikes.of(text, entry.stamp()) is not none
}

// Says whether a blank line comes between two entries. A side list counts as one.
pub fn are_apart(text: Str, above: Entry, below: Entry, side_lists: [SideList]) -> Bool {
  proved require above.is_in(text), below.is_in(text)
  claim never panics
  claim terminates

  if below.line - above.line < 2 { return false }
  if last_before(side_lists, below.time.from) is some(list) and above.time.from < list.span.from {
    return true
  }

  var at = scan.end_of_line(text, above.time.from)
  while at < below.time.from {
    end = scan.end_of_line(text, at + 1)
    if text[at..end].is_blank() { return true }
    scan.advance(edit at, end)
  }

  false
}
