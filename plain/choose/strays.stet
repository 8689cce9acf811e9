// A stray is a lookalike that a blank line sets apart, before or after an album. It's no track if
// the tracks add up without it.

import ../read/entry { Entry, are_in }
import ../read/lookalikes
import ../read/side_lists { SideList }
import ../scan
import ./set_aside { last_before }
import ./blocks
import ./stretches { Piece, are_pieces_of }

// Strays only matter at the ends of a block.
pub fn may_be_among(text: Str, entries: [Entry]) -> Bool {
  proved require are_in(entries, text)
  claim never panics
  claim terminates

  if not have_room(entries) { return false }
  var from: Size = 0
  while from < entries.size {
    to = blocks.end_of(entries, from)
    if lookalikes.of(text, entries[from].stamp()) is not none
        or lookalikes.of(text, entries[to - 1].stamp()) is not none {
      return true
    }

    from = to
  }

  false
}

// It takes two tracks, a stray and a line between them.
pub inline fn have_room(entries: [Entry]) -> Bool {
  entries is [first, _, .., last] and last.line - first.line != entries.size - 1
}

// Makes a piece of each entry. A stretch is still whole blocks, less any strays at their ends.
pub fn pieces_of(text: Str, entries: [Entry], side_lists: [SideList]) -> List<Piece> {
  proved require are_in(entries, text)
  claim are_pieces_of(result, entries)
  claim never panics
  claim terminates

  (before, after) = (are_before(text, entries, side_lists), are_after(text, entries, side_lists))
  var pieces =
    List.filled_by(entries.size, i => Piece { from: i, to: i + 1, start: :barred, end: :barred })
  var from: Size = 0
  while from < entries.size {
    invariant are_single(pieces, entries)

    to = blocks.end_of(entries, from)
    for i in from..to {
      invariant are_single(pieces, entries)

      pieces[i].start = if before[i] { :stray } else { :allowed }
      if not before[i] { break }
    }

    for i in reverse from..to {
      invariant are_single(pieces, entries)

      pieces[i].end = if after[i] { :stray } else { :allowed }
      if not after[i] { break }
    }

    scan.advance(edit from, to)
  }

  pieces
}

spec fn are_single(pieces: [Piece], entries: [Entry]) -> Bool {
  pieces.size == entries.size
    and (every i, piece in pieces { piece.from == i and piece.to == i + 1 })
}

// Says which entries would be strays before an album. They're lookalikes as far as a blank line.
fn are_before(text: Str, entries: [Entry], side_lists: [SideList]) -> List<Bool> {
  proved require are_in(entries, text)
  claim result.size == entries.size
  claim never panics
  claim terminates

  var found = List.filled(entries.size, false)
  for i in reverse 1..entries.size {
    found[i - 1] = (found[i] or are_apart(text, entries[i - 1], entries[i], side_lists))
      and lookalikes.of(text, entries[i - 1].stamp()) is not none
  }

  found
}

// Says which entries would be strays after an album.
fn are_after(text: Str, entries: [Entry], side_lists: [SideList]) -> List<Bool> {
  proved require are_in(entries, text)
  claim result.size == entries.size
  claim never panics
  claim terminates

  var found = List.filled(entries.size, false)
  for i in 1..entries.size {
    found[i] = (found[i - 1] or are_apart(text, entries[i - 1], entries[i], side_lists))
      and lookalikes.of(text, entries[i].stamp()) is not none
  }

  found
}

// Says whether a blank line comes between two entries. A side list counts as one.
pub fn are_apart(text: Str, above: Entry, below: Entry, side_lists: [SideList]) -> Bool {
  proved require above.is_in(text), below.is_in(text)
  claim never panics
  claim terminates

  if below.line - above.line < 2 { return false }
  if last_before(side_lists, below.time.from) is some(list) and above.time.from < list.span.from {
    return true
  }

  var at = scan.end_of_line(text, above.time.from)
  while at < below.time.from {
    end = scan.end_of_line(text, at + 1)
    if text[at..end].is_blank() { return true }
    scan.advance(edit at, end)
  }

  false
}
