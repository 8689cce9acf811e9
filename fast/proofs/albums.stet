part of albums

spec fn are_same_cuts(pieces: [Piece], blocks: [Block]) -> Bool {
  pieces.size == blocks.size
    and (every k, block in blocks { pieces[k].from == block.from and pieces[k].to == block.to })
}

// Both scans cut the entries in the same places.
proof fn pieces_are_blocks(entries: [Entry], pieces: [Piece], blocks: [Block], count: Int) {
  require are_pieces_of(pieces, entries), are_blocks_of(blocks, entries)
  require every piece in pieces { piece.is_block_of(entries) }
  require 0 <= count <= min(pieces.size, blocks.size)
  decreases count
  claim every k in 0..count {
    pieces[k].from == blocks[k].from and pieces[k].to == blocks[k].to
  }

  claim (count == pieces.size) == (count == blocks.size)

  if count > 0 { pieces_are_blocks(entries, pieces, blocks, count - 1) }
}
