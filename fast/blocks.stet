// Cuts a layout's entries into blocks, in one pass. Both readings then work a block at a time.

import ../plain/choose/blocks as plain_blocks { is_block, max_lines_between }
import ../plain/read/entry { Entry }
import ./picks { are_rising }

// The entries in from..to are evenly spaced, and don't go back to 0:00.
pub data Block {
  from: Size,
  to: Size,
  starts_list: Bool,  // It can't be in the same list as the block before it.
  is_rising: Bool,    // If this is false, it may be rising all the same.
} where from < to

// It's one of the plain scan's blocks, and is in order if it says so.
pub spec fn Block.is_of(self, entries: [Entry]) -> Bool {
  @to <= entries.size
    and @to == plain_blocks.end_of(entries, @from)
    and @starts_list == (@from == 0 or plain_blocks.must_start_list(entries, @from))
    and (not @is_rising or are_rising(entries, @from, @to))
}

pub spec fn are_blocks_of(blocks: [Block], entries: [Entry]) -> Bool {
  are_first_blocks_of(blocks, entries) and end_of_first(blocks, blocks.size) == entries.size
}

spec fn are_first_blocks_of(blocks: [Block], entries: [Entry]) -> Bool {
  (every k, block in blocks { block.from == end_of_first(blocks, k) })
    and (every block in blocks { block.is_of(entries) })
    and (every k in 0..blocks.size {
      every j in 0..k { blocks[j].to <= blocks[k].from }
    })
}

pub spec fn end_of_first(blocks: [Block], count: Int) -> Int {
  require 0 <= count <= blocks.size

  if count == 0 { 0 } else { blocks[count - 1].to }
}

pub inline fn cut(entries: [Entry], edit blocks: List<Block>) {
  claim are_blocks_of(blocks, entries)
  claim never panics
  claim terminates

  blocks.clear()
  var from: Size = 0
  while from < entries.size {
    invariant are_first_blocks_of(blocks, entries)
    invariant end_of_first(blocks, blocks.size) == from and blocks.size <= from <= entries.size

    block = block_at(entries, from)
    blocks.push(block)
    from = block.to
  }
}

inline fn block_at(entries: [Entry], from: Size) -> Block {
  require from < entries.size
  claim result.from == from
  claim is_block(entries, from, result.to)
  claim result.is_of(entries)
  claim never panics

  starts_list = from == 0 or must_start_list(entries[from - 1], entries[from])
  single = Block { from, to: from + 1, starts_list, is_rising: true }
  if from + 1 == entries.size { return single }

  // No gap inside a block is wider than the one before or after it, so they're all the same.
  gap = entries[from + 1].line - entries[from].line
  if gap > widest_gap or (from > 0 and gap > entries[from].line - entries[from - 1].line) {
    return single
  }

  var is_rising = true
  for i in from + 1..entries.size {
    // Every gap so far is the same, so the plain scan has started no block yet.
    invariant every j in from + 1..i {
      entries[j].line - entries[j - 1].line == gap and not plain_blocks.must_start_list(entries, j)
    }

    invariant not is_rising or are_rising(entries, from, i)

    (previous, entry) = (entries[i - 1], entries[i])
    next_gap = entry.line - previous.line
    if next_gap != gap or goes_back_to_zero(previous, entry) {
      return Block { from, to: if next_gap < gap { i - 1 } else { i }, starts_list, is_rising }
    }

    is_rising &= previous.seconds < entry.seconds
  }

  Block { from, to: entries.size, starts_list, is_rising }
}

const widest_gap = max_lines_between + 1

inline fn must_start_list(previous: Entry, entry: Entry) -> Bool {
  goes_back_to_zero(previous, entry) or entry.line - previous.line > widest_gap
}

inline fn goes_back_to_zero(previous: Entry, entry: Entry) -> Bool {
  entry.seconds == 0 and previous.seconds > 0
}
