// Cuts a layout's entries into blocks, in one pass. Both readings then work a block at a time.

import ../choose/blocks as plain_blocks { max_lines_between }
import ./entries { Entry }

// The entries in from..to are evenly spaced, and don't go back to 0:00.
pub data Block {
  from: Size,
  to: Size,
  starts_list: Bool,  // It can't be in the same list as the block before it.
  is_rising: Bool,
} where from < to

pub inline fn cut(entries: [Entry], edit blocks: List<Block>) {
  blocks.clear()
  var from: Size = 0
  while from < entries.size {
    block = block_at(entries, from)
    blocks.push(block)
    from = block.to
  }
}

inline fn block_at(entries: [Entry], from: Size) -> Block {
  require from < entries.size

  widest = max_lines_between + 1
  var to = from + 1, is_rising = true, seconds = entries[from].stamp.seconds
  var gap = gap_before(entries, to, widest), limit = min(gap_before(entries, from, widest), widest)
  while to < entries.size {
    (next_gap, next_seconds) = (gap_before(entries, to + 1, widest), entries[to].stamp.seconds)
    if gap > min(limit, next_gap) or (next_seconds == 0 and seconds > 0) { break }
    is_rising &= seconds < next_seconds
    (limit, gap, seconds) = (gap, next_gap, next_seconds)
    to += 1
  }

  Block {
    from,
    to,
    starts_list: from == 0 or must_start_list(entries[from - 1], entries[from]),
    is_rising,
  }
}

inline fn must_start_list(previous: Entry, entry: Entry) -> Bool {
  goes_back_to_zero = entry.stamp.seconds == 0 and previous.stamp.seconds > 0
  goes_back_to_zero or entry.line - previous.line > max_lines_between + 1
}

inline fn gap_before(entries: [Entry], i: Size, at_ends: Int) -> Int {
  if 0 < i < entries.size { entries[i].line - entries[i - 1].line } else { at_ends }
}
