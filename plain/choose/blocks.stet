// A block is a stretch of entries that look like one list on the page: they're evenly spaced, and
// don't go back to 0:00. A list may be several blocks, with headings or blank lines between them.

import ../read/entry { Entry }

// This leaves room for a heading, or for a chapter's summary and links.
pub const max_lines_between = 8

// Returns the index after the last entry of the block that starts at `from`.
pub fn end_of(entries: [Entry], from: Size) -> Size {
  require from < entries.size
  claim from < result <= entries.size
  claim is_block(entries, from, result)
  claim never panics

  for i in from + 1..entries.size {
    if must_start_list(entries, i) { return i }
    gap = gap_before(entries, i)
    if i >= 2 and gap > gap_before(entries, i - 1) { return i }
    if i + 1 < entries.size and gap > gap_before(entries, i + 1) { return i }
  }

  entries.size
}

pub spec fn is_block(entries: [Entry], from: Int, to: Int) -> Bool {
  0 <= from < to <= entries.size
    and (to == entries.size or starts_block(entries, to))
    and (every i in from + 1..to { not starts_block(entries, i) })
}

pub spec fn starts_block(entries: [Entry], i: Int) -> Bool {
  require 1 <= i < entries.size

  must_start_list(entries, i)
    or (i >= 2 and gap_before(entries, i) > gap_before(entries, i - 1))
    or (i + 1 < entries.size and gap_before(entries, i) > gap_before(entries, i + 1))
}

// Says whether entries[i] can't be in the same list as the entry before it.
pub fn must_start_list(entries: [Entry], i: Size) -> Bool {
  require 1 <= i < entries.size

  goes_back_to_zero = entries[i].seconds == 0 and entries[i - 1].seconds > 0
  goes_back_to_zero or gap_before(entries, i) > max_lines_between + 1
}

fn gap_before(entries: [Entry], i: Size) -> Int {
  require 1 <= i < entries.size

  entries[i].line - entries[i - 1].line
}
