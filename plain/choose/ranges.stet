// By itself, "Mark 1:32 - 4:10" is a verse and a start. In a list that begins with a range from
// 0:00, it's a range.

import ../read/entry { Entry, are_in }
import ../read/stamps { stamps_among_ranges }
import ../read/titles { trimmed }
import ../scan { Span }
import ./blocks

// Takes entries that end in their times, and reads those in such a list again.
pub fn reread(text: Str, take entries: List<Entry>) -> List<Entry> {
  proved require are_in(entries, text)
  claim are_in(result, text)
  claim never panics
  claim terminates

  var is_among_ranges = false
  for i in 0..entries.size {
    if entries[i].seconds == 0 {
      is_among_ranges = entries[i].is_range
    } else if is_among_ranges {
      is_among_ranges = not blocks.must_start_list(entries, i)
      if is_among_ranges and not entries[i].is_range { entries[i] = as_range(text, entries[i]) }
    }
  }

  entries
}

fn as_range(text: Str, entry: Entry) -> Entry {
  proved require entry.is_in(text)
  claim result.is_in(text)
  claim never panics
  claim terminates

  line = scan.line_around(text, entry.time.from)
  range = stamps_among_ranges(text, line).last() else return entry
  if not entry.title.from < range.span.from < entry.time.from { return entry }
  Entry(range, trimmed(text, Span { from: entry.title.from, to: range.span.from }), entry.line)
}
