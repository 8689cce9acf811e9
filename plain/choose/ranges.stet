// By itself, "Mark 1:32 - 4:10" is a verse and a start. In a list that begins with a range from
// 0:00, it's a range.

part proofs/ranges

import ../../terms/text as terms { line_start }
import ../read/entry { Entry, are_in }
import ../read/sound { are_sound, end_their_lines, ends_in_time, is_sound }
import ../read/stamps { stamps_among_ranges }
import ../read/titles { trimmed }
import ../scan { Span }
import ./blocks

// Takes entries that end in their times, and reads those in such a list again.
pub fn reread(text: Str, take entries: List<Entry>) -> List<Entry> {
  proved require are_in(entries, text)
  spec given = old entries
  claim are_in(result, text), result.size == given.size
  claim every i, entry in result { is_reading_of(text, entry, given[i]) }
  claim result == given or (any entry in given { entry.stamp().opens_ranges() })
  claim never panics
  claim terminates

  var is_among_ranges = false
  for i in 0..entries.size {
    invariant (entries == given and not is_among_ranges)
      or (any entry in given { entry.stamp().opens_ranges() })

    if entries[i].seconds == 0 {
      is_among_ranges = entries[i].is_range
    } else if is_among_ranges {
      is_among_ranges = not blocks.must_start_list(entries, i)
      if is_among_ranges and not entries[i].is_range { entries[i] = as_range(text, entries[i]) }
    }
  }

  entries
}

fn as_range(text: Str, entry: Entry) -> Entry {
  proved require entry.is_in(text)
  claim result.is_in(text), is_reading_of(text, result, entry)
  claim never panics
  claim terminates

  line = scan.line_around(text, entry.time.from)
  last = stamps_among_ranges(text, line).last() else return entry
  if not last.is_range or last.span.from <= entry.title.from { return entry }
  Entry(last, trimmed(text, Span { from: entry.title.from, to: last.span.from }), entry.line)
}
