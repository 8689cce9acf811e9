// A line such as "2. 1:30" is read twice: first with its number as its title, and then as a bare
// time, whose title is on the line beside it.

import ../read/entry { Entry, are_in }
import ../read/lookalikes
import ../read/stamps { stamp_at }
import ../read/titles { is_list_number }
import ../scan { Span }

// Says whether a list with no 0:00 is such a second reading. That leaves out the lines with no
// title beside them, so what's left of a refused schedule could rise or add up by chance.
pub fn is_second_try(text: Str, list: [Entry]) -> Bool {
  proved require are_in(list, text)
  claim never panics
  claim terminates

  list is [first, ..] and first.seconds > 0 and list.any(entry => replaces_number(text, entry))
}

fn replaces_number(text: Str, entry: Entry) -> Bool {
  proved require entry.is_in(text)
  claim never panics
  claim terminates

  (time, title) = (entry.time.from, entry.title.from)
  text.bytes[..scan.skip_decoration_back(text, time)] is [.., '0'..='9']
    and text.bytes[min(time, title)..max(time, title)].has('\n')
}

// Recognizes the titles of "2. 1:30" and "John 3:16".
pub fn is_number_or_book(text: Str, title: Span) -> Bool {
  proved require title.is_in(text)
  claim never panics
  claim terminates

  if is_list_number(text, title) { return true }
  from = scan.skip_decoration(text, title.to)
  colon = scan.first_colon(text, Span { from, to: from + 4 }) else return false
  stamp_at(text, colon) is some(stamp) and lookalikes.of(text, stamp) == :scripture
}
