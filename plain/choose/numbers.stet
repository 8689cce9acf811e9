// A line such as "2. 1:30" is read twice: first with its number as its title, and then as a bare
// time, whose title is on the line beside it.

import ../read/entry { Entry, are_in }
import ../scan

// Says whether a list with no 0:00 is such a second reading. That leaves out the lines with no
// title beside them, so what's left of a refused schedule could rise or add up by chance.
pub fn is_second_try(text: Str, list: [Entry]) -> Bool {
  proved require are_in(list, text)
  claim never panics
  claim terminates

  list is [first, ..] and first.seconds > 0 and list.any(entry => replaces_number(text, entry))
}

fn replaces_number(text: Str, entry: Entry) -> Bool {
  proved require entry.is_in(text)
  claim never panics
  claim terminates

  (time, title) = (entry.time.from, entry.title.from)
  text.bytes[..scan.skip_decoration_back(text, time)] is [.., '0'..='9']
    and text.bytes[min(time, title)..max(time, title)].has('\n')
}
