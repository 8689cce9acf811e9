// A line such as "2. 1:30" is read twice: first with its number as its title, and then as a bare
// time, whose title is on the line beside it.

import ../read/entry { Entry, are_in }
import ../read/lookalikes
import ../read/stamps { stamp_at }
import ../read/titles { is_list_number }
import ../scan { Span }

// Says whether a list with no 0:00 is such a second reading. That leaves out the lines with no
// title beside them, so what's left of a refused schedule could rise or add up by chance.
pub fn is_second_try(text: Str, list: [Entry]) -> Bool {
  proved require are_in(list, text)
  claim never panics
  claim terminates

  list is [first, ..] and first.seconds > 0 and list.any(entry => replaces_number(text, entry))
}

fn replaces_number(text: Str, entry: Entry) -> Bool {
  proved require entry.is_in(text)
  claim never panics
  claim terminates

  (time, title) = (entry.time.from, entry.title.from)
  text.bytes[..scan.skip_decoration_back(text, time)] is [.., '0'..='9']
    and text.bytes[min(time, title)..max(time, title)].has('\n')
}

// Counts the titles that are numbers, if there are several and any others are from verses.
pub fn count_among_verses(text: Str, titles: [Span]) -> Size? {
  proved require every title in titles { title.is_in(text) }
  claim if result is some(count) {
    2 <= count <= titles.size and (any title in titles { is_list_number(text, title) })
  }

  claim never panics
  claim terminates

  if not titles.all(title => is_list_number(text, title) or is_book(text, title)) { return none }
  count = titles.count(title => is_list_number(text, title))
  if count >= 2 { count } else { none }
}

// Recognizes the title of "John 3:16".
fn is_book(text: Str, title: Span) -> Bool {
  proved require title.is_in(text)
  claim never panics
  claim terminates

  from = scan.skip_decoration(text, title.to)
  colon = scan.first_colon(text, Span { from, to: from + 4 }) else return false
  stamp_at(text, colon) is some(stamp) and lookalikes.of(text, stamp) == :scripture
}
