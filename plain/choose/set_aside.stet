// Decides which side lists are set aside, and leaves their lines out of the search for chapters.

part proofs/set_aside

import ../../terms/text as terms { share_a_line }
import ../read/entry { Entry, Layout, are_in }
import ../read/model { all_entries }
import ../read/ranges { opens_ranges, stamps_in }
import ../read/side_lists { Head, SideList, all_heads, are_heads_in }
import ../read/sound { are_sound }
import ../scan { Span }
import ./blocks { max_lines_between }
import ./notes
import ./reasons { NoChapters }
import ./sections

// Returns the side lists that the heads begin, apart from those that are sections of another list.
pub fn of(
  text: Str,
  heads: [Head],
  time_first: [Entry],
  time_last: [Entry],
  one_line: [Entry],
  video_seconds: Int,
) -> List<SideList> {
  proved require are_heads_in(heads, text), are_in(time_first, text), are_in(time_last, text)
  proved require time_last == all_entries(text, :time_last)
  claim are_side_lists_in(result, text), result.size <= heads.size
  claim never panics
  claim terminates

  var found = List<SideList>()
  if heads.is_empty() { return found }

  // No side list is known yet, so every line counts here.
  var prepared = copy time_last
  prepare(text, edit prepared, :time_last, [])
  var starting = Reader { rest: time_first, ends_in_time: false }
  var ending = Reader { rest: prepared, ends_in_time: true }
  for i, head in heads {
    invariant every list in found { i == heads.size or list.span.to < heads[i].span.from }

    starting.read_to(text, head.span.from, video_seconds)
    ending.read_to(text, head.span.from, video_seconds)
    is_section = starting.carries_on(head, one_line) or ending.carries_on(head, one_line)
    if is_section and head.kind is not :correction { continue }

    // If another head comes next, this list ends either way. Asking `stands_alone` of every note in
    // a row would go back over all the others each time.
    (next_line, next_head) = (head.span.to + 1, heads.get(i + 1)?.span.from else (text.size + 1))
    is_alone = next_line == next_head or notes.stands_alone(text, head, found, time_first, prepared)
    list = side_lists.list_of(text, head, if is_alone { next_line } else { next_head })
    starting.skip_to(list.span.to)
    ending.skip_to(list.span.to)
    found.push(list)
  }

  found
}

// Goes down one layout's entries. `last` is the latest that it has read, if that's in a list that
// starts at 0:00.
type Reader { rest: [Entry], ends_in_time: Bool, last: Entry? = none }

fn Reader.read_to(edit self, text: Str, at: Size, video_seconds: Int) {
  proved require are_in(@rest, text)
  claim are_in(@rest, text)
  claim never panics
  claim terminates

  entries = @rest[..count_before(@rest, at)]
  @skip_to(at)

  var from: Size = 0
  while from < entries.size {
    is_from_zero = entries[from].seconds == 0 or (from == 0 and @is_followed_by(entries[0]))
    from = sections.extent_of_list(text, entries, from, @ends_in_time, video_seconds).next
    @last = if is_from_zero { entries[from - 1] } else { none }
  }
}

fn Reader.skip_to(edit self, at: Size) { @rest = @rest[count_before(@rest, at)..] }

fn Reader.is_followed_by(self, entry: Entry) -> Bool {
  @last is some(last)
    and last.seconds < entry.seconds
    and entry.line - last.line <= max_lines_between + 1
}

// Says whether the head's timed line carries on a list from 0:00. A list on one line is also an
// entry that starts with its first time, but no other line can join it.
fn Reader.carries_on(self, head: Head, one_line: [Entry]) -> Bool {
  (last, next) = (@last else return false, @rest.first() else return false)
  next.time.from < head.span.to
    and @is_followed_by(next)
    and one_line.get(count_before(one_line, last.time.from))?.line != last.line
}

fn count_before(entries: [Entry], at: Size) -> Size {
  entries.partition_point(entry => entry.time.from < at)
}

pub fn corrections_in(side_lists: [SideList]) -> List<SideList> {
  claim never panics
  claim terminates

  side_lists.filter(list => list.kind is :correction)
}

// Turns a layout's entries, which were read a line at a time, into those that its lists are chosen
// from. Side lists count as blank lines, so they neither begin nor end a list of ranges.
pub inline fn prepare(
  text: Str,
  edit entries: List<Entry>,
  layout: Layout,
  side_lists: [SideList],
) {
  proved require entries == all_entries(text, layout), are_side_lists_in(side_lists, text)
  claim entries == entries_left(text, layout, side_lists)
  claim never panics
  claim terminates

  proof sound.entries_are_sound(text, layout)
  if not side_lists.is_empty() { remove_side_lists(edit entries, side_lists) }
  if layout is :time_last and entries.any(entry => opens_ranges(entry.stamp())) {
    entries = ranges.reread(text, entries)
  }
}

// This is `retain`, which the prover can't follow in code that a spec function calls.
fn remove_side_lists(edit entries: List<Entry>, side_lists: [SideList]) {
  proved require are_in_order(side_lists)
  spec given = old entries
  claim entries == given.filter(entry => is_left(entry, side_lists))
  claim never panics
  claim terminates

  var kept: Size = 0
  for i in 0..entries.size {
    invariant kept <= i and entries.size == given.size and entries[i..] == given[i..]
    invariant entries[..kept] == given[..i].filter(entry => is_left(entry, side_lists))

    entry = entries[i]
    if is_outside(entry.time.from, side_lists) and is_outside(entry.title.from, side_lists) {
      entries[kept] = entry
      kept += 1
    }
  }

  entries.truncate(kept)
}

fn is_outside(at: Size, side_lists: [SideList]) -> Bool {
  proved require are_in_order(side_lists)
  claim result == is_in_none(at, side_lists)
  claim never panics

  list = last_before(side_lists, at + 1) else return true
  list.span.to < at
}

// Returns the last side list that starts before `at`.
pub inline fn last_before(side_lists: [SideList], at: Int) -> read SideList? {
  side_lists.get(side_lists.partition_point(list => list.span.from < at) - 1)
}

// Gives the reason for finding no chapters when the corrections have been set aside.
pub fn reason_beside(text: Str, corrections: [SideList], reason: NoChapters) -> NoChapters {
  proved require are_in_order(corrections)
  claim never panics
  claim terminates

  if corrections.is_empty() { return reason }
  var at: Size = 0
  while scan.first_colon(text, Span { from: at, to: text.size }) is some(colon) {
    line = scan.line_around(text, colon)
    if is_outside(colon, corrections) and not stamps_in(text, line).is_empty() { return reason }
    scan.advance(edit at, line.to)
  }

  :only_corrections
}
