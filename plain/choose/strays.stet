// A stray is a lookalike that a blank line sets apart, before or after an album. It's no track if
// the tracks add up without it.

import ../read/entry { Entry, are_in, is_part_of, slice_is_part }
import ../read/lookalikes
import ../read/side_lists { SideList }
import ../scan
import ./set_aside { are_side_lists_in, last_before }
import ./blocks
import ./durations { slack, total_of }
import ./headed

// Returns the stretch that adds up with the fewest strays, or else the `longest`.
pub fn prefer_none(
  text: Str,
  entries: [Entry],
  longest: [Entry],
  side_lists: [SideList],
  video_seconds: Int,
) -> [Entry] {
  from entries, longest
  require video_seconds > 0
  proved require are_in(entries, text)
  claim result == longest
    or (is_part_of(result, entries)
      and (total_of(result, video_seconds) - video_seconds).abs() <= video_seconds / 20)
  claim never panics
  claim terminates

  if not may_be_among(text, entries) { return longest }
  list = find_list(entries, places_of(text, entries, side_lists), video_seconds)
  if list.is_empty() { longest } else { list }
}

// Says whether an album begins under a chapters heading, or the strays before it do.
pub fn is_headed(text: Str, entries: [Entry], album: [Entry], side_lists: [SideList]) -> Bool {
  require not album.is_empty()
  proved require are_in(entries, text), are_in(album, text), are_side_lists_in(side_lists, text)
  claim if album.size == entries.size { result == headed.is_headed(text, album[0], side_lists) }
  claim never panics
  claim terminates

  if headed.is_headed(text, album[0], side_lists) { return true }
  if album.size == entries.size { return false }

  first = entries.find_where(entry => entry.time == album[0].time) else return false
  if first == 0 or not are_apart(text, entries[first - 1], album[0], side_lists) { return false }
  for i in reverse 0..first {
    if blocks.must_start_list(entries, i + 1) or lookalikes.of(text, entries[i].stamp()) is none {
      break
    }

    if headed.is_headed(text, entries[i], side_lists) { return true }
  }

  false
}

// Strays only matter at the ends of a block.
pub fn may_be_among(text: Str, entries: [Entry]) -> Bool {
  proved require are_in(entries, text)
  claim never panics
  claim terminates

  if not have_room(entries) { return false }
  var from: Size = 0
  while from < entries.size {
    to = blocks.end_of(entries, from)
    if lookalikes.of(text, entries[from].stamp()) is not none
        or lookalikes.of(text, entries[to - 1].stamp()) is not none {
      return true
    }

    from = to
  }

  false
}

// It takes two tracks, a stray and a line between them.
pub inline fn have_room(entries: [Entry]) -> Bool {
  entries is [first, _, .., last] and last.line - first.line != entries.size - 1
}

// An entry `is_before` if it would be a stray before an album, and `is_after` if it would after
// one. An album is whole blocks, less any strays at its ends.
data Place {
  is_before: Bool = false,
  is_after: Bool = false,
  may_be_first: Bool = false,
  may_be_last: Bool = false,
}

fn places_of(text: Str, entries: [Entry], side_lists: [SideList]) -> List<Place> {
  proved require are_in(entries, text)
  claim result.size == entries.size
  claim never panics
  claim terminates

  var places = List.filled(entries.size, Place {}), from: Size = 0
  while from < entries.size {
    to = blocks.end_of(entries, from)
    places[from].may_be_first = true
    places[to - 1].may_be_last = true
    scan.advance(edit from, to)
  }

  for i in 1..entries.size {
    places[i].is_after = (places[i - 1].is_after
        or are_apart(text, entries[i - 1], entries[i], side_lists))
      and lookalikes.of(text, entries[i].stamp()) is not none
  }

  for i in reverse 1..entries.size {
    places[i - 1].is_before = (places[i].is_before
        or are_apart(text, entries[i - 1], entries[i], side_lists))
      and lookalikes.of(text, entries[i - 1].stamp()) is not none
    places[i - 1].may_be_last |= places[i].is_after and places[i].may_be_last
  }

  for i in 1..entries.size {
    places[i].may_be_first |= places[i - 1].is_before and places[i - 1].may_be_first
  }

  places
}

// Says whether a blank line comes between two entries. A side list counts as one.
fn are_apart(text: Str, above: Entry, below: Entry, side_lists: [SideList]) -> Bool {
  proved require above.is_in(text), below.is_in(text)
  claim never panics
  claim terminates

  if below.line - above.line < 2 { return false }
  if last_before(side_lists, below.time.from) is some(list) and above.time.from < list.span.from {
    return true
  }

  var at = scan.end_of_line(text, above.time.from)
  while at < below.time.from {
    end = scan.end_of_line(text, at + 1)
    if text[at..end].is_blank() { return true }
    scan.advance(edit at, end)
  }

  false
}

// Does what `durations.find_list` does, but leaves out the strays that a stretch can do without.
fn find_list(entries: [Entry], places: [Place], video_seconds: Int) -> [Entry] {
  from entries
  require video_seconds > 0, places.size == entries.size
  claim is_part_of(result, entries)
  claim result.is_empty()
    or (total_of(result, video_seconds) - video_seconds).abs() <= video_seconds / 20
  claim never panics
  claim terminates

  // `past_strays` is where the best stretch would start without the strays that have been dropped.
  var best = entries[..0], from: Size = 0, past_strays: Size = 0, total: i128 = 0, adds_up = false
  for i, entry in entries {
    invariant from <= i and total == total_of(entries[from..i], video_seconds)

    end = i + 1
    if i > 0 and blocks.must_start_list(entries, i) { (from, total, adds_up) = (i, 0, false) }
    if entry.seconds == 0 or entry.is_range {
      (from, total) = (end, 0)
      adds_up = false
      continue
    }

    total += total_of(entries[i..end], video_seconds)
    adds_up &= places[i].is_after
    if adds_up or not places[i].may_be_last { continue }

    while from < end {
      invariant from <= end and total == total_of(entries[from..end], video_seconds)

      (place, rest) = (places[from], total - total_of(entries[from..from + 1], video_seconds))
      is_spare = place.is_before and video_seconds - rest <= slack(end - from - 1, video_seconds)
      is_over = total - video_seconds > slack(end - from, video_seconds)
      if place.may_be_first and not is_spare and not is_over { break }
      if place.is_before and from == past_strays { past_strays += 1 }
      (from, total) = (from + 1, rest)
    }

    adds_up = video_seconds - total <= slack(end - from, video_seconds)
    proof slice_is_part(entries, from, end)
    if adds_up and (from == past_strays or end - from > best.size) {
      (best, past_strays) = (entries[from..end], from)
    }
  }

  best
}
