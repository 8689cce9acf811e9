// Says which of a layout's entries are its album, whose times are durations. The evidence for that
// reading is that they add up to the video's length.

import ../read/entry { Entry, are_in, part_of_part }
import ../read/lookalikes
import ../read/side_lists { SideList }
import ./blocks
import ./durations
import ./headed
import ./noise
import ./set_aside { are_side_lists_in }
import ./strays
import ./stretches { adds_up_in, whole_blocks }

// The album is the longest stretch that adds up, without its strays if it can spare them. But one
// under a chapters heading comes before any other. The result is empty if there's no album.
pub fn find(text: Str, entries: [Entry], side_lists: [SideList], video_seconds: Int) -> [Entry] {
  from entries
  require video_seconds > 0
  proved require are_in(entries, text), are_side_lists_in(side_lists, text)
  claim result.is_empty() or adds_up_in(result, entries, video_seconds)
  claim are_in(result, text)
  claim never panics
  claim terminates

  if entries.size < 2 { return entries[..0] }
  album = without_strays(text, entries, side_lists, video_seconds)
    else stretches.longest(entries, whole_blocks(entries), video_seconds)
  if album.is_empty()
      or album.size == entries.size
      or headed.is_headed(text, album[0], side_lists) {
    return album
  }

  under_heading(text, entries, side_lists, video_seconds) else album
}

// Returns none if no block could have a stray, or if nothing adds up once the spare ones are left
// out.
pub fn without_strays(
  text: Str,
  entries: [Entry],
  side_lists: [SideList],
  video_seconds: Int,
) -> [Entry]? {
  from entries
  require video_seconds > 0
  proved require are_in(entries, text)
  claim if result is some(album) {
    not album.is_empty() and adds_up_in(album, entries, video_seconds)
  }

  claim result is none or strays.may_be_among(text, entries)
  claim never panics
  claim terminates

  if not strays.may_be_among(text, entries) { return none }
  album = stretches.longest(entries, strays.pieces_of(text, entries, side_lists), video_seconds)
  if album.is_empty() { none } else { album }
}

// Returns the longest album that begins under a chapters heading, if it would make chapters.
pub fn under_heading(
  text: Str,
  entries: [Entry],
  side_lists: [SideList],
  video_seconds: Int,
) -> [Entry]? {
  from entries
  require video_seconds > 0
  proved require are_in(entries, text), are_side_lists_in(side_lists, text)
  claim if result is some(album) {
    album.size >= 2 and adds_up_in(album, entries, video_seconds)
  }

  claim never panics
  claim terminates

  var pieces = whole_blocks(entries)
  for i in 0..pieces.size {
    is_first = headed.is_headed(text, entries[pieces[i].from], side_lists)
    pieces[i].start = if is_first { :heading } else { :barred }
  }

  longest = stretches.longest(entries, pieces, video_seconds)
  album = without_strays(text, longest, side_lists, video_seconds) else longest
  proof if album != longest { part_of_part(album, longest, entries) }
  is_list =
    noise.trimmed(text, album).size >= 2 and durations.drafts_of(album, video_seconds) is not none
  if is_list { album } else { none }
}

// Says whether an album begins under a chapters heading, or the strays before it do.
pub fn is_headed(text: Str, entries: [Entry], album: [Entry], side_lists: [SideList]) -> Bool {
  require not album.is_empty()
  proved require are_in(entries, text), are_in(album, text), are_side_lists_in(side_lists, text)
  claim if album.size == entries.size { result == headed.is_headed(text, album[0], side_lists) }
  claim never panics
  claim terminates

  if headed.is_headed(text, album[0], side_lists) { return true }
  if album.size == entries.size { return false }

  first = entries.find_where(entry => entry.time == album[0].time) else return false
  if first == 0 or not strays.are_apart(text, entries[first - 1], album[0], side_lists) {
    return false
  }

  for i in reverse 0..first {
    if blocks.must_start_list(entries, i + 1) or lookalikes.of(text, entries[i].stamp()) is none {
      break
    }

    if headed.is_headed(text, entries[i], side_lists) { return true }
  }

  false
}
