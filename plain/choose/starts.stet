// Reads a list's times as the points where its chapters start.

import ../read/entry { Entry, are_in }
import ./drafts { Draft, are_in_order_within, longest_rising }
import ./noise
import ./reasons { NoChapters }

// Judges the `listed` lines. The ones that were dropped from `list` may still count against it.
pub fn drafts_of(text: Str, list: [Entry], listed: [Entry], video_seconds: Int) -> List<Draft>
    fails NoChapters {
  require video_seconds > 0
  proved require are_in(list, text), are_in(listed, text)
  claim if succeeds {
    result.size <= listed.size and drafts.are_titled_in(result, text)
  }

  claim never panics
  claim terminates
  claim if succeeds {
    result.size >= 2 and are_in_order_within(result, video_seconds)
  }

  has_opening = listed is [first, _, ..] and is_opening(first.seconds)
  if not has_opening and noise.reason_to_refuse(text, list) is some(reason) { fail reason }
  if listed.size < 2 { fail :no_list }
  if not has_opening and noise.is_timetable(listed) { fail :times_of_day }

  inside = drafts_inside(listed, video_seconds)
  if loses_too_many(inside.size, listed.size) { fail :past_the_end }
  kept = longest_rising(inside)
  if loses_too_many(kept.size, listed.size) { fail :inconsistent }

  // Any two times are in order half the time, so they only count if the first is 0:00.
  (first, last) = (u32(kept[0].start), u32(kept[kept.size - 1].start))
  if kept.size == 2 and first != 0 { fail :no_list }

  // Tracks after a short intro can seem to rise too, once a few of them have been left out.
  is_trusted = first == 0 or (is_opening(first) and kept.size == listed.size)
  if not is_trusted and not covers(first, last, video_seconds) { fail :poor_coverage }
  kept
}

pub fn drafts_inside(list: [Entry], video_seconds: Int) -> List<Draft> {
  claim result == inside_from(list, 0, video_seconds), result.size <= list.size
  claim every draft in result {
    draft.start < video_seconds and (any entry in list { draft == draft_at(entry) })
  }

  claim never panics
  claim terminates

  var inside = List<Draft>()
  inside.reserve(list.size)
  for entry in list {
    if entry.seconds < video_seconds { inside.push(draft_at(entry)) }
  }

  inside
}

pub spec fn inside_from(list: [Entry], from: Int, video_seconds: Int) -> [Draft] {
  require 0 <= from <= list.size
  decreases list.size - from

  entry = list.get(from) else return []
  rest = inside_from(list, from + 1, video_seconds)
  if entry.seconds < video_seconds { [draft_at(entry)] + rest } else { rest }
}

pub fn draft_at(entry: Entry) -> Draft { Draft { start: entry.seconds, title: entry.title } }

// A time in the first minute is the best sign of a chapter list, since verses, scores and shows
// hardly ever have one.
pub fn is_opening(seconds: Int) -> Bool { seconds < 60 }

pub fn covers(first: u32, last: u32, video_seconds: Int) -> Bool {
  Int(first) * 4 <= video_seconds and Int(last) * 2 >= video_seconds
}

// Up to a quarter of a list may be typing mistakes.
pub fn loses_too_many(kept: Size, listed: Size) -> Bool { kept * 4 < listed * 3 }

// A last line such as "10:00 End" isn't a mistake. Its writer may have rounded the length up.
pub fn without_end_marker(list: [Entry], video_seconds: Int) -> [Entry] {
  require video_seconds > 0

  has_marker = list is [.., last] and last.seconds - video_seconds is 0 | 1
  if has_marker { list[..list.size - 1] } else { list }
}
