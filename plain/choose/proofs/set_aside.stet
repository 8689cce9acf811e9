// Says which side lists a description has, and which entries they leave.

part of set_aside

pub spec fn side_lists_of(text: Str, video_seconds: Int) -> [SideList] {
  if not is_readable(text) { return [] }

  of(
    text,
    all_heads(text),
    all_entries(text, :time_first),
    all_entries(text, :time_last),
    all_entries(text, :one_line),
    video_seconds,
  )
}

// This is true of every text, as `can_read_side_lists` shows.
pub spec fn is_readable(text: Str) -> Bool {
  are_heads_in(all_heads(text), text)
    and are_in(all_entries(text, :time_first), text)
    and are_in(all_entries(text, :time_last), text)
    and are_in(all_entries(text, :one_line), text)
}

pub spec fn are_side_lists_in(side_lists: [SideList], text: Str) -> Bool {
  opaque

  claim if result {
    side_lists.size <= Size.max_items() and are_in_order(side_lists)
  }

  side_lists.size <= Size.max_items() and are_lists_in(side_lists, text)
}

spec fn are_lists_in(side_lists: [SideList], text: Str) -> Bool {
  (every list in side_lists { list.is_in(text) }) and are_in_order(side_lists)
}

pub spec fn are_in_order(side_lists: [SideList]) -> Bool {
  every j in 0..side_lists.size {
    every i in 0..j { side_lists[i].span.to < side_lists[j].span.from }
  }
}

pub spec fn is_in_none(at: Int, side_lists: [SideList]) -> Bool {
  every list in side_lists { not list.span.from <= at <= list.span.to }
}

pub spec fn is_left(entry: Entry, side_lists: [SideList]) -> Bool {
  is_in_none(entry.time.from, side_lists) and is_in_none(entry.title.from, side_lists)
}

pub spec fn entries_left(text: Str, layout: Layout, side_lists: [SideList]) -> [Entry] {
  opaque

  with_ranges(text, layout, all_entries(text, layout).filter(entry => is_left(entry, side_lists)))
}

spec fn with_ranges(text: Str, layout: Layout, entries: [Entry]) -> [Entry] {
  if layout is :time_last and are_in(entries, text) {
    ranges.reread(text, entries)
  } else {
    entries
  }
}

pub proof fn can_read_side_lists(text: Str) {
  claim is_readable(text)

  side_lists.heads_are_in(text, text.size + 1)

  // These are the layouts that say whether a side list is a section of another list.
  sound.entries_are_sound(text, :time_first)
  sound.entries_are_sound(text, :time_last)
  sound.entries_are_sound(text, :one_line)
}

pub proof fn entries_left_are_sound(text: Str, layout: Layout, side_lists: [SideList]) {
  require are_side_lists_in(side_lists, text)

  spec left = entries_left(text, layout, side_lists)
  claim are_sound(text, left),
    are_in(left, text),
    every entry in left { is_left(entry, side_lists) }

  sound.entries_are_sound(text, layout)
  if layout is not :time_last { return }

  outside = all_entries(text, layout).filter(entry => is_left(entry, side_lists))
  sound.last_times_end_lines(text, text.size + 1)
  ranges.keeps_sound(text, outside)
  prove every i, entry in left { is_left(entry, side_lists) } by {
    lines_are_whole(text, side_lists, outside[i].time.from, entry.time.from)
  }
}

// A side list has all of a line or none of it.
pub proof fn lines_are_whole(text: Str, side_lists: [SideList], outside: Int, other: Int) {
  require are_side_lists_in(side_lists, text), is_in_none(outside, side_lists)
  claim if share_a_line(text, outside, other) { is_in_none(other, side_lists) }
}

pub proof fn corrections_are_in(text: Str, side_lists: [SideList]) {
  require are_side_lists_in(side_lists, text)

  about are_side_lists_in(corrections_in(side_lists), text)
  claim are_side_lists_in(corrections_in(side_lists), text)
}

pub proof fn no_heads_change_nothing(text: Str, video_seconds: Int) {
  require all_heads(text).is_empty()
  claim side_lists_of(text, video_seconds).is_empty(), are_side_lists_in([], text)
  claim every layout: Layout {
    entries_left(text, layout, []) == with_ranges(text, layout, all_entries(text, layout))
  }
}
