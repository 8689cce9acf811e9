// Reads a list's times as the points where its chapters start.

part proofs/starts

import ../plain/choose/lines
import ../plain/choose/drafts as plain_drafts { are_drafts_of }
import ../plain/choose/noise as plain_noise
import ../plain/choose/reasons { NoChapters }
import ../plain/choose/rising { are_latest, longest_after }
import ../plain/choose/sections
import ../plain/choose/starts as plain { covers, inside_from, is_opening, loses_too_many, draft_at }
import ../plain/read/entry { Entry, are_among, are_in }
import ../plain/read/sound { are_sound, comes_before }
import ./blocks { Block, are_blocks_of }
import ./lists { Choice }
import ./noise { is_timetable }
import ./picks { Picks, are_rising, fit }

// The next list begins with the block `next`. If `is_rising`, this one is known to be in order.
pub data Extent { entries: sections.Extent, next: Size, is_rising: Bool }

// Finds the end of the list that begins with blocks[first]. It takes in each block that carries on
// from it, but a doubtful block only counts if a sound one comes after it.
pub inline fn extent_of_list(
  text: Str,
  entries: [Entry],
  blocks: [Block],
  first: Size,
  ends_in_time: Bool,
  video_seconds: Int,
) -> Extent {
  require first < blocks.size
  proved require are_blocks_of(blocks, entries)
  proved require are_in(entries, text)
  spec expected =
    sections.extent_of_list(text, entries, blocks[first].from, ends_in_time, video_seconds)
  claim first < result.next <= blocks.size
  claim result.entries == expected, result.entries.next <= entries.size
  claim blocks[result.next - 1].to == expected.next
  claim never panics
  claim terminates
  claim if result.is_rising { are_rising(entries, result.entries.from, result.entries.end) }

  from = blocks[first].from
  prove blocks[first].is_of(entries)
  var end = blocks[first].to, next = first + 1, is_rising = blocks[first].is_rising, is_round = true
  while next < blocks.size and not blocks[next].starts_list {
    invariant first < next <= blocks.size and from < end <= blocks[next - 1].to
    invariant if is_rising { are_rising(entries, from, blocks[next - 1].to) }
    invariant sections.extent_of_list.given(text, entries, from, ends_in_time, video_seconds)
        .after(next - first - 1).end
      == end
    invariant sections.extent_of_list.given(text, entries, from, ends_in_time, video_seconds)
        .after(next - first - 1).next
      == blocks[next - 1].to
    invariant sections.extent_of_list.given(text, entries, from, ends_in_time, video_seconds)
        .after(next - first - 1).is_round
      == (is_round and is_timetable(entries[blocks[next - 1].from..blocks[next - 1].to]))

    (previous, block) = (blocks[next - 1], blocks[next])
    (list, added) = (entries[from..block.from], entries[block.from..block.to])
    prove block.is_of(entries)
      and previous.is_of(entries)
      and block.from == previous.to
      and are_in(added, text)
    is_in_order = carries_on(list, added, video_seconds)
    if not is_in_order and not sections.has_mistake_at_break(entries, from, block.from) { break }

    is_round = is_round and is_timetable(entries[previous.from..previous.to])
    is_doubtful = (not is_round and is_timetable(added))
      or (added.size == 1 and not is_in_order)
      or (next == first + 1 and ends_in_time and list.size >= 2 and added.size == 1)
      or noise.are_all_doubtful(text, added)
    prove noise.are_all_doubtful(text, added) == plain_noise.are_all_doubtful(text, added)
    prove is_timetable(added) == plain_noise.is_timetable(added)
    if not is_doubtful { end = block.to }
    is_rising &= block.is_rising & (list[list.size - 1].seconds < added[0].seconds)
    next += 1
  }

  prove next == blocks.size
    or (blocks[next].is_of(entries) and blocks[next].from == blocks[next - 1].to)
  Extent { entries: sections.Extent { from, end, next: blocks[next - 1].to }, next, is_rising }
}

inline fn carries_on(list: [Entry], block: [Entry], video_seconds: Int) -> Bool {
  proved require not list.is_empty(), not block.is_empty()
  claim result == sections.carries_on(list, block, video_seconds)

  (last, next) = (list[list.size - 1].seconds, block[0].seconds)
  if block.size == 1 { return last < next < video_seconds }
  last < next or (list is [.., _, before_last, _] and before_last.seconds < next)
}

inline fn without_end_marker(list: [Entry], video_seconds: Int) -> [Entry] {
  has_marker = list is [.., last] and last.seconds - video_seconds is 0 | 1
  if has_marker { list[..list.size - 1] } else { list }
}

pub inline fn choice_of(
  text: Str,
  entries: [Entry],
  extent: sections.Extent,
  is_rising: Bool,
  ends_in_time: Bool,
  video_seconds: Int,
) -> Choice fails NoChapters {
  from entries
  require video_seconds > 0
  proved require extent.next <= entries.size, are_in(entries, text), are_sound(text, entries)
  proved require not is_rising or are_rising(entries, extent.from, extent.end)
  spec whole = entries[extent.from..extent.end]
  spec expected = lines.of(text, entries, extent, ends_in_time, video_seconds)
  claim if plain.drafts_of(text, whole, expected.listed, video_seconds) returns drafts {
    succeeds
      and are_drafts_of(drafts, result.picks.entries(), :starts)
      and result.skipped == expected.count - drafts.size
  }

  claim if plain.drafts_of(text, whole, expected.listed, video_seconds) fails reason {
    fails reason
  }

  claim never panics
  claim terminates
  claim if succeeds {
    result.reading is :starts and are_sound(text, result.picks.entries())
  }

  claim if succeeds { fit(result.picks.entries(), :starts, video_seconds) }
  claim if succeeds { are_among(result.picks.entries(), entries) }

  list = entries[extent.from..extent.end]
  if extent.reach() == 1 { fail noise.doubt_about(text, list[0]) else :no_list }

  // A list that starts at 0:00 seldom has lines to take back, so that's left to the plain rules.
  trimmed = noise.trimmed(text, list)
  is_usual = list[0].seconds > 0 or (trimmed.size == extent.reach() and not is_timetable(list))
  (candidates, count) = if is_usual {
    (Picks.all(without_end_marker(trimmed, video_seconds)), list.size)
  } else {
    found = lines.of(text, entries, extent, ends_in_time, video_seconds)
    (Picks.only(found.listed), found.count)
  }

  picks = picks_of(text, list, candidates, is_usual and is_rising, video_seconds)
  Choice { reading: :starts, skipped: count - picks.entries().size, picks }
}

inline fn picks_of(
  text: Str,
  list: [Entry],
  take candidates: Picks,
  is_rising: Bool,
  video_seconds: Int,
) -> Picks fails NoChapters {
  from candidates
  require video_seconds > 0
  spec given = (old candidates).entries()
  proved require not is_rising or are_rising(candidates.entries(), 0, candidates.entries().size)
  proved require are_in(list, text),
    are_in(candidates.entries(), text),
    are_sound(text, candidates.entries())
  claim if succeeds {
    are_sound(text, result.entries()) and are_among(result.entries(), given)
  }

  claim if plain.drafts_of(text, list, given, video_seconds) returns drafts {
    succeeds and are_drafts_of(drafts, result.entries(), :starts)
  }

  claim if plain.drafts_of(text, list, given, video_seconds) fails reason { fails reason }
  claim never panics
  claim terminates
  claim if succeeds { 2 <= result.entries().size <= given.size }
  claim if succeeds { fit(result.entries(), :starts, video_seconds) }

  listed = candidates.entries()
  has_opening = listed is [first, _, ..] and is_opening(first.seconds)
  if not has_opening and noise.reason_to_refuse(text, list) is some(reason) { fail reason }
  if listed.size < 2 { fail :no_list }
  if not has_opening and is_timetable(listed) { fail :times_of_day }

  proof if is_rising and listed[listed.size - 1].seconds < video_seconds {
    all_are_inside(listed, 0, video_seconds)
    rising.is_rising_part(inside_from(listed, 0, video_seconds), -1)
  }

  picks: Picks = if is_rising and listed[listed.size - 1].seconds < video_seconds {
    candidates
  } else {
    :only(without_mistakes(listed, video_seconds, proof_only(text)))
  }

  kept = picks.entries()
  if loses_too_many(kept.size, listed.size) { fail :inconsistent }
  (first, last) = (kept[0].seconds, kept[kept.size - 1].seconds)
  if kept.size == 2 and first != 0 { fail :no_list }

  is_trusted = first == 0 or (is_opening(first) and kept.size == listed.size)
  if not is_trusted and not covers(first, last, video_seconds) { fail :poor_coverage }
  picks
}

// Leaves out as few entries as it can, so that the rest start in order inside the video. Where
// there's a choice, it keeps those that were written first.
fn without_mistakes(list: [Entry], video_seconds: Int, text: ProofOnly<Str>) -> List<Entry>
    fails NoChapters {
  proved require text.size <= Size.max_items(), are_sound(text, list)
  claim if succeeds { are_sound(text, result) and are_among(result, list) }
  spec drafts = inside_from(list, 0, video_seconds)
  claim if succeeds { fit(result, :starts, video_seconds) }
  claim if drafts.size * 4 < list.size * 3 { fails :past_the_end } else { succeeds }
  claim if succeeds { are_drafts_of(longest_after(drafts, -1), result, :starts) }
  claim never panics
  claim terminates

  // longest[i] is the size of the longest rising sequence that begins with list[i], and latest[k]
  // is the latest start that begins one of k + 1 entries.
  var longest = List.filled(list.size, 0), latest = List<Int>(), inside: Size = 0
  latest.reserve(list.size)
  for i, entry in reverse list {
    invariant inside == inside_from(list, i, video_seconds).size
      and are_latest(latest, inside_from(list, i, video_seconds))
    invariant every j in i..list.size {
      list[j].seconds >= video_seconds
        or longest[j]
          == longest_after(inside_from(list, j + 1, video_seconds), list[j].seconds).size + 1
    }

    spec rest = inside_from(list, i + 1, video_seconds)
    start = entry.seconds
    if start >= video_seconds { continue }
    inside += 1
    if latest is [.., earliest] and earliest <= start {
      k = latest.partition_point(other => other > start)
      proof rising.takes_place(latest, draft_at(entry), rest, k)
      (latest[k], longest[i]) = (start, k + 1)
    } else {
      latest.push(start)
      longest[i] = latest.size
    }
  }

  if loses_too_many(inside, list.size) { fail :past_the_end }

  spec var kept_drafts = drafts[..0]
  var kept = List<Entry>(), previous = -1
  kept.reserve(latest.size)
  for i, entry in list {
    invariant kept.is_empty() or kept[kept.size - 1].seconds == previous
    invariant every earlier in kept {
      every j in i..list.size { comes_before(text, earlier, list[j]) }
    }

    invariant kept.size <= i and are_drafts_of(kept_drafts, kept, :starts)
    invariant kept_drafts + longest_after(inside_from(list, i, video_seconds), previous)
      == longest_after(drafts, -1)

    start = entry.seconds
    if previous < start < video_seconds and kept.size + longest[i] == latest.size {
      kept.push(entry)
      spec kept_drafts = kept_drafts + [draft_at(entry)]
      previous = start
    }
  }

  kept
}
