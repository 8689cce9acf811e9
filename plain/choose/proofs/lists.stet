// Names the states of a search, so that fast/lists.stet can be proved to keep step with it.

part of lists

// Returns the search after its first `count` layouts.
pub spec fn search_of(text: Str, side_lists: [SideList], video_seconds: Int, count: Int) -> Search {
  require video_seconds > 0, 0 <= count <= Layout.all.size, are_side_lists_in(side_lists, text)
  decreases count

  if count == 0 { return Search { text, side_lists, video_seconds } }
  layout = Layout.all[count - 1]
  search_of(text, side_lists, video_seconds, count - 1)
    .after_layout(entries_left(text, layout, side_lists), layout is :time_last)
}

pub spec fn Search.after_layout(self, entries: [Entry], ends_in_time: Bool) -> Search {
  claim result.text == @text,
    result.side_lists == @side_lists,
    result.video_seconds == @video_seconds

  if not are_in(entries, @text) { return self }
  @after_durations(entries, albums.find(@text, entries, @side_lists, @video_seconds))
    .after_lists(entries, 0, ends_in_time)
}

pub spec fn Search.after_lists(self, entries: [Entry], from: Size, ends_in_time: Bool) -> Search {
  opaque

  decreases max(entries.size - from, 0)
  claim result.text == @text,
    result.side_lists == @side_lists,
    result.video_seconds == @video_seconds

  if from >= entries.size or not are_in(entries, @text) { return self }
  extent = sections.extent_of_list(@text, entries, from, ends_in_time, @video_seconds)
  @after_starts(entries, extent, ends_in_time).after_lists(entries, extent.next, ends_in_time)
}

pub fn Search.after_durations(self, entries: [Entry], list: [Entry]) -> Search {
  proved require are_in(entries, @text), are_in(list, @text)
  claim result.text == @text,
    result.side_lists == @side_lists,
    result.video_seconds == @video_seconds

  var next = copy self
  next.try_durations(entries, list)
  next
}

pub fn Search.after_starts(self, entries: [Entry], extent: Extent, ends_in_time: Bool) -> Search {
  proved require are_in(entries, @text), extent.next <= entries.size
  claim result.text == @text,
    result.side_lists == @side_lists,
    result.video_seconds == @video_seconds

  var next = copy self
  next.try_starts(entries, extent, ends_in_time)
  next
}
