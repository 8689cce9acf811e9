part of starts

proof fn all_are_inside(list: [Entry], from: Int, video_seconds: Int) {
  require 0 <= from < list.size,
    are_rising(list, 0, list.size),
    list[list.size - 1].seconds < video_seconds
  decreases list.size - from

  spec drafts = inside_from(list, from, video_seconds)
  claim list[from].seconds < video_seconds, drafts.size == list.size - from
  claim every i, draft in drafts { draft == draft_at(list[from + i]) }

  if from + 1 < list.size { all_are_inside(list, from + 1, video_seconds) }
}
