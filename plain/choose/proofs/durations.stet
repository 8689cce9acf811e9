part of durations

proof fn tracks_are_in_order(list: [Entry], i: Int, video_seconds: Int) {
  require 0 <= i < list.size, video_seconds > 0

  spec done = tracks_in(list[..i], video_seconds)
  spec all = tracks_in(list, video_seconds)
  claim tracks_in(list[..i + 1], video_seconds)
    == if is_track(list[i], video_seconds) { done + [list[i]] } else { done }
  claim if is_track(list[i], video_seconds) {
    done.size < all.size and sum_of(done) <= sum_of(all[..all.size - 1])
  }

  rest = tracks_in(list[i..], video_seconds)
  if is_track(list[i], video_seconds) { prove all[..all.size - 1] == done + rest[..rest.size - 1] }
}

pub proof fn total_is_of_tracks(list: [Entry], video_seconds: Int) {
  require video_seconds > 0
  claim total_of(list, video_seconds) == sum_of(tracks_in(list, video_seconds))
}
