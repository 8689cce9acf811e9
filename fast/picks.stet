// The entries of a list that become chapters. Most lists leave none out, and so needn't be copied.

import ../plain/choose/lists as plain { Reading }
import ../plain/choose/drafts { sum_of }
import ../plain/read/entry { Entry }

pub type Picks = all([Entry]) | only(List<Entry>)

pub inline fn Picks.entries(self) -> [Entry] {
  match self {
    :all(entries) => entries
    :only(entries) => entries
  }
}

pub spec fn are_rising(entries: [Entry], from: Int, to: Int) -> Bool {
  0 <= from
    and to <= entries.size
    and (every i in from + 1..to { entries[i - 1].seconds < entries[i].seconds })
}

// Says that, read this way, the entries start in order inside the video.
pub spec fn fit(entries: [Entry], reading: Reading, video_seconds: Int) -> Bool {
  match reading {
    :starts => are_rising(entries, 0, entries.size)
      and (every entry in entries { entry.seconds < video_seconds })
    :durations => (every entry in entries { entry.seconds > 0 })
      and (every i in 0..entries.size { sum_of(entries[..i]) < video_seconds })
  }
}

// Durations add up to the video's length, within 5%.
pub spec fn add_up(entries: [Entry], reading: Reading, video_seconds: Int) -> Bool {
  reading is :starts or (sum_of(entries) - video_seconds).abs() <= video_seconds / 20
}
