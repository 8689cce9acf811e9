// The entries of a list that become chapters. Most lists leave none out, and so needn't be copied.

import ./entries { Entry }

pub type Picks = all([Entry]) | only(List<Entry>)

pub inline fn Picks.entries(self) -> [Entry] {
  match self {
    :all(entries) => entries
    :only(entries) => entries
  }
}
