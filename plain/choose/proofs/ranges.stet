// Proves that entries are as sound after they've been read again.

part of ranges

// The entry has the same line as the `original`, and its title starts in the same place.
spec fn is_reading_of(text: Str, entry: Entry, original: Entry) -> Bool {
  if is_sound(text, original) and ends_in_time(text, original) {
    is_sound(text, entry)
      and ends_in_time(text, entry)
      and entry.title.from == original.title.from
      and line_start(text, entry.time.from) == line_start(text, original.time.from)
  }
}

pub proof fn keeps_sound(text: Str, entries: [Entry]) {
  require are_in(entries, text), are_sound(text, entries), end_their_lines(text, entries)

  spec found = reread(text, entries)
  claim are_sound(text, found)
}
