// Makes up a day's uploads, in the proportions that `Kind` gives.

import random { Rng }
import ./words { Language }

pub data Video { description: Text, seconds: Int }

pub table Kind | percent: Int {
  no_times     | 55
  strays       | 15
  starts       | 25
  durations    | 5
}

const max_description_size = 5000

pub fn any_kind(edit rng: Rng) -> Kind {
  var roll = rng.below(100)
  for kind in Kind.all {
    if roll < kind.percent { return kind }
    roll -= kind.percent
  }

  panic("the shares add up to 100")
}

pub fn video(edit rng: Rng, kind: Kind) -> Video {
  loop {
    language = pick(edit rng, if rng.below(4) == 0 { words.other_scripts } else { words.latin })
    seconds = 30 + rng.below(pick(edit rng, [600, 1800, 3600, 4 * 3600 - 29]))
    list = match kind {
      :no_times | :strays => ""
      :starts => list_of_starts(edit rng, language, seconds)
      :durations => list_of_durations(edit rng, language, seconds)
    }

    // Sizes fall off exponentially, so most are short and a few reach the limit.
    prose_size = (-780.0 * (1.0 - rng.float()).ln()).to_int_clamped(0, max_description_size)
    var lines = prose(edit rng, language, prose_size)
    has_strays = kind is :strays or (not list.is_empty() and rng.below(5) == 0)
    for _ in 0..if has_strays { 1 + rng.below(3) } else { 0 } {
      lines.insert(rng.below(lines.size + 1), stray(edit rng, seconds))
    }

    if not list.is_empty() { lines.insert(rng.below(lines.size + 1), "\n{list}\n") }
    var description = lines.join("\n")
    if rng.below(20) == 0 { description = description.replace("\n", "\r\n") }
    if description.size <= max_description_size { return Video { description, seconds } }
  }
}

fn prose(edit rng: Rng, language: Language, size: Int) -> List<Text> {
  var lines = List<Text>(), left = size
  while left > 20 {
    line = match rng.below(12) {
      0 | 1 => "{pick(edit rng, words.sites)}: https://a.example/{rng.next().to_radix(36)}"
      2 => List.filled_by(1 + rng.below(6), _ => "#{pick(edit rng, language.words)}").join(" ")
      3 => pick(edit rng, words.rules).repeat(8 + rng.below(25))
      4 => "{pick(edit rng, words.emoji)} {phrase(edit rng, language, 2 + rng.below(8))}"
      5..=7 => ""
      else => List
        .filled_by(1 + rng.below(3), _ => {
          phrase(edit rng, language, 4 + rng.below(14)) + language.stop
        })
        .join("")
    }

    left -= line.size + 1
    lines.push(line)
  }

  lines
}

fn stray(edit rng: Rng, video_seconds: Int) -> Text {
  pick(edit rng, words.strays)
    .words()
    .map(word => match word {
      "H" => "{1 + rng.below(22)}:{(15 * rng.below(4)).zero_pad(2)}"
      "S" => "{10 + rng.below(30)}:{10 + rng.below(30)}"
      "V" => "{1 + rng.below(16)}:{1 + rng.below(35)}"
      "T" => clock(rng.below(video_seconds), :short)
      else => "{word}"
    })
    .join(" ")
}

fn list_of_starts(edit rng: Rng, language: Language, video_seconds: Int) -> Text {
  count = if rng.below(100) == 0 { 150 } else { 3 + rng.below(38) }
  var starts = cuts(edit rng, min(count, video_seconds / 2), video_seconds)
  if rng.below(10) == 0 {
    starts[rng.below(starts.size - 1)] = rng.below(2 * video_seconds)
  }

  (style, digits) = (any_style(edit rng), pick(edit rng, Digits.all))
  has_sections = rng.below(6) == 0
  var text = if rng.below(2) == 0 { "{pick(edit rng, words.headings)}\n" } else { "" }
  for i in 0..starts.size - 1 {
    if has_sections and rng.below(6) == 0 and style.layout is not :one_line {
      text.add("\n{title(edit rng, language)}\n")
    }

    var time = clock(starts[i], digits)
    if style.layout is :range { time.add(" - {clock(starts[i + 1], digits)}") }
    text.add(style.line(i + 1, time, title(edit rng, language)))
  }

  text
}

fn list_of_durations(edit rng: Rng, language: Language, video_seconds: Int) -> Text {
  starts = cuts(edit rng, min(4 + rng.below(22), video_seconds / 2), video_seconds)
  style = Style { ..any_style(edit rng), layout: pick(edit rng, [Layout.numbered, :last, :first]) }
  var text = ""
  for i in 1..starts.size {
    text.add(style.line(i, clock(starts[i] - starts[i - 1], :short), title(edit rng, language)))
  }

  if rng.below(5) == 0 { text.add("Total: {clock(video_seconds, :short)}\n") }
  text
}

// Returns where each of `count` chapters starts, and then the video's length.
fn cuts(edit rng: Rng, count: Int, video_seconds: Int) -> List<Int> {
  step = video_seconds / count
  List.filled_by(count, i => if i == 0 { 0 } else { i * step + rng.below(step) }) + [video_seconds]
}

type Layout = first | bracketed | last | numbered | range | above | below | one_line
data Style { layout: Layout, bullet: Text, separator: Text }

fn any_style(edit rng: Rng) -> Style {
  Style {
    layout: if rng.below(3) == 0 { :first } else { pick(edit rng, Layout.all) },
    bullet: if rng.below(4) == 0 { "{pick(edit rng, words.bullets)} " } else { "" },
    separator: pick(edit rng, words.separators),
  }
}

fn Style.line(self, number: Int, time: Str, title: Str) -> Text {
  match @layout {
    :first | :range => "{@bullet}{time}{@separator}{title}\n"
    :bracketed => "{@bullet}[{time}] {title}\n"
    :last => "{@bullet}{title}{@separator}{time}\n"
    :numbered => "{number}. {title} ({time})\n"
    :above => "{@bullet}{time}\n{title}\n"
    :below => "{@bullet}{title}\n{time}\n\n"
    :one_line => "{if number > 1 { " | " } else { "" }}{time} {title}"
  }
}

fn title(edit rng: Rng, language: Language) -> Text {
  var text = phrase(edit rng, language, 1 + rng.below(6))
  if text[0].is_letter() { text = text[..1].upper_ascii() + text[1..] }
  match rng.below(20) {
    0 | 1 => "{text} {pick(edit rng, words.emoji)}"
    2 => "{text} ({phrase(edit rng, language, 1 + rng.below(2))})"
    3 => text + pick(edit rng, ["?", "!", "...", "."])
    else => text
  }
}

fn phrase(edit rng: Rng, language: Language, size: Int) -> Text {
  List.filled_by(size, _ => pick(edit rng, language.words)).join(language.gap)
}

type Digits = short | padded | with_hours

fn clock(time: Int, digits: Digits) -> Text {
  (hours, minutes, seconds) = (time / 3600, time / 60 % 60, (time % 60).zero_pad(2))
  width = if digits is :short { 1 } else { 2 }
  if hours == 0 and digits is not :with_hours { return "{minutes.zero_pad(width)}:{seconds}" }
  "{hours.zero_pad(width)}:{minutes.zero_pad(2)}:{seconds}"
}

pub fn pick<T: Copy>(edit rng: Rng, choices: [T]) -> T { choices[rng.below(choices.size)] }
