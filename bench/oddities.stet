// Makes up descriptions that are meant to reach the corners of the rules: every kind of decoration,
// times that are nearly times, lines of every length, and lists that are nearly lists.

import random { Rng }
import ./uploads { Video, pick }

const pieces: List<Text> = [
  " ; ; ;  ;\t;\r;\n;\n;\r\n;\n\n;.;..;:;: ;,;/;=;-; - ; – ;—;~;〜;～; to ;->; --> ;→; | ",
  "#; #;@; .; -;+;++;♭;♬;(;);(;);[;];\{;};<;>;();[];（）;【;】;（;）;🍲;👉;❤️;·;é;’;の;。;я",
  "0;1;5;04;12;123;1234;2. ;3) ;Part 2;a;Soup;Pie;?;1:2;16:9;.500;,500;https://a;http://",
  "www.a; WWW.я ;www.;ww;//; (https://a/b_(c)) ;[HTTP://1](www.b); www.a/( ;（www.a）;Awww.a",
  "John ;with Mark ;1 COR. ;thessalonians. ;Psalm ; at ;around ;is ; PM;pm; p.m.; AEST; h; hô",
  "Score;half-time;FULL TIME;halftime;\u{a0};\u{3000};\u{200b};\u{b}",
  "\u{202f}PM;Luke\u{a0};with\u{a0}Luke ; at\u{3000};Luke 1:1-;Luke 1:5–9, ;-9:30pm;–10:00 CET",
].flat_map(row => row.split(';').map(piece => "{piece}"))

pub fn video(edit rng: Rng) -> Video {
  if rng.below(8) == 0 { return mutated(edit rng) }

  // A list's lines mostly share a pattern, in which T stands for a time and W for words.
  var description = noise(edit rng, 4), pattern = any_pattern(edit rng)
  var time = pick(edit rng, [0, 0, 30, 200, 900]), total = 0
  (is_rising, step) = (rng.below(3) > 0, pick(edit rng, [1, 1, 1, 15, 60]))
  (rarity, has_headings) = (pick(edit rng, [3, 10, 40]), rng.below(3) == 0)
  for _ in 0..rng.below(pick(edit rng, [4, 8, 20])) {
    if rng.below(rarity) == 0 { description.add("Words\n".repeat(rng.below(11))) }
    if has_headings and rng.below(4) == 0 {
      description.add(heading(edit rng))
      time = pick(edit rng, [time, time, 0, time / 2])
    }

    if rng.below(2 * rarity) == 0 { pattern = any_pattern(edit rng) }
    for c in pattern.chars {
      if rng.below(4 * rarity) == 0 { description.add(piece(edit rng)) }
      match c {
        'T' => {
          mistake = pick(edit rng, [0, rng.below(2000), total])
          description.add(stamp(edit rng, if rng.below(rarity) == 0 { mistake } else { time }))
          total += time
          time = (if is_rising { time } else { 0 }) + step * rng.below(400 / step)
        }
        'W' => description.add("{noise(edit rng, 2)}{pick(edit rng, ["Soup", "я", "a b"])}")
        '?' => description.add(noise(edit rng, 3))
        else => description.push_char(c)
      }
    }
  }

  if rng.below(2) == 0 { description = description.trim_end() + noise(edit rng, 3) }
  seconds = pick(edit rng, [time, time / 2, time * 3, total, total, total / 2]) + rng.below(9) - 4
  Video { description, seconds }
}

fn any_pattern(edit rng: Rng) -> Text {
  pick(edit rng, [
    "T W?\n",
    "T W\n",
    "?T?W?\n",
    "W T\n",
    "?W?T?\n",
    "1. W (T)\n",
    "T\nW?\n",
    "W\n?T?\n\n",
    "1. T\nW?\n",
    "W\n?2)?T\n",
    "1. T\nJohn ?3:16\n",
    "T W? | ",
    "T W? ",
    "T W\u{3000}",
    "T - T W\n",
    "W T?T\n",
    "?Mark T - T\n",
    "T-T W Mark. ",
    "W [T]\t―\u{a0}[T]\n",
    "T W T\n",
    "W T (W)\n",
    "2 T W\n",
    "2 T (W)\n",
    "2. [T](https://a) W?\n",
    "Part 2 T www.a?W?\n",
    "[T](www.a?) - [T](www.a) W\n",
    "W T www.a?\n",
    "W www.a?T\n",
    "T?\n",
  ])
}

const names: List<Text> = [
  "Chapters", "TIMESTAMPS", "contents", "Correction", "corrections", "ERRATA", "Music",
  "Music used", "Soundtrack", "Highlights", "Best moments", "Musical", "My songs",
]

fn heading(edit rng: Rng) -> Text {
  end = pick(edit rng, ["\n", "\n", ":\n", ":\r\n\r\n", ": ", ":", " ", "\n---\n", "\n\n━🍲\n"])
  (before, after) = if rng.below(3) == 0 {
    (noise(edit rng, 3), noise(edit rng, 3))
  } else {
    ("", "")
  }

  "{before}{pick(edit rng, names)}{after}{end}"
}

fn stamp(edit rng: Rng, time: Int) -> Text {
  (hours, minutes, seconds) = (time / 3600, time / 60, (time % 60).zero_pad(2))
  match rng.below(40) {
    0 => "{minutes.zero_pad(3)}:{seconds}"
    1 => "{hours}:{minutes % 60}:{seconds}"
    2 => "{rng.below(120)}:{rng.below(100)}"
    3 => "{rng.below(120)}:{rng.below(100)}:{rng.below(100)}"
    4 => "{hours}:{(minutes % 60).zero_pad(2)}:{seconds},{rng.below(1200)}"
    5..=9 => "{hours.zero_pad(1 + rng.below(2))}:{(minutes % 60).zero_pad(2)}:{seconds}"
    else => "{minutes.zero_pad(1 + rng.below(2))}:{seconds}"
  }
}

// Returns an ordinary upload with a few of its characters replaced.
fn mutated(edit rng: Rng) -> Video {
  upload = uploads.video(edit rng, pick(edit rng, uploads.Kind.all))
  var description = ""
  for c in upload.description.chars {
    if rng.below(100) == 0 { description.add(piece(edit rng)) } else { description.push_char(c) }
  }

  Video { description, seconds: upload.seconds }
}

fn noise(edit rng: Rng, limit: Int) -> Text {
  List.filled_by(rng.below(limit), _ => piece(edit rng)).join("")
}

fn piece(edit rng: Rng) -> Text {
  match rng.below(30) {
    0 => pick(edit rng, pieces).repeat(rng.below(70))
    1 => "{Char(u8(rng.below(128)))}"
    2 => {
      block = pick(edit rng, [0, 0x2000, 0x2100, 0x2bc0, 0x3000, 0xfe00, 0xff00, 0x1fac0, 0xe0000])
      "{Char.of(u32(block + rng.below(256))) else panic("those blocks have no surrogates")}"
    }
    else => pick(edit rng, pieces)
  }
}
