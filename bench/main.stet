// Times both scans on two million made-up descriptions of each kind, and checks that they agree.

import chapters { ChapterList, NoChapters }
import random { Rng }

// There are enough different ones that neither the nearer caches nor the branch predictor hold
// them.
const distinct_videos = 100_000
const passes = 20

// The share of descriptions that have each kind of list, in percent.
table Mix   | starts: Int | durations: Int {
  no_lists  | 0           | 0
  typical   | 12          | 3
  all_lists | 80          | 20
}

data Video { description: Text, seconds: Int }

fn main() {
  for mix in Mix.all {
    var rng = random.new(1)
    videos = List.filled_by(distinct_videos, _ => make_video(edit rng, mix))
    Console.print(
      "{mix.name}: {videos.sum(video => video.description.size) / videos.size} bytes each"
    )

    vector = measure(
      "vector",
      videos,
      video => digest(() => chapters.find(video.description, video.seconds)),
    )
    plain = measure(
      "plain ",
      videos,
      video => digest(() => chapters.find_by_plain_scan(video.description, video.seconds)),
    )
    if vector != plain { panic("the scans disagree") }
  }
}

fn measure(name: Str, videos: [Video], run: fn(Video) -> Int) -> Int {
  start = Clock.monotonic()
  var total = 0
  for _ in 0..passes {
    for video in videos { total += run(video) }
  }

  elapsed = Clock.monotonic() - start
  Console.print("  {name} {elapsed.micros() * 1000 / (passes * videos.size)} ns each")
  total
}

fn digest(find: fn() -> ChapterList fails NoChapters) -> Int {
  found = find() catch reason { return Int(reason) }
  found.chapters.sum(chapter => chapter.start + chapter.title_at + chapter.title.size)
}

const prose: List<Text> = [
  "Thanks for watching! If you enjoyed this one, please like it and subscribe for more like it.",
  "This week we went back to the workshop to finish what we started, and nothing went to plan.",
  "Support the channel: https://members.example/join?from=description",
  "📷 Photos: https://photos.example/our-channel",
  "ご視聴ありがとうございます。チャンネル登録をお願いします。",
  "#cooking #travel #music",
  "",
]

const noise: List<Text> = [
  "We're live every Friday at 8:00 PM EST.",
  "Kiel beat Flensburg 28:25 on the night.",
  "Verse of the day: John 3:16",
]

const titles: List<Text> = [
  "Intro",
  "What you'll need",
  "Setting up the workshop (again)",
  "Q&A",
  "Crêpes à la maison 🥞",
  "Why the first attempt didn't work",
  "Final thoughts",
]

fn make_video(edit rng: Rng, mix: Mix) -> Video {
  var video = Video { description: make_prose(edit rng), seconds: 60 + rng.below(3600) }
  roll = rng.below(100)
  if roll < mix.starts + mix.durations {
    video.seconds = 0
    style = if roll < mix.starts { rng.below(4) } else { 4 }
    for number in 1..=3 + rng.below(15) {
      (title, duration) = (pick(edit rng, titles), 60 + rng.below(400))
      video.description.add(match style {
        0 => "{minutes(video.seconds)} {title}\n"
        1 => "{minutes(video.seconds)} - {title}\n"
        2 => "► ({minutes(video.seconds)}) {title}\n"
        3 => "{title}: {minutes(video.seconds)}\n"
        else => "{number}. {title} ({minutes(duration)})\n"
      })

      video.seconds += duration
    }
  }

  video.description.add("\n{make_prose(edit rng)}")
  video
}

fn make_prose(edit rng: Rng) -> Text {
  var text = ""
  for _ in 0..rng.below(16) {
    line = if rng.below(100) == 0 { pick(edit rng, noise) } else { pick(edit rng, prose) }
    text.add("{line}\n")
  }

  text + "\n"
}

fn pick(edit rng: Rng, choices: [Text]) -> Text { choices[rng.below(choices.size)] }

fn minutes(seconds: Int) -> Text { "{seconds / 60}:{(seconds % 60).zero_pad(2)}" }
