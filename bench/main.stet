// Times `find` on a day's uploads, or on the loads that the arguments name. With `plain` among
// them, it times `find_by_plain_scan` instead. The checksums should be the same.

import chapters { ChapterList, NoChapters }
import random
import ./oddities
import ./uploads { Kind, Video }

const videos_in_a_day = 200_000
const passes = 15

fn main() {
  arguments = Env.args().map(argument => "{argument}")
  names = arguments.filter(argument => argument != "plain")
  for name in if names.is_empty() { ["day"] } else { names } {
    videos = load(name)
    if arguments.has("plain") {
      measure(name, videos, video => {
        read_all(() => chapters.find_by_plain_scan(video.description, video.seconds))
      })
    } else {
      measure(
        name,
        videos,
        video => read_all(() => chapters.find(video.description, video.seconds)),
      )
    }
  }
}

fn load(name: Str) -> List<Video> {
  var rng = random.new(1)
  List.filled_by(videos_in_a_day, i => match name {
    "day" => uploads.video(edit rng, uploads.any_kind(edit rng))
    "side_lists" => with_side_lists(uploads.video(edit rng, :starts))
    "links" => with_links(uploads.video(edit rng, :starts))
    "odd" => oddities.video(edit rng)
    "tiny" => Video { description: tiny[i % tiny.size], seconds: 600 }
    "unusual" => Video { description: unusual[i % unusual.size].repeat(1 + i % 9), seconds: 600 }
    else => uploads.video(edit rng, Kind.from_name(name) else panic("there's no such load"))
  })
}

fn with_side_lists(video: Video) -> Video {
  music = "Music used:\n0:00 Dawn\nhttps://a.example/dawn\n0:10 Noon\n0:20 Dusk"
  Video { ..video, description: "{video.description}\n\n{music}\n\nCorrection: 0:15 I meant grams" }
}

fn with_links(video: Video) -> Video {
  Video { ..video, description: video.description.replace("\n", " https://a.example/soup\n") }
}

const tiny: List<Text> = ["", "Hi!", "New video #shorts", "Live at 8:00", "0:00 A\n1:30 B"]

const unusual: List<Text> = [
  "2027-01-08T10:00:00 10.0.0.1:22 16:9 2:1 a.example:8080 1:2:3:4:5:6\n",
  "00:00:01.500 --> 00:00:04.250\n<i>A subtitle</i>\n\n",
  "{"🍲".repeat(12)} 0:10 {"=-".repeat(30)} 【a】(b) {"━".repeat(12)}\n",
  "John 3:16, Romans 8:28, Psalm 23:10, Mark 10:45\nHalftime score 14:17\n",
]

fn measure(name: Str, videos: [Video], run: fn(Video) -> u64) {
  var checksum: u64 = 0, times = List<Int>()
  for _ in 0..passes {
    start = Clock.monotonic()
    for video in videos { checksum = checksum *% 31 +% run(video) }
    times.push((Clock.monotonic() - start).micros() * 1000 / videos.size)
  }

  times.sort()
  size = videos.sum(video => video.description.size) / videos.size
  Log.line("{times[passes / 2]} ns each, and {times[0]} ns in the best pass")
  Console.print("{name}: {size} bytes each, checksum {checksum.hex(16)}")
}

// Reads every chapter's and moment's start and title, as a program that indexes them would.
fn read_all(find: fn() -> ChapterList fails NoChapters) -> u64 {
  found = find() catch reason { return u64(Int(reason)) }
  var sum = found.skipped
  for chapter in found.chapters {
    title = chapter.title
    sum += chapter.start + chapter.title_at + title.size + title[0] + title[title.size - 1]
  }

  for moment in found.moments { sum += moment.start + moment.title_at + moment.title.size }

  u64(sum)
}
