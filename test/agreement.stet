// Compares the two scans on many made-up descriptions. Unlike the proofs and tests, this runs the
// machine's vector instructions.

import chapters { ChapterList, NoChapters }
import random
import ../bench/oddities
import ../bench/uploads { Video }

fn main() {
  var rng = random.new(1), outcomes = Map<Text, Int>()
  for _ in 0..50_000 {
    outcomes.increment(compare(uploads.video(edit rng, uploads.any_kind(edit rng))))
  }

  for _ in 0..500_000 { outcomes.increment(compare(oddities.video(edit rng))) }

  for name, count in outcomes { Console.print("{name}: {count}") }
  if outcomes.size != NoChapters.all.size + 2 { panic("some reason or reading never came up") }
}

type Answer = found(ChapterList) | refused(NoChapters)

// Returns the name of the reading, or of the reason for finding no chapters.
fn compare(video: Video) -> Text {
  (text, seconds) = (video.description, video.seconds)
  fast = Answer.found(chapters.find(text, seconds)) catch reason { :refused(reason) }
  plain = Answer.found(chapters.find_by_plain_scan(text, seconds)) catch reason { :refused(reason) }
  if fast != plain {
    Console.print(
      "{text}\nIn {seconds} seconds, find gave\n{fast}\nand the plain scan gave\n{plain}"
    )
    panic("the scans disagree")
  }

  match fast {
    :found(list) => list.reading.name
    :refused(reason) => reason.name
  }
}
