// Prints the chapters and moments of the description on standard input, given the video's length in
// seconds.

import chapters
import io

fn main() -> u8 {
  [argument] = Env.args() else return usage()
  video_seconds = argument.to_int() else return usage()
  description = io.read_stdin().utf8_lossy()

  found = chapters.find(description, video_seconds) catch reason {
    Console.print("No chapters: {reason}.")
    return 1
  }

  Console.print("The times are {found.reading.name}. Lines skipped: {found.skipped}.")
  for chapter in found.chapters {
    Console.print("{clock(chapter.start)} to {clock(chapter.end)}  {chapter.title}")
  }

  for moment in found.moments {
    place = if moment.chapter is some(i) {
      "in chapter {i + 1}"
    } else {
      "before the first chapter"
    }

    Console.print("{clock(moment.start)} {moment.kind.name}, {place}: {moment.title}")
  }

  0
}

fn usage() -> u8 {
  Log.line("usage: demo VIDEO_SECONDS < DESCRIPTION")
  2
}

fn clock(seconds: Int) -> Text {
  "{seconds / 3600}:{(seconds / 60 % 60).zero_pad(2)}:{(seconds % 60).zero_pad(2)}"
}
