# chapters

This Stet package finds the chapter list in a video's description, so that a platform can index millions of them. It tells chapter times from show times, scores and scripture references, works out from the video's length whether they're starting points or durations, and returns titled chapters or a reason for finding none. Corrections, music credits and highlights come back beside the chapters, as moments.

## Using it
Add it to your program with `stet add PATH_TO_THIS_FOLDER video/chapters`. Then give `find` a description and the video's length in seconds:

```stet
import video/chapters

fn main() {
  description = "We're live at 8:00 PM!\n\n0:00 Intro\n1:30 – Soup\n4:10 – Pie 🥧\n\n"
    + "Correction: 5:12 I meant 200 g"
  found = chapters.find(description, 600) catch reason {
    Console.print("No chapters: {reason}")
    return
  }

  for chapter in found.chapters { Console.print("{chapter.start} to {chapter.end}: {chapter.title}") }
  for moment in found.moments {
    place = if moment.chapter is some(i) { found.chapters[i].title } else { "no chapter" }
    Console.print("{moment.kind.name} at {moment.start}, in {place}: {moment.title}")
  }
}
```

That prints:

    0 to 90: Intro
    90 to 250: Soup
    250 to 600: Pie
    correction at 312, in Pie: I meant 200 g

To try it without writing a program, build the demo in this folder with `stet build demo/main.stet -o tmp/demo`. It takes a video's length, and reads the description:

    $ tmp/demo 1007 < demo/concert.txt
    The times are durations. Lines skipped: 1.
    0:00:00 to 0:02:45  Processional
    0:02:45 to 0:08:55  Magnificat (Luke 1:46)
    0:08:55 to 0:13:27  In the Bleak Midwinter
    0:13:27 to 0:16:47  Silent Night
    0:09:05 correction, in chapter 3: The setting is Darke's, not Holst's

## What it returns
`find(description, video_seconds)` keeps no state and uses no ports. Its answer has:
- `chapters`, each with a `start` and an `end` in seconds, a `title` that borrows from the description, and `title_at`, the title's byte offset there.
- `reading`, which says whether the times were `:starts` or `:durations`.
- `skipped`, the number of the list's lines that were left out, such as a time that's out of order or an album's total. Lines that are set apart from the list, and taken for something else, aren't counted, and nor are those of a side list.
- `moments`, one for each timed line of a side list that was set aside, in order of time. Each has a `kind`, a `start` in seconds, a `title` and `title_at` as a chapter does, and `chapter`, the position from 0 of the chapter that it falls in, or none if it's before the first.

If there are no chapters, it fails with a `NoChapters`:

| Reason | For example |
|-|-|
| `:invalid_length` | The video's length is 0. |
| `:no_times` | `Shot in 16:9` |
| `:no_list` | `Skip to 1:30 for the soup.` |
| `:times_of_day` | `18:00 Doors`, `19:30 Show` |
| `:scripture` | `John 3:16`, `Romans 8:28` |
| `:scores` | `Halftime 14:17`, `Final score 28:31` |
| `:inconsistent` | The times neither rise nor add up to the video's length. |
| `:past_the_end` | A clip has the full video's description. |
| `:poor_coverage` | The times run from 25:19 to 25:23 in a video of two hours. |
| `:only_corrections` | `Correction: 5:12 I meant grams`, with no other time |

## What it reads
It reads `0:00 Intro`, `1. Intro (0:00)`, `0:00 - 1:30 Intro`, a time on the line above or below its title, and `0:00 Intro | 1:30 Soup | 4:10 Pie`, with bullets, brackets, dashes or most emoji around them. A title on its own line may hold a verse or the like of `16:9`, but no other time. NOTES.md has the rest of the rules that it decides by.

### Links
Links are left out of the titles of chapters and moments, so `1:32 Soup - https://a.example/soup` and `[1:32](https://a.example/?t=92) Soup` are both titled Soup. Nothing inside a link is a time, and a link directly after a time doesn't cost the line its title or its chapter.

A link starts with `http://`, `https://` or `www.`, in any case, where no ASCII letter or digit comes directly before it, and a letter or digit of any script comes directly after. It runs to the next whitespace, to the end of its title or line, or to a bracket that closes around it. Brackets that open and close inside a link are part of it. The brackets are `()`, `[]`, `{}`, `<>`, `【】` and `（）`. Nothing else is a link, so `Amazon.com` and `@bob` stay.

Brackets that held only a link go with it, and what remains loses the decoration and emoji at its ends. A title may have several links. It's still a span of the description, so some links have to stay (see Limits).

### Headings
A heading is a line with only one of these names, in any case and with any decoration around it. Blank lines may come between it and its list, and so may lines of nothing but decoration, such as `-----`.

| Names | The list under it |
|-|-|
| `Chapters`, `Timestamps`, `Timecodes`, `Contents`, `Tracklist` | beats any list that isn't under one, however long |
| `Correction`, `Corrections`, `Errata` | gives moments of the kind `:correction`, and never chapters |
| `Music`, `Music used`, `Songs`, `Soundtrack` | gives moments of the kind `:music` |
| `Highlights`, `Best moments` | gives moments of the kind `:highlight` |

The last three head a side list, whose first line may also follow the heading's colon. Side lists are set aside before the chapters are looked for. If that leaves none, music and highlights are read like any other lines, since a mix may have no list but its music. Music makes no moments unless its times rise, since they may be the songs' lengths.

A line that starts a side list with `Correction:` or `Music:`, and no other name, is a note. If notes stand directly between two timed lines, the upper of which is in no side list, and all those times strictly rise, each note is a side list by itself. So `0:00 Intro`, `Correction: 0:50 Salt` and `1:32 Soup`, on three lines, are two chapters and a correction.

## What's proved and what's tested
These are proved of `find`, for every description and length:
- **Order.** It never returns fewer than two chapters. They start in strictly increasing order, on whole seconds inside the video. Each ends where the next starts, and the last ends with the video.
- **Times.** Each chapter comes from a different time that's written in the description, in the same order. Read as starts, a chapter starts at its time. Read as durations, the chapters run on from 0:00 and each lasts for its time, though the last may be off by 5% of the video. Any digits in the shape of a time count as one here, unless they're inside a link that was found.
- **Titles.** Every title is exactly the description's bytes at `title_at`. It isn't empty, has no line feed, and has no ASCII whitespace at its ends. It's on its time's line or one next to that, and starts after the title before it has ended.
- **Sentences.** A time with words on both sides of it in its line never makes a chapter, and a description is refused unless it has two other times. The proof leaves out these times, so some sentences do make chapters:
  - One with a digit as its nearest neighbor on either side, as in `On PS5 1:32 looks great`.
  - One that's followed by an opening bracket, `http` or the `to` of a range.
  - One that's followed only by other links, and then perhaps by a remark in brackets that ends the line, as in `Soup 1:32 www.a.example (hot)`. Here a link is anything from `www.` or the like to the next ASCII whitespace.
  - A 0:00 after a colon, as in `Chapters: 0:00 Intro`.
  - One that follows punctuation, with another time or the like of `16:9` earlier in its line, as in a list on one line.
- **Moments.** They're in order of time. Each starts inside the video and inside the chapter that it names, or before the first if it names none. Its title is exactly the description's bytes at `title_at`, isn't empty, and is on one line, where its time is written too, outside any link that was found.
- **Side lists.** No chapter has its time or its title on a moment's line, or in a list of corrections that was found. Finding those lists is only tested.
- **Links.** Once a chapter's title has been picked from its line, it neither starts nor ends in a link that was found, unless it has no other words. Leaving those links out costs it no other word, and doesn't move the chapter. A link that's found starts with `http://`, `https://` or `www.`, in any case, has no ASCII letter or digit before it, and holds no ASCII whitespace. Finding every link and its end is only tested, and so is leaving links out of a moment's title. That a link after a time costs neither its title nor its chapter is only tested too.
- **The plain scan.** `find_by_plain_scan` gives the same chapters and moments, or the same reason.
- **Crashes.** Neither scan panics or loops forever. `stet add` proves the part about panics again on your machine, which takes a minute or two.

The proofs stop there, and these are only tested:
- That it finds a list where there is one, chooses the right list and reading, gives each chapter the right words for its title, counts `skipped` rightly, and gives the right reason. Two scans that refused everything would keep every rule above. The tests use written and generated descriptions, and none from real uploaders.
- That it recognizes headings, prefers the list under a chapters heading, ends a side list in the right place, and makes the right moments, of the right kind and as written in a tie. Returning no moments would keep every rule above.
- That a description with no heading has no moments, and that a line of decoration counts as blank between a heading and its list.
- That notes among the chapters head no other line, that a title on its own line may hold a verse or `16:9`, and that an album leaves out the sentences that are set apart from it.
- That evenly spaced lines which rise from 0:00 lose no chapter for looking like a verse or a time of day, that a list from 0:00 keeps its round ending, and that a numbered schedule is still refused with titles beside it.
- That sentences such as `He falls at 1:12`, which end in their times, aren't a list by themselves. Only a few English words give those away, and they can still join a list (see Limits).
- That words after a `www.` link still make a sentence if a bracket or a space beyond ASCII ends the link.
- That `See 1:30 - 2:00 for the soup` and `By 1:30 (or so) we eat` make no chapter, and that a range's chapter starts at its first time, after any word in a list of ranges from 0:00.
- That the code which the two scans share is right. That's the lists of words and decoration, most thresholds, and the rules for anything unusual, such as headings, side lists, links, remarks and the sentences around an album. A slip there would change both alike, so the tests spell them out again.
- That the hostile descriptions in test/large.stet, of up to about 30 MB, don't stall either scan. No limit on time or memory is proved.

## Limits
A description can't always settle what its writer meant. Here " / " separates lines, and a video lasts 15 minutes unless it says otherwise.

**A list may be missed.**
- The thresholds are judgment, and prefer missing a list to inventing one. `0:45 Soup / 7:10 Pie` is refused. So are round times with no 0:00, as in `Chapters / 1:00 Warm-up / 5:00 Squats / 10:00 Cool down`, and sections that share their times with their first parts, as in `0:00 Soup / - 0:00 Stock / 4:10 Pie / - 4:10 Crust`.
- Some signs, such as `»`, `ℹ️`, `©️` and `™️`, count as words and not as decoration. They can cost a line or a heading, and `» 0:00 Intro / » 1:32 Soup / » 4:10 Pie` is refused.
- Times need ASCII digits and colons, so `1：30` isn't one.
- With no 0:00, a numbered list whose titles end in verses may be refused, as `1. 3:45 / John 3:16 / 2. 4:10 / Noon / 3. 2:05 / Dusk` is in a video of 10:00.

**Other times may become chapters.**
- The words that give a verse or a time of day away are English, though titles may be in any language. `Juan 3:16 / Romanos 8:28 / Mateo 11:28` is a list if it covers the video.
- A schedule is a list if its times have seconds, or it starts in the hour after midnight, as `00:00 UTC Doors / 01:10 UTC Show / 02:25 UTC Encore` does.
- A sentence can be a chapter if its time is at one end or follows a number, as in `0:00 Intro / 3:05 is the best bit` and `0:00 Intro / On PS5 1:32 looks great`. A word such as `to` only gives it away in lower case, so `SKIP TO 8:01` can be one too.
- A list from 0:00 can take in a verse, a sentence or a time such as `8:05 PM` directly under it, as in `Intro 0:00 / Soup 1:32 / John 3:16`. It can take in a schedule that starts before 17:00 too, as in `0:00 Intro / 1:32 Soup / (blank) / 9:00 Keynote / 12:30 Lunch`.
- An unrelated list can replace a last chapter. `0:00 Intro / 1:32 Soup / 8:10 Outro / (blank) / Gear / 2:05 Pan / 3:20 Pot / 5:20 Oven` loses Outro, and gains the rest.

**A chapter may be lost, and `skipped` may not show it.**
- A time that's out of order is counted, but what isn't a time at all isn't. `0:00 Intro / 1:32 Soup / 4:70 Pie / 6:10 Tea` just loses Pie. Beside a break in a list's last three lines, a mistake may end the list, so `0:00 Intro / 1:32 Soup / 2:10 Pie / (blank) / 0:20 Tea / 5:10 Outro` ends with Pie.
- A line with words on both sides of its time is a sentence, as `Pie 4:10 #cooking` and `Pie 4:10 - end` are. Words after a `www.` link make one too, so `Intro 0:00 / Soup 1:32 www.a.example by Ann / Pie 4:10` loses Soup, though with `https://a.example` it doesn't.
- A last line that ends in a time is dropped after a list's only break, since it has the shape of a result such as `Kiel - Flensburg 28:25`. `Intro 0:00 / Soup 1:32 / (blank) / Outro 6:00` ends with Soup, though `6:00 Outro` would be kept. A note is a break too, so `Intro 0:00 / Soup 1:32 / Correction: 1:50 Salt / Pie 4:10` ends with Soup.
- After a break, a last section is dropped if it starts on a quarter hour from 17:00 on, as `17:00 Outro` does, or if each title holds the letters `score`, as `4:10 Underscores in Python` does.
- A list on one line can't go on to a second, so `0:00 Intro | 1:32 Soup | 2:10 Pie / 4:10 Tea | 5:10 Outro` ends with Pie.
- A list that starts after 0:00 gets no opening chapter, since nothing could be its title. The first chapter of `0:45 Soup / 1:10 Pie / 2:00 Tea` starts at 0:45.

**A chapter may get the wrong time, or another's title.**
- A line with two times may be read by the wrong one. `2:05 - 2:50 PM Keynote` starts a chapter at 2:05, and both `Mark 1:31 - 4:10` and `Soup 1:30 (4:10)` start one at 4:10. In a list that begins with a range from 0:00, that `Mark` starts at 1:31.
- Part of a title may be taken for half of a range. `1:32 - 16:10 display` is titled `display`, and `Porsche 1:18 - 4:10` starts at 1:18.
- With words on both sides of each time, the titles are the later ones. `Intro / 0:00 / Soup / 1:30 / Thanks` is titled Soup and Thanks, and `Intro: 0:00 | Soup: 1:32 | Pie: 4:10 | #cooking` is one off too.
- A heading is taken at its word. `Chapters / Part one / 0:00 / Intro / 1:32 / Soup` is titled Part one and Intro, since that reading begins directly under the heading.
- A numbered list keeps its numbers as titles if one of its lines has no other. `1. 0:00 / Intro / 2. 1:32 / 3. 4:10 / Pie` is titled `1.`, `2.` and `3.`.

**Adding up is enough for durations.** These videos last 10:00, apart from the first.
- `18:00 Doors / 19:30 Show` is a list in a video of 37:30. A sentence such as `Sorry for the glitch at 0:09` can be a track too, unless a blank line sets it apart.
- A track that fills 95% of its video is taken for the total, so `Suite 9:30 / Coda 0:31` is refused.
- An album that gives each side's length may be refused, or read as its first side alone, as `Side A (5:02) / Dawn 2:45 / Noon 2:17 / (blank) / Side B (4:58) / Dusk 2:05 / Night 2:53` is.
- An album with starts, lengths and a total is read by its lengths, so `0:00 Dawn (3:43) / 3:45 Noon (4:08) / 7:55 Dusk (2:03) / Total: 10:00` has the title `3:45 Noon` at 3:43.
- A short track with no words moves those after it, as in `Dawn 3:45 / ... 0:08 / Noon 4:10 / Dusk 1:57`.

**A title may lose too much, or keep a link.**
- Trimming can take what a search needs. `問題①`, `A*` and `__init__` become `問題`, `A` and `init`. At the start of a line, `.NET basics` becomes `NET basics` and `5 - 10 minutes` becomes `10 minutes`. After a tab, `#1 Pie` loses its `#`.
- `<` and `>` count as brackets, so `Upgrade (v1 -> v2)` becomes `Upgrade (v1 -> v2`.
- A title is one span of the description, so a link stays if it has words on both sides, as in `1:32 See https://a.example for more`. For the same reason, `1:32 Soup (recipe: https://a.example)` is titled `Soup (recipe`, and a link in quotation marks leaves the first of them.
- A title that's nothing but links stays as it is, as in `1:32 https://a.example`, even if the next line has a better one.
- A link between a range's two times parts them, unless it's in Markdown, as in `[0:00](https://a.example) - [1:32] Intro`. `0:00 https://a.example - 1:32 Intro` is titled `1:32 Intro`.

**Chapters and moments may be taken for each other.**
- A correction becomes a chapter if it's not found to be in a list of corrections. The headings are English, so under `Korrektur`, `5:12 Gramm` joins the list above it. It does under `Corrections` too, if a sentence comes between them or its title has its own line. A list of corrections ends at a 0:00, or at an earlier time after a blank line, and what follows can join the chapters or replace them.
- A further correction directly under a note becomes a chapter, if the note is directly under a list and the times rise, as in `0:00 Intro / 1:32 Soup / Correction: 5:12 Grams / 6:10 Salt`. It stays a correction with a blank line above the note, or with `Corrections:`.
- Highlights or music that begin after the last chapter's time join a list from 0:00, as in `0:00 Intro / 1:32 Soup / Highlights / 5:30 Cat`.
- A side list can take in chapters. `0:01 Intro / 1:32 Films / 2:10 Books / Music / 4:10 Jazz` has Jazz as music, since it doesn't start at 0:00. `Correction: 1:12 Grams / (blank) / Dawn 3:45 / Noon 4:10 / Dusk 2:05` has only corrections.
- `Music: Sunny (2:20)` makes a moment at the song's length, while a correction that's a sentence, such as `I meant grams at 5:12`, makes none.

## Speed
SIMD masks find colons between digits, 64 bytes at a time. A description with no such colon costs one pass and no allocation. In any other, the lines around the times are classified once, into bitmaps of colons, line edges, decoration, and brackets or signs of a link, and the list is read from those.

`stet build bench/main.stet -o tmp/bench && tmp/bench` times a day's uploads: 200,000 made-up descriptions of about 1 KB each, read from main memory. It can also time one kind of description, as in `tmp/bench starts`, and the plain scan, with `tmp/bench plain`. These are the best passes on one core of a shared 2.1 GHz Xeon. The machine was noisy, and some runs took half as long again.

| Descriptions | Name | `find` | `find` without AVX-512 | `find_by_plain_scan` |
|-|-|-|-|-|
| A day's uploads, which mix the next four | `day` | 0.64 µs | 0.93 µs | 4.1 µs |
| No time (55%) | `no_times` | 0.08 µs | 0.10 µs | 0.49 µs |
| Only stray times (15%) | `strays` | 0.53 µs | 0.92 µs | 1.3 µs |
| About 22 starting points (25%) | `starts` | 1.8 µs | 3.0 µs | 11 µs |
| About 14 durations (5%) | `durations` | 1.3 µs | 1.8 µs | 8.4 µs |
| Starting points and two side lists | `side_lists` | 4.0 µs | 5.5 µs | 14 µs |
| Starting points with a link on every line | `links` | 9.9 µs | 13 µs | 15 µs |

## The code
chapters.stet is the interface.

plain/ is `find_by_plain_scan`, and is the place to read the rules. There scan.stet searches the text, and read/ turns what it finds into entries, which are the lines that have a time and a title. read/ranges.stet joins times into ranges, and read/places.stet says which side of a time its title is on. In choose/, set_aside.stet leaves out the side lists, albums.stet finds the durations, and lists.stet keeps the best list. moments.stet makes the moments.

fast/ is `find`. There classify.stet makes the masks, index.stet keeps them as bitmaps, entries.stet reads the lines, headings.stet picks out the few that could start a side list, and lists.stet chooses among them.

terms/ defines the words that the claims use, such as a time, a line and a sentence. plain/read/model.stet and plain/choose/rising.stet say which entries both scans find and keep, and plain/read/sound.stet proves what's true of those entries. Other lemmas are in each folder's proofs/. To read a file without its proofs, run `stet doc FILE --code`.

To change a rule, change it in plain/ and then in fast/, and give bench/oddities.stet some text that it applies to. `stet test --scripts` compares the two on 550,000 descriptions, and `stet prove` fails until they agree on all. tests/limits.tests holds the examples under Limits. test/readme.sh runs this page's first example, and compares its output with what's shown. slow/importing.sh does that after a real `stet add`, and isn't part of the gate.
