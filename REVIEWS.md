# Reviews

Since these reviews, the first one's bugs 1 to 5 and the second one's bug 1 have been fixed. So have a note among the chapters, and the titles of `Part 1 0:00 (www.a.example)`. NOTES.md now says that `0:00 AM` isn't a lookalike. The other findings stand.

## 2027-01-08, of c103a97
Here " / " separates lines. The video lasts 900 seconds and `skipped` is 0, unless given. To see a case, give it to the demo, as README.md shows.

I tried about 190 written descriptions, among them most of README.md's limits, and 6,000 lists built from known answers in twelve shapes. I also ran 3,000 made of repeated scraps, and twelve hostile shapes at three sizes, through both scans. Nothing panicked, `find` never stalled, and the scans agreed wherever I compared them.

### Bugs, worst first
1. **A title such as `Shooting in 16:9` on its own line loses its chapter, or puts every title on the wrong one.**
   - `My new camera / 0:00 / Intro / 1:32 / Lenses / 4:10 / Shooting in 16:9` should give Intro at 0, Lenses at 92 and `Shooting in 16:9` at 250. `16:9` isn't a time (README.md), and with `widescreen` in its place that's the answer. It gives `My new camera` at 0, Intro at 92 and Lenses at 250.
   - `0:00 / Intro / 1:32 / Shooting in 16:9 / 4:10 / Lenses` should give three chapters, as it does with each title on its time's line. It gives Intro at 0 and Lenses at 250, with nothing skipped. `1:1 with Bob`, `John 3:16` and `Soup http://192.168.0.1:8080/x` are lost in the same way.
2. **Digits inside a link are read as a time, which moves a chapter or invents one.**
   - `Intro 0:00 / Reading 1:32 https://www.biblegateway.com/passage/?search=John+3:16 / Sermon 4:10` should give Reading at 92. NOTES.md lets `https://` "and anything else" follow a time, and a link with no verse gives that. It gives `Reading 1:32` at 196. With `John%203:16` in the link, the list is refused as `past_the_end`.
   - `https://a.example/wiki/John_3:16 / https://a.example/wiki/Romans_8:28 / https://a.example/wiki/Matthew_11:28` should be refused, since it's just three links. It gives chapters at 196, 508 and 688, with titles such as `https://a.example/wiki/John`.
3. **A numbered list whose times are links loses its titles.**
   - `1. [0:00](https://a.example/?t=0) Intro / 2. [1:32](https://a.example/?t=92) Soup / 3. [4:10](https://a.example/?t=250) Pie` should be titled Intro, Soup and Pie. Links are left out "in every layout" (the ticket), and that's the answer without the numbers or without the links. It's titled `1.`, `2.` and `3.`. A correction written that way is titled `1.` too.
   - `1. 0:00 Intro / 2. [1:32](https://a.example/?t=92) Soup / 3. 4:10 Pie` should give three chapters. It gives Intro at 0 and Pie at 250, with nothing skipped.
4. **In a list of ranges, a title that ends in a word such as `Mark` or `job` costs a chapter, or the list.** Rule 7 in NOTES.md says that even lines which rise from 0:00 lose no chapter to such a word. README.md's limits only warn that such a line may start at its second time.
   - `Intro 0:00 - 1:32 / Mark 1:32 - 4:10 / Pie 4:10 - 8:00` should give chapters at 0, 92 and 250, as it does with `Mary`. It's refused as `inconsistent`.
   - `Intro 0:00 - 1:32 / School 1:32 - 4:10 / My new job 4:10 - 8:00 / Moving 8:00 - 9:10` should give four chapters. It gives Intro at 0, School at 92 and `My new job 4:10` at 480, with `skipped` 1.
5. **`find_by_plain_scan` stalls on a long list with numbers for titles, followed by many short lists.** This takes a hostile description, and `find` isn't affected.
   - Take 160,000 lines `1. 0:00:00`, `2. 0:00:01` and so on, with the numbers starting again after 999, and then `A 0:00 / B 0:10` 160,000 times, in a video of 160,000 seconds. That's 4.4 MB. It should take about a second at most, since no description may stall a batch (rule 6). It takes 100 s, where `find` takes 0.1 s, and doubling the size takes about four times as long.

### For the owner to decide
These follow the written rules or are named as limits, but could hurt a user. LIST is `0:00 Intro / 1:32 Soup / 4:10 Pie / (blank)`.
- **Corrections can still become chapters.** After LIST, `Corrections / 5:12 Grams / (blank) / 4:52 Salt` makes Salt a chapter. `Corrections / Sorry about these. / 5:12 Grams` and `Korrektur / 5:12 Gramm` make chapters too. `Corrections / 1:12 Grams / 0:00 Wrong title card / 5:12 Year / 6:10 Name / 8:01 Salt` replaces LIST with its last four lines.
- **Chapters can become moments.** In `0:00 Intro / 1:32 Soup / Correction: 1:50 I meant salt / 4:10 Pie / 8:10 Tea`, Pie and Tea are corrections. `Correction: 1:12 grams / (blank) / Dawn 3:45 / Noon 4:10 / Dusk 2:05`, in 600 seconds, is refused as `only_corrections`.
- **A link can be the whole title, though a real one is beside it.** `[0:00](https://a.example/?t=0) / Intro / [1:32](https://a.example/?t=92) / Soup / …` is titled with its links. So is `Part 1 0:00 (www.a.example) / Part 2 1:32 (www.a.example) / …`.
- **Leaving out a link can leave half a pair,** as in `Soup (recipe`. Quotation marks do it too: `Soup "https://a.example"` becomes `Soup "`, and `Pie「https://a.example」` becomes `Pie「`. A link between words stays, and would be indexed.
- **One line directly after a list can shift every title.** `Intro / 0:00 / Soup / 1:32 / Pie / 4:10 / https://a.example` is titled Soup, Pie and the link.
- **An album with starts, lengths and a total is read by its lengths.** In 600 seconds, `0:00 Dawn (3:43) / 3:45 Noon (4:08) / 7:55 Dusk (2:03) / Total: 10:00` gives `0:00 Dawn` at 0, `3:45 Noon` at 223 and `7:55 Dusk` at 471.
- **A chapter can go with nothing skipped,** so a caller can't tell. `0:00 Intro / 1:32 Soup / 4:70 Pie / 6:10 Tea` loses Pie that way, though README.md says that a mistyped time is counted. So do its examples with `17:00 Outro`, `Outro 6:00` and a mistake beside a break.
- **A sentence, a verse or a schedule can make chapters,** as README.md's limits show. So can a time in the middle of a sentence: `0:00 Intro / On PS5 1:32 looks great` gives `looks great` at 92.

## 2027-01-08, of 73e222f
This is a second look at the same code, so the bugs above still stand and aren't repeated. Cases are written as they are above.

I tried about 150 written descriptions, chiefly albums among other times, marks and brackets in titles, emoji, schedules and lists on one line, and video lengths at both ends of an `Int`. I also ran 4,200 albums and 3,000 lists with side lists, all built from known answers, and gave `find` 22 hostile shapes of up to 33 MB. Nothing panicked or stalled. The lists with side lists were all right, with CR LF, a byte order mark, indents or trailing spaces too, and 800,000 tied moments kept their order. The albums went wrong only as in bugs 1 and 2. slow/importing.sh passes. I didn't run the plain scan.

### Bugs, worst first
1. **A sentence that ends in an early time, set apart from an album, moves every track or costs the album.** In 600 seconds, ALBUM is `Dawn 3:45 / Noon 4:10 / Dusk 2:05`. Each case should give Dawn at 0, Noon at 225 and Dusk at 475, as it does with `0:19` in the sentence. The tracks add up without the sentence, and `at` marks its time as a lookalike (NOTES.md).
   - `Sorry for the glitch at 0:09 / (blank) / ALBUM` gives `Sorry for the glitch at` at 0, Dawn at 9, Noon at 234 and Dusk at 484.
   - `ALBUM / (blank) / Sorry for the glitch at 0:09` is refused as `inconsistent`, even under `Tracklist`. In 603 seconds, the sentence is a fourth chapter, at 600.
   - Longer albums are hurt by later times. With 8 to 16 tracks and a time drawn from the first minute, 824 of 1,200 were wrong or refused.
2. **An album that gives each side's length can be read as its first side alone.**
   - In 600 seconds, `Side A (5:02) / Dawn 2:45 / Noon 2:17 / (blank) / Side B (4:58) / Dusk 2:05 / Night 2:53` should give Dawn at 0, Noon at 165, Dusk at 302 and Night at 427, as it does without the sides' lengths, or else be refused. It gives `Side A` at 0, Dawn at 302 and Noon at 467, with nothing skipped. So no track is where it plays, and side B is gone.
   - It takes sides of about the same length, as in 28 of 600 drawn albums. Another 348 were refused.
3. **Some emoji aren't taken for emoji, which costs a chapter or makes one of a correction.** README.md allows emoji around a list's lines, and any decoration around a heading. `ℹ️` fails, and so do `〰️`, `〽️`, `㊙️`, `©️` and `™️` before a time.
   - `🎬 0:00 Intro / ℹ️ 1:32 Info / 🥧 4:10 Pie` should give three chapters, as it does with `▶️`. It gives Intro at 0 and Pie at 250, with nothing skipped. `ℹ️ 0:00 Intro / 🍲 1:32 Soup / 🥧 4:10 Pie` is refused as `no_list`.
   - `0:00 Intro / 1:32 Soup / (blank) / ℹ️ Corrections / 5:12 Grams` should give two chapters and a correction, as it does with `⚠️`. It gives a third chapter, Grams at 312, against rule 9.
   - `0:00 Intro / 1:32 Info ℹ️ / 4:10 Pie` should have the title `Info`. It has `Info ℹ`.
4. **A word that merely holds the letters `score` costs a chapter.** `0:00 Intro / 1:32 Names / (blank) / 4:10 Underscores in Python` should give three chapters, as it does with `Hyphens`. NOTES.md drops such a line if it mentions a score, and this one doesn't. It gives Intro and Names, with nothing skipped.
5. **A `<` or `>` inside brackets costs a title one of those brackets.** `0:00 Intro / 1:32 Upgrade (v1 -> v2) / 4:10 [a < b] Sorting` should keep both titles whole, since paired brackets stay (NOTES.md). They're `Upgrade (v1 -> v2` and `a < b] Sorting`. `Proof (n > 0)` and `Laptops (>$1000)` lose theirs too.
6. **A title loses its first mark at the start of a line, or after a tab.** `Intro 0:00 / .NET basics 1:32 / -5 degrees 4:10` should be titled `.NET basics` and `-5 degrees`, as it is with the times first. NOTES.md says that the mark of `.NET` stays. It's titled `NET basics` and `5 degrees`. A title on its own line fares the same, and after a time and a tab, `.NET basics` and `#1 Pie` lose their marks.

### For the owner to decide
These follow the written rules or look deliberate, but could hurt a user.
- **A schedule makes chapters if it starts in the hour after midnight, or has seconds.** `00:00 UTC Doors / 01:10 UTC Show / 02:25 UTC Encore` gives `UTC Doors` at 0 and so on, though an hour later it's refused. In 18,000 seconds, `1:05:00 PM Doors / 2:10:00 PM Show / 3:20:00 PM Encore` is a list too. A test has `0:00 AM routine` as a title, but NOTES.md calls any time before `PM` or a time zone a lookalike. One of them should change.
- **A title that starts or ends like a time is read as half of a range.** `1:32 - 16:10 display` is titled `display`, though 16:10 is past the video's end. `0:00 - Intro / 1:32 - 4:44 / 4:10 - Battery` loses the song `4:44`, and `Intro - 0:00 / Porsche 1:18 - 4:10 / Outro - 8:10` starts Porsche at 78.
- **A list on one line, with its titles first, can be titled one off.** `Intro: 0:00 | Soup: 1:32 | Pie: 4:10 | #cooking` gives Soup at 0, Pie at 92 and `#cooking` at 250.
- **More chapters go with nothing skipped.** `Intro 0:00 - 1:32 / Soup 1:32 - 4:10 / Pie 4:10 - end` loses Pie, and so does `Intro 0:00 / Soup 1:32 / Pie 4:10 #cooking`. `0:00 Intro | 1:32 Soup | 2:10 Pie / 4:10 Tea | 5:10 Outro` loses its second line. `0:00 Intro / 1:32 Budgets / (blank) / 4:10 Credit scores / 6:10 Raising your score` loses its second section.
- **An unrelated list can replace a list's last chapter.** `0:00 Intro / 1:32 Soup / 8:10 Outro / (blank) / Gear shown / 2:05 Pan / 3:20 Pot / 5:20 Oven` gives Intro, Soup, Pan, Pot and Oven, with `skipped` 1.
- **A list from 0:01 ends at a section called Music.** In `0:01 Intro / 1:32 Films / 2:10 Books / Music / 4:10 Jazz / Games / 6:10 Chess / 8:10 Outro`, Jazz, Chess and Outro are music.
- **A short track with no words in its title moves those after it.** In 600 seconds, `Dawn 3:45 / ... 0:08 / Noon 4:10 / Dusk 1:57` starts Noon and Dusk eight seconds early.
- **Moments can be invented or missed.** `Music: Bensound - Sunny (2:20)` makes a moment at the song's length, since one time always rises. Under `Corrections`, neither `I meant grams at 5:12` nor `At 6:10, I meant salt` makes one. And `0:00 / Intro / 1:32 / Soup / (blank) / Corrections / 5:12 / I meant grams` makes the correction a chapter.
- **Some ordinary lists are refused.** One is a list whose sections share a time with their first parts, as in `0:00 Intro / 1:32 Soup / - 1:32 Stock / - 2:10 Veg / 4:10 Pie / - 4:10 Crust / 8:10 Tea / - 8:10 Boil`. Others are `» 0:00 Intro / » 1:32 Soup / » 4:10 Pie` and `Chapters / 1:00 Warm-up / 5:00 Squats / 10:00 Cool down`.
- **Trimming can take what a search needs.** `問題①`, `問題②` and `問題③` are all titled `問題`, `A*` is titled `A`, and `__init__` is titled `init`. At the start of a line, `2 + 2 = 5` becomes `2 = 5`, and `5 - 10 minutes` becomes `10 minutes`.
