# Reviews

## 2027-01-08, of c103a97
Here " / " separates lines. The video lasts 900 seconds and `skipped` is 0, unless given. To see a case, give it to the demo, as README.md shows.

I tried about 190 written descriptions, among them most of README.md's limits, and 6,000 lists built from known answers in twelve shapes. I also ran 3,000 made of repeated scraps, and twelve hostile shapes at three sizes, through both scans. Nothing panicked, `find` never stalled, and the scans agreed wherever I compared them.

### Bugs, worst first
1. **A title such as `Shooting in 16:9` on its own line loses its chapter, or puts every title on the wrong one.**
   - `My new camera / 0:00 / Intro / 1:32 / Lenses / 4:10 / Shooting in 16:9` should give Intro at 0, Lenses at 92 and `Shooting in 16:9` at 250. `16:9` isn't a time (README.md), and with `widescreen` in its place that's the answer. It gives `My new camera` at 0, Intro at 92 and Lenses at 250.
   - `0:00 / Intro / 1:32 / Shooting in 16:9 / 4:10 / Lenses` should give three chapters, as it does with each title on its time's line. It gives Intro at 0 and Lenses at 250, with nothing skipped. `1:1 with Bob`, `John 3:16` and `Soup http://192.168.0.1:8080/x` are lost in the same way.
2. **Digits inside a link are read as a time, which moves a chapter or invents one.**
   - `Intro 0:00 / Reading 1:32 https://www.biblegateway.com/passage/?search=John+3:16 / Sermon 4:10` should give Reading at 92. NOTES.md lets `https://` "and anything else" follow a time, and a link with no verse gives that. It gives `Reading 1:32` at 196. With `John%203:16` in the link, the list is refused as `past_the_end`.
   - `https://a.example/wiki/John_3:16 / https://a.example/wiki/Romans_8:28 / https://a.example/wiki/Matthew_11:28` should be refused, since it's just three links. It gives chapters at 196, 508 and 688, with titles such as `https://a.example/wiki/John`.
3. **A numbered list whose times are links loses its titles.**
   - `1. [0:00](https://a.example/?t=0) Intro / 2. [1:32](https://a.example/?t=92) Soup / 3. [4:10](https://a.example/?t=250) Pie` should be titled Intro, Soup and Pie. Links are left out "in every layout" (the ticket), and that's the answer without the numbers or without the links. It's titled `1.`, `2.` and `3.`. A correction written that way is titled `1.` too.
   - `1. 0:00 Intro / 2. [1:32](https://a.example/?t=92) Soup / 3. 4:10 Pie` should give three chapters. It gives Intro at 0 and Pie at 250, with nothing skipped.
4. **In a list of ranges, a title that ends in a word such as `Mark` or `job` costs a chapter, or the list.** Rule 7 in NOTES.md says that even lines which rise from 0:00 lose no chapter to such a word. README.md's limits only warn that such a line may start at its second time.
   - `Intro 0:00 - 1:32 / Mark 1:32 - 4:10 / Pie 4:10 - 8:00` should give chapters at 0, 92 and 250, as it does with `Mary`. It's refused as `inconsistent`.
   - `Intro 0:00 - 1:32 / School 1:32 - 4:10 / My new job 4:10 - 8:00 / Moving 8:00 - 9:10` should give four chapters. It gives Intro at 0, School at 92 and `My new job 4:10` at 480, with `skipped` 1.
5. **`find_by_plain_scan` stalls on a long list with numbers for titles, followed by many short lists.** This takes a hostile description, and `find` isn't affected.
   - Take 160,000 lines `1. 0:00:00`, `2. 0:00:01` and so on, with the numbers starting again after 999, and then `A 0:00 / B 0:10` 160,000 times, in a video of 160,000 seconds. That's 4.4 MB. It should take about a second at most, since no description may stall a batch (rule 6). It takes 100 s, where `find` takes 0.1 s, and doubling the size takes about four times as long.

### For the owner to decide
These follow the written rules or are named as limits, but could hurt a user. LIST is `0:00 Intro / 1:32 Soup / 4:10 Pie / (blank)`.
- **Corrections can still become chapters.** After LIST, `Corrections / 5:12 Grams / (blank) / 4:52 Salt` makes Salt a chapter. `Corrections / Sorry about these. / 5:12 Grams` and `Korrektur / 5:12 Gramm` make chapters too. `Corrections / 1:12 Grams / 0:00 Wrong title card / 5:12 Year / 6:10 Name / 8:01 Salt` replaces LIST with its last four lines.
- **Chapters can become moments.** In `0:00 Intro / 1:32 Soup / Correction: 1:50 I meant salt / 4:10 Pie / 8:10 Tea`, Pie and Tea are corrections. `Correction: 1:12 grams / (blank) / Dawn 3:45 / Noon 4:10 / Dusk 2:05`, in 600 seconds, is refused as `only_corrections`.
- **A link can be the whole title, though a real one is beside it.** `[0:00](https://a.example/?t=0) / Intro / [1:32](https://a.example/?t=92) / Soup / …` is titled with its links. So is `Part 1 0:00 (www.a.example) / Part 2 1:32 (www.a.example) / …`.
- **Leaving out a link can leave half a pair,** as in `Soup (recipe`. Quotation marks do it too: `Soup "https://a.example"` becomes `Soup "`, and `Pie「https://a.example」` becomes `Pie「`. A link between words stays, and would be indexed.
- **One line directly after a list can shift every title.** `Intro / 0:00 / Soup / 1:32 / Pie / 4:10 / https://a.example` is titled Soup, Pie and the link.
- **An album with starts, lengths and a total is read by its lengths.** In 600 seconds, `0:00 Dawn (3:43) / 3:45 Noon (4:08) / 7:55 Dusk (2:03) / Total: 10:00` gives `0:00 Dawn` at 0, `3:45 Noon` at 223 and `7:55 Dusk` at 471.
- **A chapter can go with nothing skipped,** so a caller can't tell. `0:00 Intro / 1:32 Soup / 4:70 Pie / 6:10 Tea` loses Pie that way, though README.md says that a mistyped time is counted. So do its examples with `17:00 Outro`, `Outro 6:00` and a mistake beside a break.
- **A sentence, a verse or a schedule can make chapters,** as README.md's limits show. So can a time in the middle of a sentence: `0:00 Intro / On PS5 1:32 looks great` gives `looks great` at 92.
