# Notes

## Rules that must always hold
1. Every chapter starts inside the video, on a whole second, and later than the one before it.
2. Every moment lies inside the video, and inside the chapter that it names. A description with no heading has none.
3. Every chapter has a time of its own in the description, and every moment's time is written there too. Neither is ever inside a link, and leaving a link out of a title never moves one.
4. A lone time in a sentence never becomes a chapter list, and nor do several times in the middle of sentences. "A time's place in its line" says what a sentence is.
5. Every title is a span of the description, exactly as the uploader wrote it. It's a part of one line, isn't empty, and overlaps no other.
6. No line gives both a chapter and a moment, and a line in a list of corrections is never a chapter. "Side lists" says where such a list starts and ends.
7. Three or more evenly spaced lines that rise from 0:00 inside the video, and aren't all lookalikes, lose no chapter to a lookalike's word. The exception is lookalikes on quarter hours at their end, which are dropped and counted in `skipped`.
8. No rule that wins back a chapter or a title lets in a schedule, a reading list or a list of scores that has no 0:00 and would otherwise be refused.
9. A plain scan gives the same chapters and moments, or the same reason for finding none.
10. No description, however odd or long, crashes or stalls a batch.

## Other rules
Lines and times:
- Lines end with LF or CR LF. A blank line has nothing but whitespace.
- A time is `m:ss` or `h:mm:ss`, and its first number has up to three digits. A fraction of a second is dropped. That's a full stop and any digits, or after a time with hours, a comma and exactly three digits that don't start another time.
- A range counts as its start. It's two rising times with a dash, a tilde, an arrow or `to` between them, and any spaces or tabs. Both times may have brackets, as in `[1:00] - [2:30]`, but not just one.
- A verse isn't the start of a range, unless its list or side list begins with a range from 0:00. Such a range is a lookalike if its start alone would be.
- A list on one line needs three times, with punctuation after each title. In any other list, a time has to start or end its line.

A time's place in its line:
- A label may come before a time that starts its line. That's a number of up to three digits such as `2.`, one or two words that end in a digit such as `Part 2:`, or any words and a colon before 0:00.
- A remark may follow a time that ends its line. That's the rest of the line, if it's in round or square brackets, or starts with `http://` or `https://` in lower case.
- If a time has words on both sides, any links directly after it are passed over, and then:
  - With no label, it ends its line if nothing else follows, or a remark does, with or without those links. Otherwise it's in a sentence.
  - After a label, it starts its line if ordinary words follow.
  - Before words in brackets, as in `Part 2 1:30 (Soup)`, it fits both layouts. If they start with a digit, it only ends its line.
  - If only links follow, it ends its line. After a number, as in `2. 1:30 www.a.example`, it fits both layouts, unless they start with `http://` or `https://` in lower case.
  - Before a remark that's links and then words, as in `Part 2 1:30 https://a.example Soup`, it fits both layouts. After a number, it only starts its line.
- A line that fits both layouts is read as the rest of its list is, as most of the rest is in a side list, and beside a note as the line on the note's other side is. In a tie, it starts with its time.
- A line with only a number and a time, such as `1. 0:00` or `#1 - 0:00`, counts as a bare time, whose title is on the line beside it. Its list keeps the numbers as titles if that gives more chapters, not counting any verses among them. If it has no 0:00, and is refused with its numbers as titles and those verses as lines, it's refused either way.

Titles:
- A title loses the decoration at its ends, and a number that starts its line. A line whose title would be nothing but decoration is ignored, and isn't counted in `skipped`.
- It keeps the marks that belong to its words. Those are the last ones of `C++`, `C#`, `B♭` and `U.S.`, and after a space, the first ones of `.NET`, `-5`, `#1` and `@ann`. The last two also keep theirs with nothing between them and the time or the start of the line.
- It keeps the other half of any bracket inside it, and empty pairs that touch its last word, as in `main()` and `int[][]`.
- Links count as words until the lists have been chosen, though a word such as `score` means nothing in one directly after a time, if the title has other words. A title then runs from the first of its words that's outside a link to the last, and takes no mark or bracket from inside one.
- A bracket closes around a link if one of its kind is open where the link starts, in the title or the decoration before it. To say whether a time is in a link, it may be open anywhere earlier in the line. Any other closing bracket is part of the link.

Choosing a list:
- A list keeps to one layout, has at most eight other lines between two of its times, and ends where the times go back to 0:00.
- A list is under a heading if it begins directly there, with its first time, or with that time's title if that's above it. A list of `1. 0:00` lines may begin with the title above it, even if it keeps its numbers. A chapters heading doesn't cut a list of starts that carries on past it.
- The decoration around a heading is what a title would lose, so `Music!` isn't one.
- Unless a heading decides, the list with the most chapters wins, and an album's total counts as one. A tie goes against a list with only numbers for titles, and otherwise to times that start their lines, then to durations, and then to the earlier list.
- If every list is refused, the reason is the longest one's.

Starting points:
- A list needs three chapters, or two if it starts at 0:00.
- Up to a quarter of its lines may be out of order or past the end. A last line at the video's length, or a second more, is dropped without counting toward that.
- Where a blank line or a heading sets a list's lines apart, the list carries on if the times still rise. It carries on past a mistake there if the next three lines rise from the one before it. Two evenly spaced lines are enough if the mistake comes before the break, on the list's third line or later.
- It has to start in the video's first quarter and reach its second half, unless it starts at 0:00, or starts in the first minute and has no mistakes.

Durations:
- Two or more times are durations if they add up to the video's length, within three seconds a line and 5% in all. None may be 0:00 or a range, and a time within 5% of the video's length is the total.
- Each chapter starts at the sum of those before it, so the last one absorbs any difference.
- Lookalikes that a blank line sets apart, before or after an album, are no tracks if the tracks add up without them, and aren't counted in `skipped`. If they come between a chapters heading and the album, it's still under that heading. But rule 7 comes first, if a sentence at 0:00 begins even lines that rise.
- Durations are refused if all their lines, or all but one, are lookalikes.

Lookalikes:
- A time is a lookalike if it's directly after a word such as `at`. One from 1:00 on, with no hours, is a lookalike too if it's under 24:00 and before `PM` or a time zone, or could be a verse of the book of the Bible that it's directly after. One space of any kind may come between, but not a tab.
- That includes all the times in `8:00-9:30 PM`, `John 3:16-4:10` and `John 3:16-18, 4:10`, up to a reference's 17th number. With spaces around the dash, the time of day or the verse is read as a title.
- Apart from rule 7, lookalikes are dropped from the ends of a list of starts, and kept in its middle.
- A list of starts that begins after the first minute is refused if a quarter of its lines are lookalikes or mention a score, or if all its times could be quarter hours of the day.
- Lines that are set apart at the end of a list are dropped if they're all lookalikes or scores, or all quarter hours when the list's times aren't.
- A list from 0:00 takes those quarter hours back if the first is before 17:00, as far as they rise from its last chapter and lie inside the video. The rest aren't counted in `skipped`, and don't spoil the list. A line that's dropped for another reason neither comes back nor counts as the first. That goes for a section of only lookalikes or scores, a lookalike at the end of the list or at either end of a section, and the single last line of README.md's limits.
- A list whose own times are all quarter hours takes in any that follow it, and counts their mistakes as its own. If it starts at 0:00 and those would spoil it, all but its first section are treated as set apart.

Side lists:
- A side list is made of timed lines, in any mix of layouts. Those start or end with a time and hold their own title, so `1:32` and `2. 1:32` are untimed. A heading with no timed line directly under it or after its colon is ordinary text, and doesn't end a side list either.
- A side list ends before the next heading, nine untimed lines in a row, or a later 0:00 that isn't in the middle of its line. After any untimed line, it goes on only if the next timed line is later than its last.
- Music or highlights are just a section of the list above them, if that starts at 0:00 and they carry it on. They then begin later than its last time, on a line that could be one of its own, with at most eight lines between. In another layout, or starting as `Highlights: 5:30 Cat` does, they're a side list however late they begin. Nothing carries on a side list, or a list on one line.
- Chapters are found as if each side list were blank lines, from its heading to its last timed line. If there are none even with only the corrections set aside, the reason is that try's, but `only_corrections` replaces `no_times` if there were any.
- A timed line makes one moment, even if it holds several times, and its time is always a starting point. Moments at the same time come as written.
- A lookalike makes no moment, and nor does a time at or past the video's end. Both still count in whether music's times rise.
