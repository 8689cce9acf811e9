# Notes

## Rules that must always hold
1. Each chapter starts later than the one before it.
2. Every chapter starts inside the video, on a whole second, and comes from a time of its own in the description.
3. A lone time in a sentence never becomes a chapter list, and nor do several times in the middle of sentences.
4. Every title is a span of the description, exactly as the uploader wrote it. It's a part of one line, isn't empty, and overlaps no other.
5. A plain scan gives the same chapters and moments, or the same reason for finding none.
6. No description, however odd or long, crashes or stalls a batch.
7. Three or more evenly spaced lines that rise from 0:00 inside the video, and aren't all lookalikes, lose no chapter to a lookalike's word, except quarter hours at their end.
8. No rule that wins back a chapter or a title lets in a schedule, a reading list or a list of scores that has no 0:00 and would otherwise be refused.
9. No line gives both a chapter and a moment, and a line in a list of corrections is never a chapter.
10. Every moment comes from a time written in the description, lies inside the video and inside the chapter that it names, and has a title that's a span of the description.
11. A description with no heading has no moments, and the rules for headings and side lists don't change its answer.
12. Leaving a link out of a title never changes when a chapter or a moment starts.
13. No chapter or moment takes its time from inside a link.

## Other rules
Times and titles:
- A time is `m:ss` or `h:mm:ss`, and its first number has up to three digits. A fraction of a second is dropped. That's a full stop and any digits, or after a time with hours, a comma and exactly three digits that don't start another time.
- A range counts as its start. It's two rising times with a dash, a tilde, an arrow or `to` between them, and any spaces or tabs. Both times may have brackets, as in `[1:00] - [2:30]`, but not just one. The first may then be a link, as in `[1:00](https://a.example) - [2:30]`. Any other link between two times keeps them apart.
- A verse isn't the start of a range, so `Mark 1:31 - 4:10` starts at 4:10. But in a list or a side list that begins with a range from 0:00, a range counts as its start whatever word comes before it. It's then a lookalike if its start alone would be.
- Lines end with LF or CR LF.
- Unless the whole list is on one line, a time has to start or end its line. A label such as `2.` or `Part 2:` may come before it, and after it a remark in brackets, links, or `http://` or `https://` in lower case and anything else.
- A line such as `Part 2 1:30 (Soup)` is read as the rest of its list is. If they're all like it, the titles are what's in brackets, unless that starts with a digit.
- A line with only a number of up to three digits and then a time, such as `1. 0:00` or `#1 - 0:00`, counts as a bare time, whose title is on the line beside it. Its list keeps the numbers as titles if that gives more chapters, as when some of them have no such line. Verses among them, such as `John 3:16`, don't count toward that. If it has no 0:00, and was refused with its numbers as titles and those verses as lines, it stays refused.
- A line beside a bare time can be its title if it has no times but verses. Digits and colons that aren't a time, such as `16:9`, may be in it.
- A list on one line needs three times, with punctuation after each title.
- A title loses the decoration and emoji at its ends, and a number that starts its line. Paired brackets stay, and so do the last marks of `C++` and `B♭`, the first mark of `.NET` if a space comes before it, and empty pairs that touch its last word, as in `main()` and `int[][]`, but not one after a space.
- A line whose title would be nothing but decoration or emoji is ignored, and isn't counted in `skipped`.

Links:
- Nothing inside a link is a time, so a description with no others is refused as `no_times`.
- Where a line has a title, it's read as if any links directly after its time weren't there, and a word such as `score` in them means nothing. But `http://` or `https://` and more words may still follow a time that ends its line. So `Part 2 1:30 https://a.example Soup` fits both layouts, like `Part 2 1:30 (Soup)`.
- A line with only a number, a time and links, such as `2. 1:30 www.a.example`, fits both layouts too. If the link starts with `http://` or `https://` in lower case, the number is its title.
- Otherwise links count as words until the lists have been chosen, and are then left out of a chapter's or a moment's title.
- The letter or digit after `http://`, `https://` or `www.` may be in any script, as in `https://пример.example`.
- A bracket closes around a link if one of its kind is open where the link starts, in the title or the decoration before it. To say whether a time is in a link, it may be open anywhere earlier in the line. Any other closing bracket is part of the link.
- A link with words on both sides stays, and so does a title that's nothing but links. A title may be left with half of a pair of brackets.
- A title runs from the first of its words that's outside a link to the last. It then keeps marks and brackets as any title does, but none from inside a link.

Lists:
- A list keeps to one layout, has at most eight other lines between two of its times, and ends where the times go back to 0:00.
- A list that begins directly under a chapters heading, blank lines aside, beats any that doesn't. It begins with its first time, or with that time's title if that's above it. A list of `1. 0:00` lines may begin with the title above it, even if it keeps its numbers. The heading doesn't cut a list of starts that carries on past it.
- Otherwise, of several lists, the one with the most chapters wins, and an album's total counts as one. A tie goes against a list with only numbers for titles, and otherwise to times that start their lines, then to durations, and then to the earlier list.
- If every list is refused, the reason is the longest one's.

Headings:
- A heading is a line with only one of README.md's names, in any case, and any decoration around it. That's the decoration that a title loses, so `Music!` isn't a heading.
- A blank line has nothing but whitespace. Between a heading and the first line of its list, a line of nothing but decoration or emoji counts as blank too.

Side lists:
- A heading for corrections, music or highlights heads a side list, which is made of timed lines. Those start or end with a time and hold their own title, so `1:32` and `2. 1:32` are untimed.
- The first timed line is directly under the heading, blank lines aside, or follows the heading's colon. Otherwise the heading is ordinary text, and doesn't end a side list either.
- A side list ends before the next heading, nine untimed lines in a row, or a later 0:00 that isn't in the middle of its line. After any untimed line, it goes on only if the next timed line is later than its last.
- A note is a timed line that itself starts a side list, with `Correction:` or `Music:` in any case and decoration, but with no other name. Where one or more notes stand directly between two timed lines, the upper of which is in no side list, and all those times strictly rise, each note is a side list of that line alone. If one of those two lines fits both layouts, it's read as the other is, and in a tie as starting with its time.
- A side list may mix layouts. A line that fits both, such as `Part 2 1:30 (Soup)`, is read as most of the others are, and in a tie as starting with its time.
- Music or highlights are just a section of the list above them, if that starts at 0:00 and they carry it on. They then begin later than its last time, on a line that could be one of its own, with at most eight lines between. In another layout, or starting as `Highlights: 5:30 Cat` does, they're a side list however late they begin. Nothing carries on a side list, or a list on one line.
- Chapters are found as if each side list were blank lines, from its heading to its last timed line. If that gives none, only the corrections are set aside. If that fails too, its reason stands, but `only_corrections` replaces `no_times` where corrections were set aside.
- Lines that are set aside never count in `skipped`.

Moments:
- Each timed line that was set aside makes one moment, even if it holds several times. Its time is always a starting point.
- Moments come in order of time, and as written in a tie.
- A lookalike makes none, and nor does a time at or past the video's end. A music list makes none at all unless its times strictly rise, counting those too.

Starting points:
- A list needs three chapters, or two if it starts at 0:00.
- Up to a quarter of its lines may be out of order or past the end. A last line at the video's length, or a second more, is dropped without counting toward that.
- Where a blank line or a heading sets a list's lines apart, the list carries on if the times still rise. It carries on past a mistake there if the next three lines rise from the one before it. Two evenly spaced lines are enough if the mistake comes before the break, on the list's third line or later.
- It has to start in the video's first quarter and reach its second half, unless it starts at 0:00, or starts in the first minute and has no mistakes.

Durations:
- Two or more times are durations if they add up to the video's length, within three seconds a line and 5% in all. None may be 0:00 or a range.
- Each chapter starts at the sum of those before it, so the last one absorbs any difference.
- A lookalike that a blank line sets apart, before or after an album, is no track if the tracks add up without it, and isn't counted in `skipped`. The same goes for several in a row, and however the tracks are spaced. If they come between a chapters heading and the album, it's still under that heading. But rule 7 comes first, if a sentence at 0:00 begins even lines that rise.
- A time within 5% of the video's length is the total, and not a chapter.

Lookalikes:
- A time is a lookalike if it's directly after a word such as `at`. One from 1:00 on, with no hours, is a lookalike too if it's under 24:00 and before `PM` or a time zone, or could be a verse of the book of the Bible that it's directly after. So `0:00 AM routine` isn't one. One space of any kind may come between, but not a tab. Lookalikes are dropped from the ends of a list of starts, and kept in its middle.
- Three or more evenly spaced lines that rise from 0:00 inside the video keep the lookalikes at their ends, unless they're all lookalikes. But those at their end whose times could be quarter hours of the day are dropped, and counted in `skipped`.
- Lookalikes include all the times in `8:00-9:30 PM`, `John 3:16-4:10` and `John 3:16-18, 4:10`, up to a reference's 17th number. With spaces around the dash, the time of day or the verse is read as a title.
- A list of starts that begins after the first minute is refused if a quarter of its lines are lookalikes or mention a score, or if all its times could be quarter hours of the day.
- Lines that are set apart at the end of a list are dropped if they're all lookalikes or scores, or all quarter hours when the list's times aren't. So is a single line that ends in a time, if the list has no other breaks.
- If the list starts at 0:00, and the first of those quarter hours is before 17:00, they're chapters as far as they rise from its last chapter and lie inside the video. The rest aren't counted in `skipped`, and don't spoil the list.
- That brings back no line that's dropped for another reason, and such a line doesn't count as the first. Those are a section of nothing but lookalikes or scores, a lookalike at the end of the list or at either end of a section, and the single line that ends in a time.
- A list whose own times are all quarter hours takes in any that follow it, and counts their mistakes as its own. If it starts at 0:00 and those would spoil it, all but its first section are treated as set apart.
- Durations are refused if all their lines, or all but one, are lookalikes.
