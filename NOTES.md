# Notes

## Open questions
- Should a comment that isn't UTF-8, such as `# água` saved as Latin-1, get its line refused? It does,
  as it did before. Rule 9 is taken to be about comments that are UTF-8 and have no line break, since
  the ticket behind it has an odd line break refused in a comment too.

## Rules that must always hold
1. My cues come in the order that I wrote them, and none is lost.
2. No cue moves further from its original time than I allowed.
3. A recovery is never cut below its minimum.
4. The intervals join without gaps, from 0:00, and the class is exactly as long as I planned.
5. Borrowed seconds don't pile up: after every interval, the total effort so far and the total
   recovery so far are each within the allowed drift of my plan.
6. A suggested pedaling speed is the song's beat or half of it.
7. Every row names a song that's playing at that row's time, with that song's beat or half of it, or
   says that there's no music once the playlist has ended. A `ready` row is the exception: it names
   its sprint's song, which may not have begun.
8. A minimum or a range that lacks its `=`, as README.md describes, never passes as a label.
9. Adding a comment to a workout's line, or swapping one kind of space in it for another, never
   changes the sheet, or whether the line is refused.
10. With `--arrange`, the new order has each of my songs exactly once, with every kept song in its
    place, and no song that's shorter than the overlap before it.
11. The new order is never worse than my own: by sprint time in range, then by the other time in
    range, and then by which song is earlier in my file.
12. The sheet for the new order is exactly the one that I'd get by putting my file's rows in that
    order and running without `--arrange`.
13. Taking out the `ready` rows leaves exactly what I'd get without `--count-in`.
14. START never goes backward as I read down the sheet.
15. A cue counts as on a phrase only if its song has eight beats from there.
16. A `ready` row gives the whole count-in, unless that would put it before the row above.

## Other rules
- The defaults are 10 seconds of shift, 10 seconds of drift, and a minimum of three quarters of the
  planned length.
- The timing rules win over a phrase start. If they forbid every nearby one, the cue goes on a plain
  beat if it can, and the sheet says so.
- In an overlap, the old song leads while it still plays, until the new song's first beat. The new
  song leads from that beat.
- A song has ended from the very millisecond that its length runs out. A cue that starts then or
  later, and before the next song's first beat, names the next song and takes its speed. That song
  gets no second row at its first beat, and later changes of song in the interval still get theirs.
- An interval that began under the old song shows the new one at its first beat, which is when
  riders change speed. If the interval ends by then, it has no such row.
- An intro has no beats.
- A `ready` row is never earlier than the row above it, even if that's a change of song. A song that's
  listed twice counts as two songs.
- A count-in is a length of time at the sprint's tempo, so it may start between beats, in an intro or
  an overlap, or under a song with another tempo.
- The `!`, and the line under the totals that explains it, follow the speeds that are printed.
- Within the limits, the search wants first the most sprints on phrase starts, then the most cues of
  any kind on them, then the most on beats, and then the smallest debts, changes and moves. So a debt
  may be left unpaid at the end of the class, within the allowed drift.
- A debt that's more than the shift or the flex lets one interval repay may be repaid in parts.
- The first cue stays at 0:00, even if the first song has an intro.
- A phrase start's eighth beat is rounded to the millisecond, like any other, before it's compared
  with the song's end and the next song's first beat.
- A cue moves only if the intervals in view can get back on plan, since the class may end at any
  line. So with `--max-drift 0`, a long run of efforts and recoveries doesn't move at all.
- With no beat nearby, a debt that only the last interval could repay may stay, within the drift.
- A cue may go anywhere between two beats, if that lets others reach a phrase or a beat. Only a few
  such times are tried for the sake of a debt, so one that could be repaid is sometimes left.
- The search tries a cue's 16 nearest phrase starts and 64 nearest other beats, so a very large shift
  doesn't reach further than those. It keeps 10,000 partial plans, or 200 when it looks between beats.
- A warm-up or a cool-down may grow by more than the flex.
- The last song's overlap doesn't shorten it. A song can't be shorter than the overlap before it,
  and its own intro and overlap have to leave some of it.
- A song's length of `1:02:00.000` has zero seconds, and is refused. `1:02:00.5` hasn't, and is read.
- A song's length of `00:45:00` is 45 minutes, even if a spreadsheet made it from `0:45`.
- A zero-width space (U+200B) is part of a word. With one after `min`, `min 0:30` is a label.
- A playlist that's shorter than the class isn't an error. The later cues have no beat and no speed,
  and the totals say how much music is missing. Music after the end of the class is ignored.
- If both speeds are in range, or equally far outside it, the slower one is suggested.
- An unknown column is an error.
- A setting that lacks its `=` is reported ahead of any other wrong word in its line. A word for
  minutes is reported after a wrong kind or length, and ahead of a wrong setting.
- A workout's line that isn't UTF-8 is an error, even in a comment. That's reported ahead of an odd
  line break, and an odd line break ahead of any other mistake in the line.
- A playlist's blank lines, and rows of blank cells, are skipped, even above its heading.
- An empty workout is an error, and so is a minimum that's zero or longer than its interval. Those two
  keep their own messages, even for a plain number under 10.
- A mistake in the workout stops the run. Rows that were already printed stay, with no totals. With
  `--arrange`, nothing has been printed by then.
- With `--arrange`, too many free songs are reported after any other mistake in the playlist, and
  before the workout is read. Songs that would be spare count toward the 18.
- Spare songs follow the same rules as the rest: a kept one stays in its place, and none is shorter
  than the overlap before it.
- The order's columns never widen, so a start of 1,000 minutes or more touches the number before it.
- A time is at most 24 hours, to the millisecond. A tempo is 20 to 400 bpm, a phrase is 1 to 9,999
  beats, an rpm is 1 to 999, and the lookahead is 1 to 16 cues.
