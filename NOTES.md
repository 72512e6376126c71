# Notes

## Rules that must always hold
1. My cues come in the order that I wrote them, and none is lost.
2. No cue moves further from its original time than I allowed.
3. A recovery is never cut below its minimum.
4. The intervals join without gaps, from 0:00, and the class is exactly as long as I planned.
5. Borrowed seconds don't pile up: after every interval, the total effort so far and the total
   recovery so far are each within the allowed drift of my plan.
6. Every row names a song that's playing at that row's time, and suggests that song's beat or half of
   it. Once the playlist has ended, it says that there's no music. A `ready` row takes its sprint's
   song and speed, so its song may not have begun.
7. A cue counts as on a phrase only if its song has eight beats from there.
8. A minimum or a range that lacks its `=`, as README.md describes, never passes as a label.
9. Adding a comment that's UTF-8 and has no line break to a workout's line, or swapping one kind of
   space in it for another, never changes the sheet, or whether the line is refused.
10. With `--arrange`, the new order has each of my songs exactly once, spare ones included, with
    every kept song in its place, and no song that's shorter than the overlap before it.
11. The new order is never worse than my own: by sprint time in range, then by the other time in
    range, and then by which song is earlier in my file.
12. The sheet for the new order is exactly the one that I'd get by putting my file's rows in that
    order and running without `--arrange`.
13. Taking out the `ready` rows leaves exactly what I'd get without `--count-in`.
14. START never goes backward as I read down the sheet. A `ready` row gives the whole count-in,
    unless that would put it before the row above, even if that row is a change of song.

## Other rules

### Placing the cues
- The timing rules win over a phrase start. Within them, the search wants first the most sprints on
  phrase starts, then the most cues of any kind on them, then the most on beats, and then the
  smallest debts, changes and moves.
- A cue may go anywhere between two beats, if that lets others reach a phrase or a beat.
- A debt may be repaid in parts, or left unpaid within the allowed drift. Only a few times between
  the beats are tried for its sake, so one that could be repaid is sometimes left. With no beat
  nearby, so is one that only the last interval could repay.
- A cue moves only if the intervals in view can get back on plan, since the class may end at any
  line. So with `--max-drift 0`, a long run of efforts and recoveries doesn't move at all.
- The first cue stays at 0:00, even if the first song has an intro.
- The search tries a cue's 16 nearest phrase starts and 64 nearest other beats, so a very large shift
  doesn't reach further than those. It keeps 10,000 partial plans, or 200 when it looks between beats.

### Songs and rows
- An intro has no beats, and a song has ended from the very millisecond that its length runs out.
  The last song's overlap doesn't shorten it.
- A phrase start's eighth beat is rounded to the millisecond, like any other, before it's compared
  with the song's end and the next song's first beat.
- A song gets no row at its first beat if the interval's cue already took it in its intro, or if the
  interval ends by then. A song that's listed twice counts as two songs.
- A playlist that's shorter than the class isn't an error. The later cues have no beat and no speed,
  and the totals say how much music is missing. Music after the end of the class is ignored.
- If both speeds are in range, or equally far outside it, the slower one is suggested.
- The line that explains the `!` is under the totals just when a row has one.
- A count-in is a length of time, so it may start between beats, in an intro or an overlap, or under
  a song with another tempo.
- The columns of `--arrange` never widen, so a start of 1,000 minutes or more touches the number
  before it.

### Reading the files
- A time is at most 24 hours, to the millisecond. A tempo is 20 to 400 bpm, a phrase is 1 to 9,999
  beats, an rpm is 1 to 999, and the lookahead is 1 to 16 cues.
- A playlist's blank lines, and rows of blank cells, are skipped, even above its heading. An unknown
  column is an error.
- A song can't be shorter than the overlap before it, and its own intro and overlap have to leave
  some of it.
- With `--arrange`, too many free songs are reported after any other mistake in the playlist, and
  before the workout is read. Songs that would be spare count toward the 18.
- An empty workout is an error. So is a line that isn't UTF-8, even in its comment, and a minimum
  that's zero or longer than its interval.
- A workout's line with several mistakes is refused for the first of these:
  1. bytes that aren't UTF-8
  2. an odd line break
  3. a setting that lacks its `=`
  4. a wrong kind
  5. a wrong length
  6. a word for minutes after a plain number
  7. a wrong or repeated setting, from left to right
  8. a minimum that's longer than the interval
  9. a minimum that has no colon and is under 10 seconds
- A zero-width space (U+200B) is part of a word. With one after `min`, `min 0:30` is a label.
- A mistake in the workout stops the run. Rows that were already printed stay, with no totals.
