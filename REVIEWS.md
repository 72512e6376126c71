# Reviews

## 2027-01-08, at 7d3edad: no bug found

### What was tried
- 6,000 random classes through the built program, with random limits, long intros and overlaps,
  `--count-in` and `--arrange`. A separate checker, written from README.md and NOTES.md, checked the
  timing rules and every row, and compared the chosen order with every allowed one. All agreed.
- 1,500 short classes at lookaheads of 1, 2, 4 and 16. With the whole class in view, the search never
  put fewer sprints, or then fewer cues, on phrases than with a shorter lookahead.
- Odd text: byte-order marks, CR LF and lone CR, quotes and line breaks in titles, emoji, escape
  codes, labels that look like settings or like `ready`, and wrong values for `--count-in`.
- Files that were doubled, cut short, linked, piped or folders, a sheet fed back in, and closed output.
  Rows still come out as the workout arrives, with `--count-in` too.
- Speed, on hour-long classes of up to 138 intervals over 18 songs: 0.1 s with the defaults, and
  about 1 s with `--arrange`. The slowest was 36 s, with `--lookahead 16`. Nothing crashed.

### For the owner to decide
Each of these is what README.md or NOTES.md says will happen, so none counts as a bug. But each could
hurt in a class. The playlists have the heading `title,length,bpm,overlap,phrase`, and ` / ` parts lines.

1. **A sprint that starts with a new song gets no warning.** With `A,1:00,120,0,32 / B,3:00,120,0,32`,
   `warmup 1:00 / sprint 0:30 / cooldown 1:00` and `--count-in 8`, the `ready` row and the sprint are
   both at 1:00.000. The ticket's rule gives 0:56.000. This is the open question in NOTES.md.
2. **Some ways of writing a minimum still let a recovery be cut below it, with no message.** With
   `A,9:00,140,0,32` and `recovery 1:00 min=1 min / sprint 0:32 / cooldown 1:00`, the recovery lasts
   0:54.857, since the minimum is one second and `min` is the label. `minimum 1:00`, `min. 1:00`,
   `(min 1:00)` and a zero-width space after `min` are labels, and give 0:54.857 too. With `min=1:00`,
   it lasts 1:08.571. Should these be refused, as `min 1:00` is?
3. **`--arrange` can give a worse sheet than the file's own order,** since it judges the class before
   the cues move. With `A,1:00,120,0,32 / B,1:00,150,0,32` and `warmup 0:56 / sprint 0:10 / cooldown
   0:54`, the file's order has the whole sprint in range. `--arrange` swaps the songs and reports a gain
   ("0:06.000 of 0:10.000, was 0:04.000"), but its sheet has the whole sprint at `150 beat!`.
4. **A note with no space after its `#` isn't a comment.** In `recovery 1:00 #was min=0:40`, the old
   minimum takes effect, and the label is `#was`.
5. **Some lengths are read in a unit that wasn't meant.** `climb 5 m` and `climb 5 min;` last five
   seconds, and `climb 1 h` one. A jingle that a spreadsheet saved as `00:45:00` lasts 45 minutes, so
   the class follows it alone, and the totals say that its sprints start on a phrase.
6. **A short recovery can double, and the time may never be repaid.** With `A,9:00,120,0,32` and
   `warmup 1:04 / sprint 0:16 / recovery 0:08 / sprint 0:16 / cooldown 1:00`, the recovery lasts 0:16.
   Only the shift and the drift limit its growth. In an hour of 20 s on and 10 s off, the recoveries
   ran from 7.5 to 23 seconds. Should a recovery have a maximum?

## 2027-01-08, at 1148d5e: one small bug

### What was tried
- 2,000 classes at the ends of every range: songs and intervals from 1 ms to 24 hours, 20 to 400 bpm,
  and shifts and drifts from 0 to 24 hours. None crashed or broke a timing rule.
- 1,239 classes built from a known answer, with `--lookahead 16`. Cues that were already on phrases
  stayed, and with the tightest shift and drift, disturbed ones did as well as the known answer.
- 1,000 classes of about 45 minutes, for a cue that could legally be moved, by itself, to a phrase or
  a beat. There were 69 such cues, in 58 classes, and the lookahead explains each (see 4 below).
- 500 classes of 12 to 16 intervals, at five lookaheads. In one, `--lookahead 16` put one cue fewer on
  a beat than the default did. That's the limit of 200 partial plans in NOTES.md.
- Odd values for the other options, huge numbers, stray quotes, reordered columns, a 10 MB line, a
  full disk, input that arrives in the middle of a character, and a playlist replaced during a run.
- Speed: 39,500 intervals take 14 s, and arranging 18 songs around 2,000 kept ones takes 1 s. With
  phrases of up to 64 beats, and up to 30 s of shift and drift, an hour's class takes at most 0.4 s,
  or 53 s with `--lookahead 16`.

### Bugs
1. **Adding a comment can get a workout refused.** It's minor: it takes an odd line break at the very
   end of a line, and no sheet comes out wrong.
   - Input: give `tmp/main examples/playlist.csv` each of these workouts, as `printf` writes them:
     `'sprint 0:30\f\n'`, `'sprint 0:30\f # note\n'` and `'sprint 0:30 # note\f\n'`.
   - Right answer: the same for all three, since by rule 9 in NOTES.md, adding a comment never changes
     the sheet. NOTES.md also says that any line break but LF or CR LF "inside a workout's line is an
     error, even in a comment", which points to refusing all three.
   - What it did: the first and third print a sheet and exit with 0. The second exits with 1, saying
     "expected lines that end in LF or CR LF". The same happens with `\v`, `\r\r`, U+0085, U+2028 or
     U+2029 in place of `\f`.

### For the owner to decide
README.md and NOTES.md allow each of these, but the first three matter more than the bug. The
playlists have the heading `title,length,bpm,overlap,phrase,intro`, and ` / ` parts lines.

1. **A sprint can be moved off the start of a song, onto the last second of the one before.** With
   `A,1:05,150,0,32,0 / B,3:00,120,0,32,0` and `warmup 1:05 / sprint 0:35 / cooldown 1:00`, the sprint
   is planned on B's first beat, and is in range there. The sheet moves it to 1:04.000, at `150 beat!`,
   and changes to 120 a second later. With `--count-in 8`, its `ready` row calls 150 too. In 75 of 500
   random 45-minute classes, a sprint was on a `phrase` less than two seconds before a change of song.
   Should a phrase count if the song's end cuts it that short?
2. **An interval can follow a song that has ended, through the next one's intro.** With
   `A,1:05,120,0,32,0 / B,3:00,128,0,32,20` and `warmup 0:58 / sprint 0:20 / cooldown 1:00`, the sprint
   moves to 1:04.000, and its only row says `phrase  120 beat` and `[A]`. But A ends a second later,
   so 20 of its 21 seconds have no beat. Should the sheet show that?
3. **A point for the colon takes away a recovery's minimum, with no message.** With `A,9:00,140,0,32,0`
   and `recovery 1:00 min=1.00 / sprint 0:32 / cooldown 1:00`, the minimum is one second, and the
   recovery lasts 0:54.857. `min=0.45` and `min=1,00` are accepted too.
4. **The default lookahead can leave a sprint one second off a phrase that the rules allow.** Take
   `A,9:00,119,0,32,0`, and `warmup 0:45`, four of `sprint 0:15 / recovery 0:15 min=0:15`, and
   `cooldown 1:00`. The third sprint starts at 1:51.933, though moving it alone to the phrase at
   1:52.941 breaks no rule. A longer lookahead doesn't always help: 4, 5, 8 and 16 put 2, 3, 2 and 3
   of the sprints on phrases.
5. **Lost sprint time can pile up unseen,** since a flat or a climb may repay it. With
   `A,15:00,120,0,32,0`, and `warmup 1:04`, ten of `sprint 0:20 / flat 0:44`, and `cooldown 1:00`,
   the sprints last 0:16. The totals say that effort is "as planned". Should sprints have a total?
6. **An unquoted decimal comma can shift a row's cells.** `A,3:00,127,5,6,32`, typed for 127.5 bpm
   with the intro left off, is read as 127 bpm, with an overlap of 5, a phrase of 6 and an intro of 32.
   There's no message, and the totals say that the sprints start on a phrase.
