# Reviews

## 2027-01-08, at 7d3edad: no bug found

### What was tried
- 6,000 random classes through the built program, with random limits, long intros and overlaps,
  `--count-in` and `--arrange`. A separate checker, written from README.md and NOTES.md, checked the
  timing rules and every row, and compared the chosen order with every allowed one. All agreed.
- 1,500 short classes at lookaheads of 1, 2, 4 and 16. With the whole class in view, the search never
  put fewer sprints, or then fewer cues, on phrases than with a shorter lookahead.
- Odd text: byte-order marks, CR LF and lone CR, quotes and line breaks in titles, emoji, escape
  codes, labels that look like settings or like `ready`, and wrong values for `--count-in`.
- Files that were doubled, cut short, linked, piped or folders, a sheet fed back in, and closed output.
  Rows still come out as the workout arrives, with `--count-in` too.
- Speed, on hour-long classes of up to 138 intervals over 18 songs: 0.1 s with the defaults, and
  about 1 s with `--arrange`. The slowest was 36 s, with `--lookahead 16`. Nothing crashed.

### For the owner to decide
Each of these is what README.md or NOTES.md says will happen, so none counts as a bug. But each could
hurt in a class. The playlists have the heading `title,length,bpm,overlap,phrase`, and ` / ` parts lines.

1. **A sprint that starts with a new song gets no warning.** With `A,1:00,120,0,32 / B,3:00,120,0,32`,
   `warmup 1:00 / sprint 0:30 / cooldown 1:00` and `--count-in 8`, the `ready` row and the sprint are
   both at 1:00.000. The ticket's rule gives 0:56.000. This is the open question in NOTES.md.
2. **Some ways of writing a minimum still let a recovery be cut below it, with no message.** With
   `A,9:00,140,0,32` and `recovery 1:00 min=1 min / sprint 0:32 / cooldown 1:00`, the recovery lasts
   0:54.857, since the minimum is one second and `min` is the label. `minimum 1:00`, `min. 1:00`,
   `(min 1:00)` and a zero-width space after `min` are labels, and give 0:54.857 too. With `min=1:00`,
   it lasts 1:08.571. Should these be refused, as `min 1:00` is?
3. **`--arrange` can give a worse sheet than the file's own order,** since it judges the class before
   the cues move. With `A,1:00,120,0,32 / B,1:00,150,0,32` and `warmup 0:56 / sprint 0:10 / cooldown
   0:54`, the file's order has the whole sprint in range. `--arrange` swaps the songs and reports a gain
   ("0:06.000 of 0:10.000, was 0:04.000"), but its sheet has the whole sprint at `150 beat!`.
4. **A note with no space after its `#` isn't a comment.** In `recovery 1:00 #was min=0:40`, the old
   minimum takes effect, and the label is `#was`.
5. **Some lengths are read in a unit that wasn't meant.** `climb 5 m` and `climb 5 min;` last five
   seconds, and `climb 1 h` one. A jingle that a spreadsheet saved as `00:45:00` lasts 45 minutes, so
   the class follows it alone, and the totals say that its sprints start on a phrase.
6. **A short recovery can double, and the time may never be repaid.** With `A,9:00,120,0,32` and
   `warmup 1:04 / sprint 0:16 / recovery 0:08 / sprint 0:16 / cooldown 1:00`, the recovery lasts 0:16.
   Only the shift and the drift limit its growth. In an hour of 20 s on and 10 s off, the recoveries
   ran from 7.5 to 23 seconds. Should a recovery have a maximum?
