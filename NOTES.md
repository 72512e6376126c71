# Notes

## Open questions
- SPEC.md gives no number for the allowed shift, a recovery's minimum or "close to plan". I chose
  10 seconds, three quarters of the planned length, and 10 seconds in total. Each can be set.
- SPEC.md says that each cue moves to a phrase start, and also gives rules that can forbid every
  nearby one. The rules win: such a cue goes on a plain beat if it can, and the sheet says so.
- During an overlap two songs play at once. The new song leads from its first beat. Should the old
  one lead until it has faded out?

## Rules that must always hold
1. My cues come in the order that I wrote them, and none is lost.
2. No cue moves further from its original time than I allowed.
3. A recovery is never cut below its minimum.
4. The intervals join without gaps, from 0:00, and the class is exactly as long as I planned.
5. Borrowed seconds don't pile up: after every interval, the total effort so far and the total
   recovery so far are each within the allowed drift of my plan.
6. A suggested pedaling speed is the song's beat or half of it.
