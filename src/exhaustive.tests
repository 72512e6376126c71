// Finds the best sheet for a small class by trying them all, for tests to compare the search with.
import ./classes { Class }
import ./model
import ./music { Beat, Landing }
import ./workout { Interval }

// What the search wants, most important first. Less is better.
pub data Score {
  sprints_off_phrase: Int = 0,
  cues_off_phrase: Int = 0,
  cues_off_beat: Int = 0,
  // The squares of the debts, changes and moves at each cue, with a debt counted four times.
  strain: Int = 0,
}

pub Score is Ordered

// Scores a whole class, given each cue's time and what it falls on.
pub fn score(intervals: [Interval], cues: [Beat]) -> Score {
  class_end = intervals.sum(interval => Int(interval.length))
  var total = Score {}, planned = 0, effort = 0, recovery = 0
  for i, interval in intervals {
    if cues[i].landing != :phrase and interval.kind == :sprint { total.sprints_off_phrase += 1 }
    if cues[i].landing != :phrase { total.cues_off_phrase += 1 }
    if cues[i].landing == :off_beat { total.cues_off_beat += 1 }

    end = cues.get(i + 1)?.time else class_end
    change = end - cues[i].time - interval.length
    planned += interval.length
    if model.is_effort(interval.kind) { effort += change }
    if interval.kind == :recovery { recovery += change }
    total.strain += 4 * (effort.pow(2) + recovery.pow(2)) + change.pow(2) + (end - planned).pow(2)
  }

  total
}

// The best score of the sheets that begin with the `fixed` cues.
pub fn best_score(class: Class, fixed: [Beat] = []) -> Score? {
  beats = model.every_beat(class.songs)
  var choices = List<List<Beat>>(), planned = 0
  for interval in class.intervals {
    choices.push(places(beats, planned, class.limits.shift))
    planned += interval.length
  }

  best_after(fixed, class, choices)
}

// Where the workout put a cue, and every beat in reach, up to the numbers that NOTES.md gives.
fn places(beats: [Beat], planned: Int, shift: Int) -> List<Beat> {
  near = beats
    .filter(beat => (beat.time - planned).abs() <= shift)
    .sorted_by(beat => (beat.time - planned).abs())
  phrases = near.filter(beat => beat.landing == :phrase)
  others = near.filter(beat => beat.landing == :beat)
  var found = phrases.first_items(16) + others.first_items(64)
  found.push_unique(Beat { time: planned, landing: model.landing(beats, planned) })
  found
}

fn best_after(cues: [Beat], class: Class, choices: [List<Beat>]) -> Score? {
  var times = cues.map(cue => cue.time)
  is_whole = cues.size == choices.size
  if is_whole {
    times.push(class.intervals.sum(interval => Int(interval.length)))
  }

  if not cues.is_empty() and not model.is_legal(class.intervals, times, class.limits) {
    return none
  }

  if is_whole { return score(class.intervals, cues) }
  choices[cues.size].filter_map(cue => best_after(cues + [cue], class, choices)).min()
}

// The score of a sheet with these times, leaving out its strain.
pub fn misses(intervals: [Interval], times: [Int], beats: [Beat]) -> Score {
  cues = times.map(time => Beat { time, landing: model.landing(beats, time) })
  Score { ..score(intervals, cues), strain: 0 }
}

// The fewest misses of any sheet that begins with these times. It tries moving each cue by every
// number of grains, so it shares none of the search's ideas about which times are worth trying.
pub fn fewest_misses(class: Class, times: [Int], beats: [Beat], grain: Int) -> Score? {
  if not model.is_legal(class.intervals, times, class.limits) { return none }
  if times.size > class.intervals.size { return misses(class.intervals, times, beats) }
  planned = class.intervals[..times.size].sum(interval => Int(interval.length))
  reach = if times.size == class.intervals.size { 0 } else { class.limits.shift / grain }
  choices = List.filled_by(2 * reach + 1, i => planned + grain * (i - reach))
  choices.filter_map(time => fewest_misses(class, times + [time], beats, grain)).min()
}
