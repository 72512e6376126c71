// How much of a class, as it was planned, has a speed with no `!`.
import ./cadence { wanted_range }
import ./music { Music }
import ./playlist { Song }
import ./workout { Interval }

// Milliseconds of sprints, and of all the other intervals. Scores compare by the sprints first.
pub data Score { sprint: Int = 0, other: Int = 0 }

pub Score is Ordered

pub fn Score.plus(self, more: Score) -> Score {
  Score { sprint: @sprint + more.sprint, other: @other + more.other }
}

pub fn Score.minus(self, less: Score) -> Score {
  Score { sprint: @sprint - less.sprint, other: @other - less.other }
}

// Some of an interval's time, counted under its kind.
pub fn time_of(interval: Interval, millis: Int) -> Score {
  if interval.kind == :sprint { Score { sprint: millis } } else { Score { other: millis } }
}

pub fn has_speed_in_range(song: Song, interval: Interval) -> Bool {
  cadence.suggest(song.tempo, cadence.range_for(interval)).is_in_range
}

// A cue at that time would get a speed with no `!`.
spec fn is_in_range(music: Music, interval: Interval, time: Int) -> Bool {
  music.song_at(time) is some(song)
    and cadence.suggest(song.tempo, wanted_range(interval)).is_in_range
}

// How many of the milliseconds from `from` until `to` are in range.
spec fn count_between(music: Music, interval: Interval, from: Int, to: Int) -> Int {
  range_list(from, to).count(time => is_in_range(music, interval, time))
}

spec fn length_of(intervals: [Interval]) -> Int { intervals.sum(interval => interval.length) }

// The time in range in the sprints, or in all the other intervals, each at its planned time.
spec fn count_over_class(music: Music, intervals: [Interval], are_sprints: Bool) -> Int {
  last = intervals.last() else return 0
  earlier = intervals[..intervals.size - 1]
  start = length_of(earlier)
  count_over_class(music, earlier, are_sprints)
    + if (last.kind == :sprint) == are_sprints {
      count_between(music, last, start, start + last.length)
    } else {
      0
    }
}

pub spec fn Score.measures(self, music: Music, intervals: [Interval]) -> Bool {
  @sprint == count_over_class(music, intervals, true)
    and @other == count_over_class(music, intervals, false)
}

pub spec fn Score.adds_up(self, intervals: [Interval]) -> Bool {
  @sprint == intervals.sum(interval => if interval.kind == :sprint { interval.length } else { 0 })
    and @sprint + @other == length_of(intervals)
}

pub fn planned(intervals: [Interval]) -> Score {
  claim result.adds_up(intervals)

  var total = Score {}
  for interval in intervals { total = total.plus(time_of(interval, interval.length)) }
  total
}

pub fn measure(music: Music, intervals: [Interval]) -> Score {
  claim result.measures(music, intervals)

  var total = Score {}, start = 0
  for i, interval in intervals {
    invariant start == length_of(intervals[..i]) and total.measures(music, intervals[..i])

    total = total.plus(time_of(interval, millis_in_range(music, interval, start)))
    start += interval.length
  }

  total
}

fn millis_in_range(music: Music, interval: Interval, start: Int) -> Int {
  claim result == count_between(music, interval, start, start + interval.length)

  end = start + interval.length
  var millis = 0, time = start
  while time < end and music.lead_at(time) is some(lead) {
    until = min(lead.until, end)
    proof count_steady(music, interval, start, time, until, has_speed_in_range(lead.song, interval))
    if has_speed_in_range(lead.song, interval) { millis += until - time }
    time = until
  }

  proof count_steady(music, interval, start, time, end, false)
  millis
}

// A stretch that's in range throughout adds its whole length, and one that never is adds nothing.
proof fn count_steady(
  music: Music,
  interval: Interval,
  start: Int,
  from: Int,
  to: Int,
  is_in: Bool,
) {
  decreases to - from
  require start <= from <= to
  require every time in from..to { is_in_range(music, interval, time) == is_in }
  claim count_between(music, interval, start, to)
    == count_between(music, interval, start, from) + if is_in { to - from } else { 0 }

  if from < to { count_steady(music, interval, start, from, to - 1, is_in) }
}
