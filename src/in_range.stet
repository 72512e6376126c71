// How much of a class, as it was planned, has a speed with no `!`.
import ./cadence
import ./music { Music }
import ./playlist { Song }
import ./workout { Interval }

// Milliseconds of sprints, and of all the other intervals. Scores compare by the sprints first.
pub data Score { sprint: Int = 0, other: Int = 0 }

pub Score is Ordered

pub fn Score.plus(self, more: Score) -> Score {
  Score { sprint: @sprint + more.sprint, other: @other + more.other }
}

pub fn Score.minus(self, less: Score) -> Score {
  Score { sprint: @sprint - less.sprint, other: @other - less.other }
}

// Some of an interval's time, counted under its kind.
pub fn time_of(interval: Interval, millis: Int) -> Score {
  if interval.kind == :sprint { Score { sprint: millis } } else { Score { other: millis } }
}

pub fn suits(song: Song, interval: Interval) -> Bool {
  cadence.suggest(song.tempo, cadence.range_for(interval)).is_in_range
}

pub fn planned(intervals: [Interval]) -> Score {
  var total = Score {}
  for interval in intervals { total = total.plus(time_of(interval, interval.length)) }
  total
}

pub fn measure(music: Music, intervals: [Interval]) -> Score {
  var total = Score {}, start = 0
  for interval in intervals {
    total = total.plus(time_of(interval, millis_in_range(music, interval, start)))
    start += interval.length
  }

  total
}

fn millis_in_range(music: Music, interval: Interval, start: Int) -> Int {
  end = start + interval.length
  var millis = 0, time = start
  while time < end and music.lead_at(time) is some(lead) {
    until = min(lead.until, end)
    if suits(lead.song, interval) { millis += until - time }
    time = until
  }

  millis
}
