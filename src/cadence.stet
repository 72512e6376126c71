// Suggests a pedaling speed for a song.
import ./playlist { Tempo }
import ./workout { Interval, RpmRange }

// A whole turn of the pedals on each beat, or one foot on each beat.
pub type Pace = beat | half_beat
pub data Cadence { rpm: Int, pace: Pace, is_in_range: Bool }

pub fn range_for(interval: Interval) -> RpmRange {
  claim result == wanted_range(interval)

  interval.rpm else RpmRange { low: interval.kind.low_rpm, high: interval.kind.high_rpm }
}

// Picks the pace that's nearer to the range, and the slower one in a tie.
pub fn suggest(tempo: Tempo, range: RpmRange) -> Cadence {
  claim result.is_best_for(tempo, range)

  // It never leaves the range needlessly.
  claim every rpm in range.low..=range.high {
    if matches(rpm, tempo, :beat) or matches(rpm, tempo, :half_beat) { result.is_in_range }
  }

  full = (tempo + 500) / 1000
  half = (tempo + 1000) / 2000
  if distance(full, range) < distance(half, range) {
    Cadence { rpm: full, pace: :beat, is_in_range: distance(full, range) == 0 }
  } else {
    Cadence { rpm: half, pace: :half_beat, is_in_range: distance(half, range) == 0 }
  }
}

fn distance(rpm: Int, range: RpmRange) -> Int { max(max(range.low - rpm, rpm - range.high), 0) }

// The README's "rpm" column, unless the interval has an rpm=. The claims don't read the code's
// table, so that a slip in it can't change what they say.
pub spec fn wanted_range(interval: Interval) -> RpmRange {
  if interval.rpm is some(own) { return own }
  match interval.kind {
    :warmup => RpmRange { low: 60, high: 100 }
    :flat => RpmRange { low: 80, high: 110 }
    :climb => RpmRange { low: 60, high: 80 }
    :sprint => RpmRange { low: 100, high: 130 }
    :recovery => RpmRange { low: 55, high: 90 }
    :cooldown => RpmRange { low: 50, high: 80 }
  }
}

// It's the beat or half of it, to the nearest whole rpm, and says truly whether it's in range. The
// other pace is no nearer to the range, and it's further if it's the slower one.
pub spec fn Cadence.is_best_for(self, tempo: Int, range: RpmRange) -> Bool {
  matches(@rpm, tempo, @pace)
    and @is_in_range == (range.low <= @rpm <= range.high)
    and every other: Int {
      match @pace {
        :beat => if matches(other, tempo, :half_beat) { miss(@rpm, range) < miss(other, range) }
        :half_beat => if matches(other, tempo, :beat) { miss(@rpm, range) <= miss(other, range) }
      }
    }
}

spec fn miss(rpm: Int, range: RpmRange) -> Int {
  if rpm < range.low { range.low - rpm } else if rpm > range.high { rpm - range.high } else { 0 }
}

spec fn matches(rpm: Int, tempo: Int, pace: Pace) -> Bool {
  match pace {
    :beat => -500 < 1000 * rpm - tempo <= 500
    :half_beat => -1000 < 2000 * rpm - tempo <= 1000
  }
}
