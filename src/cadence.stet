// Suggests a pedaling speed for a song.
import ./playlist { Tempo }
import ./workout { Interval, RpmRange }

// A whole turn of the pedals on each beat, or one foot on each beat.
pub type Pace = beat | half_beat
pub data Cadence { rpm: Int, pace: Pace, is_in_range: Bool }

pub fn range_for(interval: Interval) -> RpmRange {
  interval.rpm else RpmRange { low: interval.kind.low_rpm, high: interval.kind.high_rpm }
}

// Picks the pace that's nearer to the range, and the slower one in a tie.
pub fn suggest(tempo: Tempo, range: RpmRange) -> Cadence {
  // It's the beat or half of it, to the nearest whole rpm.
  claim matches(result.rpm, tempo, result.pace)

  // It never leaves the range needlessly, or without saying so.
  claim result.is_in_range == (range.low <= result.rpm <= range.high)
  claim every rpm in range.low..=range.high {
    if matches(rpm, tempo, :beat) or matches(rpm, tempo, :half_beat) { result.is_in_range }
  }

  full = (tempo + 500) / 1000
  half = (tempo + 1000) / 2000
  if distance(full, range) < distance(half, range) {
    Cadence { rpm: full, pace: :beat, is_in_range: distance(full, range) == 0 }
  } else {
    Cadence { rpm: half, pace: :half_beat, is_in_range: distance(half, range) == 0 }
  }
}

fn distance(rpm: Int, range: RpmRange) -> Int { max(max(range.low - rpm, rpm - range.high), 0) }

spec fn matches(rpm: Int, tempo: Int, pace: Pace) -> Bool {
  match pace {
    :beat => -500 < 1000 * rpm - tempo <= 500
    :half_beat => -1000 < 2000 * rpm - tempo <= 1000
  }
}
