import ./workout { Kind }

fn speed_for(kind: Kind, tempo: Tempo) -> Cadence {
  suggest(tempo, range_for(Interval { kind, length: 1 }))
}

test "one song suits a sprint on the beat and a climb at half of it" {
  expect speed_for(:sprint, 127_500) == Cadence { rpm: 128, pace: :beat, is_in_range: true }
  expect speed_for(:climb, 127_500) == Cadence { rpm: 64, pace: :half_beat, is_in_range: true }
}

test "if neither pace fits, the nearer one is marked as out of range" {
  expect speed_for(:sprint, 140_000) == Cadence { rpm: 140, pace: :beat, is_in_range: false }
  expect speed_for(:sprint, 180_000) == Cadence { rpm: 90, pace: :half_beat, is_in_range: false }
}

test "a tie goes to the slower pace" {
  expect suggest(120_000, RpmRange { low: 50, high: 130 }).rpm == 60
  expect suggest(120_000, RpmRange { low: 90, high: 90 }).rpm == 60
}

test "an interval's own range replaces its kind's" {
  range = RpmRange { low: 40, high: 50 }
  expect range_for(Interval { kind: :sprint, length: 1, rpm: range }) == range
}
