import ./workout { Kind }

// The drift is less than the shift, so that a test can reach one limit without the other.
const tight_drift = Limits { shift: 10_000, drift: 6000, flex: 25 }

// Its cues are planned for 0:00, 1:00, 1:20 and 1:40, and it ends at 2:40.
fn short_class() -> Schedule {
  var schedule = Schedule(tight_drift)
  schedule.add(Interval { kind: :warmup, length: 60_000 })
  schedule.add(Interval { kind: :sprint, length: 20_000 })
  schedule.add(Interval { kind: :recovery, length: 20_000, minimum: 18_000 })
  schedule.add(Interval { kind: :cooldown, length: 60_000 })
  schedule
}

fn accepts(times: [Int]) -> Bool {
  var schedule = short_class()
  schedule.retime(times)
}

test "intervals stay on plan until they're retimed" {
  var schedule = short_class()
  expect schedule.settle().end.time == 60_000
  expect schedule.retime([84_000, 102_000, 160_000])
  expect schedule.settle().length() == 24_000
  expect schedule.settle().end
    == Position { planned: 100_000, time: 102_000, effort_gain: 4000, recovery_gain: -2000 }
}

test "a cue may move exactly the allowed shift" {
  expect accepts([70_000, 90_000, 110_000, 160_000])
  expect accepts([50_000, 70_000, 90_000, 160_000])
  expect not accepts([70_001, 90_000, 110_000, 160_000])
  expect not accepts([49_999, 70_000, 90_000, 160_000])
}

test "a recovery may be cut exactly to its minimum" {
  expect accepts([60_000, 80_000, 98_000, 160_000])
  expect not accepts([60_000, 80_000, 97_999, 160_000])
}

test "an effort stays within its flex" {
  expect accepts([60_000, 75_000, 95_000, 160_000])
  expect accepts([60_000, 85_000, 105_000, 160_000])
  expect not accepts([60_000, 74_999, 95_000, 160_000])
  expect not accepts([60_000, 85_001, 105_000, 160_000])
}

test "a total may drift exactly as far as allowed" {
  expect accepts([60_000, 80_000, 106_000, 160_000])
  expect not accepts([60_000, 80_000, 106_001, 160_000])
}

test "the class can't end early or late, or lose an interval" {
  expect not accepts([60_000, 80_000, 100_000, each(159_999, 160_001)])
  expect not accepts([60_000, 80_000, 100_000])
}

test "two cues can't share a moment, even with no other limit" {
  loose = Limits { shift: 60_000, drift: 60_000, flex: 100 }
  expect Position {}.after(Interval { kind: :sprint, length: 5000 }, 0, loose) is none
}

// Says whether an interval may start the class and last this long, with a flex of a quarter.
fn may_last(interval: Interval, length: Int) -> Bool {
  Position {}.after(interval, length, tight_drift) is not none
}

// A quarter of 20.003 seconds isn't a whole number of milliseconds.
test "with no minimum, every kind may lose a quarter, and not a millisecond more" {
  interval = Interval { kind: each(Kind.all), length: 20_003 }
  expect may_last(interval, 15_003) and not may_last(interval, 15_002)
}

test "a minimum replaces the flex, even if it's lower" {
  interval = Interval { kind: each(Kind.all), length: 8000, minimum: 3000 }
  expect may_last(interval, 3000) and not may_last(interval, 2999)
}

test "only a warm-up, a recovery or a cool-down may grow beyond the flex" {
  interval = Interval { kind: each(Kind.all), length: 20_003 }
  expect may_last(interval, 25_003)
  expect may_last(interval, 25_004) == (interval.kind is :warmup | :recovery | :cooldown)
}
