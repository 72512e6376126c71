import random
import ./classes
import ./model
import ./workout { RpmRange }

const fast = Song { title: "fast", length: 60_000, tempo: 120_000 }
const slow = Song { title: "slow", length: 60_000, tempo: 96_000 }
const sprint = Interval { kind: :sprint, length: 60_000 }

test "it finds the same order as trying every one" (seed: u64) {
  set_time_limit(120s)
  var rng = random.new(seed)
  for song_count in 1..=6 {
    drawn = classes.draw_medley(edit rng, song_count, 1)
    expect best_order(drawn.songs, drawn.intervals)
      == model.best_order(drawn.songs, drawn.intervals, 1)
  }
}

test "it finds that order among many kept songs too, even past the end of the class" (seed: u64) {
  set_time_limit(120s)
  var rng = random.new(seed)
  drawn = classes.draw_medley(edit rng, 14, 1)
  free = List.filled_by(4, _ => rng.below(14))
  songs = List.filled_by(14, i => Song { ..drawn.songs[i], is_kept: not free.has(i) })
  expect best_order(songs, drawn.intervals) == model.best_order(songs, drawn.intervals, 1)
}

test "the file's order stays if none is better" {
  expect best_order([fast, fast, slow, fast], [sprint]) == [0, 1, 2, 3]
  expect best_order([Song { ..slow, is_kept: true }, Song { ..fast, is_kept: true }], [sprint])
    == [0, 1]
}

test "one millisecond of a sprint is worth the rest of the class" {
  flat = Interval { kind: :flat, length: 59_999 }
  expect best_order([slow, fast], [flat, Interval { ..sprint, length: 1 }]) == [1, 0]
}

test "even a spare song is never shorter than the overlap before it" {
  jingle = Song { ..slow, length: 7999 }
  fading = Song { ..fast, length: 120_000, overlap: 8000 }
  expect best_order([jingle, slow, fading], [sprint]) == [2, 1, 0]
  expect best_order([jingle, fading], [sprint]) == [0, 1]
  expect best_order([Song { ..jingle, length: 8000 }, fading], [sprint]) == [1, 0]
}

test "each of twelve songs goes to the one sprint that it suits" {
  wanted: List<Int> = [7, 2, 11, 0, 9, 4, 1, 10, 6, 3, 8, 5]
  songs = List.filled_by(12, i => Song { ..fast, tempo: 100_000 + 1000 * i })
  sprints = wanted.map(i => Interval { ..sprint, rpm: RpmRange { low: 100 + i, high: 100 + i } })
  expect best_order(songs, sprints) == wanted
}
