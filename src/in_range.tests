import random
import ./classes
import ./model
import ./workout { RpmRange }

const fast = Song { title: "fast", length: 60_000, tempo: 120_000 }
const slow = Song { title: "slow", length: 60_000, tempo: 96_000 }

test "a song counts until the next one's first beat, or its own end if that's sooner" {
  (overlap, intro, handover) = each((8000, 3000, 55_000), (3000, 8000, 60_000), (8000, 0, 52_000))
  music = Music([Song { ..fast, overlap }, Song { ..slow, intro }])
  expect measure(music, [Interval { kind: :sprint, length: 200_000 }]) == Score { sprint: handover }

  // The rest is in range for a flat, as far as the end of the music.
  expect measure(music, [Interval { kind: :flat, length: 200_000 }])
    == Score { other: 120_000 - overlap - handover }
}

test "an interval's own range replaces its kind's" {
  sprint = Interval { kind: :sprint, length: 80_000, rpm: RpmRange { low: 48, high: 48 } }
  expect measure(Music([fast, slow]), [sprint]) == Score { sprint: 20_000 }
}

test "a millisecond of a sprint outweighs any other time" {
  expect Score { sprint: 1 } > Score { other: 86_400_000 }
  expect Score { sprint: 1, other: 1 } > Score { sprint: 1 }
}

test "it counts the moments at which a cue would get no !" (seed: u64) {
  var rng = random.new(seed)
  drawn = classes.draw_medley(edit rng, 1 + rng.below(8), 1)
  score = measure(Music(drawn.songs), drawn.intervals)
  expect (score.sprint, score.other) == model.time_in_range(drawn.songs, drawn.intervals, 1)
}
