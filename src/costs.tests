import ./playlist { Song }

test "a very large shift reaches the 16 nearest phrase starts and the 64 nearest other beats" {
  music = Music([Song { title: "", length: 600_000, tempo: 60_000, phrase: 10 }])
  seconds = nearby_beats(music, 300_001, 200_000).map(beat => beat.time / 1000)
  expect seconds[..16].sorted() == List.filled_by(16, i => 230 + 10 * i)
  expect seconds[16..].sorted() == List.filled_by(71, i => 265 + i).filter(time => time % 10 != 0)
}
