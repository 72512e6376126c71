import ./model { every_beat }

fn phrase_starts(music: Music) -> List<Int> {
  music.beats_between(0, music.end).filter(beat => beat.landing == :phrase).map(beat => beat.time)
}

test "an overlap starts the next song early, and that song leads from its first beat" {
  music = Music([
    Song { title: "a", length: 50_000, tempo: 120_000, overlap: 5000 },
    Song { title: "b", length: 30_000, tempo: 96_000, overlap: 9000, intro: 1000 },
  ])

  // The first song's phrase at 48 seconds is under the second song.
  expect phrase_starts(music) == [0, 16_000, 32_000, 46_000, 66_000]
  expect music.landing_at(45_500) == :beat
  expect music.landing_at(46_500) == :off_beat
  expect music.landing_at(46_625) == :beat

  // Nothing follows the last song, so its overlap is ignored.
  expect music.end == 75_000
}

test "there are no beats during an intro, or after the music" {
  song = Song { title: "a", length: 10_000, tempo: 120_000, intro: 2000 }
  music = Music([song, song])
  expect music.beats_between(-5000, 1999).is_empty()
  expect music.beats_between(10_000, 11_999).is_empty()
  expect music.beats_between(20_000, 99_000).is_empty()
}

test "rounding doesn't build up through a long mix" {
  music = Music([Song { title: "mix", length: 7_200_000, tempo: 127_000, phrase: 127 }])
  expect phrase_starts(music) == List.filled_by(120, minute => minute * 60_000)
}

test "a phrase start counts if its eighth beat comes, even by a millisecond" (
  tempo: playlist.Tempo,
  extra_beats: u8,
  earlier_phrases: u8,
) {
  phrase = Int(extra_beats) + 1
  number = phrase * (earlier_phrases % 4)
  long = Song { title: "a", length: 3_600_000, tempo, phrase, intro: 300 }
  beats = Music([long]).beats_between(0, 3000 * (number + 8))
  spare = each(-1, 0, 1)
  end = beats[number + 7].time + spare

  // The song's beats stop where the playlist ends, where an intro begins, or in an overlap.
  next = Song { title: "b", length: 60_000, tempo: 120_000, intro: 1000 }
  songs = each<List<Song>>(
    [Song { ..long, length: end }],
    [Song { ..long, length: end }, next],
    [Song { ..long, length: end + 3000, overlap: 4000 }, next],
  )

  expect Music(songs).landing_at(beats[number].time) == if spare > 0 { :phrase } else { :beat }
}

fn titles(music: Music, from: Int, to: Int) -> Text {
  music.passages(from, to)
    .map(passage => "{passage.start} {passage.song?.title else "-"}")
    .join(", ")
}

test "lists the songs that lead during an interval" {
  music = Music([
    Song { title: "a", length: 5000, tempo: 120_000, overlap: 1000, intro: 200 },
    Song { title: "b", length: 5000, tempo: 120_000, intro: 500 },
  ])

  expect titles(music, 0, 4500) == "0 a"
  expect titles(music, 4500, 9000) == "4500 b"
  expect titles(music, 4499, 9001) == "4499 a, 4500 b, 9000 -"
  expect titles(music, 9000, 9500) == "9000 -"
}

type Brief = Int where 0 <= it <= 4000
data Sample { body: Brief, intro: Brief, overlap: Brief, tempo: playlist.Tempo, extra_beats: u8 }

test "finds the same beats as playing every song" (samples: List<Sample>, from: u16, span: u16) {
  songs = samples.map(sample => Song {
    title: "",
    length: sample.intro + sample.body + sample.overlap + 1,
    tempo: sample.tempo,
    overlap: sample.overlap,
    phrase: Int(sample.extra_beats) + 1,
    intro: sample.intro,
  })

  music = Music(songs)
  beats = every_beat(songs)
  to = Int(from) + span
  expect music.beats_between(from, to) == beats.filter(beat => from <= beat.time <= to)
  expect beats.all(beat => music.landing_at(beat.time) == beat.landing)
}
