import ./playlist { Song }
import ./schedule { Position }
import ./workout { Interval }

// Times are a few milliseconds, so that cues often fall exactly where a song starts or ends.
type Brief = Int where 0 <= it <= 6
type Bpm = Int where 20 <= it <= 400
data SongSample { intro: Brief, body: Brief, overlap: Brief, bpm: Bpm }
data IntervalSample { kind: workout.Kind, extra_length: Brief }

// A song, and where it is on the class's clock.
data Played { song: Song, start: Int, first_beat: Int, end: Int }

// Each song's title is its position.
fn play(samples: [SongSample]) -> List<Played> {
  var played = List<Played>(), start = 0, previous_overlap = 0
  for i, sample in samples {
    SongSample { intro, body, overlap, bpm } = sample

    // The playlist's reader refuses a song that's shorter than the overlap before it.
    length = max(intro + body + overlap + 1, previous_overlap)
    song = Song { title: "{i}", length, tempo: bpm * 1000, overlap, intro }
    played.push(Played { song, start, first_beat: start + intro, end: start + length })
    start += length - overlap
    previous_overlap = overlap
  }

  played
}

// A cue takes the newest song that's playing and has reached its first beat. Failing that, it takes
// the next one to reach it.
fn cued_song(played: [Played], time: Int) -> Played? {
  playing = played.filter(each_song => each_song.start <= time < each_song.end)
  playing.last_where(each_song => each_song.first_beat <= time) else playing.first()
}

// Goes through an interval a millisecond at a time, and returns the time and the song of each row.
fn model_rows(played: [Played], from: Int, to: Int) -> List<(Int, Played?)> {
  var followed = cued_song(played, from)
  var rows: List<(Int, Played?)> = [(from, followed)]
  for time in from + 1..to {
    is_over = played.all(each_song => each_song.end <= time)
    arriving = played.first_where(each_song => each_song.first_beat == time)
    if (is_over or arriving is not none) and arriving != followed {
      followed = arriving
      rows.push((time, followed))
    }
  }

  rows
}

test "every row names a song that's playing, with its speed, and a ! is explained" (
  songs: List<SongSample>,
  intervals: List<IntervalSample>,
) {
  played = play(songs)
  music = Music(played.map(each_song => each_song.song))
  var sheet = Sheet(), from = 0, has_mark = false
  for sample in intervals {
    interval = Interval { kind: sample.kind, length: sample.extra_length + 1 }
    to = from + interval.length
    slot = Slot { interval, start: Position { time: from }, end: Position { time: to } }
    text = sheet.add(slot, music)
    rows = text.lines().filter(line => not line.contains("START"))
    expected = model_rows(played, from, to)
    expect rows.size == expected.size
    for i, (time, followed) in expected { expect_row(rows[i], time, followed, interval.kind) }
    has_mark = has_mark or text.has('!')
    from = to
  }

  expect sheet.summary(music).contains("A ! means") == has_mark
}

// Reads the START and RPM columns by their fixed positions.
fn expect_row(line: Str, time: Int, followed: Played?, kind: workout.Kind) {
  expect clock.parse(line[..9].trim()) == time
  speed = line[48..57].trim()
  some(Played { song, start, end, .. }) = followed else {
    expect speed == "-" and line.ends_with("[no music]")
    return
  }

  expect line.ends_with("[{song.title}]") and start <= time < end
  bpm = song.tempo / 1000
  (rpm, pace) = if speed.contains("half") { (bpm.ceil_div(2), "half") } else { (bpm, "beat") }
  mark = if kind.low_rpm <= rpm <= kind.high_rpm { "" } else { "!" }
  expect speed == "{rpm} {pace}{mark}"
}
