import ./model { Played }
import ./schedule { Position }
import ./workout { Interval, Kind, RpmRange }

// Times are a few milliseconds, so that cues often fall exactly where a song starts or ends.
type Brief = Int where 0 <= it <= 6
type Bpm = Int where 20 <= it <= 400
data SongSample { intro: Brief, body: Brief, overlap: Brief, bpm: Bpm }
data IntervalSample { kind: Kind, extra_length: Brief, extra_planned: Brief, rpm: (Bpm, u8)? }

// Each song's title is its position.
fn songs_of(samples: [SongSample]) -> List<Song> {
  var songs = List<Song>()
  for i, sample in samples {
    SongSample { intro, body, overlap, bpm } = sample

    // The playlist's reader refuses a song that's shorter than the overlap before it.
    length = max(intro + body + overlap + 1, songs.last()?.overlap else 0)
    songs.push(Song { title: "{i}", length, tempo: bpm * 1000, overlap, intro })
  }

  songs
}

fn IntervalSample.interval(self) -> Interval {
  rpm = @rpm.map(((low, width)) => RpmRange { low, high: low + width })
  Interval { kind: @kind, length: @extra_planned + 1, rpm }
}

test "every row names a song that's playing, with its speed, and a ! is explained" (
  song_samples: List<SongSample>,
  samples: List<IntervalSample>,
) {
  songs = songs_of(song_samples)
  played = model.play(songs)
  music = Music(songs)
  var sheet = Sheet(0), start = Position {}, printed = ""
  var times: List<Int> = [0]
  for sample in samples {
    interval = sample.interval()
    from = start.time
    end = Position {
      planned: start.planned + interval.length,
      time: from + sample.extra_length + 1,
    }

    text = sheet.add(Slot { interval, start, end }, music)
    rows = text.lines().filter(line => not line.contains("START"))
    expected = model.rows(played, from, List.filled_by(sample.extra_length, i => from + 1 + i))
    expect rows.size == expected.size
    for i, (time, followed) in expected { expect_row(rows[i], time, followed, interval) }
    printed += text
    times.push(end.time)
    start = end
  }

  summary = sheet.summary(music)
  expect summary.contains("A ! means") == printed.has('!')

  // The heading comes with the first interval, and main refuses a workout that has none.
  if samples.is_empty() { return }
  intervals = samples.map(sample => sample.interval())
  expect model.unpadded(printed + summary) == model.sheet(songs, intervals, times)
}

// Any count-in is longer than these songs, so it stops at the row above.
test "a ready row stops at the very millisecond that it has to" (
  song_samples: List<SongSample>,
  first: IntervalSample,
  later: List<IntervalSample>,
  count_in: CountIn,
) {
  songs = songs_of(song_samples)
  music = Music(songs)
  intervals =
    [first.interval()] + later.map(sample => Interval { ..sample.interval(), kind: :sprint })
  var sheet = Sheet(count_in), start = Position {}, printed = ""
  var times: List<Int> = [0]
  for interval in intervals {
    time = start.time + interval.length
    end = Position { planned: time, time }
    printed += sheet.add(Slot { interval, start, end }, music)
    times.push(time)
    start = end
  }

  expect model.unpadded(printed + sheet.summary(music))
    == model.sheet(songs, intervals, times, count_in)
}

// Reads the START and RPM columns by their fixed positions.
fn expect_row(line: Str, time: Int, followed: Played?, interval: Interval) {
  expect clock.parse(line[..9].trim()) == time
  speed = line[48..57].trim()
  some(Played { song, start, end, .. }) = followed else {
    expect speed == "-" and line.ends_with("[no music]")
    return
  }

  expect line.ends_with("[{song.title}]") and start <= time < end
  expect speed == model.speed(song, interval)
}
