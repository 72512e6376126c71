// Draws classes like an instructor's, and writes them out as the program reads them.
import random { Rng }
import ./model { seconds }
import ./playlist { Song }
import ./schedule { Limits }
import ./workout { Interval, Kind, RpmRange }

pub const default_limits = Limits { shift: 10_000, drift: 10_000, flex: 25 }

const kinds: List<Kind> = [
  :warmup,
  :flat,
  :climb,
  :sprint,
  :sprint,
  :recovery,
  :recovery,
  :cooldown,
]

pub data Class { songs: List<Song>, intervals: List<Interval>, limits: Limits }

// The songs are short, so that most classes cross several, and some outlast them. Half the classes
// are in whole seconds and tempos, so that cues often fall exactly on a limit or a change of song.
pub fn draw(edit rng: Rng, interval_count: Int) -> Class {
  grain = if rng.below(2) == 0 { 1 } else { 1000 }
  songs = List.filled_by(1 + rng.below(interval_count + 1), i => draw_song(edit rng, i, grain))
  intervals = List.filled_by(interval_count, i => draw_interval(edit rng, i, grain))
  limits = Limits {
    shift: between(edit rng, 0, 12_000, grain),
    drift: between(edit rng, 0, 12_000, grain),
    flex: between(edit rng, 0, 100, if grain == 1 { 1 } else { 10 }),
  }

  Class { songs, intervals, limits: if rng.below(4) == 0 { default_limits } else { limits } }
}

fn between(edit rng: Rng, low: Int, high: Int, grain: Int = 1) -> Int {
  low + grain * rng.below((high - low) / grain + 1)
}

fn draw_song(edit rng: Rng, position: Int, grain: Int) -> Song {
  Song {
    title: "Song {position}",
    length: between(edit rng, 25_000, 120_000, grain),
    tempo: between(edit rng, 60_000, 180_000, grain),
    overlap: rng.below(2) * between(edit rng, 0, 8000, grain),
    phrase: between(edit rng, 4, 40),
    intro: rng.below(2) * between(edit rng, 0, 15_000, grain),
  }
}

fn draw_interval(edit rng: Rng, position: Int, grain: Int) -> Interval {
  length = between(edit rng, 5000, 60_000, grain)
  minimum = length - between(edit rng, 0, if rng.below(2) == 0 { 2000 } else { length - 1 }, grain)
  low = between(edit rng, 30, 130)
  range = RpmRange { low, high: between(edit rng, low, low + 70) }
  Interval {
    kind: kinds[rng.below(kinds.size)],
    length,
    minimum: if rng.below(3) == 0 { minimum } else { none },
    rpm: if rng.below(3) == 0 { range } else { none },
    label: "Cue {position}",
  }
}

// A class whose cues can move by a few grains, so that a test can try them all. A beat is three
// seconds. Songs and intervals last a few grains, but most intervals are seven beats longer, along
// with one of their songs, which then begins with a phrase.
pub fn draw_tiny(edit rng: Rng, interval_count: Int, grain: Int) -> Class {
  var songs = List.filled_by(2 * interval_count, _ => {
    Song { title: "", length: grain * between(edit rng, 1, 14), tempo: 20_000 }
  })

  var planned = 0
  intervals = List.filled_by(interval_count, _ => {
    var length = grain * between(edit rng, 1, 12)
    inside = planned + rng.below(length)
    if rng.below(3) > 0 and model.play(songs).find_where(heard => inside < heard.end) is some(at) {
      songs[at].length += 21_000
      length += 21_000
    }

    planned += length
    minimum = if rng.below(2) == 0 { max(length - grain * rng.below(4), grain) } else { none }
    Interval { kind: kinds[rng.below(kinds.size)], length, minimum }
  })

  limits = Limits { shift: grain * rng.below(5), drift: grain * rng.below(5), flex: rng.below(101) }
  Class { songs, intervals, limits }
}

// A class for arranging, whose times are a few grains each. Its songs often tie, some are kept, and
// some are too short to follow others. The music may end before the class does, or long after it.
pub fn draw_medley(edit rng: Rng, song_count: Int, grain: Int) -> Class {
  tempos: List<Int> = [96_000, 99_499, 99_500, 120_000, 140_000, 170_000]
  var songs = List<Song>()
  for position in 0..song_count {
    length = between(edit rng, max(songs.last()?.overlap else 0, grain), 12 * grain, grain)
    overlap = rng.below(2) * between(edit rng, 0, length - grain, grain)
    songs.push(Song {
      title: "Song {position}",
      length,
      tempo: tempos[rng.below(tempos.size)],
      overlap,
      intro: rng.below(2) * between(edit rng, 0, length - overlap - grain, grain),
      is_kept: rng.below(4) == 0,
    })
  }

  intervals = List.filled_by(1 + rng.below(2 * song_count), position => Interval {
    ..draw_interval(edit rng, position, 1000),
    length: between(edit rng, grain, 8 * grain, grain),
    minimum: none,
  })

  Class { songs, intervals, limits: default_limits }
}

pub fn Class.playlist_file(self) -> Text {
  var text = "title,length,bpm,overlap,intro,phrase,keep\n"
  for song in @songs {
    thousandths: List<Int> = [song.length, song.tempo, song.overlap, song.intro]
    keep = if song.is_kept { "yes" } else { "" }
    text += "{song.title},{thousandths.map(seconds).join(",")},{song.phrase},{keep}\n"
  }

  text
}

pub fn Class.workout_file(self) -> Text {
  var text = ""
  for interval in @intervals {
    text += "{interval.kind.name} {seconds(interval.length)}"
    if interval.minimum is some(minimum) {
      // A minimum under ten seconds is refused unless it has a colon, so 8.5 is written 0:08.500.
      minutes = if minimum < 10_000 { "0:0" } else { "" }
      text += " min={minutes}{seconds(minimum)}"
    }

    if interval.rpm is some(range) { text += " rpm={range.low}-{range.high}" }
    text += " {interval.label}\n"
  }

  text
}

// The default limits get no options, so that the program's own defaults are tested.
pub fn Class.options(self) -> Text {
  if @limits == default_limits { return "" }
  "--max-shift {seconds(@limits.shift)} --max-drift {seconds(@limits.drift)} --flex {@limits.flex}"
}
