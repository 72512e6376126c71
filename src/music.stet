// The playlist laid out on the class's clock, which starts with the first song.
import ./playlist { Song }

// What a cue falls on.
pub type Landing = phrase | beat | off_beat
pub data Beat { time: Int, landing: Landing }

// A song's beats count from its first one until it ends, or until the next song's first beat if
// that comes sooner. So only one song leads at a time, even in an overlap.
type Track { song: Song, first_beat: Int, end: Int }

// When the song can be heard, which includes its intro and its overlap.
spec fn Track.starts_playing(self) -> Int { @first_beat - @song.intro }
spec fn Track.stops_playing(self) -> Int { @starts_playing() + @song.length }
spec fn Track.is_playing(self, time: Int) -> Bool { @starts_playing() <= time < @stops_playing() }

// The next song starts when the overlap does, and this one's beats stop by the next one's first.
spec fn Track.hands_over_to(self, next: Track) -> Bool {
  next.starts_playing() == @stops_playing() - @song.overlap
    and @end == min(@stops_playing(), next.first_beat)
}

pub type Music { tracks: List<Track>, pub readonly end: Int }
  claim if @tracks.first() is some(first) { first.starts_playing() == 0 } else { @end == 0 }
  claim every i in 1..@tracks.size { @tracks[i - 1].hands_over_to(@tracks[i]) }
  claim if @tracks.last() is some(last) { last.end == @end and @end == last.stops_playing() }
  // Two songs' beats never mingle.
  claim every i, track in @tracks {
    track.first_beat < track.end
      and every earlier in 0..i { @tracks[earlier].end <= track.first_beat }
  }

pub spec fn Music.is_made_of(self, songs: [Song]) -> Bool {
  @tracks.size == songs.size and every i, track in @tracks { track.song == songs[i] }
}

pub fn Music.new(songs: [Song]) -> Music {
  claim result.is_made_of(songs)

  var tracks = List<Track>(), start = 0, end = 0
  for i, song in songs {
    end = start + song.length
    next_start = end - song.overlap
    handover = if songs.get(i + 1) is some(next) { min(end, next_start + next.intro) } else { end }
    tracks.push(Track { song, first_beat: start + song.intro, end: handover })
    start = next_start
  }

  Music { tracks, end }
}

pub fn Music.songs(self) -> List<Song> {
  claim @is_made_of(result)

  @tracks.map(track => track.song)
}

// When the song at that place in the list begins to play.
pub fn Music.start_of(self, place: Int) -> Int {
  @tracks[place].first_beat - @tracks[place].song.intro
}

// The place in the list of the song that leads at that time, or the number of songs once the
// playlist has ended.
fn Music.place_at(self, time: Int) -> Int { @tracks.partition_point(track => track.end <= time) }

// A minute in milliseconds, scaled as a Tempo is.
const scaled_minute = 60_000_000

// How long that many beats take, to the nearest millisecond. A half rounds up.
fn Track.length_of(self, beats: Int) -> Int {
  (beats * scaled_minute + @song.tempo / 2) / @song.tempo
}

// Each beat is rounded by itself, so that the error doesn't grow through a song.
fn Track.beat_time(self, number: Int) -> Int { @first_beat + @length_of(number) }

// A phrase start only counts if its song has this many beats from there, itself included.
const beats_needed = 8

fn Track.starts_phrase(self, number: Int) -> Bool {
  number % @song.phrase == 0 and @beat_time(number + beats_needed - 1) < @end
}

// The song still leads at its beat with that number, once that's rounded to a millisecond.
spec fn Track.reaches_beat(self, number: Int) -> Bool {
  2 * number * 60_000_000 < (2 * (@end - @first_beat) - 1) * @song.tempo
}

// This is the song's beat with that number, to the nearest millisecond, and the song still leads.
spec fn Track.is_beat(self, number: Int, beat: Beat) -> Bool {
  error = (beat.time - @first_beat) * @song.tempo - number * 60_000_000
  is_phrase = number % @song.phrase == 0 and @reaches_beat(number + 7)
  number >= 0
    and -@song.tempo < 2 * error <= @song.tempo
    and beat.time < @end
    and beat.landing == if is_phrase { Landing.phrase } else { Landing.beat }
}

spec fn Track.has_beat(self, beat: Beat) -> Bool {
  claim if result { @first_beat <= beat.time < @end }

  any number: Int { @is_beat(number, beat) }
}

pub spec fn Music.has_beat(self, beat: Beat) -> Bool {
  any track in @tracks { track.has_beat(beat) }
}

// Returns the beats from `from` up to and including `to`, in order.
pub fn Music.beats_between(self, from: Int, to: Int) -> List<Beat> {
  claim every beat: Beat {
    result.has(beat) == (from <= beat.time <= to and @has_beat(beat))
  }

  var beats = List<Beat>()
  for i in @place_at(from)..@tracks.size {
    invariant every beat in beats { from <= beat.time <= to and @has_beat(beat) }
    invariant every earlier in 0..i {
      every beat: Beat {
        if from <= beat.time <= to and @tracks[earlier].has_beat(beat) { beats.has(beat) }
      }
    }

    track = @tracks[i]
    if track.first_beat > to { break }
    track.add_beats(from, to, edit beats)
  }

  beats
}

fn Track.add_beats(self, from: Int, to: Int, edit beats: List<Beat>) {
  claim every beat: Beat {
    beats.has(beat) == ((old beats).has(beat) or (from <= beat.time <= to and @has_beat(beat)))
  }

  var number = max(from - @first_beat, 0) * @song.tempo / scaled_minute
  loop {
    // No beat is missed, since those that were skipped at the start all come before `from`.
    invariant every earlier in 0..number {
      every beat: Beat {
        if from <= beat.time and @is_beat(earlier, beat) { beats.has(beat) }
      }
    }

    time = @beat_time(number)
    if time > to or time >= @end { break }
    landing: Landing = if @starts_phrase(number) { :phrase } else { :beat }
    prove @is_beat(number, Beat { time, landing })
    if time >= from { beats.push(Beat { time, landing }) }
    number += 1
  }
}

pub fn Music.landing_at(self, time: Int) -> Landing {
  claim if result == :off_beat {
    every landing: Landing { not @has_beat(Beat { time, landing }) }
  } else {
    @has_beat(Beat { time, landing: result })
  }

  // A time is never both a phrase start and a plain beat.
  claim (result == :phrase) == @has_beat(Beat { time, landing: :phrase })

  // Riders who start on a phrase keep its song, and hear it, until the eighth beat from there.
  claim if result == :phrase {
    @song_at(time) is some(song) and every later in time..=time + 7 * 60_000_000 / song.tempo {
      @song_at(later) == song and @plays(song, later)
    }
  }

  @beats_between(time, time).first()?.landing else :off_beat
}

// Says whether the song can be heard at that time, or for none, whether the playlist has ended.
pub spec fn Music.plays(self, heard: Song?, time: Int) -> Bool {
  match heard {
    some(song) => any track in @tracks { track.song == song and track.is_playing(time) }
    none => time >= @end
  }
}

// A song takes over when the one before it ends, or at its own first beat if that's sooner.
spec fn Music.leads(self, index: Int, time: Int) -> Bool {
  track = @tracks.get(index) else return false
  has_taken_over =
    track.first_beat <= time or (@tracks.get(index - 1)?.stops_playing() else 0) <= time
  is_replaced = @tracks.get(index + 1) is some(next) and next.first_beat <= time
  track.is_playing(time) and has_taken_over and not is_replaced
}

// The song for a cue at that time, or none once the playlist has ended.
pub spec fn Music.song_at(self, time: Int) -> Song? {
  @tracks[try @tracks.find_where(track => time < track.end)].song
}

// A cue takes this song at any time before `until`.
pub data Lead { song: Song, until: Int }

pub fn Music.lead_at(self, time: Int) -> Lead? {
  claim match result {
    some(lead) => time < lead.until
      and every later in time..lead.until { @song_at(later) == lead.song }
    none => every later: Int {
      if later >= time { @song_at(later) is none }
    }
  }

  track = try @tracks.get(@place_at(time))
  Lead { song: track.song, until: track.end }
}

// How long a count of that many beats lasts in the song, to the nearest millisecond.
pub spec fn count_length(beats: Int, song: Song) -> Int {
  (2 * beats * 60_000_000 + song.tempo) / (2 * song.tempo)
}

// Counts back from a cue at the tempo of its song, even to before that song or the class begins.
// Returns none if the cue has no music.
pub fn Music.count_back(self, time: Int, beats: Int) -> Int? {
  require time >= 0, beats >= 0

  claim (result is none) == (@song_at(time) is none)
  claim if result is some(start) {
    @song_at(time) is some(song) and start == time - count_length(beats, song)
  }

  track = try @tracks.get(@place_at(time))
  time - track.length_of(beats)
}

// From `start` on, riders follow this song, or none once the playlist has ended.
pub data Passage { start: Int, song: Song? }

// Returns the song for a cue at `from`, and then each later one whose first beat is before `to`.
// If the playlist ends before `to`, that comes last.
pub fn Music.passages(self, from: Int, to: Int) -> List<Passage> {
  require from >= 0

  claim result.first()?.start == from
  claim result[0].song == @song_at(from)

  // Riders never follow a song that has ended or hasn't begun, or go without while there's music.
  claim every passage in result { @plays(passage.song, passage.start) }

  // The cue takes the song that leads, and each later change in the interval comes once.
  claim from >= @end or any i, track in @tracks { @leads(i, from) and result[0].song == track.song }
  claim every i, track in @tracks {
    if @leads(i, from) { result[0].song == track.song }
  }

  claim every i in 1..result.size { result[i - 1].start < result[i].start < to }
  claim every i, track in @tracks {
    if from < track.first_beat < to and not @leads(i, from) {
      any passage in result {
        passage.start == track.first_beat and passage.song == track.song
      }
    }
  }

  claim if from < @end < to { result.last() == Passage { start: @end, song: none } }

  // There's no other row, such as one that goes back to a song that's fading out.
  claim every passage in result[1..] {
    passage == Passage { start: @end, song: none } or any i, track in @tracks {
      passage == Passage { start: track.first_beat, song: track.song } and not @leads(i, from)
    }
  }

  if from >= @end { return [Passage { start: from, song: none }] }

  // A song leads through its own intro too, once no earlier one is playing.
  leading = @place_at(from)
  var passages: List<Passage> = [Passage { start: from, song: @tracks[leading].song }]
  for i, track in @tracks[leading + 1..] {
    // The passages are in order, since each one starts before its own song hands over.
    invariant passages.size == i + 1 and passages[i].start < @tracks[leading + i].end
    invariant every at in 1..passages.size { passages[at - 1].start < passages[at].start < to }

    if track.first_beat >= to { break }
    passages.push(Passage { start: track.first_beat, song: track.song })
  }

  if @end < to { passages.push(Passage { start: @end, song: none }) }
  passages
}
