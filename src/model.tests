// A slow, plain version of the README's rules, for tests to compare the program with. It shares the
// program's types, and none of its functions or tables.
import ./music { Beat, Landing }
import ./playlist { Song }
import ./schedule { Limits }
import ./workout { Interval, Kind }

// A song, and where it is on the class's clock.
pub data Played { song: Song, start: Int, first_beat: Int, end: Int }

pub fn play(songs: [Song]) -> List<Played> {
  var played = List<Played>(), start = 0
  for song in songs {
    played.push(Played { song, start, first_beat: start + song.intro, end: start + song.length })
    start += song.length - song.overlap
  }

  played
}

// Plays every song in full, and keeps the beats that come before the next song's first one. A
// phrase start needs eight of those, itself included.
pub fn every_beat(songs: [Song]) -> List<Beat> {
  played = play(songs)
  var beats = List<Beat>()
  for i, Played { song, first_beat, end, .. } in played {
    var times = List<Int>()
    for number in 0..song.length {
      exact = F64(number * 60_000_000) / F64(song.tempo)
      time = first_beat + (exact.round().to_int() else panic("it's small"))
      if time >= end { break }
      times.push(time)
    }

    if played.get(i + 1) is some(next) { times.retain(time => time < next.first_beat) }
    for number, time in times {
      is_phrase = number % song.phrase == 0 and times[number..].size >= 8
      beats.push(Beat { time, landing: if is_phrase { :phrase } else { :beat } })
    }
  }

  beats
}

pub fn landing(beats: [Beat], time: Int) -> Landing {
  beats.first_where(beat => beat.time == time)?.landing else :off_beat
}

// A cue takes the newest song that's playing and has reached its first beat. Failing that, it takes
// the next one to reach it.
fn cued_song(played: [Played], time: Int) -> Played? {
  playing = played.filter(each_song => each_song.start <= time < each_song.end)
  playing.last_where(each_song => each_song.first_beat <= time) else playing.first()
}

// Looks at these moments of an interval that starts at `from`, and returns the time and the song of
// each row.
pub fn rows(played: [Played], from: Int, moments: [Int]) -> List<(Int, Played?)> {
  var followed = cued_song(played, from)
  var found: List<(Int, Played?)> = [(from, followed)]
  for time in moments {
    is_over = played.all(each_song => each_song.end <= time)
    arriving = played.first_where(each_song => each_song.first_beat == time)
    if (is_over or arriving is not none) and arriving != followed {
      followed = arriving
      found.push((time, followed))
    }
  }

  found
}

pub fn is_effort(kind: Kind) -> Bool { kind is :flat | :climb | :sprint }

// Says whether the first few intervals may run between these times.
pub fn is_legal(intervals: [Interval], times: [Int], limits: Limits) -> Bool {
  var planned = 0, effort = 0, recovery = 0
  for i in 0..times.size - 1 {
    interval = intervals[i]
    length = times[i + 1] - times[i]
    planned += interval.length
    if is_effort(interval.kind) {
      effort += length - interval.length
      if 100 * length > (100 + limits.flex) * interval.length { return false }
    }

    if interval.kind is :recovery { recovery += length - interval.length }
    usual_minimum = max(((100 - limits.flex) * interval.length).ceil_div(100), 1)
    if length < (interval.minimum else usual_minimum) { return false }
    if (times[i + 1] - planned).abs() > limits.shift { return false }
    if effort.abs() > limits.drift or recovery.abs() > limits.drift { return false }
  }

  times[0] == 0
}

table usual_rpm(kind: Kind) -> (Int, Int) {
  :warmup   => (60, 100)
  :flat     => (80, 110)
  :climb    => (60, 80)
  :sprint   => (100, 130)
  :recovery => (55, 90)
  :cooldown => (50, 80)
}

// The RPM column.
pub fn speed(song: Song, interval: Interval) -> Text {
  (low, high) = interval.rpm.map(own => (Int(own.low), Int(own.high))) else usual_rpm(interval.kind)
  paces = [(2000.0, "half"), (1000.0, "beat")].map(((divisor, name)) => {
    rpm = (F64(song.tempo) / divisor).round().to_int() else panic("it's small")
    ((rpm - rpm.clamp(low, high)).abs(), rpm, name)
  })

  (miss, best, pace) = paces.min() else panic("there are two")
  "{best} {pace}{if miss > 0 { "!" } else { "" }}"
}

// The sprint time and the other time in range, from trying a cue at each grain of the class. Every
// time in the songs and the intervals has to be whole grains.
pub fn time_in_range(songs: [Song], intervals: [Interval], grain: Int) -> (Int, Int) {
  played = play(songs)
  var sprint = 0, other = 0, time = 0
  for interval in intervals {
    for _ in 0..interval.length / grain {
      if cued_song(played, time) is some(heard) and not speed(heard.song, interval).has('!') {
        if interval.kind == :sprint { sprint += grain } else { other += grain }
      }

      time += grain
    }
  }

  (sprint, other)
}

// Every order that leaves the kept songs in their places, and has none that's shorter than the
// overlap before it.
fn allowed_orders(songs: [Song]) -> List<List<Int>> {
  var orders: List<List<Int>> = [[]]
  for place, usual_song in songs {
    var longer = List<List<Int>>()
    for order in orders {
      for position, song in songs {
        moves_kept_song = position != place and (song.is_kept or usual_song.is_kept)
        is_buried = order.last() is some(previous) and song.length < songs[previous].overlap
        if not (order.has(position) or moves_kept_song or is_buried) {
          longer.push(order + [position])
        }
      }
    }

    orders = longer
  }

  orders
}

pub fn best_order(songs: [Song], intervals: [Interval], grain: Int) -> List<Int> {
  ranked = allowed_orders(songs).map(order => {
    (sprint, other) = time_in_range(order.map(position => songs[position]), intervals, grain)
    (-sprint, -other, order)
  })

  (ranked.min() else panic("the file's own order is allowed")).2
}

// What --arrange prints above the blank line, if it chooses this order.
pub fn listing(songs: [Song], order: [Int], intervals: [Interval], grain: Int) -> Text {
  arranged = order.map(position => songs[position])
  class = intervals.sum(interval => Int(interval.length))
  var text = "PLAY      START  WAS  SONG\n"
  for i, Played { song, start, .. } in play(arranged) {
    begins = if start >= class { "spare" } else { minutes(start) }
    text += "{i + 1}".pad_start(4) + begins.pad_start(11) + "{order[i] + 1}".pad_start(5)
    text += "  [{song.title}]\n"
  }

  sprints = intervals.filter(interval => interval.kind == :sprint).sum(sprint => Int(sprint.length))
  now = time_in_range(arranged, intervals, grain)
  was = time_in_range(songs, intervals, grain)
  text += "Sprint time in range: {minutes(now.0)} of {minutes(sprints)}, was {minutes(was.0)}\n"
  text
    + "Other time in range: {minutes(now.1)} of {minutes(class - sprints)}, was {minutes(was.1)}\n"
}

pub fn seconds(millis: Int) -> Text { (F64(millis) / 1000.0).to_fixed(3) }

fn minutes(millis: Int) -> Text {
  "{millis / 60_000}:{seconds(millis % 60_000).pad_start(6, '0')}"
}

fn change(millis: Int) -> Text {
  if millis == 0 { "0" } else if millis > 0 { "+{seconds(millis)}" } else { seconds(millis) }
}

// The lines of a text, without the padding that lines up their columns.
pub fn unpadded(text: Str) -> List<Text> { text.lines().map(line => line.words().list().join(" ")) }

data Ride { interval: Interval, length: Int, landing: Landing }

// When to count in a sprint that starts at `from`, under a row that starts at `above`.
fn ready_time(heard: Played, from: Int, above: Int, beats: Int) -> Int {
  exact = F64(beats * 60_000_000) / F64(heard.song.tempo)
  var time = from - (exact.round().to_int() else panic("it's small"))
  if time < above { time = above }
  time
}

// The whole sheet, unpadded, if the intervals run between these times.
pub fn sheet(songs: [Song], intervals: [Interval], times: [Int], count_in: Int = 0) -> List<Text> {
  played = play(songs)
  beats = every_beat(songs)
  moments = (played.map(song => song.first_beat) + played.map(song => song.end)).sorted()
  var text = "START LENGTH MOVED CHANGE ON RPM CUE\n", rides = List<Ride>(), above = 0
  for i, interval in intervals {
    (from, to) = (times[i], times[i + 1])
    ride = Ride { interval, length: to - from, landing: landing(beats, from) }
    moved = from - intervals[..i].sum(earlier => Int(earlier.length))
    on = if ride.landing == :off_beat { "-" } else { ride.landing.name }
    timing = "{minutes(ride.length)} {change(moved)} {change(ride.length - interval.length)} {on}"
    for (time, followed) in rows(played, from, moments.filter(moment => from < moment < to)) {
      rpm = followed.map(heard => speed(heard.song, interval)) else "-"
      is_counted_in = count_in > 0 and interval.kind == :sprint and i > 0 and time == from
      if is_counted_in and followed is some(heard) {
        ready = ready_time(heard, from, above, count_in)
        text += "{minutes(ready)} {rpm} ready {interval.label} [{heard.song.title}]\n"
      }

      above = time
      middle = if time == from {
        "{timing} {rpm} {interval.kind.name} {interval.label}"
      } else {
        rpm
      }

      text += "{minutes(time)} {middle} [{followed?.song.title else "no music"}]\n"
    }

    rides.push(ride)
  }

  text += "\nClass {total(rides)}\n"
  text += "Effort {total(rides.filter(ride => is_effort(ride.interval.kind)))}\n"
  text += "Recovery {total(rides.filter(ride => ride.interval.kind == :recovery))}\n"
  text += "Sprints {hits(rides.filter(ride => ride.interval.kind == :sprint))}\n"
  text += "All cues {hits(rides)}\n"

  silence = times[intervals.size] - (played.last()?.end else 0)
  if silence > 0 {
    text += "The playlist ends {minutes(silence)} before the class does.\n"
  }

  if text.contains("beat!") or text.contains("half!") {
    text += "A ! means that neither the beat nor half of it is in the interval's rpm range.\n"
  }

  unpadded(text)
}

fn total(rides: [Ride]) -> Text {
  gain = rides.sum(ride => ride.length - ride.interval.length)
  difference = if gain == 0 { "as planned" } else { "{change(gain)} s from the plan" }
  "{minutes(rides.sum(ride => ride.length))}, {difference}"
}

fn hits(rides: [Ride]) -> Text {
  "{rides.count(ride => ride.landing == :phrase)} of {rides.size} start on a phrase"
}
