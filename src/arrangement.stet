// The playlist in the order that suits the workout, and the listing that goes above its sheet.
import printf
import ./clock
import ./in_range { Score }
import ./music { Music }
import ./ordering
import ./playlist { Song }
import ./workout { Interval }

pub data Arrangement {
  // Each song's position in the file, counting from 0, in the order that they play.
  order: List<Int>,
  music: Music,
  planned: Score,
  // The time in range for the new order, and for the file's own.
  score: Score,
  own_score: Score,
}

// The order has each song exactly once, with every kept one in its place, and none is shorter than
// the overlap before it.
spec fn keeps_songs(order: [Int], songs: [Song]) -> Bool {
  order.size == songs.size
    and (every position in order { 0 <= position < songs.size })
    and (every position in 0..songs.size { order.count_of(position) == 1 })
    and (every place, song in songs {
      if song.is_kept { order[place] == place }
    })
    and every place in 1..order.size {
      songs[order[place]].length >= songs[order[place - 1]].overlap
    }
}

// It has more sprint time in range, or as much and more other time, or else it's the file's order.
spec fn ranks_no_lower(order: [Int], score: Score, own_score: Score) -> Bool {
  score.sprint > own_score.sprint
    or (score.sprint == own_score.sprint and score.other > own_score.other)
    or (score == own_score and every place, position in order { position == place })
}

// The search only proposes an order. It's checked and scored here, on the music that the sheet
// uses.
pub fn arrange(own: Music, intervals: [Interval]) -> Arrangement {
  spec written = own.songs()
  claim keeps_songs(result.order, written)
  claim result.music.is_made_of(result.order.map(position => written[position]))
  claim ranks_no_lower(result.order, result.score, result.own_score)
  claim result.score.measures(result.music, intervals) and result.own_score.measures(own, intervals)
  claim result.planned.adds_up(intervals)

  songs = own.songs()
  order = ordering.best_order(songs, intervals)
  if not is_allowed(order, songs) { panic("the search only proposes orders that are allowed") }

  music = Music(order.map(position => songs[position]))
  score = in_range.measure(music, intervals)
  own_score = in_range.measure(own, intervals)
  if not is_no_worse(order, score, own_score) { panic("the search tries the file's own order too") }
  Arrangement { order, music, planned: in_range.planned(intervals), score, own_score }
}

fn is_allowed(order: [Int], songs: [Song]) -> Bool {
  claim if result { keeps_songs(order, songs) }

  if order.size != songs.size { return false }
  var is_used = List.filled(songs.size, false)
  for place, position in order {
    invariant every i, is_taken in is_used { order[..place].count_of(i) == Int(is_taken) }
    invariant is_used.count(is_taken => is_taken) == place

    if not (0 <= position < songs.size) or is_used[position] { return false }
    if songs[place].is_kept and position != place { return false }
    if place > 0 and songs[position].length < songs[order[place - 1]].overlap { return false }
    is_used[position] = true
  }

  true
}

// The file's own order wins every tie.
fn is_no_worse(order: [Int], score: Score, own_score: Score) -> Bool {
  claim result == ranks_no_lower(order, score, own_score)

  if score > own_score { return true }
  for place, position in order {
    if position != place { return false }
  }

  score == own_score
}

pub fn Arrangement.listing(self) -> Text {
  class_end = @planned.sprint + @planned.other
  var text = row("PLAY", "START", "WAS", "SONG")
  for place, song in @music.songs() {
    start = @music.start_of(place)
    begins = if start < class_end { clock.format(start) } else { "spare" }
    text += row("{place + 1}", begins, "{@order[place] + 1}", "[{song.title}]")
  }

  text += total("Sprint", @score.sprint, @planned.sprint, @own_score.sprint)
  text += total("Other", @score.other, @planned.other, @own_score.other)
  text + "\n"
}

fn row(place: Str, start: Str, was: Str, song: Str) -> Text {
  "{place.pad_start(4)}{start.pad_start(11)}{was.pad_start(5)}  {printf.replace_control_chars(song)}\n"
}

fn total(name: Str, time: Int, planned: Int, was: Int) -> Text {
  "{name} time in range: {clock.format(time)} of {clock.format(planned)}, was {clock.format(was)}\n"
}
