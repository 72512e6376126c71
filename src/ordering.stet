// Finds the very best order for the songs.
//
// When a song starts depends on which songs come before it, and not on their order. So the best way
// to go on from a place in the list depends only on the set of free songs that have been used, and
// on which song is just before it. The search works that out for every such pair, from the last
// place back to the first.
import ./in_range { Score }
import ./playlist { Song }
import ./workout { Interval }

// Each one more doubles the time and the memory that the search takes.
pub const max_free_songs = 18

pub fn free_count(songs: [Song]) -> Int { songs.count(song => not song.is_kept) }

// A song that may take a place.
data Candidate {
  // Its bit in a set of free songs. A kept song has none, and is never in a set.
  bit: Int,
  length: Int,
  overlap: Int,
  intro: Int,
  // Its time in range if it led from each interval's start, or the class's end, and never stopped.
  ahead: List<Score>,
}

// The sets of free songs, as bits.
type Sets {
  by_size: List<List<Int>>,
  // Where each set is among those of its size.
  rank: List<Int>,
  // How much each set delays the songs that come after it.
  delay: List<Int>,
}

fn Sets.new(delays: [Int]) -> Sets {
  var delay: List<Int> = [0]
  for more in delays { delay += delay.map(less => less + more) }

  var by_size = List.filled(delays.size + 1, List<Int>()), rank = List<Int>()
  for set in 0..delay.size {
    rank.push(by_size[set.count_ones()].size)
    by_size[set.count_ones()].push(set)
  }

  Sets { by_size, rank, delay }
}

// What comes before a place in the list, whatever the order.
data Place { free_before: Int = 0, kept_delay: Int = 0 }

// For each set of used songs, and each candidate for the place before: the most that the rest of
// the list can add to the score, or none if no order is allowed, and the candidate that does it.
data Outlook { gains: List<Score?>, choices: List<u8> }

type Search {
  songs: [Song],
  intervals: [Interval],
  // When each interval ends.
  ends: List<Int>,
  // Where the free songs are in the file.
  free: List<Int>,
  sets: Sets,
  // There's one more of these than songs, for the silence that follows them.
  places: List<Place>,
}

// Returns the songs' positions in the file, in the order that they should play.
pub fn best_order(songs: [Song], intervals: [Interval]) -> List<Int> {
  require free_count(songs) <= max_free_songs

  search = Search(songs, intervals)
  search.follow(search.choices())
}

fn Search.new(songs: [Song], intervals: [Interval]) -> Search {
  var ends = List<Int>()
  for interval in intervals { ends.push((ends.last() else 0) + interval.length) }

  var free = List<Int>(), delays = List<Int>(), places: List<Place> = [Place {}]
  for position, song in songs {
    var next = places[position]
    if song.is_kept {
      next.kept_delay += song.length - song.overlap
    } else {
      next.free_before += 1
      free.push(position)
      delays.push(song.length - song.overlap)
    }

    places.push(next)
  }

  Search { songs, intervals, ends, free, sets: Sets(delays), places }
}

// Returns the choices at each free place.
fn Search.choices(self) -> List<List<u8>> {
  var choices = List<List<u8>>(), later: List<Score?> = [Score {}]
  for place in reverse 0..=@songs.size {
    if @is_settled(place) { continue }
    Outlook { gains, choices: chosen } = @outlook(place, later)
    later = gains
    if @songs.get(place)?.is_kept == false { choices.push(chosen) }
  }

  choices.reverse()
  choices
}

fn Search.follow(self, choices: [List<u8>]) -> List<Int> {
  var order = List<Int>(), used = 0, previous = 0, previous_count = 1
  for place, song in @songs {
    if song.is_kept {
      order.push(place)
      (previous, previous_count) = (0, 1)
      continue
    }

    choice = Int(choices[used.count_ones()][@sets.rank[used] * previous_count + previous])
    order.push(@free[choice])
    used |= 1 << choice
    (previous, previous_count) = (choice, @free.size)
  }

  order
}

// One kept song follows another once the class is over, so the outlook is the same as at the next
// place. Skipping these keeps a long playlist cheap.
fn Search.is_settled(self, place: Int) -> Bool {
  0 < place < @songs.size
    and @songs[place - 1].is_kept
    and @songs[place].is_kept
    and @places[place].kept_delay >= (@ends.last() else 0)
}

// Works out the outlook at a place from the gains at the next one.
fn Search.outlook(self, place: Int, later: [Score?]) -> Outlook {
  Place { free_before, kept_delay } = @places[place]
  befores = @candidates(place - 1)
  candidates = @candidates(place)
  var gains = List<Score?>(), choices = List<u8>()
  for used in @sets.by_size[free_before] {
    start = kept_delay + @sets.delay[used]
    for before in befores {
      var best: Score? = none, choice = 0
      if (used & before.bit) == before.bit {
        for i, next in candidates {
          if (used & next.bit) != 0 or next.length < before.overlap { continue }
          rest = later[@sets.rank[used | next.bit] * candidates.size + i] else continue
          gain = rest.plus(@handover_gain(before, next, start))

          // In a tie, the song that's earlier in the file stays chosen.
          if best is some(most) and gain <= most { continue }
          (best, choice) = (gain, i)
        }
      }

      gains.push(best)
      choices.push(u8(choice))
    }
  }

  Outlook { gains, choices }
}

// A song that takes the lead is credited with the whole rest of the class, and the song before it
// gives that up. So an order's score is the sum of its handovers, from silence to silence.
fn Search.handover_gain(self, before: Candidate, next: Candidate, start: Int) -> Score {
  time = start + min(before.overlap, next.intro)
  at = @ends.partition_point(end => end <= time)
  if at == @ends.size { return Score {} }
  millis_left = @ends[at] - time
  next.ahead_from(at, millis_left).minus(before.ahead_from(at, millis_left))
}

// Its time in range if it led from partway through an interval, and never stopped.
fn Candidate.ahead_from(self, interval_index: Int, millis_left: Int) -> Score {
  whole = @ahead[interval_index]
  after = @ahead[interval_index + 1]
  Score {
    sprint: min(whole.sprint, after.sprint + millis_left),
    other: min(whole.other, after.other + millis_left),
  }
}

// The songs that may take a place, in the file's order.
fn Search.candidates(self, place: Int) -> List<Candidate> {
  song = @songs.get(place) else return [@silence()]
  if song.is_kept { return [@candidate(song, 0)] }
  List.filled_by(@free.size, i => @candidate(@songs[@free[i]], 1 << i))
}

fn Search.candidate(self, song: Song, bit: Int) -> Candidate {
  var ahead = List.filled(@intervals.size + 1, Score {})
  for i, interval in reverse @intervals {
    millis = if in_range.has_speed_in_range(song, interval) { Int(interval.length) } else { 0 }
    ahead[i] = ahead[i + 1].plus(in_range.time_of(interval, millis))
  }

  Candidate { bit, length: song.length, overlap: song.overlap, intro: song.intro, ahead }
}

// What comes before the first song and after the last. It may follow any overlap, and has no first
// beat to cut the last song short.
fn Search.silence(self) -> Candidate {
  ahead = List.filled(@intervals.size + 1, Score {})
  Candidate { bit: 0, length: Int.max_value(), overlap: 0, intro: Int.max_value(), ahead }
}
