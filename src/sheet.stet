// The cue sheet, which is written an interval at a time and ends with the totals.
import printf
import ./cadence { Cadence, wanted_range }
import ./clock
import ./music { Beat, Landing, Music, Passage, count_length }
import ./playlist { Song }
import ./rules { actual_total, counts_as, planned_total }
import ./schedule { Slot }

// How many beats ahead of a sprint its ready row is. With 0, it has none.
pub type CountIn = Int where 0 <= it <= 64

data Total { planned: Int = 0, actual: Int = 0 }
data Hits { on_phrase: Int = 0, cues: Int = 0 }

pub type Sheet {
  pub readonly count_in: CountIn,
  // The START of the latest row.
  latest_start: Int,
  class: Total,
  effort: Total,
  recovery: Total,
  cues: Hits,
  sprints: Hits,
  has_rpm_out_of_range: Bool,
  // Every slot that's been added.
  pub readonly slots: ProofOnly<List<Slot>>,
}
  claim 0 <= @latest_start <= @class.actual
  claim @class.adds_up(@slots) and @cues.cues == @slots.size
  claim @effort.adds_up(@slots.filter(slot => counts_as(slot.interval.kind) == :effort))
  claim @recovery.adds_up(@slots.filter(slot => counts_as(slot.interval.kind) == :recovery))
  claim @sprints.cues == @slots.count(slot => slot.interval.kind == :sprint)

spec fn Total.adds_up(self, slots: [Slot]) -> Bool {
  @planned == planned_total(slots) and @actual == actual_total(slots)
}

pub fn Sheet.new(count_in: CountIn) -> Sheet {
  claim result.slots.is_empty() and result.cues.on_phrase == 0 and result.sprints.on_phrase == 0
  claim result.count_in == count_in

  Sheet {
    count_in,
    latest_start: 0,
    class: Total {},
    effort: Total {},
    recovery: Total {},
    cues: Hits {},
    sprints: Hits {},
    has_rpm_out_of_range: false,
    slots: proof_only([]),
  }
}

pub fn Sheet.is_empty(self) -> Bool { @cues.cues == 0 }

table landing_name(landing: Landing) -> Str {
  :phrase   => "phrase"
  :beat     => "beat"
  :off_beat => "-"
}

// From `start` on, riders pedal to this song at this speed.
data Stretch { start: Int, song: Song?, speed: Cadence? }

spec fn Stretch.is_right_for(self, slot: Slot, music: Music) -> Bool {
  music.plays(@song, @start) and match @song {
    some(song) =>
      @speed is some(speed) and speed.is_best_for(song.tempo, wanted_range(slot.interval))
    none => @speed is none
  }
}

fn stretches(slot: Slot, music: Music) -> List<Stretch> {
  claim result.map(stretch => Passage { start: stretch.start, song: stretch.song })
    == music.passages(slot.start.time, slot.end.time)
  claim every stretch in result { stretch.is_right_for(slot, music) }

  range = cadence.range_for(slot.interval)
  music.passages(slot.start.time, slot.end.time).map(passage => Stretch {
    start: passage.start,
    song: passage.song,
    speed: passage.song.map(song => cadence.suggest(song.tempo, range)),
  })
}

// The START of the ready row that goes above the next slot's own row, if it gets one.
fn Sheet.ready_start(self, slot: Slot, music: Music) -> Int? {
  proved require @latest_start <= slot.start.time

  spec song = music.song_at(slot.start.time)
  claim (result is not none)
    == (@count_in > 0 and slot.interval.kind == :sprint and @slots.size > 0 and song is not none)

  // It's that many beats before the sprint, unless the row above is later than that.
  claim if result is some(start) {
    song is some(sprint_song)
      and start == max(slot.start.time - count_length(@count_in, sprint_song), @latest_start)
  }

  // The warning never comes after the sprint. Unless it's level with the row above, it leaves time
  // for every beat of the count, to within half a millisecond.
  claim if result is some(start) and song is some(sprint_song) {
    warning = slot.start.time - start
    warning >= 0
      and (start == @latest_start
        or (2 * warning + 1) * sprint_song.tempo > @count_in * 120_000_000)
  }

  if @count_in == 0 or slot.interval.kind != :sprint or @is_empty() { return none }
  max(try music.count_back(slot.start.time, @count_in), @latest_start)
}

// Returns any ready row, the interval's row, and one more for each change of song inside it. The
// first interval also brings the heading.
pub fn Sheet.add(edit self, slot: Slot, music: Music) -> Text {
  proved require slot.start.time == actual_total(@slots) and slot.start.time < slot.end.time

  claim @slots == old @slots + [slot] and @count_in == old @count_in

  // It works out the songs and speeds for this slot and no other.
  claim stretches(slot, music) called and stretches.calls.size == 1

  // There's a row for each song, and one more at the start of any count-in. The next count-in stops
  // at the last of them.
  spec passages = music.passages(slot.start.time, slot.end.time)
  spec counted = (old self).ready_start(slot, music)
  claim Sheet.start_row.calls.size == passages.size + Int(counted is not none)
  claim if counted is some(time) { Sheet.start_row(_, time) called }
  claim @latest_start == passages.last()?.start

  // A cue counts as on a phrase exactly when it is.
  spec hit = Int(music.has_beat(Beat { time: slot.start.time, landing: :phrase }))
  claim @cues.on_phrase == old @cues.on_phrase + hit
  claim @sprints.on_phrase
    == old @sprints.on_phrase + if slot.interval.kind == :sprint { hit } else { 0 }

  var text = if @is_empty() { heading() } else { "" }
  ready = @ready_start(slot, music)
  landing = music.landing_at(slot.start.time)
  ridden = stretches(slot, music)
  @count(slot, landing)
  if ridden.any(stretch => stretch.speed?.is_in_range == false) { @has_rpm_out_of_range = true }

  cued = ridden[0]
  if ready is some(time) { text += ready_row(@start_row(time), slot, cued) }
  text += cue_row(@start_row(cued.start), slot, cued, landing)
  for i, change in ridden[1..] {
    invariant @latest_start == passages[i].start
    invariant Sheet.start_row.calls.size == i + 1 + Int(ready is not none)

    text += change_of_song_row(@start_row(change.start), change)
  }

  text
}

// Returns the START column of the next row.
fn Sheet.start_row(edit self, time: Int) -> Text {
  // START never goes backward.
  proved require @latest_start <= time <= @class.actual

  @latest_start = time
  clock.format(time)
}

fn heading() -> Text {
  row(timing("START", "LENGTH", "MOVED", "CHANGE", "ON"), "RPM", "CUE", "")
}

fn ready_row(start: Str, sprint: Slot, cued: Stretch) -> Text {
  row(timing(start), describe_speed(cued.speed), "ready", label_and_song(sprint, cued))
}

fn cue_row(start: Str, slot: Slot, cued: Stretch, landing: Landing) -> Text {
  length = clock.format(slot.length())
  moved = clock.format_change(slot.start.shift())
  change = clock.format_change(slot.length() - slot.interval.length)
  times = timing(start, length, moved, change, landing_name(landing))
  row(times, describe_speed(cued.speed), slot.interval.kind.name, label_and_song(slot, cued))
}

fn change_of_song_row(start: Str, stretch: Stretch) -> Text {
  row(timing(start), describe_speed(stretch.speed), "", describe_song(stretch.song))
}

// The columns have fixed widths, since a row is printed before the later ones are known.
fn timing(
  start: Str,
  length: Str = "",
  moved: Str = "",
  change: Str = "",
  landing: Str = "",
) -> Text {
  "{start.pad_start(9)} {length.pad_start(10)} {moved.pad_start(8)} {change.pad_start(8)}  {landing.pad_end(6)}"
}

fn row(times: Str, speed: Str, kind: Str, words: Str) -> Text {
  line = "{times}  {speed.pad_end(9)}  {kind.pad_end(8)}  {printf.replace_control_chars(words)}"
  "{line.trim_end()}\n"
}

fn label_and_song(slot: Slot, cued: Stretch) -> Text {
  "{slot.interval.label} {describe_song(cued.song)}".trim_start()
}

fn describe_song(song: Song?) -> Text { "[{song?.title else "no music"}]" }

fn describe_speed(speed: Cadence?) -> Text {
  suggested = speed else return "  -"
  rpm = "{suggested.rpm}".pad_start(3)
  pace = if suggested.pace == :beat { "beat" } else { "half" }
  "{rpm} {pace}{if suggested.is_in_range { "" } else { "!" }}"
}

fn Sheet.count(edit self, slot: Slot, landing: Landing) {
  proved require slot.start.time < slot.end.time

  @slots = proof_only(@slots + [slot])
  @class.add(slot)
  match slot.interval.kind.load {
    :effort => @effort.add(slot)
    :recovery => @recovery.add(slot)
    :easy => {}
  }

  @cues.add(landing)
  if slot.interval.kind == :sprint { @sprints.add(landing) }
}

fn Total.add(edit self, slot: Slot) {
  @planned += slot.interval.length
  @actual += slot.length()
}

fn Hits.add(edit self, landing: Landing) {
  @cues += 1
  if landing == :phrase { @on_phrase += 1 }
}

fn Total.describe(self) -> Text {
  gain = @actual - @planned
  difference = if gain == 0 { "as planned" } else { "{clock.format_change(gain)} s from the plan" }
  "{clock.format(@actual).pad_start(9)}, {difference}"
}

fn Hits.describe(self) -> Text { "{@on_phrase} of {@cues} start on a phrase" }

pub fn Sheet.summary(self, music: Music) -> Text {
  var lines: List<Text> = [
    "Class     {@class.describe()}",
    "Effort    {@effort.describe()}",
    "Recovery  {@recovery.describe()}",
    "Sprints   {@sprints.describe()}",
    "All cues  {@cues.describe()}",
  ]

  if music.end < @class.actual {
    lines.push("The playlist ends {clock.format(@class.actual - music.end)} before the class does.")
  }

  if @has_rpm_out_of_range {
    lines.push("A ! means that neither the beat nor half of it is in the interval's rpm range.")
  }

  "\n{lines.join("\n")}\n"
}
