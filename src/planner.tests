import random
import ./classes { Class, default_limits }
import ./exhaustive { Score }
import ./model
import ./music { Beat }
import ./playlist { Song }
import ./workout { Kind }

// At 120 bpm, a beat is half a second, and 32 of them are 16 seconds.
fn steady(phrase: Int = 32, length: Int = 3_600_000) -> Music {
  Music([Song { title: "", length, tempo: 120_000, phrase }])
}

fn plan(intervals: [Interval], music: Music, limits: Limits, lookahead: Int = 4) -> List<Slot> {
  var planner = Planner(limits, lookahead), slots = List<Slot>()
  for interval in intervals {
    if planner.add(interval, music) is some(slot) { slots.push(slot) }
  }

  slots + planner.finish(music)
}

fn read(text: Str) -> List<Interval> {
  text.split(';').filter_map(line => workout.parse_line(line) catch _ { panic("it's valid") })
}

fn ends(text: Str, music: Music, limits: Limits = default_limits, lookahead: Int = 4) -> List<Int> {
  plan(read(text), music, limits, lookahead).map(slot => slot.end.time)
}

// The class's start, and then each interval's end.
fn times_of(slots: [Slot]) -> List<Int> { [0] + slots.map(slot => slot.end.time) }

test "cues move to phrase starts, and the class ends on time" {
  expect ends("warmup 60; sprint 30; cooldown 60", steady()) == [64_000, 96_000, 150_000]
}

test "a sprint that ran long is repaid by a later one" {
  text = "warmup 64; sprint 29; recovery 35; sprint 28.2; cooldown 60"

  // Alone, the second sprint would end at the nearest phrase, which is at 160 seconds.
  expect ends("warmup 128; sprint 28.2; cooldown 60", steady(16))[1] == 160_000
  expect ends(text, steady(16)) == [64_000, 96_000, 128_000, 152_000, 216_200]
}

test "a recovery starts early, off the phrase, so that it's whole and the sprint is on one" {
  expect ends("warmup 48; recovery 19 min=19; sprint 32; cooldown 60", steady())
    == [45_000, 64_000, 96_000, 159_000]
}

test "a sprint misses its phrase if that would take a recovery below its minimum" {
  limits = Limits { ..default_limits, shift: 5000 }
  expect ends("recovery 20 min=16; sprint 20", steady(), limits) == [16_000, 40_000]
  expect ends("recovery 20 min=16.001; sprint 20", steady(), limits) == [20_000, 40_000]
}

test "a cue isn't moved late unless the intervals in view can give the time back" {
  text = "warmup 60; recovery 32 min=32; recovery 32 min=32"
  expect ends(text, steady()) == [60_000, 92_000, 124_000]
  expect ends(text + "; cooldown 60", steady()) == [64_000, 96_000, 128_000, 184_000]
  expect ends(text + "; cooldown 60", steady(), lookahead: 1)[0] == 60_000
}

test "with no flex, a sprint moves whole" {
  text = "warmup 60 min=30; sprint 20.123; cooldown 60 min=30"
  expect ends(text, steady(), Limits { ..default_limits, flex: 0 }) == [64_000, 84_123, 140_123]
}

test "a cue goes between two beats if that's the only way to start a sprint on a phrase" {
  // Phrases start every 15 seconds. The flat can't change its length, and no beat is 40 seconds
  // before a phrase.
  music = Music([Song { title: "", length: 600_000, tempo: 128_000 }])
  limits = each(Limits { ..default_limits, drift: 0 }, Limits { ..default_limits, flex: 0 })
  expect ends("warmup 62; flat 40; sprint 30; cooldown 60 min=30", music, limits)
    == [65_000, 105_000, 135_000, 192_000]
}

test "with the usual limits too, a sprint gets a phrase that no beat leads to" {
  // For the phrase at 1:00, the recovery has to start from 0:19.800 to 0:20, between two beats.
  music = Music([Song { title: "", length: 600_000, tempo: 128_000, phrase: 64 }])
  expect ends("warmup 29.8 min=10; recovery 40 min=40; sprint 30; cooldown 60", music)
    == [20_000, 60_000, 90_000, 159_800]
}

test "a cue goes between two beats if that's the only way to put a later one on a beat" {
  // A beat is a second, and the only one in reach of a cue is at 1:01.
  music = Music([Song { title: "", length: 600_000, tempo: 60_000 }])
  limits = Limits { ..default_limits, shift: 300, drift: 0 }
  expect ends("warmup 20.4; flat 40.4; cooldown 60", music, limits) == [20_600, 61_000, 120_800]
}

test "after the music has ended, debts are still repaid" {
  text = "warmup 32; sprint 30; recovery 60; sprint 30; cooldown 60"
  expect plan(read(text), steady(length: 70_000), default_limits).last()?.end.effort_gain == 0
}

test "forty rounds that don't fit the phrases keep to the plan" {
  text = "warmup 64;" + "sprint 28; recovery 36;".repeat(40) + "cooldown 60"
  slots = plan(read(text), steady(), default_limits)
  sprints = slots.filter(slot => slot.interval.kind == :sprint)
  expect sprints.all(slot => slot.start.time % 16_000 == 0)
  expect (sprints.sum(slot => slot.length()) - 40 * 28_000).abs() <= 10_000
}

type Short = Int where 0 <= it <= 40_000
data Step { kind: Kind, length: Short, spare: Short? }

fn Step.interval(self) -> Interval {
  length = @length + 1
  Interval { kind: @kind, length, minimum: @spare.map(spare => max(length - spare, 1)) }
}

test "any class keeps every rule" (
  steps: List<Step>,
  tempo: playlist.Tempo,
  phrase: u8,
  shift: Short,
  drift: Short,
  flex: schedule.Percent,
  lookahead: Lookahead,
) {
  set_time_limit(120s)
  song = Song { title: "", length: 90_000, tempo, phrase: Int(phrase) + 1, overlap: 3000 }
  intervals = steps.map(step => step.interval())
  limits = Limits { shift, drift, flex }
  slots = plan(intervals, Music([song, song]), limits, lookahead)
  expect slots.map(slot => slot.interval) == intervals

  // Each starts where the one before it ends, and the last ends on plan.
  times = times_of(slots)
  class_end = intervals.sum(interval => Int(interval.length))
  expect times == slots.map(slot => slot.start.time) + [class_end]
  expect model.is_legal(intervals, times, limits)
}

// Plans the class with all of it in view, and scores the result by the model's beats.
fn planned_score(class: Class) -> Score {
  slots = plan(class.intervals, Music(class.songs), class.limits, class.intervals.size - 1)
  expect model.is_legal(class.intervals, times_of(slots), class.limits)
  exhaustive.score(class.intervals, cues_of(slots, class.songs))
}

fn cues_of(slots: [Slot], songs: [Song]) -> List<Beat> {
  beats = model.every_beat(songs)
  slots.map(slot => Beat { time: slot.start.time, landing: model.landing(beats, slot.start.time) })
}

fn phrases_missed(score: Score) -> (Int, Int) { (score.sprints_off_phrase, score.cues_off_phrase) }

test "lands as many sprints and cues on phrases as trying every beat does" {
  set_time_limit(120s)
  var rng = random.new(u64(each(0..1000)))
  kinds: List<Kind> = [:sprint, :sprint, :recovery, :recovery, :climb, :warmup]
  intervals = List.filled_by(5, _ => {
    length = 1000 * (10 + rng.below(50))
    minimum = if rng.below(3) == 0 { length - 1000 * rng.below(5) } else { none }
    Interval { kind: kinds[rng.below(kinds.size)], length, minimum }
  })

  phrase = 8 + rng.below(20)
  songs: List<Song> = [Song { title: "", length: 600_000, tempo: 60_000, phrase }]
  slots = plan(intervals, Music(songs), default_limits)
  times = times_of(slots)
  expect model.is_legal(intervals, times, default_limits)

  // It can only do better by putting a cue between two beats, which are the whole seconds.
  class = Class { songs, intervals, limits: default_limits }
  best = phrases_missed(exhaustive.best_score(class) else panic("the plan itself is legal"))
  found = phrases_missed(exhaustive.score(intervals, cues_of(slots, songs)))
  expect found == best or (found < best and times.any(time => time % 1000 != 0))
}

// The search may do better, since it also tries a few times between the beats.
test "no sheet on the beats has more phrases or smaller debts, for any songs and limits" (
  seed: u64,
) {
  set_time_limit(120s)

  // A longer class gets a smaller shift, or there would be too many sheets to try.
  (interval_count, widest_shift) = each((2, 12_000), (3, 12_000), (4, 10_000), (5, 3000), (7, 1000))
  var rng = random.new(seed)
  var class = classes.draw(edit rng, interval_count)
  class.limits.shift = min(class.limits.shift, widest_shift)
  best = exhaustive.best_score(class) else panic("the plan itself is legal")
  expect planned_score(class) <= best
}

test "the cues in view only miss a phrase or a beat if no legal times would do better" (seed: u64) {
  set_time_limit(120s)
  var rng = random.new(seed)
  grain = each(1, 1000)
  class = classes.draw_tiny(edit rng, 12, grain)
  music = Music(class.songs)
  beats = model.every_beat(class.songs)
  var planner = Planner(class.limits, each(1..=4))
  var settled: List<Int> = [0]
  for i, interval in class.intervals {
    slot = planner.add(interval, music) else continue
    times = settled + planner.schedule.pending.map(pending => pending.start.time)
    so_far = Class { ..class, intervals: class.intervals[..i + 1] }
    found = exhaustive.misses(so_far.intervals, times, beats)

    // With whole seconds, the search may use a time that's between them.
    if exhaustive.fewest_misses(so_far, settled, beats, grain) is some(fewest) {
      expect found == fewest or (grain > 1 and found < fewest)
    } else {
      expect grain > 1
    }

    settled.push(slot.end.time)
  }
}

// The search once missed these, as it took debts within the same second to be alike.
test "finds a phrase, a beat or a smaller debt that only a slightly dearer route leads to" {
  (rows, text, limits) = each(
    (
      "a,96,145,3,38,0",
      "warmup 12; climb 21; cooldown 13; sprint 26",
      Limits { shift: 4000, drift: 1000, flex: 10 },
    ),
    (
      "a,106,180,0,11,0\nb,70,149,7,26,5\nc,104,165,0,22,7",
      "climb 57; sprint 45 min=45; warmup 44 min=11; sprint 53",
      Limits { shift: 9000, drift: 2000, flex: 80 },
    ),
    (
      "a,82,169,0,33,2",
      "sprint 10; cooldown 10; flat 49",
      Limits { shift: 8000, drift: 3000, flex: 30 },
    ),
    (
      "a,45,84,2,32,3\nb,69,162,8,40,5",
      "flat 9 min=0:08; recovery 53 min=53; recovery 55 min=43; cooldown 23",
      Limits { shift: 6000, drift: 5000, flex: 80 },
    ),
    (
      "a,102.337,149.403,0,30,2.827",
      "climb 18.488; cooldown 36.023; flat 27.318",
      Limits { shift: 9481, drift: 2199, flex: 14 },
    ),
  )

  songs = playlist.parse("title,length,bpm,overlap,phrase,intro\n{rows}")
  class = Class { songs, intervals: read(text), limits }
  expect planned_score(class) == exhaustive.best_score(class)
}

test "at each cue of a long class, the cues in view repay what's owed as well as any could" (
  seed: u64,
) {
  set_time_limit(120s)
  var rng = random.new(seed)
  class = classes.draw(edit rng, 10)
  music = Music(class.songs)
  var planner = Planner(class.limits, each(1, 2)), settled = List<Slot>()
  for i, interval in class.intervals {
    settled.push(planner.add(interval, music) else continue)
    cues = cues_of(settled + planner.schedule.pending, class.songs)
    so_far = Class { ..class, intervals: class.intervals[..i + 1] }

    // After a cue that's between beats, there may be no legal way on that keeps to them.
    if exhaustive.best_score(so_far, cues[..settled.size]) is some(best) {
      expect exhaustive.score(so_far.intervals, cues) <= best
    }
  }
}

// These two don't depend on how the search weighs a debt.
test "a debt that's too large for one interval is repaid by several" {
  // The climb gains 4 seconds to reach a phrase, and then the music ends. A flat may lose only 2.
  text = "climb 60; cooldown 60;" + "flat 8; cooldown 60;".repeat(3)
  slots = plan(read(text), steady(length: 68_000), default_limits)
  efforts = slots.filter(slot => model.is_effort(slot.interval.kind))
  expect efforts.map(slot => slot.length()) == [64_000, 6000, 6000, 8000]
}

// What's been gained by the total that `kind` counts toward.
fn gain(slots: [Slot], kind: Kind) -> Int {
  alike = slots.filter(
    slot => slot.interval.kind == kind or [slot.interval.kind, kind].all(model.is_effort)
  )
  alike.sum(slot => slot.length() - slot.interval.length)
}

test "whatever a class has borrowed is repaid once no beat is in the way" (seed: u64) {
  set_time_limit(120s)
  var rng = random.new(seed)
  class = classes.draw(edit rng, 6)
  rounds = 1 + rng.below(8)

  // Twenty minutes outlast any drawn playlist. The rounds have one kind of debt to repay, since two
  // may rightly be set against each other, and leave a little that isn't worth another move.
  repaying = each(Kind.flat, Kind.recovery)
  opening = class.intervals + read("cooldown 20:00 min=0:01")
  quiet = read("{repaying.name} 20; cooldown 60 min=0:01;".repeat(rounds))
  slots = plan(opening + quiet, Music(class.songs), class.limits, 1 + rng.below(5))

  // Each round can repay as much as both the shift and the flex allow. But if the first one starts
  // off plan, it may just get back on plan.
  free_rounds = if slots[opening.size].start.shift() == 0 { rounds } else { rounds - 1 }
  repayable = free_rounds * min(class.limits.shift, 20_000 * class.limits.flex / 100)
  borrowed = gain(slots[..opening.size], repaying).abs()
  expect gain(slots, repaying).abs() <= max(borrowed - repayable, 0)
}
