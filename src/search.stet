// Chooses times for the pending cues. It only proposes them: the schedule decides what's legal.
import ./music { Landing, Music }
import ./schedule { Limits, Position, Schedule, Slot }
import ./workout { Interval }

// Costs compare field by field, so one more sprint on a phrase outweighs everything below it.
data Cost { misses: Misses = Misses {}, strain: Int = 0 }
data Misses { sprints: Int = 0, phrases: Int = 0, beats: Int = 0 }

Cost is Ordered
Misses is Ordered

// One way to end the first few pending intervals.
type Route { times: List<Int>, end: Position, cost: Cost }

// These bound the work for each cue, however large the allowed shift is. With the default shift,
// every beat is tried up to 180 bpm.
const phrases_tried = 16
const beats_tried = 64
const routes_kept = 400

// Returns an end for each pending interval, which is never worse than the one that it has now.
pub fn best_times(schedule: Schedule, music: Music) -> List<Int> {
  start = Route { times: [], end: schedule.settled, cost: Cost {} }
  var routes: List<Route> = [start], current = start
  for i, slot in schedule.pending {
    next = schedule.pending.get(i + 1)?.interval
    landing = music.landing_at(slot.end.time)
    current = current.extended(slot.end, current.cost_to(slot.end, slot.interval, next, landing))
    routes = advance(routes, slot, next, schedule.limits, music)

    // Pruning could otherwise drop every route that can still end on plan.
    routes.push(current)
  }

  best = routes.min_by(route => route.cost) else panic("the current route is always kept")
  best.times
}

// Extends the routes by one interval, and returns the most promising.
fn advance(
  routes: [Route],
  slot: Slot,
  next: Interval?,
  limits: Limits,
  music: Music,
) -> List<Route> {
  planned = slot.end.planned
  beats = nearby_beats(music, planned, limits.shift)

  // Of the routes that reach one time with the same misses, only the least strained goes on. The
  // others stay apart, since a cue that gives up its phrase may let a later sprint reach one.
  var best = Map<(Int, Misses), Route>()
  for route in routes {
    // The class may end after the last interval that's been read, so that one ends on plan.
    times = if next is none { [planned] } else { beats + free_times(route.end, slot.interval) }
    for time in times {
      end = route.end.after(slot.interval, time, limits) else continue
      cost = route.cost_to(end, slot.interval, next, music.landing_at(time))
      if best.get((time, cost.misses)) is some(rival) and rival.cost <= cost { continue }
      best[(time, cost.misses)] = route.extended(end, cost)
    }
  }

  var kept = best.values()
  kept.sort_by(route => route.cost)
  kept.truncate(routes_kept)
  kept
}

fn nearby_beats(music: Music, planned: Int, shift: Int) -> List<Int> {
  var beats = music.beats_between(planned - shift, planned + shift)
  beats.sort_by_int(beat => (beat.time - planned).abs())
  phrases = beats.filter(beat => beat.landing == :phrase)
  others = beats.filter(beat => beat.landing != :phrase)
  (phrases.first_items(phrases_tried) + others.first_items(beats_tried)).map(beat => beat.time)
}

// The ends that are worth trying where no beat will do: on plan, after the planned length, and
// after the length that repays what this kind of interval owes.
fn free_times(start: Position, interval: Interval) -> List<Int> {
  gained = match interval.kind.load {
    :effort => start.effort_gain
    :recovery => start.recovery_gain
    :easy => 0
  }

  unchanged = start.time + interval.length
  [start.planned + interval.length, unchanged, unchanged - gained]
}

// The cost of this route if `interval` follows it, up to the cue for `next`.
fn Route.cost_to(
  self,
  end: Position,
  interval: Interval,
  next: Interval?,
  landing: Landing,
) -> Cost {
  var cost = @cost
  if next is some(cued) and landing != :phrase {
    cost.misses.phrases += 1
    if cued.kind == :sprint { cost.misses.sprints += 1 }
    if landing == :off_beat { cost.misses.beats += 1 }
  }

  // A debt is charged again at every cue until it's repaid, and weighs more than the move that
  // would repay it.
  change = end.time - @end.time - interval.length
  debt = end.effort_gain.pow(2) + end.recovery_gain.pow(2)
  cost.strain += 4 * debt + change.pow(2) + end.shift().pow(2)
  cost
}

fn Route.extended(self, end: Position, cost: Cost) -> Route {
  Route { times: @times + [end.time], end, cost }
}
