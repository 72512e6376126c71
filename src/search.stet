// Chooses times for the pending cues. It only proposes them: the schedule decides what's legal.
import ./music { Beat, Landing, Music }
import ./schedule { Position, Schedule }
import ./workout { Interval }

// Costs compare field by field, so one more sprint on a phrase outweighs everything below it.
data Cost {
  missed_sprints: Int = 0,
  missed_phrases: Int = 0,
  missed_beats: Int = 0,
  strain: Int = 0,
}

Cost is Ordered

// One way to end the first few pending intervals.
type Route { times: List<Int>, end: Position, cost: Cost }

// It keeps the rules through `count` intervals, and if those are all there are, it ends on plan.
spec fn Route.is_legal(self, schedule: Schedule, count: Int) -> Bool {
  @times.size == count
    and schedule.reaches(@times, @end)
    and @end.planned == (schedule.pending.get(count - 1)?.end else schedule.settled).planned
    and (count < schedule.pending.size or @end.time == @end.planned)
}

// These bound the work for each cue, however large the allowed shift is. With the default shift,
// every beat is tried up to 180 bpm.
const phrases_tried = 16
const beats_tried = 64
const routes_kept = 10_000

// Returns an end for each pending interval. They stay as they are unless it finds a cheaper route.
pub fn best_times(schedule: Schedule, music: Music) -> List<Int> {
  claim schedule.allows(result)

  start = Route { times: [], end: schedule.settled, cost: Cost {} }
  var current = start
  for i, slot in schedule.pending {
    invariant current.is_legal(schedule, i)
    invariant current.end == if i == 0 { schedule.settled } else { schedule.pending[i - 1].end }

    next = schedule.pending.get(i + 1)?.interval
    landing = music.landing_at(slot.end.time)
    current = current.extended(slot.end, current.cost_to(slot.end, slot.interval, next, landing))
  }

  var routes: List<Route> = [start]
  for i in 0..schedule.pending.size {
    invariant every route in routes { route.is_legal(schedule, i) }

    routes = advance(routes, schedule, i, music, current.cost)
  }

  (routes.first() else current).times
}

// Extends the routes by the pending interval at `index`, and returns the cheapest first. A cost
// only grows, so a route is dropped as soon as it reaches `cost_to_beat`.
fn advance(
  routes: [Route],
  schedule: Schedule,
  index: Int,
  music: Music,
  cost_to_beat: Cost,
) -> List<Route> {
  proved require every route in routes { route.is_legal(schedule, index) }
  claim every route in result { route.is_legal(schedule, index + 1) }

  interval = schedule.pending[index].interval
  next = schedule.pending.get(index + 1)?.interval
  planned = schedule.pending[index].end.planned
  var choices = nearby_beats(music, planned, schedule.limits.shift)
  beat_count = choices.size

  // Routes that reach one time with the same debts, to the second, have nearly the same choices
  // ahead of them, so only the cheapest goes on.
  var best = Map<(Int, Int, Int), Route>()
  for route in routes {
    invariant every _, found in best { found.is_legal(schedule, index + 1) }

    choices.truncate(beat_count)
    for time in free_times(route.end, interval) {
      choices.push(Beat { time, landing: music.landing_at(time) })
    }

    for choice in choices {
      invariant every _, found in best { found.is_legal(schedule, index + 1) }

      // The class may end after the last interval that's been read, so that one ends on plan.
      if next is none and choice.time != planned { continue }
      end = route.end.after(interval, choice.time, schedule.limits) else continue
      cost = route.cost_to(end, interval, next, choice.landing)
      if cost >= cost_to_beat { continue }
      state = (end.time, end.effort_gain.floor_div(1000), end.recovery_gain.floor_div(1000))
      if best.get(state) is some(rival) and rival.cost <= cost { continue }
      best[state] = route.extended(end, cost)
    }
  }

  var kept = best.values()
  kept.sort_by(route => route.cost)
  kept.truncate(routes_kept)
  kept
}

fn nearby_beats(music: Music, planned: Int, shift: Int) -> List<Beat> {
  var beats = music.beats_between(planned - shift, planned + shift)
  beats.sort_by_int(beat => (beat.time - planned).abs())
  phrases = beats.filter(beat => beat.landing == :phrase)
  others = beats.filter(beat => beat.landing != :phrase)
  phrases.first_items(phrases_tried) + others.first_items(beats_tried)
}

// The ends that are worth trying where no beat will do: on plan, after the planned length, and
// after the length that repays what this kind of interval owes.
fn free_times(start: Position, interval: Interval) -> List<Int> {
  gained = match interval.kind.load {
    :effort => start.effort_gain
    :recovery => start.recovery_gain
    :easy => 0
  }

  unchanged = start.time + interval.length
  [start.planned + interval.length, unchanged, unchanged - gained]
}

// The cost of this route if `interval` follows it, up to the cue for `next`.
fn Route.cost_to(
  self,
  end: Position,
  interval: Interval,
  next: Interval?,
  landing: Landing,
) -> Cost {
  var cost = @cost
  if next is some(cued) and landing != :phrase {
    cost.missed_phrases += 1
    if cued.kind == :sprint { cost.missed_sprints += 1 }
    if landing == :off_beat { cost.missed_beats += 1 }
  }

  // A debt is charged again at every cue until it's repaid, and weighs more than the move that
  // would repay it.
  change = end.time - @end.time - interval.length
  debt = end.effort_gain.pow(2) + end.recovery_gain.pow(2)
  cost.strain += 4 * debt + change.pow(2) + end.shift().pow(2)
  cost
}

fn Route.extended(take self, end: Position, cost: Cost) -> Route {
  Route { times: @times + [end.time], end, cost }
}
