// The forward search. From where the settled intervals end, it extends each route by one interval
// at a time, to every nearby beat and a few times between them, and keeps the cheapest routes.
import ./costs { Cost, least_cost, nearby_beats }
import ./music { Beat, Landing, Music }
import ./schedule { Limits, Position, Schedule, Slot }
import ./workout { Interval }
import ./zone { Zone }

// One way to end the first few pending intervals.
pub type Route { pub readonly times: List<Int>, end: Position, pub readonly cost: Cost }

// It keeps the rules through `count` intervals, and if those are all there are, it ends on plan.
pub spec fn Route.is_legal(self, schedule: Schedule, count: Int) -> Bool {
  @times.size == count
    and schedule.reaches(@times, @end)
    and @end.planned == (schedule.pending.get(count - 1)?.end else schedule.settled).planned
    and (count < schedule.pending.size or @end.time == @end.planned)
}

const routes_kept = 10_000

// The pending intervals as they stand.
pub fn current_route(schedule: Schedule, music: Music) -> Route {
  claim result.is_legal(schedule, schedule.pending.size)

  var current = Route { times: [], end: schedule.settled, cost: Cost {} }
  for i, slot in schedule.pending {
    invariant current.is_legal(schedule, i)
    invariant current.end == if i == 0 { schedule.settled } else { schedule.pending[i - 1].end }

    next = schedule.pending.get(i + 1)?.interval
    landing = music.landing_at(slot.end.time)
    current = current.extended(slot.end, current.cost_to(slot.end, slot.interval, next, landing))
  }

  current
}

// A quick pass keeps one route for each time, and a thorough one for each time and debts. A guided
// pass is a quick one in which each pending interval has to end in its own zone.
pub type Pass = quick | thorough | guided(List<Zone>)

// Routes with the same key compete, and only the cheapest goes on. Those with the same time and
// debts have the same choices ahead. If their debts differ at all, the dearer may be the only way
// to a phrase.
fn Pass.rival_key(self, end: Position) -> (Int, Int, Int) {
  match self {
    :quick | :guided(_) => (end.time, 0, 0)
    :thorough => (end.time, end.effort_gain, end.recovery_gain)
  }
}

// The first and last times at which this pass lets the pending interval at `index` end.
fn Pass.ends(self, index: Int, start: Position, interval: Interval) -> (Int, Int) {
  match self {
    :quick | :thorough => (Int.min_value(), Int.max_value())
    :guided(zones) => zones[index].ends(start, interval)
  }
}

// Returns `best` unless it finds a cheaper route.
pub fn improve(best: Route, schedule: Schedule, music: Music, pass: Pass) -> Route {
  proved require best.is_legal(schedule, schedule.pending.size)
  claim result.is_legal(schedule, schedule.pending.size)

  bounds = costs_to_beat(best.cost, schedule, music)
  var routes: List<Route> = [Route { times: [], end: schedule.settled, cost: Cost {} }]
  for i in 0..schedule.pending.size {
    routes = advance(routes, schedule, i, music, bounds[i], pass)
  }

  routes.first() else best
}

// For each pending interval, the cost that a route has to be under at its end, if it's to finish
// under `total`. That leaves room for the least that each later cue can cost.
fn costs_to_beat(total: Cost, schedule: Schedule, music: Music) -> List<Cost> {
  var bounds = List.filled(schedule.pending.size, total)
  for i in 2..schedule.pending.size {
    least = least_cost(schedule.pending[i], music, schedule.limits.shift)
    for edit bound in bounds[..i - 1] { bound.subtract(least) }
  }

  bounds
}

// Extends the routes by the pending interval at `index`, and returns the cheapest first. A cost
// only grows, so a route is dropped as soon as it reaches `cost_to_beat`.
fn advance(
  routes: [Route],
  schedule: Schedule,
  index: Int,
  music: Music,
  cost_to_beat: Cost,
  pass: Pass,
) -> List<Route> {
  proved require every route in routes { route.is_legal(schedule, index) }
  claim every route in result { route.is_legal(schedule, index + 1) }

  interval = schedule.pending[index].interval
  next = schedule.pending.get(index + 1)?.interval
  planned = schedule.pending[index].end.planned
  var choices = nearby_beats(music, planned, schedule.limits.shift)
  beat_count = choices.size

  var best = Map<(Int, Int, Int), Route>()
  for route in routes {
    invariant every _, found in best { found.is_legal(schedule, index + 1) }

    (earliest, latest) = pass.ends(index, route.end, interval)
    choices.truncate(beat_count)
    for wanted in free_times(route.end, interval, schedule.limits) {
      time = wanted.clamp(earliest, latest)
      choices.push(Beat { time, landing: music.landing_at(time) })
    }

    for choice in choices {
      if not (earliest <= choice.time <= latest) { continue }

      // The class may end after the last interval that's been read, so that one ends on plan.
      if next is none and choice.time != planned { continue }
      end = route.end.after(interval, choice.time, schedule.limits) else continue
      cost = route.cost_to(end, interval, next, choice.landing)
      if cost >= cost_to_beat { continue }
      key = pass.rival_key(end)
      if best.get(key) is some(rival) and rival.cost <= cost { continue }
      best[key] = route.extended(end, cost)
    }
  }

  var kept = best.values()
  kept.sort_by(route => route.cost)
  kept.truncate(routes_kept)
  kept
}

// The ends that are worth trying where no beat will do: on plan, after the planned length, and
// after the length that repays what this kind of interval owes, or as much as the limits allow.
fn free_times(start: Position, interval: Interval, limits: Limits) -> List<Int> {
  gained = match interval.kind.load {
    :effort => start.effort_gain
    :recovery => start.recovery_gain
    :easy => 0
  }

  var repaying = max(interval.length - gained, limits.shortest(interval))
  if limits.longest(interval) is some(longest) { repaying = min(repaying, longest) }

  planned = start.planned + interval.length
  repaid = (start.time + repaying).clamp(planned - limits.shift, planned + limits.shift)
  [planned, start.time + interval.length, repaid]
}

// The cost of this route if `interval` follows it, up to the cue for `next`.
fn Route.cost_to(
  self,
  end: Position,
  interval: Interval,
  next: Interval?,
  landing: Landing,
) -> Cost {
  var cost = if next is some(cued) { @cost.with_cue(cued, landing) } else { @cost }

  // A debt is charged again at every cue until it's repaid, and weighs more than the move that
  // would repay it.
  change = end.time - @end.time - interval.length
  debt = end.effort_gain.pow(2) + end.recovery_gain.pow(2)
  cost.strain += 4 * debt + change.pow(2) + end.shift().pow(2)
  cost
}

fn Route.extended(take self, end: Position, cost: Cost) -> Route {
  Route { times: @times + [end.time], end, cost }
}
