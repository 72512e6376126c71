// The tests of what the search finds are in planner.tests.
import ./playlist { Song }

test "of too many routes, the 10,000 cheapest go on" {
  music = Music([Song { title: "", length: 600_000, tempo: 173_300 }])
  var schedule = Schedule(Limits { shift: 10_000, drift: 10_000, flex: 100 })
  for kind in [workout.Kind.warmup, :flat, :recovery, :cooldown] {
    schedule.add(Interval { kind, length: 60_000 })
  }

  no_bound = Cost { missed_sprints: 1 }
  var routes: List<Route> = [Route { times: [], end: schedule.settled, cost: Cost {} }]
  for i in 0..2 {
    routes = advance(routes, schedule, i, music, no_bound, :thorough)
  }

  // One route alone has too few ways on to reach the cap.
  every_way = routes.flat_map(route => advance([route], schedule, 2, music, no_bound, :thorough))
  kept = advance(routes, schedule, 2, music, no_bound, :thorough)
  expect every_way.size > 10_000
  expect kept.map(route => route.cost) == every_way.map(route => route.cost).sorted()[..10_000]
}
