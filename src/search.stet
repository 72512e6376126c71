// Chooses times for the pending cues. It only proposes them: the schedule decides what's legal.
//
// Two searches take turns. route_search goes forward over routes, and picks exact times, but tries
// few between the beats. aim_search goes backward over aims, and covers every legal time, but only
// says which zone each cue has to be in. A guided pass of the first then picks times in those
// zones.
import ./aim_search { Target }
import ./music { Music }
import ./route_search { current_route, improve }
import ./schedule { Schedule }

// Returns an end for each pending interval. They stay as they are unless it finds a cheaper route.
pub fn best_times(schedule: Schedule, music: Music) -> List<Int> {
  claim schedule.allows(result)

  // The first pass finds a good route quickly, so that the second can drop most others early.
  good = improve(current_route(schedule, music), schedule, music, :quick)
  var best = improve(good, schedule, music, :thorough)

  // One cue may have to be between two beats for another to reach a phrase or a beat. Phrases get a
  // turn of their own, so that beats can't crowd them out.
  for target in Target.all {
    if target == :beats and best.cost.missed_beats == 0 { continue }
    zones = aim_search.zones_to_miss_fewer(target, best.cost, schedule, music) else continue
    best = improve(best, schedule, music, :guided(zones))
  }

  best.times
}
