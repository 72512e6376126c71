// The backward search. From the end of the last pending interval, it aims each cue in turn at a
// beat or leaves it free, and works out the zone that the cue has to be in for that.
//
// A zone holds every legal time, so this finds the phrases and beats that can only be reached from
// between two beats. But it doesn't weigh debts, so it gives zones and not times.
import ./costs { Cost, least_cost, nearby_beats }
import ./music { Beat, Music }
import ./schedule { Limits, Schedule, Slot }
import ./zone { Zone }

// What a cue may aim for. Beats include phrase starts.
pub type Target = phrases | beats

fn Target.misses(self, cost: Cost) -> (Int, Int, Int) {
  (cost.missed_sprints, cost.missed_phrases, if self == :beats { cost.missed_beats } else { 0 })
}

// A choice of beats for some of the last few cues, as the zone that each of those cues has to be in
// to reach them. The zones run backward, from the end of the last interval.
data Aim { zones: List<Zone>, cost: Cost }

fn Aim.earliest(self) -> Zone { @zones[@zones.size - 1] }

const aims_kept = 200

// Looks among all legal times for a way to miss fewer targets than `found` does. Returns the zone
// that each pending interval then has to end in.
pub fn zones_to_miss_fewer(
  target: Target,
  found: Cost,
  schedule: Schedule,
  music: Music,
) -> List<Zone>? {
  limits = schedule.limits
  var aims: List<Aim> = [Aim { zones: [Zone.on_plan(limits)], cost: Cost {} }]
  for i in reverse 1..schedule.pending.size {
    slot = schedule.pending[i]
    var beats = nearby_beats(music, slot.start.planned, limits.shift)
    if target == :phrases { beats.retain(beat => beat.landing == :phrase) }

    // The bound leaves room for the least that each earlier cue can cost.
    var bound = found
    for earlier in schedule.pending[1..i] {
      bound.subtract(least_cost(earlier, music, limits.shift))
    }

    aims = aims.flat_map(aim => aim.stepped_back(slot, beats, limits))
    aims.retain(aim => target.misses(aim.cost) < target.misses(bound))
    aims = worth_keeping(aims)
    if aims.is_empty() { return none }
  }

  first = try schedule.pending.first()
  for aim in aims {
    start = aim.earliest().before(first.interval, limits)
    if start.has(schedule.settled) { return aim.zones.reversed() }
  }

  none
}

// The ways to add the slot's cue, which takes one of the beats or is left free.
fn Aim.stepped_back(self, slot: Slot, beats: [Beat], limits: Limits) -> List<Aim> {
  free = @earliest().before(slot.interval, limits)
  var aims: List<Aim> = [
    Aim { zones: @zones + [free], cost: @cost.with_cue(slot.interval, :off_beat) },
  ]
  for beat in beats {
    shift = beat.time - slot.start.planned
    on_beat = free.with_shift(shift) else continue
    var cost = @cost.with_cue(slot.interval, beat.landing)
    cost.strain += shift.pow(2)
    aims.push(Aim { zones: @zones + [on_beat], cost })
  }

  aims
}

// Returns the cheapest first, and drops an aim if a cheaper one can start anywhere that it can.
fn worth_keeping(take aims: List<Aim>) -> List<Aim> {
  aims.sort_by(aim => aim.cost)
  var kept = List<Aim>()
  for aim in take aims {
    if kept.size == aims_kept { break }
    if not kept.any(cheaper => cheaper.earliest().covers(aim.earliest())) { kept.push(aim) }
  }

  kept
}
