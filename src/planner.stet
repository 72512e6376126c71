// Takes a workout an interval at a time, and gives each one back once its end has been chosen.
import ./music { Music }
import ./rules { is_whole_class, keeps_limits }
import ./schedule { Limits, Schedule, Slot }
import ./search
import ./workout { Interval }

// How many cues are weighed together. The limit keeps the search's costs from overflowing.
pub type Lookahead = Int where 1 <= it <= 16

pub type Planner { schedule: Schedule, lookahead: Lookahead }

// The intervals that have gone in so far, and the slots that have come out.
pub spec fn Planner.taken(self) -> [Interval] { @schedule.intervals() }
pub spec fn Planner.given(self) -> [Slot] { @schedule.history }
pub spec fn Planner.limits(self) -> Limits { @schedule.limits }

pub fn Planner.new(limits: Limits, lookahead: Lookahead) -> Planner {
  claim result.limits() == limits and result.taken().is_empty() and result.given().is_empty()

  Planner { schedule: Schedule(limits), lookahead }
}

// Returns the oldest interval, if enough cues have now been read after it.
pub fn Planner.add(edit self, take interval: Interval, music: Music) -> Slot? {
  claim @taken() == (old self).taken() + [old interval] and @limits() == (old self).limits()
  claim @given()
    == if result is some(slot) { (old self).given() + [slot] } else { (old self).given() }
  claim keeps_limits(@given(), @limits())

  @schedule.add(interval)
  if @schedule.pending.size <= @lookahead { return none }
  @settle_next(music)
}

// Returns the rest of the intervals, at the end of the workout.
pub fn Planner.finish(edit self, music: Music) -> List<Slot> {
  claim @given() == (old self).given() + result
  claim is_whole_class(@given(), (old self).taken(), (old self).limits())

  var slots = List<Slot>()
  while not @schedule.pending.is_empty() {
    invariant @taken() == (old self).taken() and @limits() == (old self).limits()

    slots.push(@settle_next(music))
  }

  slots
}

fn Planner.settle_next(edit self, music: Music) -> Slot {
  claim @taken() == (old self).taken() and @limits() == (old self).limits()
  claim @given() == (old self).given() + [result]

  times = search.best_times(@schedule, music)
  is_accepted = @schedule.retime(times)

  // So the check below never stops a class.
  prove is_accepted
  if not is_accepted { panic("the search only proposes legal times") }
  @schedule.settle()
}
