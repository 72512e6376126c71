// Takes a workout an interval at a time, and gives each one back once its end has been chosen.
import ./music { Music }
import ./schedule { Limits, Schedule, Slot }
import ./search
import ./workout { Interval }

// How many cues are weighed together. The limit keeps the search's costs from overflowing.
pub type Lookahead = Int where 1 <= it <= 16

pub type Planner { schedule: Schedule, lookahead: Lookahead }

pub fn Planner.new(limits: Limits, lookahead: Lookahead) -> Planner {
  Planner { schedule: Schedule(limits), lookahead }
}

// Returns the oldest interval, if enough cues have now been read after it.
pub fn Planner.add(edit self, take interval: Interval, music: Music) -> Slot? {
  @schedule.add(interval)
  if @schedule.pending.size <= @lookahead { return none }
  @settle_next(music)
}

// Returns the rest of the intervals, at the end of the workout.
pub fn Planner.finish(edit self, music: Music) -> List<Slot> {
  var slots = List<Slot>()
  while not @schedule.pending.is_empty() { slots.push(@settle_next(music)) }
  slots
}

fn Planner.settle_next(edit self, music: Music) -> Slot {
  times = search.best_times(@schedule, music)
  if not @schedule.retime(times) { panic("the search only proposes legal times") }
  @schedule.settle()
}
