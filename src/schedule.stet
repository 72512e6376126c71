// The class's timetable, and the rules that it keeps whatever the music does.
//
// Intervals are added as they're read, and settled a few cues later. The pending ones always keep
// every rule and end on plan, so the class may end at any line, and a choice that's been printed
// can never leave a later interval without a legal place.
import ./clock { Millis }
import ./rules {
  actual_total, gain_of, intervals_of, is_fair_length, keeps_limits, planned_total, total_gain,
  within,
}
import ./workout { Interval }

pub type Percent = Int where 0 <= it <= 100

pub data Limits {
  // How far a cue may move.
  shift: Millis,
  // How far the running total of effort, or of recovery, may be from the plan.
  drift: Millis,
  // How much of its length an effort may gain, and an interval with no minimum may lose.
  flex: Percent,
}

fn Limits.leeway(self, interval: Interval) -> Int { interval.length * @flex / 100 }

pub fn Limits.shortest(self, interval: Interval) -> Int {
  interval.minimum else max(interval.length - @leeway(interval), 1)
}

// Only an effort has a longest length. Any other interval may grow as far as the other rules allow.
pub fn Limits.longest(self, interval: Interval) -> Int? {
  if interval.kind.load == :effort { interval.length + @leeway(interval) } else { none }
}

// Where the class stands at a cue. A negative gain is time that's been lost.
pub data Position { planned: Int = 0, time: Int = 0, effort_gain: Int = 0, recovery_gain: Int = 0 }

pub data Slot { interval: Interval, start: Position, end: Position }

pub fn Position.shift(self) -> Int { @time - @planned }
pub fn Slot.length(self) -> Int { @end.time - @start.time }

// Returns where the class stands if `interval` runs from here until `time`, or none if that breaks
// a rule.
pub fn Position.after(self, interval: Interval, time: Int, limits: Limits) -> Position? {
  claim if result is some(end) {
    end.time == time and keeps_rules(self, interval, end, limits)
  }

  // Nothing legal is refused.
  claim every end: Position {
    if end.time == time and keeps_rules(self, interval, end, limits) { result == end }
  }

  length = time - @time
  gain = length - interval.length
  if length < limits.shortest(interval) { return none }
  if limits.longest(interval) is some(longest) and length > longest { return none }

  var end = Position { ..self, planned: @planned + interval.length, time }
  match interval.kind.load {
    :effort => end.effort_gain += gain
    :recovery => end.recovery_gain += gain
    :easy => {}
  }

  if end.shift().abs() > limits.shift { return none }
  if max(end.effort_gain.abs(), end.recovery_gain.abs()) > limits.drift { return none }
  end
}

spec fn keeps_rules(start: Position, interval: Interval, end: Position, limits: Limits) -> Bool {
  length = end.time - start.time
  is_fair_length(length, interval, limits.flex)
    and end.planned == start.planned + interval.length
    and end.effort_gain == start.effort_gain + gain_of(:effort, interval, length)
    and end.recovery_gain == start.recovery_gain + gain_of(:recovery, interval, length)
    and within(end.time - end.planned, limits.shift)
    and within(end.effort_gain, limits.drift)
    and within(end.recovery_gain, limits.drift)
}

spec fn is_chain(start: Position, slots: [Slot], end: Position, limits: Limits) -> Bool {
  (every slot in slots { keeps_rules(slot.start, slot.interval, slot.end, limits) })
    and (every i in 1..slots.size { slots[i].start == slots[i - 1].end })
    and if slots.is_empty() {
      start == end
    } else {
      slots[0].start == start and slots[slots.size - 1].end == end
    }
}

pub type Schedule {
  pub readonly limits: Limits,
  // Where the settled intervals end, and where the pending ones do.
  pub readonly settled: Position,
  pub readonly end: Position,
  pub readonly pending: List<Slot>,
  // Every slot that `settle` has returned.
  pub readonly history: ProofOnly<List<Slot>>,
}
  claim is_chain(@settled, @pending, @end, @limits)
  claim within(@settled.time - @settled.planned, @limits.shift) and @end.time == @end.planned
  claim within(@end.effort_gain, @limits.drift) and within(@end.recovery_gain, @limits.drift)
  claim @settled.planned == planned_total(@history) and @settled.time == actual_total(@history)
  claim @settled.effort_gain == total_gain(:effort, @history)
  claim @settled.recovery_gain == total_gain(:recovery, @history)
  claim keeps_limits(@history, @limits)

// Every interval that's been added, whether it's settled or pending.
pub spec fn Schedule.intervals(self) -> [Interval] {
  intervals_of(@history) + intervals_of(@pending)
}

pub fn Schedule.new(limits: Limits) -> Schedule {
  claim result.limits == limits and result.pending.is_empty() and result.history.is_empty()

  Schedule { limits, settled: Position {}, end: Position {}, pending: [], history: proof_only([]) }
}

// Adds an interval at its planned time, which is always legal.
pub fn Schedule.add(edit self, take interval: Interval) {
  claim @pending == old @pending + [Slot { interval: old interval, start: old @end, end: @end }]
  claim @history == old @history and @limits == old @limits

  time = @end.time + interval.length
  end = Position { ..@end, planned: time, time }
  @pending.push(Slot { interval, start: @end, end })
  @end = end
}

// The first few pending intervals may end at `times`, and the class then stands at `end`.
pub spec fn Schedule.reaches(self, times: [Int], end: Position) -> Bool {
  time = times.last() else return end == @settled
  slot = @pending.get(times.size - 1) else return false
  end.time == time and any start: Position {
    @reaches(times[..times.size - 1], start) and keeps_rules(start, slot.interval, end, @limits)
  }
}

pub spec fn Schedule.allows(self, times: [Int]) -> Bool {
  times.size == @pending.size
    and any end: Position { @reaches(times, end) and end.time == end.planned }
}

// Makes the pending intervals end at `times`. If that would break a rule, it returns false and
// changes nothing.
pub fn Schedule.retime(edit self, times: [Int]) -> Bool {
  claim if (old self).allows(times) { result }
  claim @pending.size == old @pending.size
  claim every i, slot in @pending { slot.interval == (old @pending)[i].interval }
  claim if result {
    times.size == @pending.size and every i, slot in @pending { slot.end.time == times[i] }
  } else {
    @pending == old @pending
  }

  claim @history == old @history and @limits == old @limits

  if times.size != @pending.size { return false }
  var slots = List<Slot>(), position = @settled
  for i, slot in @pending {
    invariant slots.size == i and is_chain(@settled, slots, position, @limits)
    invariant every reached: Position {
      if @reaches(times[..i], reached) { reached == position }
    }

    proof reaches_on_the_way(self, times, i + 1)
    end = position.after(slot.interval, times[i], @limits) else return false
    slots.push(Slot { interval: slot.interval, start: position, end })
    position = end
  }

  if position.shift() != 0 { return false }
  @pending = slots
  @end = position
  true
}

proof fn reaches_on_the_way(schedule: Schedule, times: [Int], count: Int) {
  require 0 <= count <= times.size
  claim every end: Position {
    if schedule.reaches(times, end) {
      any passed: Position { schedule.reaches(times[..count], passed) }
    }
  }

  if count < times.size { reaches_on_the_way(schedule, times[..times.size - 1], count) }
}

// Makes the first pending interval final, and returns it.
pub fn Schedule.settle(edit self) -> Slot {
  require not @pending.is_empty()

  // Intervals come out in the order that they went in, once each.
  claim old @pending == [result] + @pending
  claim @history == old @history + [result] and @limits == old @limits

  // Each starts where the earlier ones end, counting from zero, and takes some time.
  claim result.start.time == actual_total(old @history) and result.start.time < result.end.time

  // Its cue is within the allowed shift of where the workout put it.
  claim within(result.start.time - planned_total(old @history), @limits.shift)

  // It isn't cut below its minimum, and an effort doesn't drag on.
  claim is_fair_length(result.end.time - result.start.time, result.interval, @limits.flex)

  // Borrowed time never piles up.
  claim within(total_gain(:effort, @history), @limits.drift)
  claim within(total_gain(:recovery, @history), @limits.drift)

  // The last interval ends the class on time.
  claim if @pending.is_empty() { result.end.time == planned_total(@history) }

  slot = @pending.remove(0)
  @settled = slot.end
  @history = proof_only(@history + [slot])
  slot
}
