// The timing rules of NOTES.md, for claims to use. Nothing here runs, or calls the code that does.
import ./schedule { Limits, Slot }
import ./workout { Interval, Kind, Load }

// The slots are the workout's intervals, once each and in order, and they take exactly as long.
pub spec fn is_whole_class(slots: [Slot], intervals: [Interval], limits: Limits) -> Bool {
  intervals_of(slots) == intervals
    and keeps_limits(slots, limits)
    and actual_total(slots) == planned_total(slots)
}

pub spec fn keeps_limits(slots: [Slot], limits: Limits) -> Bool {
  every i, slot in slots { may_follow(slots[..i], slot, limits) }
}

// The slot starts where the earlier ones end, and near where the workout put it. It has a fair
// length, and borrowed time hasn't piled up by its end.
pub spec fn may_follow(earlier: [Slot], slot: Slot, limits: Limits) -> Bool {
  slot.start.time == actual_total(earlier)
    and slot.start.planned == planned_total(earlier)
    and within(slot.start.time - planned_total(earlier), limits.shift)
    and is_fair_length(slot.end.time - slot.start.time, slot.interval, limits.flex)
    and within(total_gain(:effort, earlier + [slot]), limits.drift)
    and within(total_gain(:recovery, earlier + [slot]), limits.drift)
}

pub spec fn within(amount: Int, limit: Int) -> Bool { -limit <= amount <= limit }

// The README's "Counts as" column. The claims don't read the code's table, so that a slip in it
// can't change what they say.
pub spec fn counts_as(kind: Kind) -> Load {
  match kind {
    :flat | :climb | :sprint => :effort
    :recovery => :recovery
    :warmup | :cooldown => :easy
  }
}

pub spec fn gain_of(load: Load, interval: Interval, length: Int) -> Int {
  if counts_as(interval.kind) == load { length - interval.length } else { 0 }
}

pub spec fn is_fair_length(length: Int, interval: Interval, flex: Int) -> Bool {
  long_enough = match interval.minimum {
    some(minimum) => length >= minimum
    none => 100 * length >= (100 - flex) * interval.length
  }

  is_effort = counts_as(interval.kind) == :effort
  short_enough = not is_effort or 100 * length <= (100 + flex) * interval.length
  length > 0 and long_enough and short_enough
}

pub spec fn planned_total(slots: [Slot]) -> Int { slots.sum(slot => slot.interval.length) }

pub spec fn actual_total(slots: [Slot]) -> Int {
  slots.sum(slot => slot.end.time - slot.start.time)
}

pub spec fn total_gain(load: Load, slots: [Slot]) -> Int {
  slots.sum(slot => gain_of(load, slot.interval, slot.end.time - slot.start.time))
}

pub spec fn intervals_of(slots: [Slot]) -> [Interval] { slots.map(slot => slot.interval) }
