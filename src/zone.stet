// All the positions from which a class can still do something, such as reach a phrase and then end
// on plan. A zone is worked out backward, from the last interval.
import ./schedule { Limits, Position }
import ./workout { Interval, Load }

// An interval takes what it gains from the rest of the class, so the four accounts add up to zero.
// Each is a bit, and a group of them is a number below 16.
const effort = 1
const recovery = 2
const easy = 4
const rest_of_class = 8
const all_accounts = 15

table account_of(load: Load) -> Int {
  :effort   => effort
  :recovery => recovery
  :easy     => easy
}

fn includes(group: Int, account: Int) -> Bool { (group & account) != 0 }

fn balance(group: Int, position: Position) -> Int {
  Position { effort_gain, recovery_gain, .. } = position
  balances = [
    (effort, effort_gain),
    (recovery, recovery_gain),
    (easy, position.shift() - effort_gain - recovery_gain),
    (rest_of_class, -position.shift()),
  ]

  balances.sum(((account, amount)) => if includes(group, account) { amount } else { 0 })
}

// The most that each group of accounts may hold together. Every rule limits one account, or a
// transfer between two, and such sets (base polyhedra) are given exactly by these sums.
pub type Zone { most: [Int; 16] }

// The class is on plan, with any debts that the drift allows.
pub fn Zone.on_plan(limits: Limits) -> Zone {
  Zone { most: [0; 16] }
    .widened(effort, easy, limits.drift)
    .widened(easy, effort, limits.drift)
    .widened(recovery, easy, limits.drift)
    .widened(easy, recovery, limits.drift)
}

// Where `interval` may start, if it's to end in this zone.
pub fn Zone.before(self, interval: Interval, limits: Limits) -> Zone {
  account = account_of(interval.kind.load)

  // With no longest length, it gains the most if it starts a whole shift early and ends one late.
  longest = limits.longest(interval) else (interval.length + 2 * limits.shift)
  most_gain = longest - interval.length
  most_loss = interval.length - limits.shortest(interval)
  @widened(account, rest_of_class, most_gain)
    .widened(rest_of_class, account, most_loss)
    .narrowed(effort, -limits.drift, limits.drift)
    .narrowed(recovery, -limits.drift, limits.drift)
    .narrowed(rest_of_class, -limits.shift, limits.shift)
}

// The part where the cue has moved by exactly `shift`, if there is one.
pub fn Zone.with_shift(self, shift: Int) -> Zone? {
  if not (-@most[rest_of_class] <= shift <= @most[all_accounts - rest_of_class]) { return none }
  @narrowed(rest_of_class, -shift, -shift)
}

pub fn Zone.has(self, position: Position) -> Bool {
  for group, most in @most {
    if balance(group, position) > most { return false }
  }

  true
}

pub fn Zone.covers(self, other: Zone) -> Bool {
  for group, most in @most {
    if other.most[group] > most { return false }
  }

  true
}

// The first and last times at which `interval` ends in this zone. `start` has to be in the zone
// before it.
pub fn Zone.ends(self, start: Position, interval: Interval) -> (Int, Int) {
  account = account_of(interval.kind.load)
  var most_gain = Int.max_value(), most_loss = Int.max_value()
  for group, most in @most {
    room = most - balance(group, start)
    match (includes(group, account), includes(group, rest_of_class)) {
      (true, false) => most_gain = min(most_gain, room)
      (false, true) => most_loss = min(most_loss, room)
      else => {}
    }
  }

  unchanged = start.time + interval.length
  (unchanged - most_loss, unchanged + most_gain)
}

// Adds the positions that a transfer of up to `amount` leads to.
fn Zone.widened(self, from: Int, to: Int, amount: Int) -> Zone {
  var most = @most
  for group in 0..=all_accounts {
    if includes(group, to) and not includes(group, from) { most[group] += amount }
  }

  Zone { most }
}

// Keeps the positions where the account holds from `low` to `high`. There have to be some.
fn Zone.narrowed(self, account: Int, low: Int, high: Int) -> Zone {
  var most = @most
  for group in 0..=all_accounts {
    limit = if includes(group, account) {
      @most[group - account] + high
    } else {
      @most[group + account] - low
    }

    most[group] = min(most[group], limit)
  }

  Zone { most }
}
