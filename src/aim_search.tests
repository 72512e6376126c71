// The tests of what the search finds are in planner.tests.
import ./workout { Interval }

test "of too many aims, the 200 cheapest go on" {
  limits = Limits { shift: 10_000, drift: 10_000, flex: 100 }
  free = Zone.on_plan(limits).before(Interval { kind: :cooldown, length: 60_000 }, limits)
  aims = List.filled_by(300, shift => Aim {
    zones: [free.with_shift(shift) else panic("it's in reach")],
    cost: Cost { strain: shift },
  })

  expect worth_keeping(aims.reversed() + aims) == aims[..200]
}
