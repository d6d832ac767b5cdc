import ./weight { Magnitude }

// Compares the factors themselves, since a sample's eight bits seldom show an error of one angle.
fn matches_circle(weight: Weight, count: Size) -> Bool {
  var window = Window.of(weight)
  for at in 0..count by lanes {
    phasors = List.filled_by(lanes, k => circle[nearest_angle(weight.after(at + k).phase)])
    if window.next() != Factors.of(phasors, weight.magnitude.mantissa) { return false }
  }

  true
}

fn turning(phase: u64, drift: Int) -> Weight {
  Weight { magnitude: Magnitude.of(0.999), phase, drift: u64.wrap(drift) }
}

test "a window is exact up to its limit, from either edge of an angle and past a whole turn" {
  count = each(16, 256)
  limit = 15 * Int(one_angle) / (count - 1)
  phase = one_angle * u64(each(0, 2000, 4095)) + one_angle / 2 - u64(each(0, 1, 9))
  sign = each(1, -1)
  weight = turning(phase, sign * each(0, 1, limit))
  expect Window.covers(weight, count) and matches_circle(weight, count)
  expect not Window.covers(turning(phase, sign * (limit + 1)), count)
}

test "a window gives the circle's factors whenever it covers a drift" (phase: u64, drift: Int) {
  for slowing in 10..18 {
    weight = turning(phase, drift >> slowing)
    for count in [16, 256] {
      if Window.covers(weight, count) { expect matches_circle(weight, count) }
    }
  }
}

test "a phase that comes back to its start isn't covered" {
  expect not Window.covers(turning(0, 1 << 62), 5)
}
