import random
import ./geometry { max_coordinate }

// Two gaps that are compared can then be off by at most half of it.
test "a gap is off by at most a quarter of the slack, even across the map" (seed: u32) {
  var rng = random.new(seed)
  for _ in 0..1000 {
    (far, long) = (2 * max_coordinate, (2 * max_coordinate) >> rng.between(0, 36))
    (x, y) = (rng.between(-far, far), rng.between(-far, far))
    (dx, dy) = (rng.between(1, long), rng.between(-long, long))
    exact = F64(i128(x) * dy - i128(y) * dx).abs() / F64(dx).hypot(F64(dy))
    foot = Leg { x: F64(x), y: F64(y), dx: F64(dx), dy: F64(dy) }.abreast(0)
    expect (foot.gap - exact).abs() <= float_slack / 4.0
    expect (gap_at(F64(x), F64(y)) - F64(x).hypot(F64(y))).abs() <= float_slack / 4.0
  }
}

test "a long leg comes abreast however near its end that is" {
  // The spot that's abreast is at the start, or far less than a nanometer to one side of it.
  (dx, dy, inset) = (99_999_999_977.0, 99_999_999_976.0, each(-1.0, 0.0, 1.0))
  (x, y) = (-dy - inset, dx + inset)
  expect Leg { x, y, dx, dy }.comes_abreast() == (inset > 0.0)
  expect Leg { x: x + dx, y: y + dy, dx: -dx, dy: -dy }.comes_abreast() == (inset > 0.0)
}
