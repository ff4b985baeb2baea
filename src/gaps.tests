import random
import ./gap_errors { gap_errors }
import ./geometry { max_coordinate }

// Two gaps that are compared can then be off by at most half of it.
test "a gap is off by at most a quarter of the slack, even across the map" (seed: u32) {
  var rng = random.new(seed)
  for _ in 0..1000 {
    (far, long) = (2 * max_coordinate, (2 * max_coordinate) >> rng.between(0, 36))
    for error in gap_errors(far, long, edit rng) { expect error <= float_slack / 4.0 }
  }
}

test "a long leg comes abreast however near its end that is" {
  // The spot that's abreast is at the start, or far less than a nanometer to one side of it.
  (dx, dy, inset) = (99_999_999_977.0, 99_999_999_976.0, each(-1.0, 0.0, 1.0))
  (x, y) = (-dy - inset, dx + inset)
  expect Leg { x, y, dx, dy }.comes_abreast() == (inset > 0.0)
  expect Leg { x: x + dx, y: y + dy, dx: -dx, dy: -dy }.comes_abreast() == (inset > 0.0)
}
