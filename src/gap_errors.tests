// Measures the floats' error in a gap, for the tests of the two bounds that have to cover it.

import random
import ./gaps { Leg, gap_at }

// Draws a leg that starts within `far` of the landmark on each axis, and moves by at most `long`.
// Returns how far off the gap to its line is, and the gap to its start.
pub fn gap_errors(far: Int, long: Int, edit rng: random.Rng) -> [F64; 2] {
  (x, y) = (rng.between(-far, far), rng.between(-far, far))
  (dx, dy) = (rng.between(1, long), rng.between(-long, long))
  exact = F64(i128(x) * dy - i128(y) * dx).abs() / F64(dx).hypot(F64(dy))
  foot = Leg { x: F64(x), y: F64(y), dx: F64(dx), dy: F64(dy) }.abreast(0)
  [(foot.gap - exact).abs(), (gap_at(F64(x), F64(y)) - F64(x).hypot(F64(y))).abs()]
}
