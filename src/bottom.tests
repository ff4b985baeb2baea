// These try the floats' error itself, as narrow.tests does.

import random
import ./chord { step_limit }

// A step of any size, that starts anywhere that F32s are used for.
fn any_leg(edit rng: random.Rng) -> Leg {
  (far, long) = (1 << rng.between(0, 22), (1 << rng.between(1, 13)) - 1)
  (x, y) = (rng.between(-far, far), rng.between(-far, far))
  Leg { x: F64(x), y: F64(y), dx: F64(rng.between(-long, long)), dy: F64(rng.between(-long, long)) }
}

fn rough_gap(leg: Leg, magnitude: F64) -> F64 {
  F64(rough_square_gap(F32(leg.x), F32(leg.y), F32(leg.dx), F32(leg.dy), F32(magnitude))).sqrt()
}

test "a rough gap is off by at most half of its bound" (seed: u32) {
  var rng = random.new(seed)
  for _ in 0..1000 {
    leg = any_leg(edit rng)
    if leg.x * leg.dx + leg.y * leg.dy >= 0.0 { continue }
    magnitude = leg.x.hypot(leg.y)
    expect (rough_gap(leg, magnitude) - leg.nearest(0).gap).abs()
      <= magnitude * F64(gap_error) / 2.0
  }
}

test "a step that's only just nearing the target isn't taken to be leaving" (seed: u32) {
  var rng = random.new(seed)
  for _ in 0..1000 {
    (dx, y) = (rng.between(step_limit / 2, step_limit), rng.between(-(1 << 22), 1 << 22))
    dy = rng.between(-dx, dx)
    x = (-y * dy - 1).floor_div(dx)
    leg = Leg { x: F64(x), y: F64(y), dx: F64(dx), dy: F64(dy) }

    // A bound that has room to spare still holds for half the magnitude.
    expect rough_gap(leg, leg.x.hypot(leg.y) / 2.0).is_finite()
  }
}

test "a step wins only by more than both gaps could be off" {
  (gap, magnitude) = (F32(each(0, 5, 3000, 4_000_000)), F32(4_020_000))
  (lane, rival) = (5, each(0, 5, 15))
  for lead in [F32(1.8), 2.2] {
    var leaders = Leaders {}
    leaders.squares[lane] = gap * gap
    behind = gap + lead * gap_error * magnitude
    if rival == lane {
      leaders.runners_up[rival] = behind * behind
    } else {
      leaders.squares[rival] = behind * behind
    }

    expect leaders.clear_winner(magnitude) == if lead > 2.0 { lane } else { none }
  }
}
