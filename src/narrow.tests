// A bound that's a little too small would change an answer too seldom for a comparison to notice.
// So these measure the floats' error itself, and want the bound to exceed it with room to spare.

import random

// Steps of one size that run straight, zigzag, scatter or stop, at any heading.
fn any_steps(edit rng: random.Rng) -> List<Point> {
  longest = [1, 2, 3, 100, 1000, step_limit - 1, step_limit - 1][rng.below(7)]
  (reversals, changes) = ([0.0, 0.5, 1.0][rng.below(3)], [0.0, 0.2, 1.0][rng.below(3)])
  var at = Point { x: 0, y: 0 }
  var points: List<Point> = [at]
  var dx = longest
  var dy = rng.between(-longest, longest)
  for _ in 0..steps_per_section {
    if rng.chance(changes) {
      (dx, dy) = (rng.between(-longest, longest), rng.between(-longest, longest))
    }

    if rng.chance(reversals) { (dx, dy) = (-dx, -dy) }
    if not rng.chance(changes / 10.0) { at = Point { x: at.x + dx, y: at.y + dy } }
    points.push(at)
  }

  points
}

fn packed(points: [Point], edit tape: Tape) -> Narrow {
  (pack(points, edit tape) else panic("a step is too long")).0
}

// Returns the greatest share of its bound that a rough position is off by, over a section.
fn worst_position(points: [Point], edit rng: random.Rng) -> F64 {
  var tape = Tape(), start = 0, worst = 0.0
  section = packed(points, edit tape)
  for index in 0..steps_per_section {
    (from, to, row) = (points[index], points[index + 1], index / steps_per_row)
    anchor = points[anchor_of(row) * steps_per_chord]
    length = step_length(to.x - from.x, to.y - from.y)

    // Where two steps meet, the errors of both count.
    for past in [0, min(rng.below(3000), length), rng.between(0, length)] {
      spot = section.rough_position(tape, row, start + past) else continue
      fraction = F64(past) / F64(max(length, 1))
      off_x = F64(from.x - anchor.x) + F64(to.x - from.x) * fraction - F64(spot.x)
      off_y = F64(from.y - anchor.y) + F64(to.y - from.y) * fraction - F64(spot.y)
      worst = max(worst, max(off_x.abs(), off_y.abs()) / F64(spot.error))
    }

    start += length
  }

  worst
}

test "a rough position is off by at most a quarter of its bound" (seed: u32) {
  var rng = random.new(seed)
  expect worst_position(any_steps(edit rng), edit rng) <= 0.25
}

test "a row that starts right at the ceiling isn't above it, and one that's well over it is" (
  seed: u32,
) {
  var rng = random.new(seed), tape = Tape()
  points = any_steps(edit rng)
  section = Narrow { ..packed(points, edit tape), is_steady: true, greatest_drift: 0 }
  for row in 0..rows_per_section {
    (before, after) = (points[row / 2 * steps_per_chord], points[anchor_of(row) * steps_per_chord])
    spread = 1 << rng.between(0, 36)
    target = Point {
      x: before.x + rng.between(-spread, spread),
      y: before.y + rng.between(-spread, spread),
    }

    gap = F64(before.x + after.x - 2 * target.x).hypot(F64(before.y + after.y - 2 * target.y)) / 2.0

    // What's taken off is the room to spare.
    expect not has_row_bit(section.rows_above(target, gap * (1.0 - 8.0 * F64(rounding)), 0), row)
    expect gap < 10.0 or has_row_bit(section.rows_above(target, gap * 0.999 - 2.0, 0), row)
  }
}

fn has_row_bit(rows: u32, row: Int) -> Bool { (rows >> row) & 1 == 1 }
