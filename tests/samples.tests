// Courses for the tests.

import course { BadRange, Point, PointRange }
import random

pub fn path(corners: [(Int, Int)]) -> List<Point> { corners.map(((x, y)) => Point { x, y }) }

pub fn pairs(ranges: [PointRange]) -> List<(Int, Int)> {
  ranges.map(range => (Int(range.first), Int(range.last)))
}

pub fn point_ranges(ends: [(Int, Int)]) -> List<PointRange> {
  ends.map(((first, last)) => PointRange { first, last })
}

// Returns the text that a change is refused with, or none if it's accepted.
pub fn refusal(change: fn() fails BadRange) -> Text? {
  change() catch e { return "{e}" }
  none
}

// A straight 5 km, which stands and shakes from point 25,000 to point 28,000.
pub fn five_minute_stop() -> List<Point> {
  List.filled_by(53_001, i => {
    if i <= 25_000 {
      Point { x: 100 * i, y: 0 }
    } else if i <= 28_000 {
      Point { x: 2_500_000, y: if i % 2 == 1 { 10 } else { -10 } }
    } else {
      Point { x: 100 * (i - 3000), y: 0 }
    }
  })
}

// Cuts each step of a path into `parts` shorter ones.
pub fn subdivided(corners: [Point], parts: Int) -> List<Point> {
  var points: List<Point> = [corners[0]]
  for i in 1..corners.size {
    (from, to) = (corners[i - 1], corners[i])
    for part in 1..=parts {
      points.push(Point {
        x: from.x + (to.x - from.x) * part / parts,
        y: from.y + (to.y - from.y) * part / parts,
      })
    }
  }

  points
}

pub table Stride | mm: Int {
  tiny           | 2
  close          | 100
  sparse         | 30_000
  vast           | 50_000_000
}

pub type StepCount = Int where 1 <= it <= 600

// A shaky walk that now and then turns, stops or doubles back. A calm one has whole blocks that
// don't.
pub data Walk { seed: u32, step_count: StepCount, stride: Stride, is_calm: Bool }

pub fn Walk.points(self) -> List<Point> {
  stride = @stride.mm
  var rng = random.new(@seed), heading = (stride, 0)
  var at = Point { x: rng.between(-5_000_000_000, 5_000_000_000), y: 0 }
  shake = rng.below(3) * stride / 20
  unrest = if @is_calm { 0.001 } else { 0.01 }
  var points: List<Point> = [at]
  for _ in 0..@step_count {
    if rng.chance(3.0 * unrest) {
      heading = (rng.between(-stride, stride), rng.between(-stride, stride))
    }

    if rng.chance(2.0 * unrest) { heading = (-heading.0, -heading.1) }
    if not rng.chance(5.0 * unrest) {
      at.x += heading.0 + rng.between(-shake, shake)
      at.y += heading.1 + rng.between(-shake, shake)
    }

    points.push(at)
  }

  points
}
