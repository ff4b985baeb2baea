// Courses and landmarks for the tests. Those that are made to mislead are in close_calls.stet.

import course { Landmark, Point }
import math { pi }
import random
import ./helpers { pick, whole }

pub fn path(corners: [(Int, Int)]) -> List<Point> { corners.map(((x, y)) => Point { x, y }) }

// The stops are points 1 to 4, and 5 to 7.
pub fn two_stops() -> List<Point> {
  path([
    (0, 0),
    (1000, 0),
    (1000, 30),
    (1000, -30),
    (1000, 0),
    (2000, 0),
    (2030, 40),
    (2000, 0),
    (3000, 0),
  ])
}

// A straight 5 km, which stands and shakes from point 25,000 to point 28,000.
pub fn five_minute_stop() -> List<Point> {
  List.filled_by(53_001, i => {
    if i <= 25_000 {
      Point { x: 100 * i, y: 0 }
    } else if i <= 28_000 {
      Point { x: 2_500_000, y: if i % 2 == 1 { 10 } else { -10 } }
    } else {
      Point { x: 100 * (i - 3000), y: 0 }
    }
  })
}

// Cuts each step of a path into `parts` shorter ones.
pub fn subdivided(corners: [Point], parts: Int) -> List<Point> {
  var points: List<Point> = [corners[0]]
  for i in 1..corners.size {
    (from, to) = (corners[i - 1], corners[i])
    for part in 1..=parts {
      points.push(Point {
        x: from.x + (to.x - from.x) * part / parts,
        y: from.y + (to.y - from.y) * part / parts,
      })
    }
  }

  points
}

pub table Stride | mm: Int {
  tiny           | 2
  close          | 100
  sparse         | 30_000
  vast           | 50_000_000
}

pub type StepCount = Int where 1 <= it <= 600

// A shaky walk that now and then turns, stops or doubles back. A calm one has whole blocks that
// don't.
pub data Walk { seed: u32, step_count: StepCount, stride: Stride, is_calm: Bool }

pub fn Walk.points(self) -> List<Point> {
  stride = @stride.mm
  var rng = random.new(@seed), heading = (stride, 0)
  var at = Point { x: rng.between(-5_000_000_000, 5_000_000_000), y: 0 }
  shake = rng.below(3) * stride / 20
  unrest = if @is_calm { 0.001 } else { 0.01 }
  var points: List<Point> = [at]
  for _ in 0..@step_count {
    if rng.chance(3.0 * unrest) {
      heading = (rng.between(-stride, stride), rng.between(-stride, stride))
    }

    if rng.chance(2.0 * unrest) { heading = (-heading.0, -heading.1) }
    if not rng.chance(5.0 * unrest) {
      at.x += heading.0 + rng.between(-shake, shake)
      at.y += heading.1 + rng.between(-shake, shake)
    }

    points.push(at)
  }

  points
}

// Returns a course of straights, bends, corners, hairpins, stops and gaps in the recording. Its
// spacing is anything from a millimeter to 20 m, and it may or may not be even, or shake.
pub fn any_course(step_count: Size, edit rng: random.Rng) -> List<Point> {
  spacing = pick([1.0, 7.0, 100.0, 100.0, 100.0, 1000.0, 8150.0, 20_000.0], edit rng)
  shake = pick([0, 0, 1, 2, 10, 10, 40, 150], edit rng)
  unevenness = pick([0.0, 0.0, 0.2, 0.9], edit rng)
  var x = F64(rng.between(-90_000_000_000, 90_000_000_000)), y = F64(rng.below(6_000_000_000))
  var heading = 0.0, points = List<Point>()
  while points.size <= step_count {
    heading += pick([0.0, 0.0, pi / 2.0, pi, rng.float() * 2.0 * pi], edit rng)
    turn = pick([0.0, 0.0, 0.0, 0.002, -0.01, 0.05], edit rng)
    stride = spacing * pick([1.0, 1.0, 1.0, 1.0, 0.0, rng.float()], edit rng)
    if rng.chance(0.02) {
      x += -x.sign() * pick([8191.0, 8193.0, 50_000.0, 4_294_967_296.0], edit rng)
    }

    for _ in 0..rng.between(1, pick([20, 300, 700], edit rng)) {
      heading += turn
      step = stride * (1.0 + unevenness * (2.0 * rng.float() - 1.0))
      (x, y) = (x + step * heading.cos(), y + step * heading.sin())
      points.push(Point { x: shaken(x, shake, edit rng), y: shaken(y, shake, edit rng) })
    }
  }

  points.truncate(step_count + 1)
  points
}

fn shaken(exact: F64, shake: Int, edit rng: random.Rng) -> Int {
  whole(exact) + rng.between(-shake, shake)
}

// Returns a course among six places, so that leaving out a part often joins two repeats.
pub fn on_a_grid(step_count: Size, edit rng: random.Rng) -> List<Point> {
  spacing = pick([1, 1000, 20_000], edit rng)
  List.filled_by(step_count + 1, _ => Point {
    x: spacing * rng.below(3),
    y: spacing * rng.below(2),
  })
}

// Returns a landmark that's on, beside or well away from a course.
pub fn any_landmark(points: [Point], edit rng: random.Rng) -> Landmark {
  beside = points[rng.below(points.size)]
  spread = pick([0, 3, 300, 3000, 30_000, 30_000, 1_000_000, 20_000_000, 9_000_000_000], edit rng)
  Landmark {
    position: Point {
      x: beside.x + rng.between(-spread, spread),
      y: beside.y + rng.between(-spread, spread),
    },
    radius: rng.between(0, pick([2 * spread, 50_000], edit rng)),
    wobble: if rng.chance(0.7) { none } else { rng.below(pick([1, 100, 5000], edit rng)) },
  }
}
