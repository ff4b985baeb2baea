// Courses and landmarks that are made to mislead the shortcuts in the search for passes.

import course { Course, Landmark, Point }
import random
import ./exact_model { ExactModel }
import ./helpers { whole }

pub data CloseCall { points: List<Point>, landmark: Landmark }

pub fn CloseCall.has_exact_passes(self) -> Bool {
  race = Course(@points) catch _ { return false }
  race.passes(@landmark) == ExactModel(@points).passes(@landmark)
}

// Circles the landmark. Each run of 32 steps bows toward it or away by nearly a third of the usual
// wobble, so that the straight lines between the runs' ends put the dips in the wrong order.
pub fn bowed_laps(edit rng: random.Rng) -> CloseCall {
  (radius, bow) = (F64(rng.between(4000, 12_000)), F64(rng.between(60, 80)))
  unevenness = [30.0, 100.0, 300.0, 1000.0][rng.below(4)]
  abruptness = if rng.chance(0.5) { 6.0 } else { 40.0 }
  var points = List<Point>(), from = (radius, 0.0), angle = 0.0
  for _ in 0..rng.between(2, 20) {
    angle += 0.2 + 0.2 * rng.float()
    gap = radius + unevenness * rng.float()
    to = (gap * angle.cos(), gap * angle.sin())
    outward = if rng.chance(0.5) { bow } else { -bow }
    for k in 0..32 {
      along = F64(k) / 32.0
      (x, y) = (from.0 + (to.0 - from.0) * along, from.1 + (to.1 - from.1) * along)
      stretch = 1.0 + outward * min(abruptness * along * (1.0 - along), 1.0) / x.hypot(y)
      points.push(Point { x: whole(x * stretch), y: whole(y * stretch) })
    }

    from = to
  }

  // Half of the radiuses are close to the nearest gaps.
  reach = whole(radius) + if rng.chance(0.5) { rng.between(-250, 50) } else { 1000 }

  // The usual wobble makes it a close call how many passes there are, and a larger one where.
  wobble = if rng.chance(0.5) { 250 } else { 5000 }
  CloseCall { points, landmark: Landmark { position: Point { x: 0, y: 0 }, radius: reach, wobble } }
}

// Runs past a distant landmark at a nearly steady gap. Its sections of 512 steps are by turns
// smooth and rough, so how far the chords can be trusted changes in the middle of a pass.
pub fn changing_roughness(edit rng: random.Rng) -> CloseCall {
  (wobble, roughness) = if rng.chance(0.5) { (250, 45) } else { (5000, 240) }
  var points = List<Point>(), from = 0, is_rough = rng.chance(0.7)
  for run in 0..16 * rng.between(1, 2) + rng.between(1, 2) {
    if run % 16 == 0 { is_rough = not is_rough }

    // Most runs of 32 steps end nearly as near as the nearest, and the rest make humps between
    // those.
    to = if rng.chance(0.8) { rng.below(roughness / 2) } else { 3 * roughness }
    swerve_at = rng.between(1, 31)
    for k in 0..32 {
      swerve = if is_rough and k == swerve_at { rng.between(-roughness / 4, roughness) } else { 0 }
      points.push(Point { x: 10 * points.size, y: from + (to - from) * k / 32 - swerve })
    }

    from = to
  }

  gap = 4_000_000
  position = Point { x: rng.below(10 * points.size), y: -gap }
  radius = gap + if rng.chance(0.5) { rng.between(-roughness, 0) } else { 1000 }
  CloseCall { points, landmark: Landmark { position, radius, wobble } }
}

// Goes out in long steps and comes back along the same ones. The wobble makes that one pass, whose
// two nearest spots tie.
pub fn retraced_steps(edit rng: random.Rng) -> CloseCall {
  (dx, dy) = (rng.between(4000, 8000), rng.between(-8000, 8000))
  out = List.filled_by(rng.between(20, 50), i => Point {
    x: i * dx + rng.below(100),
    y: i * dy + rng.below(100),
  })

  (beside, spread) = (rng.between(17 * 100, (out.size - 1) * 100), 1 << rng.between(0, 25))
  position = Point {
    x: beside * dx / 100 + rng.between(-spread, spread),
    y: beside * dy / 100 + rng.between(-spread, spread),
  }

  CloseCall {
    points: out + out.reversed(),
    landmark: Landmark { position, radius: 2 * spread + 200, wobble: 1_000_000 },
  }
}

// A course that goes back and forth along a line, and how far along it the first nearest spot is.
pub data Shuttle { call: CloseCall, distance: F64 }

// The line has any direction, the steps have any lengths, and the wobble makes it all one pass. The
// landmark is often abreast of a point, or so nearly that floats can't tell.
pub fn shuttle(edit rng: random.Rng) -> Shuttle {
  size = 1 << rng.between(0, if rng.chance(0.5) { 10 } else { 29 })
  dx = rng.between(1, size) * [1, -1][rng.below(2)]
  dy = [0, dx + 1, rng.between(-size, size)][rng.below(3)]

  // Each point is a whole number of (dx, dy) from the origin.
  var places: List<Int> = [0]
  for _ in 0..rng.between(1, 12) {
    (from, to) = (places[places.size - 1], rng.between(-30, 30))
    stride = if rng.chance(0.5) { 1 } else { 60 }
    for n in 1..(to - from).abs() / stride { places.push(from + n * (to - from).sign()) }
    places.push(to)
  }

  (beside, aside) = (places[rng.below(places.size)], rng.between(-60, 60))
  nudge = rng.between(-1, 1) * [1, rng.below(size)][rng.below(2)]
  position = Point { x: beside * dx - aside * dy + nudge, y: beside * dy + aside * dx - nudge }

  // The nearest spot is the one that's abreast, or else an end. Here, places are `unit` apart.
  unit = i128(dx) * dx + i128(dy) * dy
  marks = places.map(place => unit * place)
  nearest = (i128(position.x) * dx + i128(position.y) * dy).clamp(
    marks.min() else panic("no points"),
    marks.max() else panic("no points"),
  )

  var walked = i128(0), at = 0
  while not (min(marks[at], marks[at + 1]) <= nearest <= max(marks[at], marks[at + 1])) {
    (walked, at) = (walked + (marks[at + 1] - marks[at]).abs(), at + 1)
  }

  Shuttle {
    call: CloseCall {
      points: places.map(place => Point { x: place * dx, y: place * dy }),
      landmark: Landmark { position, radius: 200 * size, wobble: 200 * size },
    },
    distance: F64(walked + (nearest - marks[at]).abs()) / F64(unit).sqrt(),
  }
}

// Goes by the landmark on several sides of a square, which is tilted. Each side is equally near, or
// all but, and its nearest spot may be a point or between two.
pub fn sides_of_a_square(edit rng: random.Rng) -> CloseCall {
  size = 1 << rng.between(1, if rng.chance(0.5) { 10 } else { 31 })
  var x = rng.between(1, size), y = rng.between(0, size), points = List<Point>()
  for _ in 0..rng.between(2, 6) {
    for along in [-rng.between(1, 9), rng.between(-1, 1), rng.between(1, 9)] {
      points.push(Point { x: x - along * y + Int(rng.chance(0.1)), y: y + along * x })
    }

    // The next side is reached from well outside the square.
    points.push(Point { x: 3 * (x - y), y: 3 * (x + y) })
    (x, y) = (-y, x)
  }

  landmark = Landmark { position: Point { x: 0, y: 0 }, radius: 2 * size, wobble: 20 * size }
  CloseCall { points, landmark }
}
