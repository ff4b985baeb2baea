// Courses and landmarks that are made to mislead the shortcuts in the search for passes.

import course { Course, Landmark, Point }
import random
import ./plain { Plain }

pub data CloseCall { points: List<Point>, landmark: Landmark }

pub fn CloseCall.has_plain_passes(self) -> Bool {
  race = Course(@points) catch _ { return false }
  race.passes(@landmark) == Plain(@points).passes(@landmark)
}

// Circles the landmark. Each run of 32 steps bows toward it or away by nearly a third of the usual
// wobble, so that the straight lines between the runs' ends put the dips in the wrong order.
pub fn bowed_laps(edit rng: random.Rng) -> CloseCall {
  (radius, bow) = (F64(rng.between(4000, 12_000)), F64(rng.between(60, 80)))
  unevenness = [30.0, 100.0, 300.0, 1000.0][rng.below(4)]
  abruptness = if rng.chance(0.5) { 6.0 } else { 40.0 }
  var points = List<Point>(), from = (radius, 0.0), angle = 0.0
  for _ in 0..rng.between(2, 20) {
    angle += 0.2 + 0.2 * rng.float()
    gap = radius + unevenness * rng.float()
    to = (gap * angle.cos(), gap * angle.sin())
    outward = if rng.chance(0.5) { bow } else { -bow }
    for k in 0..32 {
      along = F64(k) / 32.0
      (x, y) = (from.0 + (to.0 - from.0) * along, from.1 + (to.1 - from.1) * along)
      stretch = 1.0 + outward * min(abruptness * along * (1.0 - along), 1.0) / x.hypot(y)
      points.push(Point { x: whole(x * stretch), y: whole(y * stretch) })
    }

    from = to
  }

  // Half of the radiuses are close to the nearest gaps.
  reach = whole(radius) + if rng.chance(0.5) { rng.between(-250, 50) } else { 1000 }

  // The usual wobble makes it a close call how many passes there are, and a larger one where.
  wobble = if rng.chance(0.5) { 250 } else { 5000 }
  CloseCall { points, landmark: Landmark { position: Point { x: 0, y: 0 }, radius: reach, wobble } }
}

// Runs past a distant landmark at a nearly steady gap. Its sections of 512 steps are by turns
// smooth and rough, so how far the chords can be trusted changes in the middle of a pass.
pub fn changing_roughness(edit rng: random.Rng) -> CloseCall {
  (wobble, roughness) = if rng.chance(0.5) { (250, 45) } else { (5000, 240) }
  var points = List<Point>(), from = 0, is_rough = rng.chance(0.7)
  for run in 0..16 * rng.between(1, 2) + rng.between(1, 2) {
    if run % 16 == 0 { is_rough = not is_rough }

    // Most runs of 32 steps end nearly as near as the nearest, and the rest make humps between
    // those.
    to = if rng.chance(0.8) { rng.below(roughness / 2) } else { 3 * roughness }
    swerve_at = rng.between(1, 31)
    for k in 0..32 {
      swerve = if is_rough and k == swerve_at { rng.between(-roughness / 4, roughness) } else { 0 }
      points.push(Point { x: 10 * points.size, y: from + (to - from) * k / 32 - swerve })
    }

    from = to
  }

  gap = 4_000_000
  position = Point { x: rng.below(10 * points.size), y: -gap }
  radius = gap + if rng.chance(0.5) { rng.between(-roughness, 0) } else { 1000 }
  CloseCall { points, landmark: Landmark { position, radius, wobble } }
}

// Goes out in long steps and comes back along the same ones. The wobble makes that one pass, whose
// two nearest spots tie.
pub fn retraced_steps(edit rng: random.Rng) -> CloseCall {
  (dx, dy) = (rng.between(4000, 8000), rng.between(-8000, 8000))
  out = List.filled_by(rng.between(20, 50), i => Point {
    x: i * dx + rng.below(100),
    y: i * dy + rng.below(100),
  })

  (beside, spread) = (rng.between(17 * 100, (out.size - 1) * 100), 1 << rng.between(0, 25))
  position = Point {
    x: beside * dx / 100 + rng.between(-spread, spread),
    y: beside * dy / 100 + rng.between(-spread, spread),
  }

  CloseCall {
    points: out + out.reversed(),
    landmark: Landmark { position, radius: 2 * spread + 200, wobble: 1_000_000 },
  }
}

fn whole(mm: F64) -> Int { mm.round().to_int() else panic("the course is off the map") }
