// The rough model is a slow version of the package, which shares no code with it or with the exact
// model. It keeps every point, searches from the start, and works in unrounded millimeters, so its
// answers match the package's only to within rounding.

import course { Point }

pub data Spot { x: F64, y: F64 }

pub fn spot_of(point: Point) -> Spot { Spot { x: F64(point.x), y: F64(point.y) } }

pub fn Spot.gap_to(self, other: Spot) -> F64 { (@x - other.x).hypot(@y - other.y) }

// Whether a whole number is the nearest to an exact one, allowing for the model's own float error.
pub fn is_nearest(whole: Int, exact: F64) -> Bool { (F64(whole) - exact).abs() <= 0.502 }

pub data RoughModel {
  points: List<Spot>,
  walked: List<F64>,    // The recorded distance of each point.
  recorded: List<F64>,  // These two are the start, the checkpoints and the finish.
  official: List<F64>,
}

// Each checkpoint is a point's index and its official distance. They have to be in order.
pub fn RoughModel.new(points: [Point], checkpoints: [(Int, Int)]) -> RoughModel {
  spots = points.map(spot_of)
  var walked: List<F64> = [0.0]
  for i in 1..spots.size { walked.push(walked[i - 1] + spots[i - 1].gap_to(spots[i])) }

  (last, last_official) = checkpoints.last() else (0, 0)
  rest = walked[spots.size - 1] - walked[last]
  recorded = [0.0] + checkpoints.map(((index, _)) => walked[index]) + [walked[spots.size - 1]]
  official = [0.0] + checkpoints.map(((_, mm)) => F64(mm)) + [F64(last_official) + rest]
  RoughModel { points: spots, walked, recorded, official }
}

pub fn RoughModel.distance_of(self, index: Int) -> F64 {
  read_graph(@recorded, @official, @walked[index])
}

pub fn RoughModel.position_at(self, distance: Int) -> Spot {
  if F64(distance) >= @official[@official.size - 1].round() { return @points[@points.size - 1] }
  along = read_graph(@official, @recorded, F64(distance))
  Spot {
    x: read_graph(@walked, @points.map(spot => spot.x), along),
    y: read_graph(@walked, @points.map(spot => spot.y), along),
  }
}

// Joins the pairs of xs and ys with straight lines, and returns the height at x.
fn read_graph(xs: [F64], ys: [F64], x: F64) -> F64 {
  i = xs.find_where(other => other > x) else return ys[ys.size - 1]
  ys[i - 1] + (ys[i] - ys[i - 1]) * (x - xs[i - 1]) / (xs[i] - xs[i - 1])
}

pub data Sighting { distance: F64, gap: F64 }

// Returns the gap to a landmark at each point, and at the nearest spot of each step.
pub fn RoughModel.sightings(self, landmark: Point) -> List<Sighting> {
  target = spot_of(landmark)
  var sightings: List<Sighting> = [Sighting { distance: 0.0, gap: @points[0].gap_to(target) }]
  for i in 1..@points.size {
    (from, to) = (@points[i - 1], @points[i])
    length = from.gap_to(to)
    if length == 0.0 { continue }

    (east, north) = ((to.x - from.x) / length, (to.y - from.y) / length)
    nearest = ((target.x - from.x) * east + (target.y - from.y) * north).clamp(0.0, length)
    for along in [nearest, length] {
      sightings.push(Sighting {
        distance: read_graph(@recorded, @official, @walked[i - 1] + along),
        gap: target.gap_to(Spot { x: from.x + east * along, y: from.y + north * along }),
      })
    }
  }

  sightings
}

// A sighting is a pass if, whichever way you go from it, the course backs away by more than the
// wobble before it gets any nearer. Of two that are equally near, the first counts.
pub fn passes(sightings: [Sighting], radius: Int, wobble: Int) -> List<Sighting> {
  var found = List<Sighting>()
  for i, here in sightings {
    away = here.gap + F64(wobble) + 0.001
    before = sightings[..i].last_where(other => other.gap <= here.gap or other.gap > away)
    after = sightings[i + 1..].first_where(other => other.gap < here.gap or other.gap > away)
    if before is some(earlier) and earlier.gap <= here.gap { continue }
    if after is some(later) and later.gap < here.gap { continue }
    if here.gap.round() <= F64(radius) { found.push(here) }
  }

  found
}
