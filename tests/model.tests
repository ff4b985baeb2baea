// A plain version of the package, which shares none of its code. It keeps every point, searches
// from the start, and works in unrounded millimeters.

import course { Point }

pub data Spot { x: F64, y: F64 }

pub fn spot_of(point: Point) -> Spot { Spot { x: F64(point.x), y: F64(point.y) } }

pub fn Spot.gap_to(self, other: Spot) -> F64 { (@x - other.x).hypot(@y - other.y) }

// Whether a whole number is the nearest to an exact one, allowing for the model's own float error.
pub fn is_nearest(whole: Int, exact: F64) -> Bool { (F64(whole) - exact).abs() <= 0.502 }

pub data Model {
  points: List<Spot>,
  walked: List<F64>,    // The recorded distance of each point.
  recorded: List<F64>,  // These two are the start, the checkpoints and the finish.
  official: List<F64>,
}

// Each checkpoint is a point's index and its official distance. They have to be in order.
pub fn Model.new(points: [Point], checkpoints: [(Int, Int)]) -> Model {
  spots = points.map(spot_of)
  var walked: List<F64> = [0.0]
  for i in 1..spots.size { walked.push(walked[i - 1] + spots[i - 1].gap_to(spots[i])) }

  (last, last_official) = checkpoints.last() else (0, 0)
  rest = (walked[spots.size - 1] - walked[last]).round()
  recorded = [0.0] + checkpoints.map(((index, _)) => walked[index]) + [walked[spots.size - 1]]
  official = [0.0] + checkpoints.map(((_, mm)) => F64(mm)) + [F64(last_official) + rest]
  Model { points: spots, walked, recorded, official }
}

pub fn Model.distance_of(self, index: Int) -> F64 {
  read_graph(@recorded, @official, @walked[index])
}

pub fn Model.position_at(self, distance: Int) -> Spot {
  along = read_graph(@official, @recorded, F64(distance))
  Spot {
    x: read_graph(@walked, @points.map(spot => spot.x), along),
    y: read_graph(@walked, @points.map(spot => spot.y), along),
  }
}

// Joins the pairs of xs and ys with straight lines, and returns the height at x.
fn read_graph(xs: [F64], ys: [F64], x: F64) -> F64 {
  i = xs.find_where(other => other > x) else return ys[ys.size - 1]
  ys[i - 1] + (ys[i] - ys[i - 1]) * (x - xs[i - 1]) / (xs[i] - xs[i - 1])
}
