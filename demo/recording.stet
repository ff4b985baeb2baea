// A made-up recording, in place of a measurer's file.

import course { Point }
import math { tau }
import random

const road_span = 20_000_000
const bend_span = 2_000_000.0
const bend_depth = 152_000.0
const lane_offset = 2000
const spacing = 100
const shake = 2.0

// Runs east along one side of a winding road, and back along the other.
pub fn marathon() -> List<Point> {
  var rng = random.new(42), points = List<Point>()
  for x in 0..road_span by spacing { points.push(on_road(x, -lane_offset, edit rng)) }
  for offset in -lane_offset..lane_offset by spacing {
    points.push(on_road(road_span, offset, edit rng))
  }

  for back in 0..=road_span by spacing {
    points.push(on_road(road_span - back, lane_offset, edit rng))
  }

  points
}

fn on_road(x: Int, offset: Int, edit rng: random.Rng) -> Point {
  center = bend_depth * (tau * F64(x) / bend_span).sin()
  Point { x: shaken(F64(x), edit rng), y: shaken(center + F64(offset), edit rng) }
}

fn shaken(exact: F64, edit rng: random.Rng) -> Int {
  (exact + shake * (2.0 * rng.float() - 1.0)).round().to_int() else panic("the road is off the map")
}
