// Finds where a recording stays in one place.

import ./geometry { Distance, Point }
import ./selection { PointRange }

// With fewer points, a stop would have none between its first and its last.
pub type StopSize = Int where it >= 3

// Returns the indexes of each stop's first and last points, in order.
pub fn find(points: [Point], reach: Distance, least_count: StopSize) -> List<PointRange> {
  var stops = List<PointRange>(), first = 0, stray = 0
  while least_count <= points.size - first {
    center = points[first]

    // One stray among the next points rules out a stop. The last of them is the likeliest to rule
    // out the following ones too, so the search goes backward, and tries its last find again first.
    if stray > first and not is_within(points[stray], center, reach) {
      first += 1
    } else if points[first..first + least_count].find_last_where(
      point => not is_within(point, center, reach)
    ) is some(offset) {
      (first, stray) = (first + 1, first + offset)
    } else {
      var last = first + least_count - 1
      while last + 1 < points.size and is_within(points[last + 1], center, reach) { last += 1 }
      stops.push(PointRange { first, last })
      first = last + 1
    }
  }

  stops
}

inline fn is_within(point: Point, center: Point, reach: Distance) -> Bool {
  (dx, dy) = (i128(point.x - center.x), i128(point.y - center.y))
  dx * dx + dy * dy <= i128(reach) * reach
}
