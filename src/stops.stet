// Finds where a course stays in one place.

import ./geometry { Distance, Point }
import ./squared_gap { squared_gap }

// With fewer points, a stop would have none between its first and its last.
pub type StopSize = Int where it >= 3

// Both of these points are in the stop.
pub data Stop { first_rank: Size, last_rank: Size }

// Returns the stops among a course's kept points, in order.
pub fn find(points: [Point], reach: Distance, least_count: StopSize) -> List<Stop> {
  claim terminates
  claim every stop in result { is_stop(stop, points, reach, least_count) }
  claim every i in 1..result.size { result[i - 1].last_rank < result[i].first_rank }

  // None is missed: a point that has enough others after it within reach is part of a stop.
  claim every rank in 0..points.size {
    if stays_near(points, rank, rank + least_count, reach) { is_in(result, rank) }
  }

  var stops = List<Stop>(), first = 0, stray = 0
  while least_count <= points.size - first {
    invariant 0 <= first <= points.size and 0 <= stray < first + least_count
    invariant every stop in stops {
      is_stop(stop, points, reach, least_count) and stop.last_rank < first
    }

    decreases points.size - first

    center = points[first]

    // One stray among the next points rules out a stop. The last of them is the likeliest to rule
    // out the following ones too, so the search goes backward, and tries its last find again first.
    if stray > first and not is_within(points[stray], center, reach) {
      first += 1
    } else if points[first..first + least_count].find_last_where(
      point => not is_within(point, center, reach)
    ) is some(offset) {
      (first, stray) = (first + 1, first + offset)
    } else {
      var last = first + least_count - 1
      while last + 1 < points.size and is_within(points[last + 1], center, reach) {
        invariant first + least_count - 1 <= last and stays_near(points, first, last + 1, reach)

        last += 1
      }

      stops.push(Stop { first_rank: first, last_rank: last })
      first = last + 1
    }
  }

  stops
}

inline fn is_within(point: Point, center: Point, reach: Distance) -> Bool {
  claim result == is_near(point, center, reach)

  squared_gap(point, center) <= i128(reach) * reach
}

spec fn is_near(point: Point, center: Point, reach: Int) -> Bool {
  (dx, dy) = (point.x - center.x, point.y - center.y)
  dx * dx + dy * dy <= reach * reach
}

// Whether there's a point at each rank from `first` up to `end`, all within reach of the first.
spec fn stays_near(points: [Point], first: Int, end: Int, reach: Int) -> Bool {
  0 <= first < end <= points.size
    and every i in first..end { is_near(points[i], points[first], reach) }
}

spec fn is_stop(stop: Stop, points: [Point], reach: Int, least_count: Int) -> Bool {
  stop.last_rank - stop.first_rank + 1 >= least_count
    and stays_near(points, stop.first_rank, stop.last_rank + 1, reach)
    and not stays_near(points, stop.first_rank, stop.last_rank + 2, reach)
}

spec fn is_in(stops: [Stop], rank: Int) -> Bool {
  any stop in stops { stop.first_rank <= rank <= stop.last_rank }
}
