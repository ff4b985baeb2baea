// Points on a flat map, and the straight steps between them.

part proofs/geometry

// 100,000 km, which covers the Earth's map grids, zone prefixes included. Within it, an F64
// measures the way between any two points to a tenth of a micrometer.
pub const max_coordinate = 100_000_000_000

// A million km, so that a length in nanometers fits in an Int.
pub const max_distance = 1_000_000_000_000

pub const nanometers_per_mm = 1_000_000
pub const max_nanometers = max_distance * nanometers_per_mm

// Whole millimeters from the map's origin.
pub type Coordinate = Int where -max_coordinate <= it <= max_coordinate

pub data Point { x: Coordinate, y: Coordinate }

// How far one point is from another along an axis.
pub type Span = Int where -2 * max_coordinate <= it <= 2 * max_coordinate

// Whole millimeters, along the course or across the map.
pub type Distance = Int where 0 <= it <= max_distance

// Recorded lengths are kept far more finely than they're reported. A step of (71, 71) is 100.41 mm,
// so rounding each one to a millimeter would take 172 m off a marathon.
pub type Nanometers = Int where 0 <= it <= max_nanometers

// A step from one point to the next, and how far along the route each of its ends is.
pub data Step { from: Point, to: Point, start: Nanometers, end: Nanometers }

// A recorded distance that's somewhere from `low` to `high`. `nearby` is known sooner, since it
// takes no decoding, so that's what to look the checkpoints up by.
pub data Estimate { nearby: Nanometers, low: Int, high: Int }

// Returns the length, in nanometers, of a step that's given in millimeters.
pub inline fn step_length(dx: Int, dy: Int) -> Int {
  proved require dx.abs() <= 2 * max_coordinate and dy.abs() <= 2 * max_coordinate

  claim 0 <= result <= max_nanometers
  claim never panics
  claim (result == 0) == (dx == 0 and dy == 0)

  // The float that a short step's length comes from is whole, which lets such floats be added up.
  claim if dx.abs() <= 1 << 13 and dy.abs() <= 1 << 13 {
    (length_of(F64(dx), F64(dy)) - F64(result)).abs() <= 0.0001
  }

  Int(length_of(F64(dx), F64(dy)))
}

// This is step_length for whole numbers that are held as floats.
pub inline fn length_of(dx: F64, dy: F64) -> F64 {
  ((dx * dx + dy * dy).sqrt() * F64(nanometers_per_mm) + 0.5).floor()
}

// Returns the spot on this step at a recorded distance, to the nearest millimeter on each axis.
pub fn Step.position_at(self, recorded: Nanometers) -> Point {
  require @start <= recorded <= @end

  claim if recorded == @end { result == @to } else if recorded == @start { result == @from }

  if recorded == @end { return @to }  // This covers a step that has no length.
  if recorded == @start { return @from }
  fraction = F64(recorded - @start) / F64(@end - @start)
  Point {
    x: @from.x + Int(share(F64(@to.x - @from.x), fraction)),
    y: @from.y + Int(share(F64(@to.y - @from.y), fraction)),
  }
}

// Returns the whole number that's nearest to a fraction of another. Halves round up whatever their
// sign, so that a step has the same middle in both directions.
pub inline fn share(whole: F64, fraction: F64) -> F64 { (whole * fraction).round_half_ceiling() }

// The spec functions below take any list of points, such as a route's or one section's, and `at` is
// a place in that list.

// The course stays at the last point, which is how a short section is filled out.
pub spec fn point_at(points: [Point], at: Int) -> Point {
  if points.is_empty() { Point { x: 0, y: 0 } } else { points[at.clamp(0, points.size - 1)] }
}

// The length of the step that leaves a point.
pub spec fn length_after(points: [Point], at: Int) -> Int {
  claim result >= 0

  (from, to) = (point_at(points, at), point_at(points, at + 1))
  step_length(to.x - from.x, to.y - from.y)
}

// The recorded distance of a point, which is the sum of the steps before it.
pub spec fn walked(points: [Point], at: Int) -> Int {
  claim result >= 0

  if at <= 0 { 0 } else { walked(points, at - 1) + length_after(points, at - 1) }
}

// Whether this is the step that leaves a point, in a run that's `offset` along the route.
pub spec fn Step.leaves(self, points: [Point], at: Int, offset: Int) -> Bool {
  @from == point_at(points, at)
    and @to == point_at(points, at + 1)
    and @start == offset + walked(points, at)
    and @end == offset + walked(points, at + 1)
}

// The points that `count` steps join, from the one at `first`. There are fewer at the finish.
pub spec fn run_of(points: [Point], first: Int, count: Int) -> [Point] {
  if 0 <= first < points.size and count >= 0 {
    points[first..min(first + count + 1, points.size)]
  } else {
    []
  }
}

pub spec fn is_too_long(points: [Point]) -> Bool {
  walked(points, points.size - 1) > max_nanometers
}
