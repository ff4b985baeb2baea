// Points on a flat map, and the straight steps between them.

// 100,000 km, which covers the Earth's map grids, zone prefixes included. Within it, an F64
// measures the way between any two points to a tenth of a micrometer.
pub const max_coordinate = 100_000_000_000

// A million km, so that a length in nanometers fits in an Int.
pub const max_distance = 1_000_000_000_000

pub const nanometers_per_mm = 1_000_000
pub const max_nanometers = max_distance * nanometers_per_mm

// Whole millimeters from the map's origin.
pub type Coordinate = Int where -max_coordinate <= it <= max_coordinate

pub data Point { x: Coordinate, y: Coordinate }

// How far one point is from another along an axis.
pub type Span = Int where -2 * max_coordinate <= it <= 2 * max_coordinate

// Whole millimeters, along the course or across the map.
pub type Distance = Int where 0 <= it <= max_distance

// Recorded lengths are kept far more finely than they're reported. A step of (71, 71) is 100.41 mm,
// so rounding each one to a millimeter would take 172 m off a marathon.
pub type Nanometers = Int where 0 <= it <= max_nanometers

// A step from one point to the next, and how far along the recording each of its ends is.
pub data Step { from: Point, to: Point, start: Nanometers, end: Nanometers }

// A recorded distance that's somewhere from `low` to `high`. `nearby` is known sooner, since it
// takes no decoding, so that's what to look the checkpoints up by.
pub data Estimate { nearby: Nanometers, low: Int, high: Int }

// Returns the length, in nanometers, of a step that's given in millimeters.
pub inline fn step_length(dx: Int, dy: Int) -> Int {
  proved require dx.abs() <= 2 * max_coordinate and dy.abs() <= 2 * max_coordinate

  claim 0 <= result <= max_nanometers
  claim never panics
  claim (result == 0) == (dx == 0 and dy == 0)
  claim if dx.abs() <= 1 << 13 and dy.abs() <= 1 << 13 {
    (length_of(F64(dx), F64(dy)) - F64(result)).abs() <= 0.0001
  }

  Int(length_of(F64(dx), F64(dy)))
}

// This is step_length for whole numbers that are held as floats.
pub inline fn length_of(dx: F64, dy: F64) -> F64 {
  ((dx * dx + dy * dy).sqrt() * F64(nanometers_per_mm) + 0.5).floor()
}

// Returns the spot on this step at a recorded distance, to the nearest millimeter on each axis.
pub fn Step.position_at(self, recorded: Nanometers) -> Point {
  require @start <= recorded <= @end

  claim if recorded == @end { result == @to } else if recorded == @start { result == @from }

  if recorded == @end { return @to }  // This covers a step that has no length.
  if recorded == @start { return @from }
  fraction = F64(recorded - @start) / F64(@end - @start)
  Point {
    x: @from.x + Int(share(F64(@to.x - @from.x), fraction)),
    y: @from.y + Int(share(F64(@to.y - @from.y), fraction)),
  }
}

// Returns the whole number that's nearest to a fraction of another. Halves round up whatever their
// sign, so that a step has the same middle in both directions.
pub inline fn share(whole: F64, fraction: F64) -> F64 { (whole * fraction).round_half_ceiling() }

// A recording's point. The course stays at its last one, which is how a short section is filled
// out.
pub spec fn point_at(points: [Point], index: Int) -> Point {
  if points.is_empty() { Point { x: 0, y: 0 } } else { points[index.clamp(0, points.size - 1)] }
}

// The length of the step that leaves a recording's point.
pub spec fn length_after(points: [Point], index: Int) -> Int {
  claim result >= 0

  (from, to) = (point_at(points, index), point_at(points, index + 1))
  step_length(to.x - from.x, to.y - from.y)
}

// The recorded distance of a point, which is the sum of the steps before it.
pub spec fn walked(points: [Point], index: Int) -> Int {
  claim result >= 0

  if index <= 0 { 0 } else { walked(points, index - 1) + length_after(points, index - 1) }
}

pub proof fn walked_never_falls(points: [Point], earlier: Int, later: Int) {
  require earlier <= later

  claim walked(points, earlier) <= walked(points, later)
}

// A run that's cut from a recording is as long as that part of it.
pub proof fn run_walks_alike(run: [Point], points: [Point], first: Int, count: Int) {
  require first >= 0, count >= 0
  require every k in 0..=count { point_at(run, k) == point_at(points, first + k) }

  claim walked(run, count) == walked(points, first + count) - walked(points, first)

  if count > 0 { run_walks_alike(run, points, first, count - 1) }
}

// Whether this is the step that leaves a point, in a run that's `offset` along the recording.
pub spec fn Step.leaves(self, points: [Point], index: Int, offset: Int) -> Bool {
  @from == point_at(points, index)
    and @to == point_at(points, index + 1)
    and @start == offset + walked(points, index)
    and @end == offset + walked(points, index + 1)
}

// The points that `count` steps join, from the one at `first`. There are fewer at the finish.
pub spec fn run_of(points: [Point], first: Int, count: Int) -> [Point] {
  if 0 <= first < points.size and count >= 0 {
    points[first..min(first + count + 1, points.size)]
  } else {
    []
  }
}

pub proof fn run_agrees(points: [Point], first: Int, count: Int, index: Int) {
  require 0 <= first < points.size, 0 <= index <= count

  spec run = run_of(points, first, count)

  claim point_at(run, index) == point_at(points, first + index)
  claim walked(points, first) + walked(run, index) == walked(points, first + index)
}

pub proof fn step_is_in_whole(step: Step, points: [Point], first: Int, count: Int, offset: Int) {
  spec run = run_of(points, first, count)

  require 0 <= first < points.size
  require any index in 0..count { step.leaves(run, index, offset + walked(points, first)) }

  claim any index in first..first + count { step.leaves(points, index, offset) }

  prove every index in 0..count {
    if step.leaves(run, index, offset + walked(points, first)) {
      step.leaves(points, first + index, offset)
    }
  } by {
    run_agrees(points, first, count, index)
  }
}

pub proof fn walked_stops(points: [Point], index: Int) {
  require index >= points.size - 1

  claim walked(points, index) == walked(points, points.size - 1)
}

pub proof fn one_distance_is_one_place(points: [Point], earlier: Int, later: Int) {
  require 0 <= earlier <= later, walked(points, earlier) == walked(points, later)
  decreases later - earlier

  claim point_at(points, earlier) == point_at(points, later)

  if earlier < later { one_distance_is_one_place(points, earlier, later - 1) }
}

// If a point's distance is on a step, then the point is one of the step's ends.
pub proof fn point_is_an_end(step: Step, points: [Point], first: Int, index: Int) {
  spec point = point_at(points, index)
  spec recorded = walked(points, index)

  require first >= 0, index >= 0, step.leaves(points, first, 0), step.start <= recorded <= step.end

  claim if recorded == step.end {
    point == step.to
  } else {
    recorded == step.start and point == step.from
  }

  if index <= first { one_distance_is_one_place(points, index, first) }
}

pub spec fn is_too_long(points: [Point]) -> Bool {
  walked(points, points.size - 1) > max_nanometers
}

pub proof fn never_past_the_finish(points: [Point], index: Int) {
  claim walked(points, index) <= walked(points, points.size - 1)
}
