// Turns the 32 steps from one anchor to the next into codes, and measures them.
//
// A code is how far a step falls short of the chord's mean step, as a signed number. A lane holds
// a step's code for x in its highest bits, and then its code for y.

part proofs/chord

import masks
import ./geometry { Coordinate, Point, length_after, length_of, point_at, step_length, walked }
import ./lanes {
  fold, fold_both, greater, lane_count, lanes_of, lanes_telescope, lesser, whole_sum,
}
import ./tape { Codes, highest }

pub const steps_per_row = lane_count
pub const steps_per_chord = 2 * steps_per_row

// Within this on each axis, two codes fit in a lane, and an F32 holds any sum of steps exactly.
pub const step_limit = 1 << 13
pub const max_step_length = 1.5 * F64(step_limit)

pub const max_chord_length = steps_per_chord * 12_000_000_000  // In nanometers.

pub type Width = Int where 0 <= it <= 15

// This stands for any drift that's as large or larger. A search has no use for one near it.
const max_drift = 1 << 16

type Drift = Int where 0 <= it <= max_drift

// The index of a point along a chord, whose anchors are the first and the last.
type PointIndex = Int where 0 <= it <= steps_per_chord

pub data Chord {
  rows: [Codes; 2],
  width: Width,
  length: Size,  // Of the steps, in nanometers.

  // No point is farther than this from where steady progress along the chord would have been.
  steady_drift: Drift,

  // The same, for progress that may be at any speed but never goes back.
  drift: Drift,

  // How far its points reach on each side, measured from the first.
  west: i32,
  south: i32,
  east: i32,
  north: i32,
}

// The chord of a course that has finished.
pub const standstill = Chord {
  rows: [[0; lane_count]; 2],
  width: 1,
  length: 0,
  steady_drift: 0,
  drift: 0,
  west: 0,
  south: 0,
  east: 0,
  north: 0,
}

// Sixteen steps, as whole millimeters.
pub data Row { dx: [i32; lane_count], dy: [i32; lane_count] }
pub data FloatRow { dx: [F32; lane_count], dy: [F32; lane_count] }

// Where a chord's steps end, how far they move, and how far they all move, along one axis.
type Axis { ends: Steps, steps: Steps, span: i32 }

// A number for each step of a chord.
type Steps = [i32; steps_per_chord]

// Whether these are the steps that follow one of a section's points.
pub spec fn Row.has_steps(self, points: [Point], first: Int) -> Bool {
  every k in 0..lane_count {
    (from, to) = (point_at(points, first + k), point_at(points, first + k + 1))
    @dx[k] == to.x - from.x and @dy[k] == to.y - from.y and is_short(@dx[k]) and is_short(@dy[k])
  }
}

// Returns none if a step is too long.
pub inline fn encode(points: [Point]) -> Chord? {
  require points.size == steps_per_chord + 1

  claim never panics
  claim if result is some(chord) { chord.encodes(points, 0) and chord.encloses(points, 0) }

  x = try axis_of(k => points[k].x)
  y = try axis_of(k => points[k].y)
  if not are_short(x.steps, y.steps) { return none }

  prove -steps_per_chord * step_limit <= x.span < steps_per_chord * step_limit
      and -steps_per_chord * step_limit <= y.span < steps_per_chord * step_limit by {
    short_steps_add_up(points, steps_per_chord)
  }

  (code_x, code_y) = (codes_of(x), codes_of(y))
  width = width_for(code_x, code_y)
  (west, south) = least_ends(x.ends, y.ends)
  (east, north) = greatest_ends(x.ends, y.ends)
  (steady_drift, drift) = drifts_of(x, y)
  Chord {
    rows: [
      lanes_of<u32>(k => join(code_x[k], code_y[k], width)),
      lanes_of<u32>(k => join(code_x[k + steps_per_row], code_y[k + steps_per_row], width)),
    ],
    width,
    length: total_length(x.steps, y.steps, proof_only(points)),
    steady_drift,
    drift,
    west,
    south,
    east,
    north,
  }
}

// The spans are how far the whole chord moves.
pub inline fn decode(codes: Codes, width: Width, span_x: i32, span_y: i32) -> Row {
  Row {
    dx: lanes_of<i32>(k => step_from(codes[k], width, span_x)),
    dy: lanes_of<i32>(k => step_from(codes[k] <<% width, width, span_y)),
  }
}

// Decodes the code that's in the highest bits.
inline fn step_from(bits: u32, width: Width, span: i32) -> i32 {
  mean_step(span) -% (i32.wrap(bits) >> ((32 - width) % 32))
}

// Whether this is the chord that leaves one of a section's points.
pub spec fn Chord.encodes(self, points: [Point], first: Int) -> Bool {
  (from, to) = (point_at(points, first), point_at(points, first + steps_per_chord))
  @width > 0
    and @length <= max_chord_length
    and (to.x - from.x).abs() <= steps_per_chord * step_limit
    and (to.y - from.y).abs() <= steps_per_chord * step_limit
    and @length == walked(points, first + steps_per_chord) - walked(points, first)
    and every row in 0..2 {
      every k in 0..steps_per_row {
        is_code_for(
          @rows[row][k],
          @width,
          from,
          to,
          point_at(points, first + row * steps_per_row + k),
          point_at(points, first + row * steps_per_row + k + 1),
        )
      }
    }
}

// Whether none of the chord's points is beyond its sides.
pub spec fn Chord.encloses(self, points: [Point], first: Int) -> Bool {
  from = point_at(points, first)
  every index in first..=first + steps_per_chord {
    point = point_at(points, index)
    @west <= point.x - from.x <= @east and @south <= point.y - from.y <= @north
  }
}

// Whether the highest bits of a lane decode to the step between two points, on the chord between
// two anchors.
pub spec fn is_code_for(
  bits: u32,
  width: Width,
  first: Point,
  last: Point,
  from: Point,
  to: Point,
) -> Bool {
  step_from(bits, width, i32.wrap(last.x - first.x)) == to.x - from.x
    and step_from(bits <<% width, width, i32.wrap(last.y - first.y)) == to.y - from.y
    and is_short(to.x - from.x)
    and is_short(to.y - from.y)
}

pub spec fn is_short(step: Int) -> Bool { -step_limit <= step < step_limit }

pub inline fn Row.as_floats(self) -> FloatRow {
  FloatRow { dx: lanes_of(k => F32(@dx[k])), dy: lanes_of(k => F32(@dy[k])) }
}

// Returns each step's length in whole nanometers.
pub inline fn Row.lengths(self) -> [F64; lane_count] {
  lanes_of(k => length_of(F64(@dx[k]), F64(@dy[k])))
}

// Returns each step's length in millimeters, to within three roundings of an F32. It's never 0.
pub inline fn Row.rough_lengths(self) -> [F32; lane_count] {
  lanes_of(k => rough_length(@dx[k], @dy[k]))
}

inline fn rough_length(dx: i32, dy: i32) -> F32 {
  F32(dx).mul_add(F32(dx), F32(dy).mul_add(F32(dy), 1e-20)).sqrt()
}

// Returns none if a point is too far from the first for 32-bit lanes.
inline fn axis_of(coordinate: fn(PointIndex) -> Coordinate) -> Axis? {
  claim if result is some(axis) {
    axis.span == coordinate(steps_per_chord) - coordinate(0) and every k in 0..steps_per_chord {
      axis.steps[k] == coordinate(k + 1) - coordinate(k)
        and axis.ends[k] == coordinate(k + 1) - coordinate(0)
    }
  }

  var far = [0; steps_per_chord]
  for k in 0..steps_per_chord { far[k] = coordinate(k + 1) - coordinate(0) }

  // A number is within 2^28 of 0 if adding that leaves it with only 29 bits.
  too_far = masks.bitmask_x16(k => {
    u64.wrap((far[k] + (1 << 28)) | (far[k + steps_per_row] + (1 << 28))) >= 1 << 29
  })

  if too_far != 0 { return none }
  prove every k in 0..lane_count {
    far[k].abs() <= 1 << 28 and far[k + steps_per_row].abs() <= 1 << 28
  } by {
    both_are_small(far[k] + (1 << 28), far[k + steps_per_row] + (1 << 28))
  }

  prove every k in 0..steps_per_chord { far[k].abs() <= 1 << 28 } by {
    cases k < 16
    prove k < 16 or far[(k - 16) + 16].abs() <= 1 << 28
  }

  var ends = [i32(0); steps_per_chord], steps = [i32(0); steps_per_chord]
  for k in 0..steps_per_chord { ends[k] = i32.wrap(far[k]) }
  prove every k in 0..steps_per_chord { ends[k] == far[k] }
  for k in 0..steps_per_chord {
    invariant every i in 0..k { steps[i] == coordinate(i + 1) - coordinate(i) }

    steps[k] = ends[k] -% (if k > 0 { ends[k - 1] } else { 0 })
  }

  Axis { ends, steps, span: i32.wrap(coordinate(steps_per_chord) - coordinate(0)) }
}

inline fn are_short(x: Steps, y: Steps) -> Bool {
  claim if result {
    every k in 0..steps_per_chord { is_short(x[k]) and is_short(y[k]) }
  }

  masks.bitmask_x16(k => magnitudes(x, y, k) >= step_limit) == 0
}

inline fn codes_of(axis: Axis) -> Steps {
  claim every k in 0..steps_per_chord { result[k] == mean_step(axis.span) -% axis.steps[k] }

  var codes = [i32(0); steps_per_chord]
  for k in 0..steps_per_chord { codes[k] = mean_step(axis.span) -% axis.steps[k] }
  codes
}

inline fn width_for(x: Steps, y: Steps) -> Width {
  proved require every k in 0..steps_per_chord {
    x[k].abs() < 2 * step_limit and y[k].abs() < 2 * step_limit
  }

  claim result > 0 and every k in 0..steps_per_chord { fits(x[k], result) and fits(y[k], result) }

  bits = any_bits(lanes_of<i32>(k => magnitudes(x, y, k)))

  Int(bits).bit_width() + 1
}

inline fn any_bits(lanes: [i32; lane_count]) -> i32 {
  proved require every lane in lanes { lane >= 0 }

  claim every k in 0..lane_count { lanes[k] <= result }
  claim if every lane in lanes { lane < 2 * step_limit } { result < 2 * step_limit }

  fold<i32>(lanes, (a, b) => a | b)
}

inline fn total_length(x: Steps, y: Steps, points: ProofOnly<List<Point>>) -> Int {
  proved require every k in 0..steps_per_chord {
    is_short(x[k]) and is_short(y[k]) and step_length(x[k], y[k]) == length_after(points, k)
  }

  claim result == walked(points, steps_per_chord) and result <= max_chord_length

  var lengths = [0.0; steps_per_chord]
  for k in 0..steps_per_chord { lengths[k] = length_of(F64(x[k]), F64(y[k])) }
  prove every k in 0..steps_per_chord {
    0 <= length_after(points, k) <= 12_000_000_000
      and (lengths[k] - F64(length_after(points, k))).abs() <= 0.0001
  } by {
    length_is_whole(x[k], y[k])
  }

  pairs = lanes_of(k => lengths[k] + lengths[k + steps_per_row])
  spec exact = range_list(0, lane_count)
    .map(k => length_after(points, k) + length_after(points, k + steps_per_row))
  prove every k in 0..lane_count {
    0 <= exact[k] <= 24_000_000_000 and (pairs[k] - F64(exact[k])).abs() <= 0.001
  } by {
    pair_is_whole(
      lengths[k],
      lengths[k + 16],
      length_after(points, k),
      length_after(points, k + 16),
    )
  }

  proof lanes_telescope(
    exact,
    range_list(0, lane_count + 1).map(k => walked(points, k) + walked(points, k + steps_per_row)),
  )
  whole_sum(pairs, proof_only(exact))
}

inline fn least_ends(x: Steps, y: Steps) -> (i32, i32) {
  claim result.0 <= 0 and result.1 <= 0
  claim every k in 0..steps_per_chord { result.0 <= x[k] and result.1 <= y[k] }

  outermost(x, y, (a, b) => min(a, b))
}

inline fn greatest_ends(x: Steps, y: Steps) -> (i32, i32) {
  claim result.0 >= 0 and result.1 >= 0
  claim every k in 0..steps_per_chord { result.0 >= x[k] and result.1 >= y[k] }

  outermost(x, y, (a, b) => max(a, b))
}

// The chord's first point counts too, and is at 0.
inline fn outermost(x: Steps, y: Steps, outer: fn(i32, i32) -> i32) -> (i32, i32) {
  (most_x, most_y) = fold_both<i32>(
    lanes_of<i32>(k => outer(x[k], x[k + steps_per_row])),
    lanes_of<i32>(k => outer(y[k], y[k + steps_per_row])),
    outer,
  )

  (outer(most_x, 0), outer(most_y, 0))
}

inline fn drifts_of(x: Axis, y: Axis) -> (Drift, Drift) {
  (span_x, span_y) = (F32(x.span), F32(y.span))
  var squares = [F32(0); steps_per_chord], asides = [F32(0); steps_per_chord]
  for k in 0..steps_per_chord {
    progress = F32(k + 1) / F32(steps_per_chord)
    off_x = progress.mul_add(-span_x, F32(x.ends[k]))
    off_y = progress.mul_add(-span_y, F32(y.ends[k]))
    squares[k] = off_x.mul_add(off_x, off_y * off_y)

    // While the steps go forward, each point can be matched with the spot that's abreast of it.
    goes_forward = F32(x.steps[k]).mul_add(span_x, F32(y.steps[k]) * span_y) >= 0.0
    asides[k] = if goes_forward {
      off_x.mul_add(span_y, -off_y * span_x).abs()
    } else {
      F32.infinity()
    }
  }

  steady = greatest(squares).sqrt()
  span = span_x.mul_add(span_x, span_y * span_y).sqrt()
  drift = if span > 0.0 { lesser(greatest(asides) / span, steady) } else { steady }

  (rounded_up(steady), rounded_up(drift))
}

// This has some to spare for float error.
inline fn rounded_up(drift: F32) -> Drift { (drift + 1.25).to_int_clamped(0, max_drift) }

inline fn greatest(numbers: [F32; steps_per_chord]) -> F32 {
  fold(lanes_of(k => greater(numbers[k], numbers[k + steps_per_row])), greater)
}

inline fn mean_step(span: i32) -> i32 { span >> steps_per_chord.trailing_zeros() }

inline fn join(x: i32, y: i32, width: Width) -> u32 {
  require width > 0

  claim if fits(x, width) and fits(y, width) {
    i32.wrap(result) >> (32 - width) == x and i32.wrap(result <<% width) >> (32 - width) == y
  } by bits

  (u32.wrap(x) <<% (32 - width)) | ((u32.wrap(y) <<% (32 - width)) >> width)
}

// Returns the bits other than the sign that one lane's numbers need, in both rows.
inline fn magnitudes(x: Steps, y: Steps, lane: Int) -> i32 {
  claim every k in [lane, lane + steps_per_row] {
    0 <= magnitude(x[k]) <= result and 0 <= magnitude(y[k]) <= result
  }

  claim if every k in [lane, lane + steps_per_row] {
    x[k].abs() < 2 * step_limit and y[k].abs() < 2 * step_limit
  } {
    result < 2 * step_limit
  }

  other = lane + steps_per_row
  magnitude(x[lane]) | magnitude(x[other]) | magnitude(y[lane]) | magnitude(y[other])
}

inline fn magnitude(number: i32) -> i32 { number ^ (number >> 31) }
