// Turns the 32 steps from one anchor to the next into codes, and measures them.
//
// A code is how far a step falls short of the chord's mean step, as a signed number. A lane holds
// a step's code for x in its highest bits, and then its code for y.

import masks
import ./geometry { Point, length_from_square, length_of }
import ./lanes { fold, greater, lane_count, lanes_of, lesser, sum }
import ./tape { Codes }

pub const steps_per_row = lane_count
pub const steps_per_chord = 2 * steps_per_row

// Within this on each axis, two codes fit in a lane, and an F32 holds any sum of steps exactly.
pub const step_limit = 1 << 13
pub const max_step_length = 1.5 * F64(step_limit)

pub type Width = Int where 0 <= it <= 15

pub data Chord {
  rows: [Codes; 2],
  width: Width,
  length: Int,  // Of the steps, in nanometers.

  // No point is farther than this from where steady progress along the chord would have been.
  steady_drift: Size,

  // The same, for progress that may be at any speed but never goes back.
  drift: Size,
}

// Sixteen steps, as whole millimeters.
pub data Row { dx: [F32; lane_count], dy: [F32; lane_count] }

// Where a chord's steps end, how far they move, and how far they all move, along one axis.
type Axis { ends: [i32; steps_per_chord], steps: [i32; steps_per_chord], span: i32 }

// Returns none if a step is too long.
pub inline fn encode(points: [Point]) -> Chord? {
  require points.size == steps_per_chord + 1

  x = try axis_of(k => points[k].x)
  y = try axis_of(k => points[k].y)
  if masks.bitmask_x16(k => magnitudes(x.steps, y.steps, k) >= step_limit) != 0 { return none }

  // Every step is now known to be short, so none of this wraps.
  var code_x = [i32(0); steps_per_chord], code_y = [i32(0); steps_per_chord]
  for k in 0..steps_per_chord { code_x[k] = mean_step(x.span) -% x.steps[k] }
  for k in 0..steps_per_chord { code_y[k] = mean_step(y.span) -% y.steps[k] }
  bits = fold<i32>(lanes_of<i32>(k => magnitudes(code_x, code_y, k)), (a, b) => a | b)
  width: Width = Int(bits).bit_width() + 1

  var lengths = [0.0; steps_per_chord]
  for k in 0..steps_per_chord {
    lengths[k] = length_from_square(F64(x.steps[k] *% x.steps[k] +% y.steps[k] *% y.steps[k]))
  }

  (steady_drift, drift) = drifts_of(x, y)
  Chord {
    rows: [
      lanes_of<u32>(k => join(code_x[k], code_y[k], width)),
      lanes_of<u32>(k => join(code_x[k + steps_per_row], code_y[k + steps_per_row], width)),
    ],
    width,
    length: Int(sum(lanes_of(k => lengths[k] + lengths[k + steps_per_row]))),
    steady_drift,
    drift,
  }
}

// The spans are how far the whole chord moves.
pub inline fn decode(codes: Codes, width: Width, span_x: i32, span_y: i32) -> Row {
  spare = (32 - width) % 32

  // A mean and a code each take at most 27 bits, so these can't wrap.
  Row {
    dx: lanes_of(k => F32(mean_step(span_x) -% (i32.wrap(codes[k]) >> spare))),
    dy: lanes_of(k => F32(mean_step(span_y) -% (i32.wrap(codes[k] <<% width) >> spare))),
  }
}

// Returns each step's length in whole nanometers.
pub inline fn Row.lengths(self) -> [F64; lane_count] {
  lanes_of(k => length_of(F64(@dx[k]), F64(@dy[k])))
}

// Returns each step's length in millimeters, to within two roundings of an F32. It's never 0.
pub inline fn Row.rough_lengths(self) -> [F32; lane_count] {
  lanes_of(k => @dx[k].mul_add(@dx[k], @dy[k].mul_add(@dy[k], 1e-20)).sqrt())
}

// Returns none if a point is too far from the first for 32-bit lanes.
inline fn axis_of(coordinate: fn(Int) -> Int) -> Axis? {
  var far = [0; steps_per_chord]
  for k in 0..steps_per_chord { far[k] = coordinate(k + 1) - coordinate(0) }

  // A number is within 2^28 of 0 if adding that leaves it with only 29 bits.
  too_far = masks.bitmask_x16(k => {
    u64.wrap((far[k] + (1 << 28)) | (far[k + steps_per_row] + (1 << 28))) >= 1 << 29
  })

  if too_far != 0 { return none }

  var ends = [i32(0); steps_per_chord], steps = [i32(0); steps_per_chord]
  for k in 0..steps_per_chord { ends[k] = i32.wrap(far[k]) }
  for k in 0..steps_per_chord {
    steps[k] = ends[k] -% (if k > 0 { ends[k - 1] } else { 0 })
  }

  Axis { ends, steps, span: i32.wrap(coordinate(steps_per_chord) - coordinate(0)) }
}

inline fn drifts_of(x: Axis, y: Axis) -> (Size, Size) {
  (span_x, span_y) = (F32(x.span), F32(y.span))
  var squares = [F32(0); steps_per_chord], asides = [F32(0); steps_per_chord]
  for k in 0..steps_per_chord {
    progress = F32(k + 1) / F32(steps_per_chord)
    off_x = progress.mul_add(-span_x, F32(x.ends[k]))
    off_y = progress.mul_add(-span_y, F32(y.ends[k]))
    squares[k] = off_x.mul_add(off_x, off_y * off_y)

    // While the steps go forward, each point can be matched with the spot that's abreast of it.
    goes_forward = F32(x.steps[k]).mul_add(span_x, F32(y.steps[k]) * span_y) >= 0.0
    asides[k] = if goes_forward {
      off_x.mul_add(span_y, -off_y * span_x).abs()
    } else {
      F32.infinity()
    }
  }

  steady = greatest(squares).sqrt()
  span = span_x.mul_add(span_x, span_y * span_y).sqrt()
  drift = if span > 0.0 { lesser(greatest(asides) / span, steady) } else { steady }

  // These round up, with some to spare for float error.
  (Int(steady + 1.25), Int(drift + 1.25))
}

inline fn greatest(numbers: [F32; steps_per_chord]) -> F32 {
  fold(lanes_of(k => greater(numbers[k], numbers[k + steps_per_row])), greater)
}

inline fn mean_step(span: i32) -> i32 { span >> steps_per_chord.trailing_zeros() }

inline fn join(x: i32, y: i32, width: Width) -> u32 {
  require width > 0

  (u32.wrap(x) <<% (32 - width)) | ((u32.wrap(y) <<% (32 - width)) >> width)
}

// Returns the bits other than the sign that one lane's numbers need, in both rows.
inline fn magnitudes(x: [i32; steps_per_chord], y: [i32; steps_per_chord], lane: Int) -> i32 {
  other = lane + steps_per_row
  magnitude(x[lane]) | magnitude(x[other]) | magnitude(y[lane]) | magnitude(y[other])
}

inline fn magnitude(number: i32) -> i32 { number ^ (number >> 31) }
