// A section whose steps are all under 8 m on each axis, packed for vector instructions.
//
// Every 32nd point is an anchor, whose position and distance are stored whole, and a chord is the
// straight line from one anchor to the next. The steps along a chord are stored as codes for how
// they differ from its mean step, in as few bits as that takes. They make two rows of 16, and each
// row is decoded from the anchor that it touches, so no lookup adds up more than 16 steps.

import masks
import cpu/simd512
import ./gaps { Leg, Legs }
import ./geometry {
  Estimate, Nanometers, Point, Step, length_from_square, length_of, nanometers_per_mm,
}
import ./lanes { fold, greater, lane_count, lanes_of, lesser, running_totals, sum, sum_both }
import ./tape { Codes, Tape }
import ./tree { Bounds }

pub const steps_per_row = lane_count
pub const steps_per_chord = 2 * steps_per_row
pub const chord_count = lane_count
pub const rows_per_section = 2 * chord_count
pub const steps_per_section = chord_count * steps_per_chord

// Within this, both axes' codes fit in one lane, and an F32 holds any sum of steps exactly.
const step_limit = 1 << 13
pub const max_step_length = 1.5 * F64(step_limit)
const max_width = 15
const max_offset = steps_per_section * step_limit

// This stands for any drift that's as large or larger.
pub const unknown_drift = 255

pub type StepIndex = Int where 0 <= it < steps_per_section
pub type RowIndex = Int where 0 <= it < 2 * chord_count
pub type ChordIndex = Int where 0 <= it < chord_count
type Width = Int where 0 <= it <= max_width
type Offset = i32 where -max_offset <= it <= max_offset

// An anchor's distance, and what's needed to read the chord that leaves it. From the highest bit:
//
//   44 bits  nanometers from the section's start, so that marks sort by distance
//    8 bits  the chord's drift
//    8 bits  the sum of the earlier chords' widths, each of which takes four codes from the tape
//    4 bits  the width of the chord's codes
type Mark = Int where it >= 0

const along_shift = 20

// A section that's short is filled out by repeating its last point.
pub type Narrow {
  pub readonly start: Nanometers = 0,
  origin: Point = Point { x: 0, y: 0 },
  tape_start: Size = 0,
  x: [Offset; chord_count + 1] = [0; chord_count + 1],  // Each anchor's position, from the origin.
  y: [Offset; chord_count + 1] = [0; chord_count + 1],
  marks: [Mark; chord_count + 1] = [0; chord_count + 1],
  pub readonly greatest_drift: u8 = 0,
}

pub const placeholder = Narrow {}

inline fn mark(along: Int, drift: u8, widths_before: u8, width: Width) -> Mark {
  (along << along_shift) | (Int(drift) << 12) | (Int(widths_before) << 4) | width
}

// Returns an anchor's distance from the section's start.
pub inline fn Narrow.along(self, anchor: Int) -> Int { @marks[anchor] >> along_shift }

// No point of a chord is farther than this from where steady progress along it would have been.
pub inline fn Narrow.drift(self, chord: ChordIndex) -> Int { (@marks[chord] >> 12) & 0xff }

inline fn Narrow.widths_before(self, chord: ChordIndex) -> Int { (@marks[chord] >> 4) & 0xff }

inline fn Narrow.width(self, chord: ChordIndex) -> Width { @marks[chord] & 0xf }

// Sixteen steps, as whole millimeters. They lead from the anchor, or in a chord's second row, to
// it.
pub data Row { dx: [F32; lane_count], dy: [F32; lane_count] }

// The steps along a chord, before they're written to the tape.
type Chord { codes: [Codes; 2], width: Width, length: Int, drift: Size }

// Appends a section to the tape, and returns it with its bounds. If a step is too long, it returns
// none and leaves the tape as it was.
pub simd fn pack(points: [Point], edit tape: Tape) -> (Narrow, Bounds)? {
  require 1 <= points.size <= steps_per_section + 1

  simd512.enable()
  var section = Narrow { origin: points[0], tape_start: tape.size }
  used_count = (points.size - 1).ceil_div(steps_per_chord)
  var codes = [[u32(0); lane_count]; rows_per_section]
  var filled_out = [points[0]; steps_per_chord + 1]
  var drift = 0, along = 0, widths = u8(0)
  for index in 0..used_count {
    rest = points[index * steps_per_chord..]
    if rest.size <= steps_per_chord {
      for k, edit point in filled_out { point = rest[min(k, rest.size - 1)] }
    }

    run = if rest.size <= steps_per_chord { filled_out[..] } else { rest[..steps_per_chord + 1] }
    for k in 0..steps_per_chord by 4 { rest.prefetch(256 + k) }
    chord = try encode(run)
    (codes[2 * index], codes[2 * index + 1]) = (chord.codes[0], chord.codes[1])
    section.marks[index] = mark(along, u8(min(chord.drift, unknown_drift)), widths, chord.width)
    section.x[index + 1] = i32(run[steps_per_chord].x - section.origin.x)
    section.y[index + 1] = i32(run[steps_per_chord].y - section.origin.y)
    (along, widths, drift) =
      (along + chord.length, widths + u8(chord.width), max(drift, chord.drift))
  }

  // A short section is the last, so its spare chords can all read the 0s past the tape's end.
  section.marks[used_count..].fill(mark(along, 0, widths, 1))
  section.x[used_count..].fill(section.x[used_count])
  section.y[used_count..].fill(section.y[used_count])
  section.greatest_drift = u8(min(drift, unknown_drift))
  for row in 0..2 * used_count { tape.write(codes[row], 2 * section.width(row / 2)) }
  (section, section.bounds(drift))
}

// Returns none if a step is too long.
inline fn encode(points: [Point]) -> Chord? {
  require points.size == steps_per_chord + 1

  // Each point is measured from the first. Once that's known to fit in 30 bits, nothing below
  // wraps.
  var far_x = [0; steps_per_chord], far_y = [0; steps_per_chord]
  for k in 0..steps_per_chord { far_x[k] = points[k + 1].x - points[0].x }
  for k in 0..steps_per_chord { far_y[k] = points[k + 1].y - points[0].y }
  if masks.bitmask_x16(k => (magnitude_of(far_x, k) | magnitude_of(far_y, k)) >= 1 << 29) != 0 {
    return none
  }

  var x = [i32(0); steps_per_chord], y = [i32(0); steps_per_chord]
  for k in 0..steps_per_chord { x[k] = i32.wrap(far_x[k]) }
  for k in 0..steps_per_chord { y[k] = i32.wrap(far_y[k]) }
  var dx = [i32(0); steps_per_chord], dy = [i32(0); steps_per_chord]
  for k in 0..steps_per_chord {
    dx[k] = x[k] -% if k > 0 { x[k - 1] } else { 0 }
  }

  for k in 0..steps_per_chord {
    dy[k] = y[k] -% if k > 0 { y[k - 1] } else { 0 }
  }

  too_long = masks.bitmask_x16(k => {
    (magnitude(dx[k]) | magnitude(dx[k + 16]) | magnitude(dy[k]) | magnitude(dy[k + 16]))
      >= step_limit
  })

  if too_long != 0 { return none }

  span_x = i32.wrap(points[steps_per_chord].x - points[0].x)
  span_y = i32.wrap(points[steps_per_chord].y - points[0].y)
  var code_x = [i32(0); steps_per_chord], code_y = [i32(0); steps_per_chord]
  for k in 0..steps_per_chord { code_x[k] = mean_step(span_x) -% dx[k] }
  for k in 0..steps_per_chord { code_y[k] = mean_step(span_y) -% dy[k] }
  bits = lanes_of<i32>(
    k => magnitude(code_x[k])
      | magnitude(code_x[k + 16])
      | magnitude(code_y[k])
      | magnitude(code_y[k + 16])
  )
  width: Width = Int(fold<i32>(bits, (a, b) => a | b)).bit_width() + 1

  var codes = [u32(0); steps_per_chord]
  var lengths = [0.0; steps_per_chord]
  var squares = [F32(0); steps_per_chord]
  for k in 0..steps_per_chord {
    codes[k] =
      (u32.wrap(code_x[k]) <<% (32 - width)) | ((u32.wrap(code_y[k]) <<% (32 - width)) >> width)
  }

  for k in 0..steps_per_chord {
    lengths[k] = length_from_square(F64(dx[k] *% dx[k] +% dy[k] *% dy[k]))
  }

  for k in 0..steps_per_chord {
    progress = F32(k + 1) / F32(-steps_per_chord)
    (off_x, off_y) =
      (progress.mul_add(F32(span_x), F32(x[k])), progress.mul_add(F32(span_y), F32(y[k])))
    squares[k] = off_x.mul_add(off_x, off_y * off_y)
  }

  Chord {
    codes: [lanes_of<u32>(k => codes[k]), lanes_of<u32>(k => codes[k + 16])],
    width,
    length: Int(sum(lanes_of(k => lengths[k] + lengths[k + 16]))),
    drift: Int(fold(lanes_of(k => greater(squares[k], squares[k + 16])), greater).sqrt() + 1.01),
  }
}

inline fn magnitude_of(row: [Int; steps_per_chord], k: Int) -> u64 {
  u64.wrap(row[k] + (1 << 28)) | u64.wrap(row[k + 16] + (1 << 28))
}

// A number fits in a code that's one bit wider than this.
inline fn magnitude(number: i32) -> i32 { number ^ (number >> 31) }

inline fn mean_step(span: i32) -> i32 { span >> 5 }

inline fn Narrow.bounds(self, drift: Size) -> Bounds {
  var west = 0, south = 0, east = 0, north = 0
  for k in 1..=chord_count {
    (west, east) = (min(west, @x[k]), max(east, @x[k]))
    (south, north) = (min(south, @y[k]), max(north, @y[k]))
  }

  Bounds(
    @origin.x + west - drift,
    @origin.y + south - drift,
    @origin.x + east + drift,
    @origin.y + north + drift,
  )
}

// Says where the section starts along the course, and where the tape that it was packed on now
// starts.
pub fn Narrow.place(edit self, start: Nanometers, tape_start: Size) {
  (@start, @tape_start) = (start, @tape_start + tape_start)
}

pub fn Narrow.length(self) -> Nanometers { @along(chord_count) }

inline fn Narrow.tape_position(self, row: RowIndex) -> Int {
  @tape_start + 4 * @widths_before(row / 2) + row % 2 * 2 * @width(row / 2)
}

pub inline fn Narrow.prefetch(self, tape: Tape, chord: ChordIndex) {
  tape.prefetch(@tape_position(2 * chord))
}

pub inline fn Narrow.row(self, tape: Tape, row: RowIndex) -> Row {
  chord = row / 2
  width = @width(chord)
  codes = tape.read(@tape_position(row))
  spare = -width & 31
  mean_x = mean_step(@x[chord + 1] - @x[chord])
  mean_y = mean_step(@y[chord + 1] - @y[chord])

  // No code or mean is over 2^18, so these can't wrap.
  Row {
    dx: lanes_of(k => F32(mean_x -% (i32.wrap(codes[k]) >> spare))),
    dy: lanes_of(k => F32(mean_y -% (i32.wrap(codes[k] <<% width) >> spare))),
  }
}

// Returns each step's length in whole nanometers.
inline fn Row.lengths(self) -> [F64; lane_count] {
  lanes_of(k => length_of(F64(@dx[k]), F64(@dy[k])))
}

// For each point along a chord, 1 for the steps that lead to it from its anchor, or -1 for those
// that lead from it to its anchor.
const ways_from_anchor = List.filled_by(steps_per_chord, point => {
  lanes_of(k => F32(Int(k < point % steps_per_row) - point / steps_per_row))
})

pub inline fn Narrow.point(self, tape: Tape, index: StepIndex) -> Point {
  row = @row(tape, index / steps_per_row)
  way = ways_from_anchor[index % steps_per_chord]
  anchor = anchor_of(index / steps_per_row)
  (x, y) = sum_both(lanes_of(k => way[k] * row.dx[k]), lanes_of(k => way[k] * row.dy[k]))
  @beside(anchor, x, y)
}

inline fn Narrow.beside(self, anchor: Int, x: F32, y: F32) -> Point {
  Point { x: @origin.x + @x[anchor] + nearest(x), y: @origin.y + @y[anchor] + nearest(y) }
}

// Adding this to a number below 2^22 rounds it to a whole one, and leaves that in the lowest bits.
const whole_bias = F32(3 << 22)

inline fn nearest(number: F32) -> Int { Int((number + whole_bias).bits()) - Int(whole_bias.bits()) }

// Returns each step's length in millimeters, to within two roundings of an F32. It's never 0.
inline fn Row.rough_lengths(self) -> [F32; lane_count] {
  lanes_of(k => @dx[k].mul_add(@dx[k], @dy[k].mul_add(@dy[k], 1e-20)).sqrt())
}

// The most that one operation on F32s is off by, as a share of its result.
const rounding = F32.epsilon() / 2.0

// A row's 16 lengths are each rounded to a nanometer, which moves their sum by less than this.
const nanometer_error = 16.0

pub inline fn Narrow.estimate_distance(self, tape: Tape, index: StepIndex) -> Estimate {
  lengths = @row(tape, index / steps_per_row).rough_lengths()
  way = ways_from_anchor[index % steps_per_chord]
  offset = F64(sum(lanes_of(k => way[k] * lengths[k]))) * F64(nanometers_per_mm)
  (from, to) = (@along(index / steps_per_chord), @along(index / steps_per_chord + 1))
  Estimate {
    earliest: @start + from,
    latest: @start + to,
    past: F64(index / steps_per_row % 2 * (to - from)) + offset,

    // A length has two roundings, and the sum adds four.
    error: offset.abs().mul_add(8.0 * F64(rounding), nanometer_error),
  }
}

// Finds a spot with F32s. It returns none if the spot isn't on this row, or if their error could
// change how it's rounded.
pub inline fn Narrow.quick_position(
  self,
  tape: Tape,
  index: RowIndex,
  recorded: Nanometers,
) -> Point? {
  row = @row(tape, index)
  is_second = F32(index % 2)
  offset = F32(recorded - @start - @along(anchor_of(index))) * (1.0 / F32(nanometers_per_mm))
  lengths = row.rough_lengths()
  ends = running_totals(lengths)
  total = lanes_of(_ => ends[lane_count - 1])

  into_row = lanes_of(k => is_second.mul_add(total[k], offset))
  if not (0.0 <= into_row[0] <= total[0]) { return none }

  // This is how much of each step lies before the spot.
  covered = lanes_of(k => greater(lesser(into_row[k] + (lengths[k] - ends[k]), lengths[k]), 0.0))
  per_length = lanes_of(k => 1.0 / lengths[k])
  (x, y) = sum_both(
    lanes_of(k => covered[k].mul_add(row.dx[k] * per_length[k], -is_second * row.dx[k])),
    lanes_of(k => covered[k].mul_add(row.dy[k] * per_length[k], -is_second * row.dy[k])),
  )

  error = total[0].mul_add(48.0 * rounding, F32(2.0 * nanometer_error) / F32(nanometers_per_mm))
  (off_x, off_y) = (x - (x + whole_bias - whole_bias), y - (y + whole_bias - whole_bias))
  if greater(off_x.abs(), off_y.abs()) >= 0.5 - error { return none }
  @beside(anchor_of(index), x, y)
}

pub inline fn Narrow.distance_of(self, tape: Tape, index: StepIndex) -> Nanometers {
  lengths = @row(tape, index / steps_per_row).lengths()
  way = ways_from_anchor[index % steps_per_chord]
  @start
    + @along(anchor_of(index / steps_per_row))
    + Int(sum(lanes_of(k => F64(way[k]) * lengths[k])))
}

pub inline fn Narrow.step(self, tape: Tape, index: StepIndex) -> Step {
  @walk(tape, index / steps_per_row).step(index % steps_per_row)
}

pub inline fn Narrow.step_reaching(self, tape: Tape, distance: Nanometers) -> Step {
  var row = @row_near(distance)
  for _ in 0..2 {
    if @walk(tape, row).step_reaching(distance) is some(step) { return step }
    row ^= 1
  }

  panic("a chord's rows don't meet")
}

// Returns how many rows come before a distance, with a fraction. It takes a chord's two rows to be
// equally long, so near the middle of one it may be off by a little.
pub inline fn Narrow.rows_before(self, recorded: Nanometers) -> F64 {
  chord = @chord_at(recorded)
  length = max(@along(chord + 1) - @along(chord), 1)
  2.0 * (F64(chord) + F64(recorded - @start - @along(chord)) / F64(length))
}

// Returns the row that holds a distance, or near the middle of a chord perhaps its other row.
pub inline fn Narrow.row_near(self, recorded: Nanometers) -> RowIndex {
  chord = @chord_at(recorded)
  2 * chord + Int(2 * (recorded - @start) > @along(chord) + @along(chord + 1))
}

inline fn Narrow.chord_at(self, recorded: Nanometers) -> ChordIndex {
  lowest_mark = (recorded - @start) << along_shift
  masks.bitmask_x16(k => @marks[k + 1] < lowest_mark).count_ones()
}

inline fn anchor_of(row: RowIndex) -> Int { (row + 1) / 2 }

// A row's steps, and where each of them ends, measured from its anchor.
type Walk {
  anchor: Point,
  anchor_distance: Nanometers,
  row: Row,
  lengths: [F64; lane_count],
  x: [F32; lane_count],
  y: [F32; lane_count],
  along: [F64; lane_count],
}

inline fn Narrow.walk(self, tape: Tape, index: RowIndex) -> Walk {
  row = @row(tape, index)
  lengths = row.lengths()
  anchor = anchor_of(index)
  Walk {
    anchor: Point { x: @origin.x + @x[anchor], y: @origin.y + @y[anchor] },
    anchor_distance: @start + @along(anchor),
    row,
    lengths,
    x: ends(row.dx, F32(index % 2)),
    y: ends(row.dy, F32(index % 2)),
    along: ends(lengths, F64(index % 2)),
  }
}

// Returns where each step ends, measured from the row's start (at 0) or from its end (at 1).
inline fn ends<T: Float + Addable>(steps: [T; lane_count], from: T) -> [T; lane_count] {
  totals = running_totals(steps)
  lanes_of(k => totals[k] - from * totals[lane_count - 1])
}

inline fn Walk.step(self, lane: Int) -> Step {
  to = Point { x: @anchor.x + Int(@x[lane]), y: @anchor.y + Int(@y[lane]) }
  end = @anchor_distance + Int(@along[lane])
  from = Point { x: to.x - Int(@row.dx[lane]), y: to.y - Int(@row.dy[lane]) }
  Step { from, to, start: end - Int(@lengths[lane]), end }
}

inline fn Walk.step_reaching(self, distance: Nanometers) -> Step? {
  wanted = F64(distance - @anchor_distance)
  lane = masks.bitmask_x16(k => @along[k] < wanted).count_ones()
  if lane == lane_count { return none }
  step = @step(lane)
  if step.start <= distance { step } else { none }
}

// A row's steps as seen from a target: its anchor, and where each step starts from there.
pub data NearSteps {
  anchor_x: F64,
  anchor_y: F64,
  x: [F32; lane_count],
  y: [F32; lane_count],
  dx: [F32; lane_count],
  dy: [F32; lane_count],
}

pub inline fn Narrow.steps_near(self, tape: Tape, index: RowIndex, target: Point) -> NearSteps {
  row = @row(tape, index)
  (x, y) = (ends(row.dx, F32(index % 2)), ends(row.dy, F32(index % 2)))
  NearSteps {
    anchor_x: F64(@origin.x - target.x + @x[anchor_of(index)]),
    anchor_y: F64(@origin.y - target.y + @y[anchor_of(index)]),
    x: lanes_of(k => x[k] - row.dx[k]),
    y: lanes_of(k => y[k] - row.dy[k]),
    dx: row.dx,
    dy: row.dy,
  }
}

pub inline fn NearSteps.leg(self, lane: Int) -> Leg {
  (x, y) = (@anchor_x + F64(@x[lane]), @anchor_y + F64(@y[lane]))
  Leg { x, y, dx: F64(@dx[lane]), dy: F64(@dy[lane]) }
}

pub inline fn NearSteps.legs(self) -> Legs {
  Legs {
    x: lanes_of(k => @anchor_x + F64(@x[k])),
    y: lanes_of(k => @anchor_y + F64(@y[k])),
    dx: lanes_of(k => F64(@dx[k])),
    dy: lanes_of(k => F64(@dy[k])),
  }
}

pub inline fn Narrow.chords_from(self, target: Point) -> Legs {
  (x, y) = (F64(@origin.x - target.x), F64(@origin.y - target.y))
  Legs {
    x: lanes_of(k => x + F64(@x[k])),
    y: lanes_of(k => y + F64(@y[k])),
    dx: lanes_of(k => F64(@x[k + 1] - @x[k])),
    dy: lanes_of(k => F64(@y[k + 1] - @y[k])),
  }
}

// Returns the chord that leaves an anchor. The last anchor's has no length.
pub inline fn Narrow.chord_from(self, anchor: Int, target: Point) -> Leg {
  next = min(anchor + 1, chord_count)
  Leg {
    x: F64(@origin.x - target.x + @x[anchor]),
    y: F64(@origin.y - target.y + @y[anchor]),
    dx: F64(@x[next] - @x[anchor]),
    dy: F64(@y[next] - @y[anchor]),
  }
}

// Returns a bit for each row that starts, on its chord, surely farther than `ceiling` from a
// target. If any chord drifts by more than `max_drift`, only the rows that start at an anchor
// count.
pub inline fn Narrow.rows_above(self, target: Point, ceiling: F64, max_drift: u8) -> u32 {
  // Everything is doubled, to keep the middles whole.
  (x, y) = (F32(2 * (@origin.x - target.x)), F32(2 * (@origin.y - target.y)))
  limit = F32(2.0 * ceiling) * (1.0 + 16.0 * rounding) + (x.abs() + y.abs()) * (2.0 * rounding)
  above = masks.bitmask_x32(row => {
    (before, after) = (row / 2, (row + 1) / 2)
    (row_x, row_y) = (x + F32(@x[before] + @x[after]), y + F32(@y[before] + @y[after]))
    row_x.mul_add(row_x, row_y * row_y) > limit * limit
  })

  if @greatest_drift <= max_drift { above } else { above & 0x5555_5555 }
}
