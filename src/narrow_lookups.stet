// Finds the points, distances and steps of a narrow section.

part of narrow

// Keeps the lanes of the steps that lie between a point and its row's anchor, and zeroes the rest.
inline fn between<T: Addable>(lanes: [T; lane_count], index: StepIndex) -> [T; lane_count] {
  claim every k in 0..lane_count {
    identical(result[k], if is_between(k, index) { lanes[k] } else { 0 })
  }

  lanes_of<T>(k => if is_between(k, index) { lanes[k] } else { 0 })
}

inline fn is_between(lane: Int, index: StepIndex) -> Bool {
  (i32(lane) < i32(index % steps_per_row)) != is_before_anchor(index)
}

// A chord's second row is decoded from the anchor that follows it.
inline fn is_before_anchor(index: StepIndex) -> Bool { index / steps_per_row % 2 == 1 }

// Returns 1 if a point is after its row's anchor, and -1 if it's before.
inline fn side_of(index: StepIndex) -> Int { 1 - 2 * (index / steps_per_row % 2) }

// Returns the row that has the step which leaves a point.
inline fn Narrow.row_with(self, tape: Tape, index: StepIndex) -> Row {
  proved require @is_on(tape)

  claim never panics
  claim result.has_steps(@points, index - index % steps_per_row)

  @row(tape, index / steps_per_row)
}

pub inline fn Narrow.point(self, tape: Tape, index: StepIndex) -> Point {
  proved require @is_on(tape)

  claim never panics
  claim result == point_at(@points, index)

  row = @row_with(tape, index)
  (dx, dy) = (between(row.dx, index), between(row.dy, index))
  (x, y) = sum_both_exactly(dx, dy)
  proof lanes_telescope(
    dx,
    range_list(0, lane_count + 1).map(k => Int(point_at(@points, stop(index, k)).x)),
  )
  proof lanes_telescope(
    dy,
    range_list(0, lane_count + 1).map(k => Int(point_at(@points, stop(index, k)).y)),
  )

  anchor = anchor_of(index / steps_per_row)
  Point {
    x: @origin.x + @x[anchor] + side_of(index) * x,
    y: @origin.y + @y[anchor] + side_of(index) * y,
  }
}

// Fills a slice with the section's first points.
pub inline fn Narrow.unpack(self, tape: Tape, edit points: [Point]) {
  require points.size <= steps_per_section
  proved require @is_on(tape)

  claim every i in 0..points.size { points[i] == point_at(@points, i) }

  var point = @origin
  for index in 0..points.size.ceil_div(steps_per_row) {
    invariant point == point_at(@points, min(index * steps_per_row, points.size))

    row = @row(tape, index)
    for lane in 0..min(steps_per_row, points.size - index * steps_per_row) {
      invariant point == point_at(@points, index * steps_per_row + lane)
      invariant every i in 0..index * steps_per_row + lane { points[i] == point_at(@points, i) }

      points[index * steps_per_row + lane] = point
      point = Point { x: point.x + row.dx[lane], y: point.y + row.dy[lane] }
    }
  }
}

inline fn Narrow.beside(self, anchor: Int, x: F32, y: F32) -> Point {
  Point { x: @origin.x + @x[anchor] + nearest(x), y: @origin.y + @y[anchor] + nearest(y) }
}

// Adding this to a number below 2^22 rounds it to a whole one, and leaves that in the lowest bits.
const whole_bias = F32(3 << 22)

inline fn nearest(number: F32) -> Int { Int((number + whole_bias).bits()) - Int(whole_bias.bits()) }

pub inline fn Narrow.estimate_distance(self, tape: Tape, index: StepIndex) -> Estimate {
  proved require @is_on(tape)

  claim never panics
  claim result.low <= @start + walked(@points, index) <= result.high

  row = @row_with(tape, index)
  lengths = between(row.rough_lengths(), index)
  spec exact = lengths_between(@points, index)
  prove every k in 0..lane_count {
    0 <= exact[k] <= 12_000_000_000
      and 0.0 <= lengths[k] <= 12_000.0
      and (F64(lengths[k]) * 1e6 - F64(exact[k])).abs() <= F64(lengths[k]) * 0.19 + 1.0
  } by {
    rough_length_is_close(row.dx[k], row.dy[k])
  }

  proof walked_never_falls(@points, index / steps_per_chord * steps_per_chord, steps_per_section)
  (offset, error) = rough_total(lengths, proof_only(exact))
  middle = @start + @along(anchor_of(index / steps_per_row)) + side_of(index) * offset
  Estimate {
    nearby: @start + @along(index / steps_per_chord),
    low: middle - error,
    high: middle + error,
  }
}

// Adds up lengths in millimeters, and returns nanometers and the most that they're off by.
// No step is 12 m long, and three roundings come to under 0.19 nm in each millimeter.
inline fn rough_total(lengths: [F32; lane_count], exact: ProofOnly<List<Int>>) -> (Along, Along) {
  proved require exact.size == lane_count
  proved require every k in 0..lane_count {
    0 <= exact[k] <= 12_000_000_000
      and 0.0 <= lengths[k] <= 12_000.0
      and (F64(lengths[k]) * 1e6 - F64(exact[k])).abs() <= F64(lengths[k]) * 0.19 + 1.0
  }

  claim (result.0 - total(exact)).abs() <= result.1

  millimeters = sum(lengths)
  prove 0.0 <= millimeters <= 200_000.0
  prove (F64(millimeters) * 1e6 - F64(total(exact))).abs() <= F64(millimeters) * 0.47 + 17.0
  nanometers = Along(Int(F64(millimeters) * F64(nanometers_per_mm)))

  // The error is eight roundings of an F32, and what rounding each length to a nanometer adds.
  (nanometers, (nanometers >> 21) + 20)
}

// Finds a spot with F32s. It returns none if the spot isn't on this row, or if their error could
// change how it's rounded.
pub inline fn Narrow.quick_position(
  self,
  tape: Tape,
  index: RowIndex,
  recorded: Nanometers,
) -> Point? {
  RoughSpot { x, y, error } = try @rough_position(tape, index, recorded)
  (off_x, off_y) = (x - (x + whole_bias - whole_bias), y - (y + whole_bias - whole_bias))
  if greater(off_x.abs(), off_y.abs()) >= 0.5 - error { return none }
  @beside(anchor_of(index), x, y)
}

// A row's 16 lengths are each rounded to a nanometer, which moves their sum by less than this.
const nanometer_error = 16.0

// A spot that's measured from its row's anchor, and the most that it's off by on either axis.
type RoughSpot { x: F32, y: F32, error: F32 }

inline fn Narrow.rough_position(
  self,
  tape: Tape,
  index: RowIndex,
  recorded: Nanometers,
) -> RoughSpot? {
  steps = @row(tape, index)
  row = steps.as_floats()
  is_second = F32(index % 2)
  offset = F32(recorded - @start - @along(anchor_of(index))) * (1.0 / F32(nanometers_per_mm))
  lengths = steps.rough_lengths()
  ends = running_totals(lengths)
  totals = lanes_of(_ => ends[lane_count - 1])

  into_row = lanes_of(k => is_second.mul_add(totals[k], offset))
  if not (0.0 <= into_row[0] <= totals[0]) { return none }

  // This is how much of each step lies before the spot.
  covered = lanes_of(k => greater(lesser(into_row[k] + (lengths[k] - ends[k]), lengths[k]), 0.0))
  per_length = lanes_of(k => 1.0 / lengths[k])
  (x, y) = fold_both(
    lanes_of(k => covered[k].mul_add(row.dx[k] * per_length[k], -is_second * row.dx[k])),
    lanes_of(k => covered[k].mul_add(row.dy[k] * per_length[k], -is_second * row.dy[k])),
    (a, b) => a + b,
  )

  // The offset, the total and a step's end are each off by under ten roundings of the total. Two
  // steps that meet near the spot can both be affected, and the products and sums add nine more.
  error = totals[0].mul_add(48.0 * rounding, F32(2.0 * nanometer_error) / F32(nanometers_per_mm))
  RoughSpot { x, y, error }
}

pub inline fn Narrow.distance_of(self, tape: Tape, index: StepIndex) -> Nanometers {
  proved require @is_on(tape)

  claim never panics
  claim result == @start + walked(@points, index)

  row = @row_with(tape, index)
  lengths = between(row.lengths(), index)
  spec exact = lengths_between(@points, index)
  prove every k in 0..lane_count {
    0 <= exact[k] <= 24_000_000_000 and (lengths[k] - F64(exact[k])).abs() <= 0.001
  } by {
    length_is_whole(row.dx[k], row.dy[k])
  }

  proof walked_never_falls(@points, index, steps_per_section)
  offset = whole_sum(lengths, proof_only(exact))
  @start + @along(anchor_of(index / steps_per_row)) + side_of(index) * offset
}

inline fn Narrow.step(self, tape: Tape, index: StepIndex) -> Step {
  proved require @is_on(tape)

  claim result.leaves(@points, index, @start)

  (row, lane) = (@row_with(tape, index), index % steps_per_row)
  (from, start) = (@point(tape, index), @distance_of(tape, index))
  to = Point { x: from.x + row.dx[lane], y: from.y + row.dy[lane] }
  Step { from, to, start, end: start + step_length(row.dx[lane], row.dy[lane]) }
}

pub inline fn Narrow.step_reaching(self, tape: Tape, distance: Nanometers) -> Step {
  proved require @is_on(tape)

  claim any index in 0..steps_per_section { result.leaves(@points, index, @start) }

  @step(tape, @index_reaching(tape, distance))
}

inline fn Narrow.index_reaching(self, tape: Tape, distance: Nanometers) -> StepIndex {
  var row = @row_near(distance)
  for _ in 0..2 {
    lengths = @row(tape, row).lengths()
    along = ends(lengths, F64(row % 2))
    wanted = F64(distance - @start - @along(anchor_of(row)))
    lane = masks.bitmask_x16(k => along[k] < wanted).count_ones()
    if lane < lane_count and along[0] - lengths[0] <= wanted { return row * steps_per_row + lane }
    row ^= 1
  }

  panic("a chord's rows don't meet")
}

// Returns how many rows come before a distance, with a fraction. It takes a chord's two rows to be
// equally long, so near the middle of one it may be off by a little.
pub inline fn Narrow.rows_before(self, recorded: Nanometers) -> F64 {
  chord = @chord_at(recorded)
  length = max(@along(chord + 1) - @along(chord), 1)
  2.0 * (F64(chord) + F64(recorded - @start - @along(chord)) / F64(length))
}

// Returns the row that holds a distance, or near the middle of a chord perhaps its other row.
pub inline fn Narrow.row_near(self, recorded: Nanometers) -> RowIndex {
  chord = @chord_at(recorded)
  2 * chord + Int(2 * (recorded - @start) > @along(chord) + @along(chord + 1))
}

inline fn Narrow.chord_at(self, recorded: Nanometers) -> ChordIndex {
  lowest_mark = (recorded - @start) << along_shift
  masks.bitmask_x16(k => @marks[k + 1] < lowest_mark).count_ones()
}
