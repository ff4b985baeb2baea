// Finds the points, distances and steps of a narrow section.

part of narrow

// For each point along a chord, 1 for the steps that lead to it from its anchor, or -1 for those
// that lead from it to its anchor.
const ways_from_anchor = List.filled_by(steps_per_chord, point => {
  lanes_of(k => F32(Int(k < point % steps_per_row) - point / steps_per_row))
})

pub inline fn Narrow.point(self, tape: Tape, index: StepIndex) -> Point {
  row = @row(tape, index / steps_per_row).as_floats()
  way = ways_from_anchor[index % steps_per_chord]
  anchor = anchor_of(index / steps_per_row)
  (x, y) = sum_both(lanes_of(k => way[k] * row.dx[k]), lanes_of(k => way[k] * row.dy[k]))
  @beside(anchor, x, y)
}

inline fn Narrow.beside(self, anchor: Int, x: F32, y: F32) -> Point {
  Point { x: @origin.x + @x[anchor] + nearest(x), y: @origin.y + @y[anchor] + nearest(y) }
}

// Adding this to a number below 2^22 rounds it to a whole one, and leaves that in the lowest bits.
const whole_bias = F32(3 << 22)

inline fn nearest(number: F32) -> Int { Int((number + whole_bias).bits()) - Int(whole_bias.bits()) }

// A row's 16 lengths are each rounded to a nanometer, which moves their sum by less than this.
const nanometer_error = 16.0

// Whether a distance is between those of the anchors on either side of a point.
pub fn Narrow.brackets(self, index: StepIndex, recorded: Int) -> Bool {
  @along(index / steps_per_chord) <= recorded - @start <= @along(index / steps_per_chord + 1)
}

pub inline fn Narrow.estimate_distance(self, tape: Tape, index: StepIndex) -> Estimate {
  claim result.earliest == @start + @along(index / steps_per_chord)
  claim result.latest == @start + @along(index / steps_per_chord + 1)

  lengths = @row(tape, index / steps_per_row).rough_lengths()
  way = ways_from_anchor[index % steps_per_chord]
  offset = F64(sum(lanes_of(k => way[k] * lengths[k]))) * F64(nanometers_per_mm)
  (from, to) = (@along(index / steps_per_chord), @along(index / steps_per_chord + 1))
  Estimate {
    earliest: @start + from,
    latest: @start + to,
    past: F64(index / steps_per_row % 2 * (to - from)) + offset,

    // A length has two roundings, and the sum adds four.
    error: offset.abs().mul_add(8.0 * F64(rounding), nanometer_error),
  }
}

// Finds a spot with F32s. It returns none if the spot isn't on this row, or if their error could
// change how it's rounded.
pub inline fn Narrow.quick_position(
  self,
  tape: Tape,
  index: RowIndex,
  recorded: Nanometers,
) -> Point? {
  steps = @row(tape, index)
  row = steps.as_floats()
  is_second = F32(index % 2)
  offset = F32(recorded - @start - @along(anchor_of(index))) * (1.0 / F32(nanometers_per_mm))
  lengths = steps.rough_lengths()
  ends = running_totals(lengths)
  total = lanes_of(_ => ends[lane_count - 1])

  into_row = lanes_of(k => is_second.mul_add(total[k], offset))
  if not (0.0 <= into_row[0] <= total[0]) { return none }

  // This is how much of each step lies before the spot.
  covered = lanes_of(k => greater(lesser(into_row[k] + (lengths[k] - ends[k]), lengths[k]), 0.0))
  per_length = lanes_of(k => 1.0 / lengths[k])
  (x, y) = sum_both(
    lanes_of(k => covered[k].mul_add(row.dx[k] * per_length[k], -is_second * row.dx[k])),
    lanes_of(k => covered[k].mul_add(row.dy[k] * per_length[k], -is_second * row.dy[k])),
  )

  // The offset, the total and a step's end are each off by under ten roundings of the total. Two
  // steps that meet near the spot can both be affected, and the products and sums add nine more.
  error = total[0].mul_add(48.0 * rounding, F32(2.0 * nanometer_error) / F32(nanometers_per_mm))
  (off_x, off_y) = (x - (x + whole_bias - whole_bias), y - (y + whole_bias - whole_bias))
  if greater(off_x.abs(), off_y.abs()) >= 0.5 - error { return none }
  @beside(anchor_of(index), x, y)
}

pub inline fn Narrow.distance_of(self, tape: Tape, index: StepIndex) -> Nanometers {
  claim @brackets(index, result)

  lengths = @row(tape, index / steps_per_row).lengths()
  way = ways_from_anchor[index % steps_per_chord]
  offset = Int(sum(lanes_of(k => F64(way[k]) * lengths[k])))
  recorded = @start + @along(anchor_of(index / steps_per_row)) + offset

  // A checkpoint relies on this, to be sure that an estimate is never used in its place.
  if not @brackets(index, recorded) { panic("a point isn't between its anchors") }
  recorded
}

pub inline fn Narrow.step(self, tape: Tape, index: StepIndex) -> Step {
  @walk(tape, index / steps_per_row).step(index % steps_per_row)
}

pub inline fn Narrow.step_reaching(self, tape: Tape, distance: Nanometers) -> Step {
  var row = @row_near(distance)
  for _ in 0..2 {
    if @walk(tape, row).step_reaching(distance) is some(step) { return step }
    row ^= 1
  }

  panic("a chord's rows don't meet")
}

// Returns how many rows come before a distance, with a fraction. It takes a chord's two rows to be
// equally long, so near the middle of one it may be off by a little.
pub inline fn Narrow.rows_before(self, recorded: Nanometers) -> F64 {
  chord = @chord_at(recorded)
  length = max(@along(chord + 1) - @along(chord), 1)
  2.0 * (F64(chord) + F64(recorded - @start - @along(chord)) / F64(length))
}

// Returns the row that holds a distance, or near the middle of a chord perhaps its other row.
pub inline fn Narrow.row_near(self, recorded: Nanometers) -> RowIndex {
  chord = @chord_at(recorded)
  2 * chord + Int(2 * (recorded - @start) > @along(chord) + @along(chord + 1))
}

inline fn Narrow.chord_at(self, recorded: Nanometers) -> ChordIndex {
  lowest_mark = (recorded - @start) << along_shift
  masks.bitmask_x16(k => @marks[k + 1] < lowest_mark).count_ones()
}

// A row's steps, and where each of them ends, measured from its anchor.
type Walk {
  anchor: Point,
  anchor_distance: Nanometers,
  row: Row,
  lengths: [F64; lane_count],
  x: [F32; lane_count],
  y: [F32; lane_count],
  along: [F64; lane_count],
}

inline fn Narrow.walk(self, tape: Tape, index: RowIndex) -> Walk {
  row = @row(tape, index)
  lengths = row.lengths()
  anchor = anchor_of(index)
  Walk {
    anchor: Point { x: @origin.x + @x[anchor], y: @origin.y + @y[anchor] },
    anchor_distance: @start + @along(anchor),
    row,
    lengths,
    x: ends(row.as_floats().dx, F32(index % 2)),
    y: ends(row.as_floats().dy, F32(index % 2)),
    along: ends(lengths, F64(index % 2)),
  }
}

inline fn Walk.step(self, lane: Int) -> Step {
  to = Point { x: @anchor.x + Int(@x[lane]), y: @anchor.y + Int(@y[lane]) }
  end = @anchor_distance + Int(@along[lane])
  from = Point { x: to.x - Int(@row.dx[lane]), y: to.y - Int(@row.dy[lane]) }
  Step { from, to, start: end - Int(@lengths[lane]), end }
}

inline fn Walk.step_reaching(self, distance: Nanometers) -> Step? {
  wanted = F64(distance - @anchor_distance)
  lane = masks.bitmask_x16(k => @along[k] < wanted).count_ones()
  if lane == lane_count { return none }
  step = @step(lane)
  if step.start <= distance { step } else { none }
}
