// Finds the dips in the gap to a landmark by following chords, and decodes only their bottoms.
//
// If the course is never more than `error` from its chords, then neither is its gap from theirs. So
// unless a rise or a fall comes within twice that of the wobble, the chords have the same dips as
// the course, and each dip's true bottom is where the chords are within twice that of their own. A
// chord that drifts too far to be of use, as at a corner, is replaced by its steps.

import hint
import masks
import cpu/simd512
import ./gaps { Leg, Legs, Sample, far_away, gap_at }
import ./geometry { Point }
import ./lanes { fold, greater, lane_count, lanes_of, lesser }
import ./narrow {
  Narrow, RowIndex, chord_count, max_step_length, rows_per_section, steps_per_chord, steps_per_row,
  steps_per_section,
}
import ./route { Route }
import ./tree { Bounds }

// A dip in the chords' gap. Its places are indexes of points.
type Dip {
  from: Size,   // A peak before it.
  first: Size,  // These two enclose the turns whose gaps are within twice the error of the least.
  last: Size,
  gap: F64,
}

// While this is in a dip, `dip.gap` is the least gap of that dip. Otherwise it's the greatest since
// the last one, which is at `dip.from`.
type Sketch {
  target: Point,
  radius: F64,
  wobble: F64,
  max_drift: u8,
  float_error: F64,
  error: F64,
  closest_call: F64 = F64.infinity(),  // How near any rise or fall has come to the wobble.
  is_nearing: Bool = true,
  is_in_dip: Bool = false,
  dip: Dip = Dip { from: 0, first: 0, last: 0, gap: F64.infinity() },
  bottoms: List<Sample> = [],
}

// Returns what dips.bottoms would, though it may leave out those beyond the radius. It returns none
// if the area has a wide section, or if float error makes it too close to call.
pub fn bottoms(
  route: Route,
  target: Point,
  area: Bounds,
  radius: F64,
  wobble: F64,
) -> List<Sample>? {
  max_drift = u8((wobble / 3.0).to_int_clamped(0, narrow.unknown_drift - 1))
  trace_route(route, target, area, radius, wobble, max_drift)
    else trace_route(route, target, area, radius, wobble, 0)
}

// Follows the chords that drift by at most `max_drift`, and the steps of the rest.
simd fn trace_route(
  route: Route,
  target: Point,
  area: Bounds,
  radius: F64,
  wobble: F64,
  max_drift: u8,
) -> List<Sample>? {
  simd512.enable()
  float_error = (radius + wobble + F64(steps_per_section) * max_step_length) * 16.0 * F64.epsilon()
  var sketch = Sketch { target, radius, wobble, max_drift, float_error, error: float_error }
  var next_section = 0, end_gap = F64.infinity()
  for index in route.sections_in(area) {
    :narrow(section) = route.sections[index] else return none
    if index != next_section {
      sketch.leave(route, next_section * steps_per_section, end_gap)
      sketch.dip.from = index * steps_per_section
    }

    sketch.follow_section(route, section, index * steps_per_section)
    (x, y) = section.middle_from(rows_per_section, target)
    (next_section, end_gap) = (index + 1, gap_at(x, y))
  }

  sketch.leave(route, next_section * steps_per_section, end_gap)
  if sketch.closest_call > 2.0 * sketch.error { sketch.bottoms } else { none }
}

// Ends a run of sections, after which the course is out of the area or over.
inline fn Sketch.leave(edit self, route: Route, end: Size, gap: F64) {
  if gap == F64.infinity() { return }
  if @is_nearing { @turn(route, end, gap) }
  if @is_in_dip { @close(route, end) }
  (@is_nearing, @is_in_dip, @dip.gap) = (true, false, F64.infinity())
}

inline fn Sketch.follow_section(edit self, route: Route, section: Narrow, first: Size) {
  chords = section.chords_from(@target)
  if section.greatest_drift <= @max_drift {
    @error = max(@error, F64(section.greatest_drift) + @float_error)
    @follow(route, chords, 0, chord_count, first, steps_per_chord)
    return
  }

  wild = masks.bitmask_x16(k => section.drift(k) > @max_drift)
  var drift = 0
  for k in 0..chord_count {
    drift = max(drift, if section.drift(k) > @max_drift { 0 } else { section.drift(k) })
  }

  @error = max(@error, F64(drift) + @float_error)
  var rest = u32(wild) | (1 << chord_count), from = 0
  loop {
    to = rest.trailing_zeros()
    @follow(route, chords, from, to, first, steps_per_chord)
    if to == chord_count { return }
    @follow_steps(route, section, to, first)
    (rest, from) = (rest & (rest - 1), to + 1)
  }
}

simd fn Sketch.follow_steps(edit self, route: Route, section: Narrow, chord: Int, first: Size) {
  hint.no_inline()
  simd512.enable()
  for row in 2 * chord..2 * chord + 2 {
    steps = section.steps_from(route.tape, row, @target)
    @follow(route, steps, 0, lane_count, first + row * steps_per_row, 1)
  }
}

// Visits each place in some of the legs where the gap turns from falling to rising, or back.
inline fn Sketch.follow(
  edit self,
  route: Route,
  legs: Legs,
  from: Int,
  to: Int,
  first: Size,
  steps_per_leg: Size,
) {
  if from == to { return }
  nearing = legs.nearing()
  (at_start, at_end) = (u32(nearing.at_start), u32(nearing.at_end))
  before = ((at_end << 1) & ~(u32(1) << from)) | (u32(Int(@is_nearing)) << from)
  (at_corner, within) = (at_start ^ before, at_start & ~at_end)
  @is_nearing = (at_end >> (to - 1)) & 1 == 1

  var turning = (at_corner | within) & ((u32(1) << to) - (u32(1) << from))
  while turning != 0 {
    lane = turning.trailing_zeros()
    (leg, start) = (legs.leg(lane), first + lane * steps_per_leg)
    if (at_corner >> lane) & 1 == 1 { @turn(route, start, gap_at(leg.x, leg.y)) }
    if (within >> lane) & 1 == 1 {
      foot = leg.abreast(start)
      @turn(
        route,
        start + (foot.fraction * F64(steps_per_leg)).to_int_clamped(0, steps_per_leg - 1),
        foot.gap,
      )
    }

    turning &= turning - 1
  }
}

inline fn Sketch.turn(edit self, route: Route, at: Size, gap: F64) {
  rise = gap - @dip.gap
  if not @is_in_dip {
    @closest_call = min(@closest_call, (rise + @wobble).abs())
    if -rise > @wobble {
      (@is_in_dip, @dip.first, @dip.last, @dip.gap) = (true, at, at, gap)
    } else if rise > 0.0 {
      (@dip.from, @dip.gap) = (at, gap)
    }

    return
  }

  @closest_call = min(@closest_call, (rise - @wobble).abs())
  if rise > @wobble {
    @close(route, at)
    (@is_in_dip, @dip.from, @dip.gap) = (false, at, gap)
  } else if rise <= 2.0 * @error {
    if rise < -2.0 * @error { @dip.first = at }
    (@dip.last, @dip.gap) = (at, min(@dip.gap, gap))
  }
}

// Ends the dip at a peak, and finds its true bottom unless that's sure to be beyond the radius.
inline fn Sketch.close(edit self, route: Route, to: Size) {
  if @dip.gap - @error <= @radius + 0.5 { @bottoms.push(@find_bottom(route, to)) }
}

simd fn Sketch.find_bottom(self, route: Route, to: Size) -> Sample {
  hint.no_inline()
  simd512.enable()

  // Beyond the dip's first and last turns, the chords stay above this once they've risen to it.
  ceiling = @dip.gap + 2.0 * @error
  (lowest, highest) = (@dip.from / steps_per_row, (to - 1) / steps_per_row)
  var low = min(@dip.first / steps_per_row, highest), high = min(@dip.last / steps_per_row, highest)
  while low > lowest and not @starts_above(route, low, ceiling) { low -= 1 }
  while high < highest and not @starts_above(route, high + 1, ceiling) { high += 1 }

  var best = far_away
  if @dip.from == 0 and low == 0 {
    (x, y) = narrow_at(route, 0).middle_from(0, @target)
    best = Sample { step: 0, fraction: 0.0, gap: gap_at(x, y) }
  }

  // F32s pick out the steps that are worth sampling. Their error grows with the numbers involved.
  magnitude = F32(ceiling + max_step_length)
  var limit = F32.infinity()
  for row in low..=high {
    first = row * steps_per_row
    steps = narrow_at(route, row).steps_near(route.tape, row % rows_per_section, @target)
    (from_lane, to_lane) = (i32(max(@dip.from - first, 0)), i32(min(to - first, lane_count)))
    squares = lanes_of(k => {
      (x, y) = (F32(steps.anchor_x) + steps.x[k], F32(steps.anchor_y) + steps.y[k])
      (dx, dy) = (steps.dx[k], steps.dy[k])
      ahead = -x.mul_add(dx, y * dy)
      fraction = lesser(greater(ahead / greater(dx.mul_add(dx, dy * dy), 1.0), 0.0), 1.0)
      (near_x, near_y) = (fraction.mul_add(dx, x), fraction.mul_add(dy, y))

      // A step that's leaving is nearest at its start, which belongs to the step before.
      counts = (ahead >= magnitude * -0.00390625) & (from_lane <= i32(k)) & (i32(k) < to_lane)
      if counts { near_x.mul_add(near_x, near_y * near_y) } else { F32.infinity() }
    })

    reach = fold(squares, lesser).sqrt() + magnitude * 0.000002
    limit = lesser(limit, reach * reach)
    var worthwhile = masks.bitmask_x16(k => (squares[k] <= limit) & (squares[k] < F32.infinity()))
    while worthwhile != 0 {
      lane = worthwhile.trailing_zeros()
      steps.leg(lane).each_sample(first + lane, sample => {
        if sample.gap < best.gap { best = sample }
      })

      worthwhile &= worthwhile - 1
    }
  }

  best
}

// Whether the chords are known to be farther than `ceiling` from the target where a row starts.
inline fn Sketch.starts_above(self, route: Route, row: Size, ceiling: F64) -> Bool {
  section = narrow_at(route, row)
  (x, y) = section.middle_from(row % rows_per_section, @target)
  is_known = (row % 2 == 0) | (section.drift(row % rows_per_section / 2) <= @max_drift)
  is_known & (x * x + y * y > ceiling * ceiling)
}

inline fn narrow_at(route: Route, row: Size) -> read Narrow {
  :narrow(section) = route.sections[row / rows_per_section] else panic("a dip has a wide section")
  section
}
