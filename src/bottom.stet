// Finds the very spot at the bottom of a dip that sketch.stet has outlined.

import masks
import cpu/simd512
import ./chord { max_step_length, steps_per_row }
import ./gaps { Leg, Sample, far_away }
import ./geometry { Point }
import ./lanes { fold, greater, lane_count, lanes_of, lesser, rounding }
import ./narrow { NearSteps, rows_per_section }
import ./route { Route }
import ./sketch { Dip }

// Each lane's nearest step so far, as judged by F32s.
type Leaders {
  squares: [F32; lane_count] = [F32.infinity(); lane_count],  // The squares of their gaps.
  runners_up: [F32; lane_count] = [F32.infinity(); lane_count],  // The next least in each lane.
  rows: [u32; lane_count] = [0; lane_count],  // These count from the first row that's searched.
  x: [F32; lane_count] = [0.0; lane_count],
  y: [F32; lane_count] = [0.0; lane_count],
  dx: [F32; lane_count] = [0.0; lane_count],
  dy: [F32; lane_count] = [0.0; lane_count],
}

// An F32 holds any whole number up to this.
const greatest_exact = F32(1 << 24)

// The most that a rough gap is off by, as a share of how far from the target its step may start.
const gap_error = 8.0 * rounding

// Returns the first of the dip's nearest spots.
pub inline fn find(route: Route, target: Point, outline: Dip) -> Sample {
  // The points that fill out the last section would all tie with the finish.
  dip = Dip { ..outline, to: min(outline.to, route.point_count - 1) }
  (low, high) = rows_to_search(route, target, dip)
  if low > 0 and standout(route, target, dip, low, high) is some(bottom) { return bottom }
  sample_every_step(
    route,
    target,
    max(dip.from, low * steps_per_row),
    min(dip.to, (high + 1) * steps_per_row),
  )
}

// Returns the first and the last row that could hold the bottom.
inline fn rows_to_search(route: Route, target: Point, dip: Dip) -> (Size, Size) {
  (lowest, highest) = (dip.from / steps_per_row, (dip.to - 1) / steps_per_row)
  var low = min(dip.first / steps_per_row, highest)
  var high = min(dip.last / steps_per_row, highest) + 1

  // There's a bit for each row of the section that starts above the ceiling.
  section = low / rows_per_section
  above = route.narrow_section(section).rows_above(target, dip.ceiling, dip.max_drift)
  earlier = above <<% (rows_per_section - 1 - low % rows_per_section)
  later = above >> (high % rows_per_section)
  if (earlier != 0) & (later != 0) & (high / rows_per_section == section) {
    return (
      max(low - earlier.leading_zeros(), lowest),
      min(high + later.trailing_zeros() - 1, highest),
    )
  }

  while low > lowest and not starts_above(route, target, dip, low) { low -= 1 }
  while high <= highest and not starts_above(route, target, dip, high) { high += 1 }
  (low, high - 1)
}

simd fn starts_above(route: Route, target: Point, dip: Dip, row: Size) -> Bool {
  above =
    route.narrow_section(row / rows_per_section).rows_above(target, dip.ceiling, dip.max_drift)
  (above >> (row % rows_per_section)) & 1 == 1
}

// Returns the bottom, if one step is nearer than all the rest by more than F32s could be wrong.
inline fn standout(route: Route, target: Point, dip: Dip, low: Size, high: Size) -> Sample? {
  // A step that could be the nearest starts within this of the target.
  magnitude = F32(dip.ceiling + max_step_length)
  if magnitude > greatest_exact / 2.0 or high - low > u32.max_value() { return none }

  var leaders = Leaders {}
  for row in low..=high {
    steps = steps_of(route, row, target)
    x = lanes_of(k => F32(steps.anchor_x) + steps.x[k])
    y = lanes_of(k => F32(steps.anchor_y) + steps.y[k])
    from_lane = i32(max(dip.from - row * steps_per_row, 0))
    to_lane = i32(min(dip.to - row * steps_per_row, lane_count))
    squares = lanes_of(k => {
      square = rough_square_gap(x[k], y[k], steps.dx[k], steps.dy[k], magnitude)
      if (from_lane <= i32(k)) & (i32(k) < to_lane) { square } else { F32.infinity() }
    })

    best = leaders.squares
    leaders = Leaders {
      squares: lanes_of(k => lesser(squares[k], best[k])),
      runners_up: lanes_of(k => lesser(greater(squares[k], best[k]), leaders.runners_up[k])),
      rows: where_less<u32>(squares, best, [u32(row - low); lane_count], leaders.rows),
      x: where_less(squares, best, x, leaders.x),
      y: where_less(squares, best, y, leaders.y),
      dx: where_less(squares, best, steps.dx, leaders.dx),
      dy: where_less(squares, best, steps.dy, leaders.dy),
    }
  }

  lane = try leaders.clear_winner(magnitude)
  (x, y) = (F64(leaders.x[lane]), F64(leaders.y[lane]))
  leg = Leg { x, y, dx: F64(leaders.dx[lane]), dy: F64(leaders.dy[lane]) }
  leg.nearest((low + leaders.rows[lane]) * steps_per_row + lane)
}

// Returns the square of a step's least gap. A step that's surely leaving is nearest at its start,
// which belongs to the step before, and so it gets infinity.
inline fn rough_square_gap(x: F32, y: F32, dx: F32, dy: F32, magnitude: F32) -> F32 {
  ahead = -x.mul_add(dx, y * dy)
  fraction = lesser(greater(ahead / greater(dx.mul_add(dx, dy * dy), 1.0), 0.0), 1.0)
  (near_x, near_y) = (fraction.mul_add(dx, x), fraction.mul_add(dy, y))
  may_be_nearing = ahead >= magnitude * (-4.0 * rounding * F32(max_step_length))
  if may_be_nearing { near_x.mul_add(near_x, near_y * near_y) } else { F32.infinity() }
}

// Takes each lane from `chosen` where a is less than b, and from `other` elsewhere.
inline fn where_less<T: Addable>(
  a: [F32; lane_count],
  b: [F32; lane_count],
  chosen: [T; lane_count],
  other: [T; lane_count],
) -> [T; lane_count] {
  lanes_of<T>(k => if a[k] < b[k] { chosen[k] } else { other[k] })
}

inline fn Leaders.clear_winner(self, magnitude: F32) -> Int? {
  least = fold(@squares, lesser)
  reach = least.sqrt() + magnitude * (2.0 * gap_error)
  if masks.bitmask_x16(k => @squares[k] <= reach * reach).count_ones() != 1 { return none }
  if masks.bitmask_x16(k => @runners_up[k] <= reach * reach) != 0 { return none }

  // This is the lane that's counted above, but needn't wait for the square root.
  masks.bitmask_x16(k => @squares[k] == least).trailing_zeros()
}

inline fn steps_of(route: Route, row: Size, target: Point) -> NearSteps {
  section = route.narrow_section(row / rows_per_section)
  section.steps_near(route.tape, row % rows_per_section, target)
}

// Searches the steps between two points.
simd fn sample_every_step(route: Route, target: Point, from: Size, to: Size) -> Sample {
  require from < to  // With no step to sample, the pass would be silently lost.

  simd512.enable()
  var best = far_away
  for row in from / steps_per_row..to.ceil_div(steps_per_row) {
    steps = steps_of(route, row, target)
    for step in max(from, row * steps_per_row)..min(to, (row + 1) * steps_per_row) {
      leg = steps.leg(step % steps_per_row)
      if step == 0 { best = leg.start(0) }
      leg.each_sample(step, sample => {
        if sample.is_nearer_than(best) { best = sample }
      })
    }
  }

  best
}
