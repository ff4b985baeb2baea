// Finds the very spot at the bottom of a dip that sketch.stet has outlined.

import hint
import masks
import cpu/simd512
import ./gaps { Bottom, Leg, Sample, far_away }
import ./geometry { Point }
import ./lanes { fold, greater, lane_count, lanes_of, lesser }
import ./narrow { Narrow, NearSteps, max_step_length, rows_per_section, steps_per_row }
import ./route { Route }

// The places here are indexes of points, and everything between the two peaks is in narrow
// sections.
pub data Dip {
  from: Size,  // The peaks on either side.
  to: Size,

  // The bottom is where the sketch is no higher than `ceiling`. Going outward from `first` and
  // `last`, once the sketch has risen above that it stays there.
  first: Size,
  last: Size,
  ceiling: F64,

  // The sketch followed the steps of any chord that drifts by more.
  max_drift: u8,
}

// Each lane's nearest step so far, as judged by F32s.
type Leaders {
  squares: [F32; lane_count] = [F32.infinity(); lane_count],  // The squares of their gaps.
  runners_up: [F32; lane_count] = [F32.infinity(); lane_count],  // The next least in each lane.
  rows: [u32; lane_count] = [0; lane_count],  // These count from the first row that's searched.
  x: [F32; lane_count] = [0.0; lane_count],
  y: [F32; lane_count] = [0.0; lane_count],
  dx: [F32; lane_count] = [0.0; lane_count],
  dy: [F32; lane_count] = [0.0; lane_count],
}

// An F32 holds any whole number up to this.
const greatest_exact = F64(1 << 24)

// Returns the first of the dip's nearest spots.
pub inline fn find(route: Route, target: Point, outline: Dip) -> Bottom {
  // The points that fill out the last section would all tie with the finish.
  dip = Dip { ..outline, to: min(outline.to, route.point_count - 1) }
  (low, high) = rows_to_search(route, target, dip)
  if low > 0 and standout(route, target, dip, low, high) is some(bottom) { return bottom }
  sample_every_step(
    route,
    target,
    max(dip.from, low * steps_per_row),
    min(dip.to, (high + 1) * steps_per_row),
  )
}

// Returns the first and the last row that could hold the bottom.
inline fn rows_to_search(route: Route, target: Point, dip: Dip) -> (Size, Size) {
  (lowest, highest) = (dip.from / steps_per_row, (dip.to - 1) / steps_per_row)
  var low = min(dip.first / steps_per_row, highest)
  var high = min(dip.last / steps_per_row, highest) + 1

  // There's a bit for each row of the section that starts above the ceiling.
  var section = low / rows_per_section
  var above = route.narrow_section(section).rows_above(target, dip.ceiling, dip.max_drift)
  earlier = above <<% (rows_per_section - 1 - low % rows_per_section)
  later = above >> (high % rows_per_section)
  if (earlier != 0) & (later != 0) & (high / rows_per_section == section) {
    return (
      max(low - earlier.leading_zeros(), lowest),
      min(high + later.trailing_zeros() - 1, highest),
    )
  }

  hint.cold_path()
  while low > lowest and not starts_above(route, target, dip, low) { low -= 1 }
  while high <= highest and not starts_above(route, target, dip, high) { high += 1 }
  (low, high - 1)
}

simd fn starts_above(route: Route, target: Point, dip: Dip, row: Size) -> Bool {
  hint.no_inline()
  above =
    route.narrow_section(row / rows_per_section).rows_above(target, dip.ceiling, dip.max_drift)
  (above >> (row % rows_per_section)) & 1 == 1
}

// Returns the bottom, if one step is nearer than all the rest by more than F32s could be wrong.
inline fn standout(route: Route, target: Point, dip: Dip, low: Size, high: Size) -> Bottom? {
  // A step that could be the nearest starts within this of the target.
  magnitude = F32(dip.ceiling + max_step_length)
  if F64(magnitude) > greatest_exact / 2.0 or high - low > u32.max_value() { return none }

  var leaders = Leaders {}
  for row in low..=high {
    steps = route.narrow_section(row / rows_per_section)
      .steps_near(route.tape, row % rows_per_section, target)
    first = row * steps_per_row
    (from_lane, to_lane) = (i32(max(dip.from - first, 0)), i32(min(dip.to - first, lane_count)))
    x = lanes_of(k => F32(steps.anchor_x) + steps.x[k])
    y = lanes_of(k => F32(steps.anchor_y) + steps.y[k])
    squares = lanes_of(k => {
      (dx, dy) = (steps.dx[k], steps.dy[k])
      ahead = -x[k].mul_add(dx, y[k] * dy)
      fraction = lesser(greater(ahead / greater(dx.mul_add(dx, dy * dy), 1.0), 0.0), 1.0)
      (near_x, near_y) = (fraction.mul_add(dx, x[k]), fraction.mul_add(dy, y[k]))

      // A step that's surely leaving is nearest at its start, which belongs to the step before.
      may_be_nearing = ahead >= magnitude * (-2.0 * F32.epsilon() * F32(max_step_length))
      counts = may_be_nearing & (from_lane <= i32(k)) & (i32(k) < to_lane)
      if counts { near_x.mul_add(near_x, near_y * near_y) } else { F32.infinity() }
    })

    leaders = Leaders {
      squares: lanes_of(k => lesser(squares[k], leaders.squares[k])),
      runners_up: lanes_of(
        k => lesser(greater(squares[k], leaders.squares[k]), leaders.runners_up[k])
      ),
      rows: lanes_of<u32>(k => if squares[k] < leaders.squares[k] {
        u32(row - low)
      } else {
        leaders.rows[k]
      }),
      x: lanes_of(k => if squares[k] < leaders.squares[k] { x[k] } else { leaders.x[k] }),
      y: lanes_of(k => if squares[k] < leaders.squares[k] { y[k] } else { leaders.y[k] }),
      dx: lanes_of(k => if squares[k] < leaders.squares[k] { steps.dx[k] } else { leaders.dx[k] }),
      dy: lanes_of(k => if squares[k] < leaders.squares[k] { steps.dy[k] } else { leaders.dy[k] }),
    }
  }

  // Each of two gaps is off by at most eight roundings of the magnitude.
  least = fold(leaders.squares, lesser)
  reach = least.sqrt() + magnitude * (8.0 * F32.epsilon())
  rivals = masks.bitmask_x16(k => leaders.squares[k] <= reach * reach)
  if rivals.count_ones() != 1
      or masks.bitmask_x16(k => leaders.runners_up[k] <= reach * reach) != 0 {
    return none
  }

  lane = masks.bitmask_x16(k => leaders.squares[k] == least).trailing_zeros()
  leg = Leg {
    x: F64(leaders.x[lane]),
    y: F64(leaders.y[lane]),
    dx: F64(leaders.dx[lane]),
    dy: F64(leaders.dy[lane]),
  }

  Bottom { leg, sample: leg.nearest((low + leaders.rows[lane]) * steps_per_row + lane) }
}

// Searches the steps between two points.
simd fn sample_every_step(route: Route, target: Point, from: Size, to: Size) -> Bottom {
  hint.no_inline()
  simd512.enable()
  var best = Bottom { leg: Leg { x: 0.0, y: 0.0, dx: 0.0, dy: 0.0 }, sample: far_away }
  for row in from / steps_per_row..to.ceil_div(steps_per_row) {
    steps = route.narrow_section(row / rows_per_section)
      .steps_near(route.tape, row % rows_per_section, target)
    for step in max(from, row * steps_per_row)..min(to, (row + 1) * steps_per_row) {
      leg = steps.leg(step % steps_per_row)
      if step == 0 { best = Bottom { leg, sample: leg.start(0) } }
      leg.each_sample(step, sample => {
        if sample.gap < best.sample.gap { best = Bottom { leg, sample } }
      })
    }
  }

  best
}
