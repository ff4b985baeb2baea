// The gap between a landmark and straight lines. Positions here are measured from the landmark, and
// are whole millimeters that an F64 holds exactly.

import masks
import ./lanes { lane_count, lanes_of, lesser }
import ./squared_gap { SquaredGap }

// This many millimeters exceed any float error in the difference of two gaps.
pub const float_slack = 0.001

// A step or a chord: where it starts, and how far it moves.
pub data Leg { x: F64, y: F64, dx: F64, dy: F64 }

// A spot that's some fraction of the way along a leg, and its gap from the landmark. Unless it's
// abreast of the landmark, it's one of the leg's ends. `rank` is that of the leg's first point.
pub data Sample { leg: Leg, rank: Size, fraction: F64, gap: F64, is_abreast: Bool = false }

// This stands for any part of the course that's out of reach.
pub const far_away = Sample {
  leg: Leg { x: 0.0, y: 0.0, dx: 0.0, dy: 0.0 },
  rank: 0,
  fraction: 0.0,
  gap: F64.infinity(),
}

// Sixteen legs, end to end.
pub data Legs {
  x: [F64; lane_count],
  y: [F64; lane_count],
  dx: [F64; lane_count],
  dy: [F64; lane_count],
}

// A bit for each leg that's getting nearer to the landmark at its start, and at its end.
pub data Nearing { at_start: u16, at_end: u16 }

pub inline fn gap_at(x: F64, y: F64) -> F64 { (x * x + y * y).sqrt() }

// This is exact. Two spots that are equally near can have different floats, and two that aren't can
// have the same.
pub inline fn Sample.is_nearer_than(self, other: Sample) -> Bool {
  if @gap >= other.gap + float_slack { return false }
  if @gap < other.gap - float_slack { return true }

  // A stop can repeat one point thousands of times.
  if not (@is_abreast or other.is_abreast) and @end() == other.end() { return false }
  @squared_gap().is_less(other.squared_gap())
}

inline fn Sample.squared_gap(self) -> SquaredGap {
  if @is_abreast {
    return SquaredGap.of_line(Int(@leg.x), Int(@leg.y), Int(@leg.dx), Int(@leg.dy))
  }

  (x, y) = @end()
  SquaredGap.of_point(Int(x), Int(y))
}

// Returns where a spot that isn't abreast is.
inline fn Sample.end(self) -> (F64, F64) {
  (@leg.x + @fraction * @leg.dx, @leg.y + @fraction * @leg.dy)
}

pub inline fn Leg.start(self, rank: Size) -> Sample {
  Sample { leg: self, rank, fraction: 0.0, gap: gap_at(@x, @y) }
}

// Returns the spot on the leg's line that's abreast of the landmark.
pub inline fn Leg.abreast(self, rank: Size) -> Sample {
  aside = @x * @dy - @y * @dx
  gap = (aside * aside / @squared()).sqrt()

  // On a very long leg, rounding can put a spot that's just short of the end past it.
  Sample { leg: self, rank, fraction: lesser(@ahead() / @squared(), 1.0), gap, is_abreast: true }
}

// Along a straight step the gap can only fall and then rise, so it's enough to sample the spot
// that's abreast of the landmark, if there is one, and the end. The start is the last step's end.
pub inline fn Leg.each_sample(self, rank: Size, visit: fn(Sample)) {
  if @comes_abreast() { visit(@abreast(rank)) }
  visit(Sample { leg: self, rank, fraction: 1.0, gap: gap_at(@x + @dx, @y + @dy) })
}

// Returns the nearest of each_sample's samples.
pub inline fn Leg.nearest(self, rank: Size) -> Sample {
  (foot, end_gap) = (@abreast(rank), gap_at(@x + @dx, @y + @dy))
  is_foot = @comes_abreast()
  Sample {
    leg: self,
    rank,
    fraction: if is_foot { foot.fraction } else { 1.0 },
    gap: if is_foot { foot.gap } else { end_gap },
    is_abreast: is_foot,
  }
}

// Whether the leg is getting nearer to the landmark at its start, and farther at its end.
inline fn Leg.comes_abreast(self) -> Bool {
  @retreat_at(@x, @y) < 0.0 and @retreat_at(@x + @dx, @y + @dy) > 0.0
}

// Returns x * dx + y * dy. Its sign is exact, since what one product loses to rounding is added
// back.
inline fn Leg.retreat_at(self, x: F64, y: F64) -> F64 {
  rounded = y * @dy
  x.mul_add(@dx, rounded) + y.mul_add(@dy, -rounded)
}

inline fn Leg.ahead(self) -> F64 { -(@x * @dx + @y * @dy) }

inline fn Leg.squared(self) -> F64 { @dx * @dx + @dy * @dy }

pub inline fn Legs.leg(self, lane: Int) -> Leg {
  Leg { x: @x[lane], y: @y[lane], dx: @dx[lane], dy: @dy[lane] }
}

pub inline fn Legs.nearing(self) -> Nearing {
  at_start = lanes_of(k => @x[k].mul_add(@dx[k], @y[k] * @dy[k]))
  at_end = lanes_of(k => @dx[k].mul_add(@dx[k], @dy[k].mul_add(@dy[k], at_start[k])))
  Nearing {
    at_start: masks.bitmask_x16(k => at_start[k] < 0.0),
    at_end: masks.bitmask_x16(k => at_end[k] < 0.0),
  }
}

// Whether the legs never turn from nearing the landmark to leaving it, or back.
pub inline fn Nearing.is_monotonic(self) -> Bool { @at_end == 0xffff or @at_start == 0 }
