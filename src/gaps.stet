// The gap between a landmark and straight lines. Positions here are measured from the landmark, and
// are whole millimeters that an F64 holds exactly.

import masks
import ./lanes { lane_count, lanes_of }

// A spot that's some fraction of the way along a step, and its gap from the landmark.
pub data Sample { step: Size, fraction: F64, gap: F64 }

pub const far_away = Sample { step: 0, fraction: 0.0, gap: F64.infinity() }

// A step or a chord: where it starts, and how far it moves.
pub data Leg { x: F64, y: F64, dx: F64, dy: F64 }

// The nearest spot of a dip, and the step that it's on.
pub data Bottom { leg: Leg, sample: Sample }

// Sixteen legs, end to end.
pub data Legs {
  x: [F64; lane_count],
  y: [F64; lane_count],
  dx: [F64; lane_count],
  dy: [F64; lane_count],
}

// A bit for each leg that's getting nearer to the landmark at its start, and at its end.
pub data Nearing { at_start: u16, at_end: u16 }

pub inline fn gap_at(x: F64, y: F64) -> F64 { (x * x + y * y).sqrt() }

pub inline fn Leg.start(self, step: Size) -> Sample {
  Sample { step, fraction: 0.0, gap: gap_at(@x, @y) }
}

// Returns the spot on the leg's line that's abreast of the landmark.
pub inline fn Leg.abreast(self, step: Size) -> Sample {
  aside = @x * @dy - @y * @dx
  Sample { step, fraction: @ahead() / @squared(), gap: (aside * aside / @squared()).sqrt() }
}

// Along a straight step the gap can only fall and then rise, so it's enough to sample the spot
// that's abreast of the landmark, if there is one, and the end. The start is the last step's end.
pub inline fn Leg.each_sample(self, step: Size, visit: fn(Sample)) {
  if 0.0 < @ahead() < @squared() { visit(@abreast(step)) }
  visit(Sample { step, fraction: 1.0, gap: gap_at(@x + @dx, @y + @dy) })
}

// Returns the first of each_sample's samples that has the least gap.
pub inline fn Leg.nearest(self, step: Size) -> Sample {
  (foot, end_gap) = (@abreast(step), gap_at(@x + @dx, @y + @dy))
  is_foot = (0.0 < @ahead()) & (@ahead() < @squared()) & (foot.gap <= end_gap)
  Sample {
    step,
    fraction: if is_foot { foot.fraction } else { 1.0 },
    gap: if is_foot { foot.gap } else { end_gap },
  }
}

inline fn Leg.ahead(self) -> F64 { -(@x * @dx + @y * @dy) }

inline fn Leg.squared(self) -> F64 { @dx * @dx + @dy * @dy }

pub inline fn Legs.leg(self, lane: Int) -> Leg {
  Leg { x: @x[lane], y: @y[lane], dx: @dx[lane], dy: @dy[lane] }
}

pub inline fn Legs.nearing(self) -> Nearing {
  at_start = lanes_of(k => @x[k].mul_add(@dx[k], @y[k] * @dy[k]))
  at_end = lanes_of(k => @dx[k].mul_add(@dx[k], @dy[k].mul_add(@dy[k], at_start[k])))
  Nearing {
    at_start: masks.bitmask_x16(k => at_start[k] < 0.0),
    at_end: masks.bitmask_x16(k => at_end[k] < 0.0),
  }
}

// Whether the legs never turn from nearing the landmark to leaving it, or back.
pub inline fn Nearing.is_monotonic(self) -> Bool { @at_end == 0xffff or @at_start == 0 }
