// Finds where a route passes a landmark.
//
// The gap between the route and the landmark falls and rises along the way, and a pass is the
// bottom of a dip. Two dips are separate passes if the gap between them rises above both by more
// than the landmark's wobble. The radius only chooses which passes are reported, so the legs of a
// hairpin stay separate even if the whole turn is inside it.

import cpu/simd512
import ./block { steps_per_block }
import ./geometry { Distance, Nanometers, Point }
import ./narrow { Narrow, chord_count, steps_per_row, steps_per_section }
import ./route { Route }
import ./tape { Tape }
import ./tree { Bounds }
import ./wide { Wide }

// More than a measuring bicycle weaves, and less than the tightest turnaround.
const usual_wobble = 250

// This many millimeters exceed any float error in a gap, which so can never split a pass.
const float_slack = 0.001

pub data Landmark {
  position: Point,

  // How near the course has to come.
  radius: Distance,

  // How far the course can back away without starting another pass. If it's none, that's 250 mm,
  // or the radius if that's less.
  wobble: Distance? = none,
}

pub data RecordedPass { recorded: Nanometers, position: Point, gap: Distance }

// A spot that's some fraction of the way along a step, and its gap from the landmark.
type Sample { step: Size, fraction: F64, gap: F64 }

// Follows the gap along the route. While it's in a dip, `extreme` is the nearest sample of that
// dip, and otherwise it's the farthest since the last one.
type DipFinder { wobble: F64, is_in_dip: Bool, extreme: Sample, bottoms: List<Sample> }

const far_away = Sample { step: 0, fraction: 0.0, gap: F64.infinity() }

// Returns the passes in order along the route.
pub fn find_passes(route: Route, landmark: Landmark) -> List<RecordedPass> {
  wobble = landmark.wobble else min(usual_wobble, landmark.radius)
  var dips = DipFinder {
    wobble: F64(wobble) + float_slack,
    is_in_dip: false,
    extreme: far_away,
    bottoms: [],
  }

  // Anything beyond this reach ends every pass that's reported, so it doesn't matter how far it is.
  // The extra millimeter allows for the rounding of gaps.
  reach = landmark.radius + wobble + 1
  var next_section = 0
  for index in route.sections_in(Bounds.around(landmark.position, reach)) {
    if index != next_section { dips.add(far_away) }
    first_step = index * steps_per_section
    match route.sections[index] {
      :narrow(section) => dips.add_narrow(section, route.tape, first_step, landmark.position)
      :wide(section) => dips.add_wide(section, first_step, landmark.position)
    }

    next_section = index + 1
  }

  dips.add(far_away)
  dips.bottoms.filter_map(bottom => pass_within(route, bottom, landmark.radius))
}

fn pass_within(route: Route, bottom: Sample, radius: Distance) -> RecordedPass? {
  gap = try bottom.gap.round().to_int(0, radius)
  step = route.step(bottom.step)
  recorded = step.distance_at(bottom.fraction)
  RecordedPass { recorded, position: step.position_at(recorded), gap }
}

// A run of steps that only gets nearer to the landmark, or only farther, has no dip or peak inside
// it, so these two sample just its start. Its end is sampled as the start of the next run.
simd fn DipFinder.add_narrow(
  edit self,
  section: Narrow,
  tape: Tape,
  first_step: Size,
  landmark: Point,
) {
  simd512.enable()
  for row in 0..2 * chord_count {
    legs = section.row_from(tape, row, landmark)
    first = first_step + row * steps_per_row
    @add_point(first, 0.0, legs.x[0], legs.y[0])
    if legs.is_monotonic() { continue }
    for k in 0..steps_per_row {
      @add_step(first + k, legs.x[k], legs.y[k], legs.dx[k], legs.dy[k])
    }
  }
}

fn DipFinder.add_wide(edit self, section: Wide, first_step: Size, landmark: Point) {
  for index in 0..section.block_count() {
    steps = section.block(index)
    first = first_step + index * steps_per_block
    var x = F64(steps.first_point().x - landmark.x), y = F64(steps.first_point().y - landmark.y)
    @add_point(first, 0.0, x, y)

    // The last block may end the course, and then there's no next run.
    if index + 1 < section.block_count() and steps.is_monotonic_from(landmark) { continue }
    steps.each_step((offset, dx, dy) => {
      @add_step(first + offset, x, y, dx, dy)
      (x, y) = (x + dx, y + dy)
    })
  }
}

// Along a straight step the gap can only fall and then rise, so it's enough to sample the ends, and
// the spot that's abreast of the landmark if there is one. x and y are the step's start, measured
// from the landmark, and are whole numbers that an F64 holds exactly.
inline fn DipFinder.add_step(edit self, step: Size, x: F64, y: F64, dx: F64, dy: F64) {
  (ahead, squared_length) = (-(x * dx + y * dy), dx * dx + dy * dy)
  if 0.0 < ahead < squared_length {
    aside = x * dy - y * dx
    @add(Sample {
      step,
      fraction: ahead / squared_length,
      gap: (aside * aside / squared_length).sqrt(),
    })
  }

  @add_point(step, 1.0, x + dx, y + dy)
}

inline fn DipFinder.add_point(edit self, step: Size, fraction: F64, x: F64, y: F64) {
  @add(Sample { step, fraction, gap: (x * x + y * y).sqrt() })
}

inline fn DipFinder.add(edit self, sample: Sample) {
  if @is_in_dip {
    if sample.gap < @extreme.gap {
      @extreme = sample
    } else if sample.gap > @extreme.gap + @wobble {
      @bottoms.push(@extreme)
      (@is_in_dip, @extreme) = (false, sample)
    }
  } else if sample.gap > @extreme.gap {
    @extreme = sample
  } else if sample.gap < @extreme.gap - @wobble {
    (@is_in_dip, @extreme) = (true, sample)
  }
}
