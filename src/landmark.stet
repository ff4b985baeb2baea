// Finds where a route passes a landmark.
//
// The gap between the route and the landmark falls and rises along the way, and a pass is the
// bottom of a dip. Two dips are separate passes if the gap between them rises above both by more
// than the landmark's wobble. The radius only chooses which passes are reported, so the legs of a
// hairpin stay separate even if the whole turn is inside it.

import ./block { steps_per_block }
import ./geometry { Distance, Nanometers, Point }
import ./route { Route }
import ./tree { Bounds }

// More than a measuring bicycle weaves, and less than the tightest turnaround.
const usual_wobble = 250

// This many millimeters exceed any float error in a gap, which so can never split a pass.
const float_slack = 0.001

pub data Landmark {
  position: Point,

  // How near the course has to come.
  radius: Distance,

  // How far the course can back away without starting another pass. If it's none, that's 250 mm,
  // or the radius if that's less.
  wobble: Distance? = none,
}

pub data RecordedPass { recorded: Nanometers, position: Point, gap: Distance }

// A spot that's some fraction of the way along a step, and its gap from the landmark.
type Sample { step: Size, fraction: F64, gap: F64 }

// Follows the gap along the route. While it's in a dip, `extreme` is the nearest sample of that
// dip, and otherwise it's the farthest since the last one.
type DipFinder { wobble: F64, is_in_dip: Bool, extreme: Sample, bottoms: List<Sample> }

const far_away = Sample { step: 0, fraction: 0.0, gap: F64.infinity() }

// Returns the passes in order along the route.
pub fn find_passes(route: Route, landmark: Landmark) -> List<RecordedPass> {
  wobble = landmark.wobble else min(usual_wobble, landmark.radius)
  var dips = DipFinder {
    wobble: F64(wobble) + float_slack,
    is_in_dip: false,
    extreme: far_away,
    bottoms: [],
  }

  // Anything beyond this reach ends every pass that's reported, so it doesn't matter how far it is.
  // The extra millimeter allows for the rounding of gaps.
  reach = landmark.radius + wobble + 1
  var next_block = 0
  for index in route.blocks_in(Bounds.around(landmark.position, reach)) {
    if index != next_block { dips.add(far_away) }
    dips.add_block(route, index, landmark.position)
    next_block = index + 1
  }

  dips.add(far_away)
  dips.bottoms.filter_map(bottom => pass_within(route, bottom, landmark.radius))
}

fn pass_within(route: Route, bottom: Sample, radius: Distance) -> RecordedPass? {
  gap = try bottom.gap.round().to_int(0, radius)
  step = route.step(bottom.step)
  recorded = step.distance_at(bottom.fraction)
  RecordedPass { recorded, position: step.position_at(recorded), gap }
}

// Along a straight step the gap can only fall and then rise, so it's enough to sample the ends, and
// the spot that's abreast of the landmark if there is one.
fn DipFinder.add_block(edit self, route: Route, index: Size, landmark: Point) {
  steps = route.block(index)
  first = steps.first_point()
  first_step = index * steps_per_block

  // These are measured from the landmark, and are whole numbers that an F64 holds exactly.
  var x = F64(first.x - landmark.x), y = F64(first.y - landmark.y)
  @add(Sample { step: first_step, fraction: 0.0, gap: (x * x + y * y).sqrt() })

  // Such a block has no dip or peak inside it. Its far end is the next block's first point, which
  // is either sampled there or out of reach.
  if index + 1 < route.block_count() and steps.is_monotonic_from(landmark) { return }

  steps.each_step((offset, dx, dy) => {
    step = first_step + offset
    (ahead, squared_length) = (-(x * dx + y * dy), dx * dx + dy * dy)
    if 0.0 < ahead < squared_length {
      aside = x * dy - y * dx
      @add(Sample {
        step,
        fraction: ahead / squared_length,
        gap: (aside * aside / squared_length).sqrt(),
      })
    }

    (x, y) = (x + dx, y + dy)
    @add(Sample { step, fraction: 1.0, gap: (x * x + y * y).sqrt() })
  })
}

inline fn DipFinder.add(edit self, sample: Sample) {
  if @is_in_dip {
    if sample.gap < @extreme.gap {
      @extreme = sample
    } else if sample.gap > @extreme.gap + @wobble {
      @bottoms.push(@extreme)
      (@is_in_dip, @extreme) = (false, sample)
    }
  } else if sample.gap > @extreme.gap {
    @extreme = sample
  } else if sample.gap < @extreme.gap - @wobble {
    (@is_in_dip, @extreme) = (true, sample)
  }
}
