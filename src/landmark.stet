// Finds where a route passes a landmark.
//
// The gap between the route and the landmark falls and rises along the way, and a pass is the
// bottom of a dip. Two dips are separate passes if the gap between them rises above both by more
// than the landmark's wobble. The radius only chooses which passes are reported, so the legs of a
// hairpin stay separate even if the whole turn is inside it.

import ./dips
import ./gaps { Sample }
import ./geometry { Distance, Nanometers, Point }
import ./route { Route }
import ./sketch
import ./tree { Bounds }

// More than a measuring bicycle weaves, and less than the tightest turnaround.
const usual_wobble = 250

// This many millimeters exceed any float error in a gap, which so can never split a pass.
const float_slack = 0.001

pub data Landmark {
  position: Point,

  // How near the course has to come.
  radius: Distance,

  // How far the course can back away without starting another pass. If it's none, that's 250 mm,
  // or the radius if that's less.
  wobble: Distance? = none,
}

pub data RecordedPass { recorded: Nanometers, position: Point, gap: Distance }

// Returns the passes in order along the route.
pub fn find_passes(route: Route, landmark: Landmark) -> List<RecordedPass> {
  wobble = landmark.wobble else min(usual_wobble, landmark.radius)

  // Anything beyond this reach ends every pass that's reported, so it doesn't matter how far it is.
  // The extra millimeter allows for the rounding of gaps.
  area = Bounds.around(landmark.position, landmark.radius + wobble + 1)
  threshold = F64(wobble) + float_slack
  bottoms = sketch.bottoms(route, landmark.position, area, F64(landmark.radius), threshold)
    else dips.bottoms(route, landmark.position, area, threshold)
  bottoms.filter_map(bottom => pass_within(route, bottom, landmark.radius))
}

fn pass_within(route: Route, bottom: Sample, radius: Distance) -> RecordedPass? {
  gap = try bottom.gap.round().to_int(0, radius)
  step = route.step(bottom.step)
  recorded = step.distance_at(bottom.fraction)
  RecordedPass { recorded, position: step.position_at(recorded), gap }
}
