// Finds where a route passes a landmark.
//
// The gap between the route and the landmark falls and rises along the way, and a pass is the
// bottom of a dip. Two dips are separate passes if the gap between them rises above both by more
// than the landmark's wobble. The radius only chooses which passes are reported, so the legs of a
// hairpin stay separate even if the whole turn is inside it.

import cpu/simd512
import ./bottom
import ./dips
import ./gaps { Sample }
import ./geometry { Distance, Nanometers, Point, length_of, share }
import ./lanes { greater }
import ./route { Route }
import ./sketch { Dip, Search }

// More than a measuring bicycle weaves, and less than the tightest turnaround.
const usual_wobble = 250

pub data Landmark {
  position: Point,

  // How near the course has to come.
  radius: Distance,

  // How far the course can back away without starting another pass. If it's none, that's 250 mm,
  // or the radius if that's less.
  wobble: Distance? = none,
}

// A pass that's `beyond` nanometers past the route's point of this rank.
pub data RoutePass { rank: Size, beyond: Nanometers, position: Point, gap: Distance }

// Returns the passes in order along the route.
pub simd fn find_passes(route: Route, landmark: Landmark) -> List<RoutePass> {
  claim terminates

  simd512.enable()
  wobble = landmark.wobble else min(usual_wobble, landmark.radius)
  search = Search(landmark.position, landmark.radius, wobble)

  // If the chords make it too close to call, the second try follows every step.
  for max_drift in [search.usual_drift(), 0][..] {
    var passes = List<RoutePass>()
    outcome = sketch.each_dip(route, search, max_drift, dip => {
      add_pass(route, landmark, dip, edit passes)
    })

    match outcome {
      :settled => return passes
      :too_close_to_call if max_drift > 0 => {}
      :too_close_to_call | :met_wide_section => break
    }
  }

  search_in_full(route, landmark, search)
}

simd fn add_pass(route: Route, landmark: Landmark, dip: Dip, edit passes: List<RoutePass>) {
  simd512.enable()
  found = bottom.find(route, landmark.position, dip)
  if pass_within(found, landmark) is some(pass) { passes.push(pass) }
}

fn search_in_full(route: Route, landmark: Landmark, search: Search) -> List<RoutePass> {
  dips.bottoms(route, search.target, search.area(), search.wobble)
    .filter_map(found => pass_within(found, landmark))
}

inline fn pass_within(found: Sample, landmark: Landmark) -> RoutePass? {
  if found.gap >= F64(landmark.radius) + 0.5 { return none }

  // The position comes from the rounded distance, so that it's where a marker there would be.
  leg = found.leg
  length = length_of(leg.dx, leg.dy)
  beyond = share(length, found.fraction)
  fraction = beyond / greater(length, 1.0)
  position = Point {
    x: landmark.position.x + Int(leg.x + share(leg.dx, fraction)),
    y: landmark.position.y + Int(leg.y + share(leg.dy, fraction)),
  }

  RoutePass { rank: found.rank, beyond: Int(beyond), position, gap: Int(found.gap.round()) }
}
