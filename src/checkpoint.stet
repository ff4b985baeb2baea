// Checkpoints as they were given: by point number, so that they stay put whatever is left out.

import ./geometry { Distance, Nanometers, max_distance }
import ./landmark { RecordedPass }
import ./route { Route }
import ./scale { Knot, Scale }
import ./selection { Selection }

// A point, or a spot that's some way along the step from one point to another.
pub type Spot = at_point(Size) | on_step(Size, Size, Nanometers)

pub data Checkpoint { spot: Spot, official: Distance }

// Every checkpoint that was accepted. Most are the first at their place, and so can't be repeats.
// Those go in a list, since a set would make adding very many twice as slow.
pub type Checkpoints { firsts: List<Checkpoint> = [], others: Set<Checkpoint> = Set() }

pub fn Checkpoints.new() -> Checkpoints { Checkpoints {} }

pub fn Checkpoints.add(edit self, checkpoint: Checkpoint, is_first_there: Bool) {
  if is_first_there { @firsts.push(checkpoint) } else { @others.add(checkpoint) }
}

pub fn Checkpoints.all(self) -> List<Checkpoint> { @firsts + @others.keys() }

// Why a range can't be left out or put back. A checkpoint is named by its official distance.
pub type BadRange =
  | backward
  | no_such_point
  | too_few_points
  | too_long
  | loses_point(Distance)
  | loses_step(Distance)
  | contradicts(Distance, Distance)  // The second is 0 for the start.

pub BadRange is Shown {
  fn text(self) -> Text {
    match self {
      :backward => "the range's first point is after its last"
      :no_such_point => "the range names a point that the course doesn't have"
      :too_few_points => "the course would keep fewer than two points"
      :too_long => "the course would be longer than {max_distance.with_commas()} mm"
      :loses_point(official) => "{named(official)} is at a point that would be left out"
      :loses_step(official) => "{named(official)} is on a step that the course would no longer take"
      :contradicts(official, 0) => "{named(official)} would contradict the start, which is at 0 mm"
      :contradicts(official, other) =>
        "{named(official)} would contradict another, at {other.with_commas()} mm"
    }
  }
}

fn named(official: Distance) -> Text { "the checkpoint at {official.with_commas()} mm" }

// In this file, a route is made of the points that its selection keeps.
pub fn spot_of(pass: RecordedPass, route: Route, selection: Selection) -> Spot {
  from = selection.number_at(pass.index)
  if pass.beyond == 0 { return :at_point(from) }

  to = selection.number_at(pass.index + 1)
  length = route.distance_of(pass.index + 1) - route.distance_of(pass.index)
  if pass.beyond == length { :at_point(to) } else { :on_step(from, to, pass.beyond) }
}

// Stretches a route afresh to fit the checkpoints.
pub fn scale_for(checkpoints: [Checkpoint], route: Route, selection: Selection) -> Scale
    fails BadRange {
  var knots = checkpoints.map(checkpoint => checkpoint.knot(route, selection))
  knots.sort_by(knot => knot.recorded)

  // The last knot goes first, since it alone decides the length. An earlier one that was the last
  // for a moment could make the course too long.
  var scale = Scale(route.length)
  if knots.last() is some(last) { add_again(edit scale, last) }
  for knot in knots { add_again(edit scale, knot) }
  scale
}

fn Checkpoint.knot(self, route: Route, selection: Selection) -> Knot fails BadRange {
  recorded = match @spot {
    :at_point(number) => {
      rank = selection.rank_of(number) else fail :loses_point(@official)
      route.distance_of(rank)
    }
    :on_step(from, to, beyond) => {
      rank = selection.rank_of(from) else fail :loses_step(@official)
      if selection.rank_of(to) != rank + 1 { fail :loses_step(@official) }
      route.distance_of(rank) + beyond
    }
  }

  Knot { recorded, official: @official }
}

fn add_again(edit scale: Scale, knot: Knot) fails BadRange {
  scale.add(knot) catch e {
    fail if e is :contradicts(other) { :contradicts(knot.official, other) } else { :too_long }
  }
}
