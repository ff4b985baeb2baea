// Checkpoints as they were given: by point index, so that they stay put whatever is left out.

part proofs/checkpoint

import ./geometry { Distance, Nanometers, Point, max_distance, nanometers_per_mm, walked }
import ./landmark { RoutePass }
import ./route { Route }
import ./scale { Knot, Scale }
import ./selection { Selection }

// A point, or a spot that's some way along the step from one point to another.
pub type Spot = at_point(Size) | on_step(Size, Size, Nanometers)

pub data Checkpoint { spot: Spot, official: Distance }

// Every checkpoint that was accepted. Most are the first at their place, and so can't be repeats.
// Those go in a list, since a set would make adding very many twice as slow.
pub type Checkpoints {
  firsts: List<Checkpoint> = [],
  others: Set<Checkpoint> = Set(),
  pub readonly given: ProofOnly<List<Checkpoint>> = proof_only([]),
}
  claim every each: Checkpoint { @given.has(each) == (@firsts.has(each) or @others.has(each)) }

pub fn Checkpoints.new() -> Checkpoints { Checkpoints {} }

// `is_first_there` says that neither the start nor an earlier checkpoint is at the same place.
pub fn Checkpoints.add(edit self, checkpoint: Checkpoint, is_first_there: Bool) {
  claim @given == old @given + [checkpoint]

  if is_first_there { @firsts.push(checkpoint) } else { @others.add(checkpoint) }
  @given = proof_only(@given + [checkpoint])
}

pub fn Checkpoints.all(self) -> List<Checkpoint> {
  claim every each: Checkpoint { result.has(each) == @given.has(each) }

  @firsts + @others.keys()
}

// Why a checkpoint can't be added.
// `contradicts` has the official distance of the checkpoint that's in the way, or 0 for the start.
pub type BadCheckpoint = no_such_point | left_out | no_such_pass | contradicts(Distance) | too_long

pub BadCheckpoint is Shown {
  fn text(self) -> Text {
    match self {
      :no_such_point => "the checkpoint is at a point that the course doesn't have"
      :left_out => "the checkpoint is at a point that's left out"
      :no_such_pass => "the checkpoint is at a pass that the course doesn't make"
      :contradicts(0) => "the checkpoint contradicts the start, which is at 0 mm"
      :contradicts(other) => "the checkpoint contradicts the one at {other.with_commas()} mm"
      :too_long => "the checkpoint would stretch the course past {max_distance.with_commas()} mm"
    }
  }
}

// Why a range can't be left out or put back. A checkpoint is named by its official distance.
pub type BadRange =
  | backward
  | no_such_point
  | too_few_points
  | too_long
  | loses_point(Distance)
  | loses_step(Distance)
  | contradicts(Distance, Distance)  // The second is 0 for the start.

pub BadRange is Shown {
  fn text(self) -> Text {
    match self {
      :backward => "the range's first point is after its last"
      :no_such_point => "the range names a point that the course doesn't have"
      :too_few_points => "the course would keep fewer than two points"
      :too_long => "the course would be longer than {max_distance.with_commas()} mm"
      :loses_point(official) => "{named(official)} is at a point that would be left out"
      :loses_step(official) => "{named(official)} is on a step that the course would no longer take"
      :contradicts(official, 0) => "{named(official)} would contradict the start, which is at 0 mm"
      :contradicts(official, other) =>
        "{named(official)} would contradict another, at {other.with_commas()} mm"
    }
  }
}

fn named(official: Distance) -> Text { "the checkpoint at {official.with_commas()} mm" }

// In this file, a route is made of the points that its selection keeps.
pub fn spot_of(pass: RoutePass, route: Route, selection: Selection) -> Spot {
  proved require route.point_count == selection.kept_count() and pass.rank < route.point_count

  claim result.is_on(selection)
  claim result.recorded(route.points, selection) == walked(route.points, pass.rank) + pass.beyond
  claim not result.is_later_repeat(route.points, selection)

  if pass.beyond == 0 {
    return :at_point(selection.index_at(first_repeat(route, pass.rank)))
  }

  // This step has some length, so its end is the first of any repeats.
  (from, to) = (selection.index_at(pass.rank), selection.index_at(pass.rank + 1))
  length = route.distance_of(pass.rank + 1) - route.distance_of(pass.rank)
  if pass.beyond == length { :at_point(to) } else { :on_step(from, to, pass.beyond) }
}

// Returns the rank where a point's run of repeats begins.
fn first_repeat(route: Route, rank: Size) -> Size {
  place = route.point(rank)
  var first = rank
  while first > 0 and route.point(first - 1) == place {
    invariant first <= rank and route.points[first] == place
    invariant walked(route.points, first) == walked(route.points, rank)

    first -= 1
  }

  first
}

// Stretches a route afresh to fit the checkpoints.
pub fn scale_for(checkpoints: [Checkpoint], route: Route, selection: Selection) -> Scale
    fails BadRange {
  proved require route.point_count == selection.kept_count()

  claim succeeds == can_fit(checkpoints, route.points, selection)
  claim if succeeds { result.recorded_length == route.length }
  claim if succeeds { is_fitted(result, checkpoints, route.points, selection) }

  knots = checkpoints.map(checkpoint => checkpoint.knot(route, selection))
  prove every i in 0..knots.size { checkpoints[i].is_at(knots[i], route.points, selection) }
  scale_through(knots.sorted_by(knot => knot.recorded), route.length)
}

fn scale_through(knots: [Knot], length: Nanometers) -> Scale fails BadRange {
  proved require every j in 0..knots.size {
    every i in 0..j { knots[i].recorded <= knots[j].recorded }
  }

  claim succeeds == every knot in knots { fits_among(knot, knots, length) }
  claim if succeeds { result.recorded_length == length }
  claim if succeeds {
    every knot in knots { result.knots.has(knot) }
  }

  claim if succeeds {
    every knot in result.knots { knot.official == 0 or knots.has(knot) }
  }

  var scale = Scale(length)
  last = knots.last() else return scale

  // The last knot goes first, since it alone decides the length. An earlier one that was the last
  // for a moment could make the course too long.
  add_again(edit scale, last)
  for at, knot in knots {
    invariant scale.recorded_length == length and scale.knots.has(last)
    invariant every i in 0..at { scale.knots.has(knots[i]) }
    invariant every other in scale.knots { other.official == 0 or knots.has(other) }

    add_again(edit scale, knot)
  }

  scale
}

fn Checkpoint.knot(self, route: Route, selection: Selection) -> Knot fails BadRange {
  proved require route.point_count == selection.kept_count()

  claim succeeds == @spot.is_on(selection)
  claim if succeeds { @is_at(result, route.points, selection) }

  recorded = match @spot {
    :at_point(index) => {
      rank = selection.rank_of(index) else fail :loses_point(@official)
      route.distance_of(rank)
    }
    :on_step(from, to, beyond) => {
      rank = selection.rank_of(from) else fail :loses_step(@official)
      if selection.rank_of(to) != rank + 1 { fail :loses_step(@official) }
      route.distance_of(rank) + beyond
    }
  }

  Knot { recorded, official: @official }
}

fn add_again(edit scale: Scale, knot: Knot) fails BadRange {
  _ = scale.add(knot) catch e {
    fail match e {
      :contradicts(other) => :contradicts(knot.official, other)
      :too_long => :too_long
    }
  }
}
