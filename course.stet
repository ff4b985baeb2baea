// A packed route that converts between distance from the start and position on the ground.
// Coordinates and distances are whole millimeters. A point is named by its index, which is its
// place in the recording, counting from 0. Leaving points out changes no index.

pub module

part src/proofs/course

import cpu/simd512
import ./src/checkpoint { Checkpoint, Checkpoints, is_fitted }
import ./src/geometry { Estimate, Nanometers, walked, walked_never_falls }
import ./src/landmark { RoutePass, find_passes }
import ./src/route { Route }
import ./src/scale { Knot, Scale }
import ./src/selection { Selection }
import ./src/shake
import ./src/stops

pub type Coordinate = geometry.Coordinate
pub type Distance = geometry.Distance
pub type Point = geometry.Point
pub type Landmark = landmark.Landmark
pub type BadRecording = route.BadRecording
pub type BadCheckpoint = checkpoint.BadCheckpoint
pub type BadRange = checkpoint.BadRange
pub type PointRange = selection.PointRange
pub type StopSize = stops.StopSize

// Where the course comes nearest to a landmark, on one of the times that it goes by.
pub data Pass {
  distance: Distance,  // From the start.
  position: Point,     // On the course.
  gap: Distance,       // From there to the landmark.
}

// Every distance that a Course takes or returns is official: it's the recorded distance, stretched
// to fit the checkpoints that have been added so far.
pub type Course {
  // The kept points are packed as if no others had been recorded, so lookups needn't know of them.
  route: Route,
  scale: Scale,
  selection: Selection,
  whole: Route? = none,  // Every point, if some are left out.
  checkpoints: Checkpoints = Checkpoints(),
}
  claim @scale.recorded_length == @route.length
  claim @selection.picks(
    if @whole is some(whole) { whole.points } else { @route.points },
    @route.points,
  )
  claim is_fitted(@scale, @checkpoints.given, @route.points, @selection)

// Packs the course that runs straight from each point to the next. Points may repeat.
pub fn Course.new(points: [Point]) -> Course fails BadRecording {
  claim terminates
  claim succeeds == (points.size >= 2 and not geometry.is_too_long(points))
  claim if succeeds { result.recording() == points }
  claim if succeeds { result.has_no_checkpoints() }
  claim if succeeds {
    every index in 0..points.size { result.is_kept(index) }
  }

  packed = Route(points)
  Course { scale: Scale(packed.length), route: packed, selection: Selection(points.size) }
}

// This includes the points that are left out.
pub fn Course.point_count(self) -> Size { @selection.point_count }

// Returns the memory that the packed points, their tree and their mileposts take. While any point
// is left out, that includes a second copy with every point, and the list of ranges that are left
// out. It doesn't include the checkpoints.
pub fn Course.byte_size(self) -> Size {
  @route.byte_size() + (@whole?.byte_size() else 0) + @selection.byte_size()
}

// Returns the distance from the start to the finish.
pub fn Course.length(self) -> Distance { @scale.official_length }

// Returns a point just as it was recorded, even if it's left out, or none if there's no such point.
pub fn Course.point(self, index: Int) -> Point? {
  claim terminates
  claim never panics
  claim result == @recording().get(index)

  // In a route of every point, ranks are indexes.
  if @has_point(index) { @every_point().point(index) } else { none }
}

// Returns the distance from the start to a recorded point, or none if it's left out or there's no
// such point.
pub simd fn Course.distance_of(self, index: Int) -> Distance? {
  claim terminates
  claim never panics
  claim (result is not none) == @is_kept(index)
  claim if result is some(distance) { distance == @exact_distance_of(index) }

  simd512.enable()
  @distance_beyond(try @selection.rank_of(index), 0)
}

// Returns the length of the stretch between two recorded points, which may be in either order, or
// none if one of them is left out or doesn't exist.
pub fn Course.length_between(self, from: Int, to: Int) -> Distance? {
  claim terminates
  claim never panics

  // The ends are rounded, and not the length, or adjoining stretches wouldn't add up.
  ((try @distance_of(to)) - (try @distance_of(from))).abs()
}

// Returns the spot for a distance marker, or none if it's before the start or past the finish.
pub simd fn Course.position_at(self, distance: Int) -> Point? {
  claim terminates
  claim (result is not none) == (0 <= distance <= @length())
  claim every index in 0..@point_count() {
    if @has_checkpoint(index, distance) { result == @recording()[index] }
  }

  simd512.enable()
  if not (0 <= distance <= @length()) { return none }
  recorded = @scale.recorded_at(distance)

  // The float shortcut isn't proved, so a checkpoint doesn't take it.
  if @scale.has_knot_at(distance) {
    @route.search_for_position(recorded)
  } else {
    @route.position_at(recorded)
  }
}

// Returns every pass that comes within the landmark's radius, in order from the start.
pub simd fn Course.passes(self, landmark: Landmark) -> List<Pass> {
  spec found = find_passes(@route, landmark)

  claim terminates
  claim result.size == found.size
  claim every i in 0..result.size {
    if @walked_to_pass(found[i]) <= @route.length {
      result[i].distance == @scale.official_at(@walked_to_pass(found[i]))
    }
  }

  simd512.enable()
  find_passes(@route, landmark).map(pass => {
    Pass {
      distance: @distance_beyond(pass.rank, pass.beyond),
      position: pass.position,
      gap: pass.gap,
    }
  })
}

// Fixes a recorded point at its official distance. Checkpoints may be added in any order, and one
// that's refused changes nothing.
pub fn Course.add_checkpoint(edit self, index: Int, official: Distance) fails BadCheckpoint {
  claim terminates
  claim never panics
  claim succeeds == (old self).has_room_for(index, official)
  claim if succeeds { @distance_of(index) == official } else { identical(self, old self) }
  claim if succeeds {
    @has_checkpoint(index, official) and @was_surveyed(index, official)
  }

  claim @keeps_checkpoints_of(old self) and @gains_no_checkpoint_but(official, old self)

  if not @has_point(index) { fail :no_such_point }
  rank = @selection.rank_of(index) else fail :left_out
  @fix(Checkpoint { spot: :at_point(index), official }, @route.distance_of(rank))
}

// Like add_checkpoint, for a survey mark that needn't be at a recorded point. `pass_index` picks
// one of the landmark's passes, counting from 0.
pub fn Course.add_checkpoint_at_pass(
  edit self,
  landmark: Landmark,
  pass_index: Int,
  official: Distance,
) fails BadCheckpoint {
  claim terminates
  claim succeeds == (old self).has_room_for_pass(landmark, pass_index, official)
  claim if succeeds {
    @has_pass_checkpoint(landmark, pass_index, official)
  } else {
    identical(self, old self)
  }

  claim @keeps_checkpoints_of(old self) and @gains_no_checkpoint_but(official, old self)
  claim every given in @checkpoints.given {
    (old @checkpoints.given).has(given) or not given.spot.is_later_repeat(@route.points, @selection)
  }

  passes = find_passes(@route, landmark)
  pass = passes.get(pass_index) else fail :no_such_pass
  recorded = @route.distance_of(pass.rank) + pass.beyond
  @fix(Checkpoint { spot: checkpoint.spot_of(pass, @route, @selection), official }, recorded)
}

inline fn Course.fix(edit self, given: Checkpoint, recorded: Nanometers) fails BadCheckpoint {
  proved require given.spot.is_on(@selection)
  proved require given.spot.recorded(@route.points, @selection) == recorded

  is_new_knot = @scale.add(Knot { recorded, official: given.official }) catch e {
    fail match e {
      :contradicts(other) => :contradicts(other)
      :too_long => :too_long
    }
  }

  // A place has just one knot, so a checkpoint that brings a new one is the first there.
  @checkpoints.add(given, is_first_there: is_new_knot)
}

// Leaves out the points from `first` to `last`, both included, so that the course goes straight
// across them. Checkpoints keep their spots and their distances, and a refusal changes nothing.
pub fn Course.leave_out(edit self, first: Int, last: Int) fails BadRange {
  claim terminates
  claim succeeds == (old self).can_set_kept(first, last, false)
  claim if succeeds {
    @has_set_kept(first, last, false, old self)
  } else {
    identical(self, old self)
  }

  @set_kept(first, last, false)
}

// Puts a range of points back in the same way. Either range may have points that are already as
// asked.
pub fn Course.put_back(edit self, first: Int, last: Int) fails BadRange {
  claim terminates
  claim succeeds == (old self).can_set_kept(first, last, true)
  claim if succeeds {
    @has_set_kept(first, last, true, old self)
  } else {
    identical(self, old self)
  }

  @set_kept(first, last, true)
}

// Puts back all of the ranges, or none if it's refused. They may come in any order, and overlap.
pub fn Course.put_back_ranges(edit self, ranges: [PointRange]) fails BadRange {
  claim terminates
  claim succeeds == (old self).can_put_back(ranges)
  claim if fails or ranges.is_empty() { identical(self, old self) }
  claim @recording() == (old self).recording() and @checkpoints.given == old @checkpoints.given
  claim if succeeds {
    every index in 0..@point_count() {
      @is_kept(index) == ((old self).is_kept(index) or selection.is_in_any(ranges, index))
    }
  }

  for range in ranges { @check_range(range.first, range.last) }
  if not ranges.is_empty() { @select(@selection.with_ranges_kept(ranges)) }
}

// Returns the ranges that are left out, in order. No two of them touch.
pub fn Course.left_out(self) -> List<PointRange> {
  claim selection.lists_what_is_left_out(result, @selection.is_kept)

  @selection.left_out()
}

// Returns each stop's first and last points, in order. A stop is a kept point and those that follow
// it while they're no farther than `reach` from it, if that makes at least `least_count` of them.
pub fn Course.find_stops(self, reach: Distance, least_count: StopSize) -> List<PointRange> {
  spec found = stops.find(@route.unpack(), reach, least_count)

  claim terminates
  claim result.size == found.size
  claim every i, stop in result {
    @is_kept(stop.first)
      and @selection.rank(stop.first) == found[i].first_rank
      and @is_kept(stop.last)
      and @selection.rank(stop.last) == found[i].last_rank
  }

  stops.find(@route.unpack(), reach, least_count).map(stop => {
    PointRange {
      first: @selection.index_at(stop.first_rank),
      last: @selection.index_at(stop.last_rank),
    }
  })
}

// Finds the stops once, and leaves out the points between each one's first and last, apart from
// those that checkpoints need. Returns the ranges that this call left out, in order. It's refused,
// and changes nothing, only if rounding would take the course past the greatest length.
pub fn Course.leave_out_stops(edit self, reach: Distance, least_count: StopSize) -> List<PointRange>
    fails BadRange {
  claim terminates
  claim @recording() == (old self).recording() and @checkpoints.given == old @checkpoints.given
  claim if fails or result.is_empty() { identical(self, old self) }
  claim if fails {
    not @can_select(
      shake.take_out(@selection, @find_stops(reach, least_count), @checkpoints.all(), @recording())
    )
  }

  claim if succeeds { @selection.lists_what_went(result, old @selection) }
  claim if succeeds {
    shake.is_taken_out(
      @selection,
      old @selection,
      (old self).find_stops(reach, least_count),
      @checkpoints.given,
      @recording(),
    )
  }

  found = @find_stops(reach, least_count)
  checkpoints = @checkpoints.all()
  chosen = shake.take_out(@selection, found, checkpoints, @every_point().unpack())
  ranges = chosen.left_out_since(@selection)

  // The checkpoints' order doesn't matter. With no ranges, the chosen points are already those
  // kept.
  proof shake.order_is_ignored(
    chosen,
    @selection,
    found,
    checkpoints,
    @checkpoints.given,
    @recording(),
  )
  prove if ranges.is_empty() { chosen.is_kept == @selection.is_kept }
  if not ranges.is_empty() { @select(chosen) }
  ranges
}

fn Course.set_kept(edit self, first: Int, last: Int, is_kept: Bool) fails BadRange {
  claim if succeeds {
    @has_set_kept(first, last, is_kept, old self)
  } else {
    identical(self, old self)
  }

  claim succeeds == (old self).can_set_kept(first, last, is_kept)

  @check_range(first, last)
  @select(@selection.with_range(PointRange { first, last }, is_kept))
}

fn Course.check_range(self, first: Int, last: Int) fails BadRange {
  if first > last { fail :backward }
  if not (@has_point(first) and @has_point(last)) { fail :no_such_point }
}

// Packs the chosen points afresh, and fits the checkpoints to them.
fn Course.select(edit self, take chosen: Selection) fails BadRange {
  proved require chosen.point_count == @point_count()

  claim succeeds == (old self).can_select(chosen)
  claim if succeeds { identical(@selection, chosen) } else { identical(self, old self) }
  claim @recording() == (old self).recording() and @checkpoints.given == old @checkpoints.given

  packed = Route(chosen.kept_of(@every_point().unpack())) catch e {
    fail match e {
      :too_few_points => :too_few_points
      :too_long => :too_long
    }
  }

  proof {
    if chosen.keeps_all() {
      selection.all_are_picked(chosen, @recording(), packed.points)
    }
  }

  @scale = checkpoint.scale_for(@checkpoints.all(), packed, chosen)
  previous = replace(edit @route, packed)
  if chosen.keeps_all() { @whole = none } else if @whole is none { @whole = previous }
  @selection = chosen
}

inline fn Course.every_point(self) -> read Route {
  if @whole is some(whole) { whole } else { @route }
}

// Returns the official distance of a spot that's on the step which leaves a kept point.
inline fn Course.distance_beyond(self, rank: Size, beyond: Nanometers) -> Distance {
  spec recorded = walked(@route.points, rank) + beyond

  claim if recorded <= @route.length { result == @scale.official_at(recorded) }

  if @route.estimate_distance(rank) is some(estimate)
      and @scale.official_near(Estimate {
        ..estimate,
        low: estimate.low + beyond,
        high: estimate.high + beyond,
      }) is some(distance) {
    return distance
  }

  @scale.official_at(@route.distance_of(rank) + beyond)
}

fn Course.has_point(self, index: Int) -> Bool { 0 <= index < @point_count() }
