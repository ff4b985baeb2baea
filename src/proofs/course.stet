part of course

pub spec fn Course.is_kept(self, index: Int) -> Bool { @selection.keeps(index) }

// The points that the course was made from.
pub spec fn Course.recording(self) -> [Point] { @every_point().points }

// The sum of the steps from one kept point to the next, as far as this one.
internal spec fn Course.walked_to(self, index: Int) -> Int {
  walked(@route.points, @selection.rank(index))
}

// The same sum, as far as a pass.
spec fn Course.walked_to_pass(self, pass: RoutePass) -> Int {
  walked(@route.points, pass.rank) + pass.beyond
}

// The sum of the steps that lead to a point, stretched to fit the checkpoints.
internal spec fn Course.exact_distance_of(self, index: Int) -> Int {
  recorded = @walked_to(index)
  if recorded <= @route.length { @scale.official_at(recorded) } else { @length() }
}

// Whether a point is fixed at an official distance.
internal spec fn Course.has_checkpoint(self, index: Int, official: Int) -> Bool {
  @is_kept(index) and any knot in @scale.knots {
    knot.recorded == @walked_to(index) and knot.official == official
  }
}

// Whether a point could be fixed there without contradicting the start or another checkpoint.
spec fn Course.has_room_for(self, index: Int, official: Distance) -> Bool {
  @selection.rank_of(index) is some(rank)
    and @scale.has_room_for(Knot { recorded: @route.distance_of(rank), official })
}

// Whether a checkpoint was given for this very point, and not just for a repeat of it.
internal spec fn Course.was_surveyed(self, index: Int, official: Distance) -> Bool {
  any given in @checkpoints.given {
    given.spot is :at_point(at) and at == index and given.official == official
  }
}

// These two are has_checkpoint and has_room_for for a pass.
internal spec fn Course.has_pass_checkpoint(
  self,
  landmark: Landmark,
  pass_index: Int,
  official: Distance,
) -> Bool {
  find_passes(@route, landmark).get(pass_index) is some(pass) and any knot in @scale.knots {
    knot.recorded == @walked_to_pass(pass) and knot.official == official
  }
}

spec fn Course.has_room_for_pass(
  self,
  landmark: Landmark,
  pass_index: Int,
  official: Distance,
) -> Bool {
  find_passes(@route, landmark).get(pass_index) is some(pass)
    and Nanometers.of(@walked_to_pass(pass)) is some(recorded)
    and @scale.has_room_for(Knot { recorded, official })
}

// Whether every checkpoint of an earlier course is still at the same place and official distance.
spec fn Course.keeps_checkpoints_of(self, earlier: Course) -> Bool {
  identical(@route, earlier.route)
    and identical(@selection, earlier.selection)
    and @recording() == earlier.recording()
    and (every given in earlier.checkpoints.given { @checkpoints.given.has(given) })
    and every knot in earlier.scale.knots { @scale.knots.has(knot) }
}

// Whether a range exists, and the points that would then be kept can be selected.
spec fn Course.can_set_kept(self, first: Int, last: Int, is_kept: Bool) -> Bool {
  if not (0 <= first <= last < @point_count()) { return false }
  @can_select(@selection.with_range(PointRange { first, last }, is_kept))
}

// This says the same of a list of ranges that are put back.
spec fn Course.can_put_back(self, ranges: [PointRange]) -> Bool {
  if any range in ranges { not (range.first <= range.last < @point_count()) } { return false }
  ranges.is_empty() or @can_select(@selection.with_ranges_kept(ranges))
}

// Whether the chosen points make a course that every checkpoint fits.
spec fn Course.can_select(self, chosen: Selection) -> Bool {
  kept = chosen.kept_of(@recording())
  kept.size >= 2
    and not geometry.is_too_long(kept)
    and checkpoint.can_fit(@checkpoints.given, kept, chosen)
}

// Whether this is an earlier course with just one range left out or put back. It has the same
// points and the same checkpoints, which Course's own claims tie to their spots.
spec fn Course.has_set_kept(self, first: Int, last: Int, is_kept: Bool, earlier: Course) -> Bool {
  0 <= first <= last < @point_count()
    and @recording() == earlier.recording()
    and @checkpoints.given == earlier.checkpoints.given
    and every index in 0..@point_count() {
      @is_kept(index) == if first <= index <= last { is_kept } else { earlier.is_kept(index) }
    }
}

// The one knot is the start.
spec fn Course.has_no_checkpoints(self) -> Bool {
  @scale.knots.size == 1 and @checkpoints.given.is_empty()
}

// Whether each checkpoint is an earlier course's, or else is the one at this official distance.
spec fn Course.gains_no_checkpoint_but(self, official: Distance, earlier: Course) -> Bool {
  @checkpoints.given.size <= earlier.checkpoints.given.size + 1
    and every knot in @scale.knots { knot.official == official or earlier.scale.knots.has(knot) }
}

// A later point is never at a lesser distance, whether or not the floats answered.
pub proof fn distances_never_run_backward(race: Course, earlier: Int, later: Int) {
  require earlier <= later, race.is_kept(earlier), race.is_kept(later)

  claim race.distance_of(earlier) is some(near)
    and race.distance_of(later) is some(far)
    and near <= far

  // The kept points are in the recording's order.
  selection.ranks_rise(race.selection, earlier, later)

  // No step has a negative length.
  walked_never_falls(race.route.points, race.selection.rank(earlier), race.selection.rank(later))

  // The later point isn't past the finish, so the scale covers both.
  geometry.never_past_the_finish(race.route.points, race.selection.rank(later))
  scale.official_never_runs_backward(race.scale, race.walked_to(earlier), race.walked_to(later))
}

// The first kept point is at 0, and the last is at the length.
pub proof fn distances_span_the_course(race: Course, first: Int, last: Int) {
  require race.is_kept(first), race.is_kept(last)
  require every index in 0..race.point_count() { first <= index <= last or not race.is_kept(index) }

  claim race.distance_of(first) == 0 and race.distance_of(last) == race.length()

  selection.count_of_alike(race.selection.is_kept, 0, first, false)
  selection.count_of_alike(race.selection.is_kept, last + 1, race.point_count(), false)
}
