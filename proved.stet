// Laws about several calls. This file is only here for its proofs, and users can't import it.

import ./course { Course, Distance, Landmark, PointRange, StopSize, distances_never_run_backward }

// Any three kept points, in order along the course, make two stretches that add up to the whole.
pub fn adjoining_stretches_add_up(race: Course, from: Int, via: Int, to: Int) -> Bool {
  proved require race.is_kept(from) and race.is_kept(via) and race.is_kept(to)

  claim result

  if not (from <= via <= to) { return true }
  proof distances_never_run_backward(race, from, via)
  proof distances_never_run_backward(race, via, to)

  start = race.distance_of(from) else return false
  end = race.distance_of(to) else return false
  first = race.length_between(from, via) else return false
  second = race.length_between(via, to) else return false
  whole = race.length_between(from, to) else return false
  first + second == whole and whole == end - start
}

// The arguments of a call to add_checkpoint, or to add_checkpoint_at_pass.
pub type CheckpointCall = at_point(Int, Distance) | at_pass(Landmark, Int, Distance)

pub type Change =
  | add_checkpoint(CheckpointCall)
  | leave_out(Int, Int)
  | put_back(Int, Int)
  | put_back_ranges(List<PointRange>)
  | leave_out_stops(Distance, StopSize)

// A checkpoint stays exact, in both directions, whatever is later added, left out, put back or
// refused.
pub fn checkpoint_stays_exact(
  edit race: Course,
  index: Int,
  official: Distance,
  changes: [Change],
) {
  claim if succeeds { race.distance_of(index) == official }
  claim if succeeds and race.position_at(official) returns spot { spot == race.point(index) }

  race.add_checkpoint(index, official)
  for change in changes {
    invariant race.was_surveyed(index, official)

    match change {
      :add_checkpoint(other) => add_if_it_fits(edit race, other)
      :leave_out(first, last) => race.leave_out(first, last) catch _ {}
      :put_back(first, last) => race.put_back(first, last) catch _ {}
      :put_back_ranges(ranges) => race.put_back_ranges(ranges) catch _ {}
      :leave_out_stops(reach, count) => _ = race.leave_out_stops(reach, count) catch _ {}
    }
  }
}

// A pass that's made a checkpoint stays exact, whatever others are later added or refused.
pub fn pass_stays_exact(
  edit race: Course,
  landmark: Landmark,
  pass_index: Int,
  official: Distance,
  others: [CheckpointCall],
) {
  claim if succeeds and race.passes(landmark) returns passes {
    passes.get(pass_index)?.distance == official
  }

  race.add_checkpoint_at_pass(landmark, pass_index, official)
  for other in others {
    invariant race.has_pass_checkpoint(landmark, pass_index, official)

    add_if_it_fits(edit race, other)
  }
}

// Putting back the ranges that leaving out the stops returned leaves just the same points kept.
pub fn stops_can_be_undone(edit race: Course, reach: Distance, least_count: StopSize) {
  claim if succeeds {
    every index in 0..race.point_count() { race.is_kept(index) == (old race).is_kept(index) }
  }

  ranges = race.leave_out_stops(reach, least_count)
  race.put_back_ranges(ranges)
}

fn add_if_it_fits(edit race: Course, call: CheckpointCall) {
  match call {
    :at_point(index, official) => race.add_checkpoint(index, official) catch _ {}
    :at_pass(landmark, index, official) => race.add_checkpoint_at_pass(
      landmark, index, official,
    ) catch _ {}
  }
}
