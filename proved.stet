// Laws about several calls. This file is only here for its proofs, and users can't import it.

import ./course { Course, Distance, distances_never_run_backward }

// Any three points, in order along the course, make two stretches that add up to the whole.
pub fn adjoining_stretches_add_up(race: Course, from: Int, via: Int, to: Int) -> Bool {
  claim result

  if not (0 <= from <= via <= to < race.point_count()) { return true }
  proof distances_never_run_backward(race, from, via)
  proof distances_never_run_backward(race, via, to)

  start = race.distance_of(from) else return false
  end = race.distance_of(to) else return false
  first = race.length_between(from, via) else return false
  second = race.length_between(via, to) else return false
  whole = race.length_between(from, to) else return false
  first + second == whole and whole == end - start
}

// A checkpoint stays exact, whatever others are later added or refused.
pub fn checkpoint_stays_exact(
  edit race: Course,
  index: Int,
  official: Distance,
  others: [(Int, Distance)],
) {
  claim if succeeds { race.distance_of(index) == official }
  claim if succeeds and race.position_at(official) returns spot { spot == race.point(index) }

  race.add_checkpoint(index, official)
  for (other_index, other_official) in others {
    invariant race.has_checkpoint(index, official)

    race.add_checkpoint(other_index, other_official) catch _ {}
  }
}
