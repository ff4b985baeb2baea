// Laws about several calls. This file is only here for its proofs, and users can't import it.

import ./course { Course, Distance }

// The premise is that the three points come in this order. scale.stet proves that stretching keeps
// them so, but that the decoder's running lengths do is only tested.
pub fn adjoining_stretches_add_up(race: Course, from: Int, via: Int, to: Int) -> Bool {
  claim result

  start = race.distance_of(from) else return true
  middle = race.distance_of(via) else return true
  end = race.distance_of(to) else return true
  if not (start <= middle <= end) { return true }

  first = race.length_between(from, via) else return false
  second = race.length_between(via, to) else return false
  whole = race.length_between(from, to) else return false
  first + second == whole and whole == end - start
}

// A checkpoint stays exact, whatever others are later added or refused.
pub fn checkpoint_stays_exact(
  edit race: Course,
  index: Int,
  official: Distance,
  others: [(Int, Distance)],
) {
  claim if succeeds { race.distance_of(index) == official }

  race.add_checkpoint(index, official)
  for (other_index, other_official) in others {
    invariant race.has_checkpoint(index, official)

    race.add_checkpoint(other_index, other_official) catch _ {}
  }
}
