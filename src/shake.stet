// Chooses which points to leave out of a course's stops.

import ./checkpoint { Checkpoint }
import ./geometry { Point }
import ./selection { PointRange, Selection }
import ./stops { squared_gap }

// Returns a selection without the points between each stop's first and last, apart from those that
// checkpoints need. A straight step is the shortest way, so that leaves the least shake.
pub fn take_out(
  selection: Selection,
  found: [PointRange],
  checkpoints: [Checkpoint],
  recording: [Point],
) -> Selection {
  was_kept = selection.flags()
  var is_kept = copy was_kept
  for stop in found { is_kept[stop.first + 1..stop.last].fill(false) }

  // A checkpoint on a step is kept apart from the others by that step, so it isn't among these.
  var fixed: List<Size> = [selection.number_at(0)]
  for given in checkpoints {
    match given.spot {
      :at_point(number) => {
        is_kept[number] = true
        fixed.push(number)
      }
      :on_step(from, to, _) => (is_kept[from], is_kept[to]) = (true, true)
    }
  }

  fixed.sort()
  for i in 1..fixed.size {
    if detour(recording, fixed[i - 1], fixed[i], was_kept, is_kept) is some(number) {
      is_kept[number] = true
    }
  }

  Selection.of(is_kept)
}

// One place can't have two official distances. So if the course moved between two fixed points and
// no longer would, this returns the nearest point that keeps them apart.
fn detour(recording: [Point], from: Size, to: Size, was_kept: [Bool], is_kept: [Bool]) -> Size? {
  place = recording[from]
  var nearest: Size? = none
  for number in from + 1..=to {
    if not was_kept[number] or recording[number] == place { continue }
    if is_kept[number] { return none }

    if nearest is some(best)
        and squared_gap(recording[best], place) <= squared_gap(recording[number], place) {
      continue
    }

    nearest = number
  }

  nearest
}
