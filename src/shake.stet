// Chooses which points to leave out of a course's stops.

part proofs/shake

import ./checkpoint { Checkpoint }
import ./geometry { Point }
import ./selection { PointRange, Selection }
import ./squared_gap { squared_gap }

// Returns a selection without the points between each stop's first and last, apart from those that
// checkpoints need. A straight step is the shortest way, so that leaves the least shake.
pub fn take_out(
  selection: Selection,
  found: [PointRange],
  checkpoints: [Checkpoint],
  recording: [Point],
) -> Selection {
  proved require recording.size == selection.point_count and selection.kept_count() > 0
  proved require every given in checkpoints { given.spot.is_on(selection) }
  proved require every stop in found { selection.keeps(stop.first) }

  claim is_taken_out(result, selection, found, checkpoints, recording)

  // No two fixed points become one place, which would make them contradict each other.
  claim every to in 0..recording.size {
    every from in 0..to {
      if is_fixed(selection, checkpoints, from) and is_fixed(selection, checkpoints, to) {
        moves(recording, from, to, result.is_kept) == moves(recording, from, to, selection.is_kept)
      }
    }
  }

  was_kept = selection.flags()
  var is_kept = copy was_kept
  for at, stop in found {
    invariant every n in 0..is_kept.size {
      is_kept[n] == (was_kept[n] and not is_inside(found[..at], n))
    }

    is_kept[stop.first + 1..stop.last].fill(false)
  }

  start = selection.index_at(0)
  prove every n in 0..recording.size {
    if selection.keeps(n) and n != start { start < n and selection.rank(n) > 0 }
  }

  // A checkpoint on a step is kept apart from the others by that step, so it isn't among these.
  var fixed: List<Size> = [start]
  for at, given in checkpoints {
    invariant every n in 0..is_kept.size {
      is_kept[n] == (was_kept[n] and (not is_inside(found, n) or is_tied(checkpoints[..at], n)))
    }

    invariant every n in fixed { is_fixed(selection, checkpoints, n) }
    invariant every n in 0..recording.size {
      if is_fixed(selection, checkpoints[..at], n) { fixed.has(n) }
    }

    match given.spot {
      :at_point(index) => {
        is_kept[index] = true
        fixed.push(index)
      }
      :on_step(from, to, _) => (is_kept[from], is_kept[to]) = (true, true)
    }
  }

  keep_apart(fixed.sorted(), recording, was_kept, edit is_kept)
  Selection.of(is_kept)
}

// One place can't have two official distances. So wherever the course moved between two fixed
// points and no longer would, this keeps the nearest point that isn't at their place.
fn keep_apart(fixed: [Size], recording: [Point], was_kept: [Bool], edit is_kept: [Bool]) {
  proved require was_kept.size == recording.size and is_kept.size == recording.size
  proved require fixed.is_sorted() and every n in fixed { n < recording.size and is_kept[n] }
  proved require every n in 0..recording.size { was_kept[n] or not is_kept[n] }

  claim every n in 0..recording.size {
    is_kept[n] == (old is_kept)[n] or any i in 1..fixed.size {
      is_least_detour(n, recording, fixed[i - 1], fixed[i], was_kept, is_kept)
    }
  }

  claim every from in fixed {
    every to in fixed {
      if from < to {
        moves(recording, from, to, is_kept) == moves(recording, from, to, was_kept)
      }
    }
  }

  for i in 1..fixed.size {
    // Each point that's been kept is behind this pair, so no later one can disturb it.
    invariant every n in 0..recording.size {
      is_kept[n] == (old is_kept)[n] or any j in 1..i {
        is_least_detour(n, recording, fixed[j - 1], fixed[j], was_kept, is_kept)
      }
    }

    if detour(recording, fixed[i - 1], fixed[i], was_kept, is_kept) is some(index) {
      spec before = is_kept
      is_kept[index] = true

      // This point is the detour for its own pair, and the earlier pairs still have theirs.
      prove is_least_detour(index, recording, fixed[i - 1], fixed[i], was_kept, is_kept)
      prove every j in 1..i {
        every n in 0..recording.size {
          if is_least_detour(n, recording, fixed[j - 1], fixed[j], was_kept, before) {
            is_least_detour(n, recording, fixed[j - 1], fixed[j], was_kept, is_kept)
          }
        }
      }
    }
  }

  prove every j in 0..fixed.size {
    every i in 0..j {
      moves(recording, fixed[i], fixed[j], is_kept)
        == moves(recording, fixed[i], fixed[j], was_kept)
    }
  } by {
    moves_alike(fixed, i, j, recording, was_kept, is_kept)
  }
}

// Returns none if the course still moves between the two points, or never did.
fn detour(recording: [Point], from: Size, to: Size, was_kept: [Bool], is_kept: [Bool]) -> Size? {
  proved require was_kept.size == recording.size and is_kept.size == recording.size
  proved require from <= to < recording.size
  proved require every n in 0..recording.size { was_kept[n] or not is_kept[n] }

  claim (result is none)
    == (moves(recording, from, to, is_kept) or not moves(recording, from, to, was_kept))
  claim if result is some(index) { is_nearest(index, recording, from, to, was_kept) }

  place = recording[from]
  var nearest: Size? = none
  for index in from + 1..to + 1 {
    invariant if nearest is some(best) {
      is_nearest(best, recording, from, index - 1, was_kept)
    } else {
      not moves(recording, from, index - 1, was_kept)
    }

    if not was_kept[index] or recording[index] == place { continue }
    if is_kept[index] { return none }

    if nearest is some(best)
        and squared_gap(recording[best], place) <= squared_gap(recording[index], place) {
      continue
    }

    nearest = index
  }

  nearest
}
