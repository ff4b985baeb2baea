// Chooses which points to leave out of a course's stops.

import ./checkpoint { Checkpoint }
import ./selection { PointRange, Selection }

// Returns a selection without the points between each stop's first and last, apart from those that
// checkpoints need. A straight step is the shortest way, so that leaves the least shake.
pub fn take_out(selection: Selection, stops: [PointRange], checkpoints: [Checkpoint]) -> Selection {
  var is_kept = selection.flags()
  for stop in stops { is_kept[stop.first + 1..stop.last].fill(false) }

  for checkpoint in checkpoints {
    match checkpoint.spot {
      :at_point(number) => is_kept[number] = true
      :on_step(from, to, _) => (is_kept[from], is_kept[to]) = (true, true)
    }
  }

  Selection.of(is_kept)
}
