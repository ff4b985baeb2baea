// Chooses which points to leave out of a course's stops.

import ./selection { PointRange, Selection }

// Returns a selection without the points between each stop's first and last.
pub fn take_out(selection: Selection, stops: [PointRange]) -> Selection {
  var is_kept = selection.flags()
  for stop in stops { is_kept[stop.first + 1..stop.last].fill(false) }
  Selection.of(is_kept)
}
