part of shake

// Whether this selection is an earlier one without the points inside the stops, apart from those
// that a checkpoint is tied to, and those that alone keep two fixed points apart.
pub spec fn is_taken_out(
  chosen: Selection,
  earlier: Selection,
  found: [PointRange],
  checkpoints: [Checkpoint],
  recording: [Point],
) -> Bool {
  chosen.point_count == earlier.point_count == recording.size and every index in 0..recording.size {
    if not earlier.keeps(index) {
      not chosen.keeps(index)
    } else if is_tied(checkpoints, index) or not is_inside(found, index) {
      chosen.keeps(index)
    } else {
      not chosen.keeps(index) or any from in 0..index {
        any to in index + 1..recording.size {
          is_fixed(earlier, checkpoints, from)
            and is_fixed(earlier, checkpoints, to)
            and is_least_detour(index, recording, from, to, earlier.is_kept, chosen.is_kept)
        }
      }
    }
  }
}

spec fn is_inside(found: [PointRange], index: Int) -> Bool {
  any stop in found { stop.first < index < stop.last }
}

// Whether a checkpoint is at this point, or on a step that it's an end of.
spec fn is_tied(checkpoints: [Checkpoint], index: Int) -> Bool {
  any given in checkpoints {
    match given.spot {
      :at_point(at) => at == index
      :on_step(from, to, _) => from == index or to == index
    }
  }
}

// Whether a point is the start or a checkpoint, and so has an official distance of its own.
spec fn is_fixed(selection: Selection, checkpoints: [Checkpoint], index: Int) -> Bool {
  (selection.keeps(index) and selection.rank(index) == 0)
    or any given in checkpoints { given.spot is :at_point(at) and at == index }
}

// Whether this is a kept point that's somewhere other than `from`.
spec fn is_away(index: Int, recording: [Point], from: Int, is_kept: [Bool]) -> Bool {
  is_kept.get(index) == true and recording.get(index) != recording.get(from)
}

// Whether this is the only kept point from `from` to `to` that's away from their place, and none of
// those that were kept is nearer.
spec fn is_least_detour(
  index: Int,
  recording: [Point],
  from: Int,
  to: Int,
  was_kept: [Bool],
  is_kept: [Bool],
) -> Bool {
  0 <= from < index < to < recording.size
    and is_nearest(index, recording, from, to, was_kept)
    and every other in from..=to { is_away(other, recording, from, is_kept) == (other == index) }
}

spec fn is_nearest(index: Int, recording: [Point], from: Int, to: Int, was_kept: [Bool]) -> Bool {
  0 <= from < index <= to < recording.size
    and is_away(index, recording, from, was_kept)
    and every other in from..=to {
      not is_away(other, recording, from, was_kept)
        or squared(recording[index], recording[from]) <= squared(recording[other], recording[from])
    }
}

spec fn squared(point: Point, place: Point) -> Int {
  (point.x - place.x) * (point.x - place.x) + (point.y - place.y) * (point.y - place.y)
}

// Whether the kept points from `from` to `to` are more than one place.
spec fn moves(recording: [Point], from: Int, to: Int, is_kept: [Bool]) -> Bool {
  any index in from..=to { is_away(index, recording, from, is_kept) }
}

// If two selections agree on whether the course moves from each fixed point to the next, they agree
// for any two.
proof fn moves_alike(
  fixed: [Size],
  from: Int,
  to: Int,
  recording: [Point],
  was_kept: [Bool],
  is_kept: [Bool],
) {
  require 0 <= from <= to < fixed.size, fixed.is_sorted()
  require every n in fixed { was_kept.get(n) == true and is_kept.get(n) == true }
  require every i in 1..fixed.size {
    moves(recording, fixed[i - 1], fixed[i], is_kept)
      == moves(recording, fixed[i - 1], fixed[i], was_kept)
  }

  decreases to - from

  claim moves(recording, fixed[from], fixed[to], is_kept)
    == moves(recording, fixed[from], fixed[to], was_kept)

  if from < to {
    moves_alike(fixed, from, to - 1, recording, was_kept, is_kept)

    // The course moved just if it did before the last pair, or within it.
    moves_in_two_parts(recording, fixed[from], fixed[to - 1], fixed[to], was_kept)

    // The same goes for the new selection.
    moves_in_two_parts(recording, fixed[from], fixed[to - 1], fixed[to], is_kept)
  }
}

proof fn moves_in_two_parts(recording: [Point], from: Int, via: Int, to: Int, is_kept: [Bool]) {
  require from <= via <= to, is_kept.get(via) == true

  claim moves(recording, from, to, is_kept)
    == (moves(recording, from, via, is_kept) or moves(recording, via, to, is_kept))
}

pub proof fn order_is_ignored(
  chosen: Selection,
  earlier: Selection,
  found: [PointRange],
  checkpoints: [Checkpoint],
  others: [Checkpoint],
  recording: [Point],
) {
  require every each: Checkpoint { checkpoints.has(each) == others.has(each) }
  require is_taken_out(chosen, earlier, found, checkpoints, recording)

  claim is_taken_out(chosen, earlier, found, others, recording)

  // These two are all that it asks of the checkpoints.
  prove every n in 0..recording.size {
    is_tied(checkpoints, n) == is_tied(others, n)
      and is_fixed(earlier, checkpoints, n) == is_fixed(earlier, others, n)
  }
}
