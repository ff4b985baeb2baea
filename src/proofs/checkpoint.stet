part of checkpoint

// Whether the spot's point is kept, or its step is still one from a kept point to the next.
pub spec fn Spot.is_on(self, selection: Selection) -> Bool {
  match self {
    :at_point(index) => selection.keeps(index)
    :on_step(from, to, _) => selection.keeps(from)
      and selection.keeps(to)
      and selection.rank(to) == selection.rank(from) + 1
  }
}

// Whether the spot is a point that's at the same place as the kept point before it.
pub spec fn Spot.is_later_repeat(self, kept: [Point], selection: Selection) -> Bool {
  self is :at_point(index)
    and kept.get(selection.rank(index) - 1) == kept.get(selection.rank(index))
}

// How far the spot is along the kept points, before any stretching.
pub spec fn Spot.recorded(self, kept: [Point], selection: Selection) -> Int {
  match self {
    :at_point(index) => walked(kept, selection.rank(index))
    :on_step(from, _, beyond) => walked(kept, selection.rank(from)) + beyond
  }
}

spec fn Checkpoint.is_at(self, knot: Knot, kept: [Point], selection: Selection) -> Bool {
  knot.recorded == @spot.recorded(kept, selection) and knot.official == @official
}

// Whether each checkpoint is on the course with a knot at its spot, and the only other knot is the
// start.
pub spec fn is_fitted(
  scale: Scale,
  checkpoints: [Checkpoint],
  kept: [Point],
  selection: Selection,
) -> Bool {
  (every given in checkpoints {
    given.spot.is_on(selection) and any knot in scale.knots { given.is_at(knot, kept, selection) }
  })
    and every knot in scale.knots {
      knot.official == 0 or any given in checkpoints { given.is_at(knot, kept, selection) }
    }
}

// Whether each checkpoint is on the course and in order with the start and the others, and the last
// leaves the finish within the greatest distance.
pub spec fn can_fit(checkpoints: [Checkpoint], kept: [Point], selection: Selection) -> Bool {
  every given in checkpoints {
    recorded = given.spot.recorded(kept, selection)
    is_in_order = recorded.sign() == given.official.sign() and every other in checkpoints {
      (recorded - other.spot.recorded(kept, selection)).sign()
        == (given.official - other.official).sign()
    }

    is_last = every other in checkpoints { other.spot.recorded(kept, selection) <= recorded }
    finish = given.official * nanometers_per_mm + walked(kept, kept.size - 1) - recorded
    given.spot.is_on(selection)
      and is_in_order
      and (not is_last or 2 * finish < (2 * max_distance + 1) * nanometers_per_mm)
  }
}

// This says the same of one knot.
spec fn fits_among(knot: Knot, knots: [Knot], length: Int) -> Bool {
  is_in_order = knot.recorded.sign() == knot.official.sign() and every other in knots {
    (knot.recorded - other.recorded).sign() == (knot.official - other.official).sign()
  }

  is_last = every other in knots { other.recorded <= knot.recorded }
  finish = knot.official * nanometers_per_mm + length - knot.recorded
  is_in_order and (not is_last or 2 * finish < (2 * max_distance + 1) * nanometers_per_mm)
}
