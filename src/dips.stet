// Finds the dips in the gap to a landmark by sampling every step that could matter. This defines
// the answer, and sketch.stet usually finds the same one sooner.

import cpu/simd512
import ./block { steps_per_block }
import ./chord { steps_per_row }
import ./gaps { Leg, Sample, far_away }
import ./geometry { Point }
import ./lanes { lesser }
import ./narrow { Narrow, chord_count, steps_per_section }
import ./route { Route }
import ./tape { Tape }
import ./tree { Bounds }
import ./wide { Wide }

// Follows the gap along the route.
type DipFinder {
  wobble: F64,
  stage: Stage = :past_peak(F64.infinity()),
  nearest: Sample = far_away,  // The first of the nearest spots since the last peak.
  bottoms: List<Sample> = [],
}

type Stage =
  | past_peak(F64)  // The greatest gap since the last dip.
  | in_dip(F64)     // The dip's least gap so far.

// Returns the bottom of each dip, in order. What's outside the area counts as infinitely far away.
pub fn bottoms(route: Route, target: Point, area: Bounds, wobble: F64) -> List<Sample> {
  var dips = DipFinder { wobble }
  var next_section = 0
  for index in route.tree.sections_in(area) {
    if index != next_section { dips.add(far_away) }
    first_step = index * steps_per_section
    match route.sections[index] {
      :narrow(section) => dips.add_narrow(section, route.tape, first_step, target)
      :wide(section) => dips.add_wide(section, first_step, target, area)
    }

    next_section = index + 1
  }

  dips.add(far_away)
  dips.bottoms
}

// A run of steps that only gets nearer to the target, or only farther, has no dip or peak inside
// it, so these two sample just its start. Its end is the next run's start, or else is out of the
// area.
simd fn DipFinder.add_narrow(
  edit self,
  section: Narrow,
  tape: Tape,
  first_step: Size,
  target: Point,
) {
  simd512.enable()
  for row in 0..2 * chord_count {
    legs = section.steps_near(tape, row, target).legs()
    first = first_step + row * steps_per_row
    @add(legs.leg(0).start(first))
    if legs.nearing().is_monotonic() { continue }
    for k in 0..steps_per_row { @add_step(legs.leg(k), first + k) }
  }
}

fn DipFinder.add_wide(edit self, section: Wide, first_step: Size, target: Point, area: Bounds) {
  for index in 0..section.block_count() {
    if not section.bounds[index].touches(area) {
      @add(far_away)
      continue
    }

    steps = section.block(index)
    first = first_step + index * steps_per_block
    var x = F64(steps.first_point().x - target.x), y = F64(steps.first_point().y - target.y)
    @add(Leg { x, y, dx: 0.0, dy: 0.0 }.start(first))

    // The course ends in a section that isn't full, and unlike a narrow one it isn't filled out.
    has_next = section.step_count == steps_per_section or index + 1 < section.block_count()
    if has_next and steps.is_monotonic_from(target) { continue }
    steps.each_step((offset, dx, dy) => {
      @add_step(Leg { x, y, dx, dy }, first + offset)
      (x, y) = (x + dx, y + dy)
    })
  }
}

inline fn DipFinder.add_step(edit self, leg: Leg, rank: Size) {
  leg.each_sample(rank, sample => @add(sample))
}

// A dip begins where the gap has fallen from its peak by more than the wobble, and ends where it
// has risen from its least by more than that.
inline fn DipFinder.add(edit self, spot: Sample) {
  match @stage {
    :past_peak(peak) => {
      if spot.gap > peak { return @take_as_peak(spot) }
      if spot.gap < peak - @wobble { @stage = :in_dip(spot.gap) }
    }
    :in_dip(least) => {
      if spot.gap > least + @wobble {
        @bottoms.push(@nearest)
        return @take_as_peak(spot)
      }

      @stage = :in_dip(lesser(least, spot.gap))
    }
  }

  // This is kept up even before a dip begins, since the spot that begins it may tie with an earlier
  // one whose float is a little higher.
  if spot.is_nearer_than(@nearest) { @nearest = spot }
}

inline fn DipFinder.take_as_peak(edit self, spot: Sample) {
  (@stage, @nearest) = (:past_peak(spot.gap), spot)
}
