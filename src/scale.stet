// Converts between recorded and official distances. The two are tied together at knots, and the
// route is stretched evenly from each knot to the next.

must only panic explicitly

import ./geometry { Distance, Estimate, Nanometers, max_distance, nanometers_per_mm }
import ./guide { Guide }

pub data Knot { recorded: Nanometers, official: Distance }

// The knots are the start and then the checkpoints.
pub type Scale {
  pub readonly knots: List<Knot>,
  pub readonly recorded_length: Nanometers,
  pub readonly official_length: Distance,
  recorded_guide: Guide,  // These two have the checkpoints.
  official_guide: Guide,
}
  claim @knots.size > 0 and @knots[0] == Knot { recorded: 0, official: 0 }
  claim every j in 0..@knots.size {
    every i in 0..j { @knots[i].is_before(@knots[j]) }
  }
  claim every knot in @knots { knot.recorded <= @recorded_length }
  claim unstretched(@knots[@knots.size - 1], @recorded_length) == @official_length

// `contradicts` has the official distance of the knot that's in the way.
pub type BadKnot = contradicts(Distance) | too_long

// Both are strict, since one place can't have two distances, nor one distance two places.
pub fn Knot.is_before(self, other: Knot) -> Bool {
  @recorded < other.recorded and @official < other.official
}

pub fn Scale.new(recorded_length: Nanometers) -> Scale {
  claim result.recorded_length == recorded_length and result.knots.size == 1

  start = Knot { recorded: 0, official: 0 }
  official_length = unstretched(start, recorded_length)
  Scale {
    knots: [start],
    recorded_length,
    official_length,
    recorded_guide: Guide(recorded_length),
    official_guide: Guide(official_length + official_length / 16),  // A survey may lengthen it.
  }
}

// Returns whether the knot is new. Adding one that's already there does nothing.
pub fn Scale.add(edit self, knot: Knot) -> Bool fails BadKnot {
  require knot.recorded <= @recorded_length

  claim succeeds == (old self).has_room_for(knot)
  claim if succeeds { @knots.has(knot) } else { identical(self, old self) }
  claim every other in old @knots { @knots.has(other) }
  claim every other in @knots { other == knot or (old @knots).has(other) }
  claim @recorded_length == old @recorded_length

  at = @knots_up_to_recorded(knot.recorded)
  previous = @knots[at - 1]
  if previous == knot { return false }
  if not previous.is_before(knot) { fail :contradicts(previous.official) }
  if @knots.get(at) is some(next) {
    if not knot.is_before(next) { fail :contradicts(next.official) }
  } else {
    @official_length = Distance.of(unstretched(knot, @recorded_length)) else fail :too_long
  }

  @knots.insert(at, knot)
  @recorded_guide.add(knot.recorded)
  @official_guide.add(knot.official)
  true
}

// Whether a knot is in the same order with each other one by both of its distances, and if it's the
// last, leaves the finish within the greatest distance.
pub spec fn Scale.has_room_for(self, knot: Knot) -> Bool {
  is_in_order = every other in @knots {
    (knot.recorded - other.recorded).sign() == (knot.official - other.official).sign()
  }

  finish = knot.official * nanometers_per_mm + @recorded_length - knot.recorded
  is_last = every other in @knots { other.recorded < knot.recorded }
  is_in_order and (not is_last or 2 * finish < (2 * max_distance + 1) * nanometers_per_mm)
}

// These two count the knots that are at or before a distance.
inline fn Scale.knots_up_to_recorded(self, recorded: Nanometers) -> Size {
  claim 0 < result <= @knots.size
  claim every i in 0..@knots.size { (i < result) == (@knots[i].recorded <= recorded) }

  guess = @recorded_guide.guess(recorded) + 1
  if guess < @knots.size and @knots[guess - 1].recorded <= recorded < @knots[guess].recorded {
    return guess
  }

  @knots.partition_point(knot => knot.recorded <= recorded)
}

inline fn Scale.knots_up_to_official(self, official: Distance) -> Size {
  claim 0 < result <= @knots.size
  claim every i in 0..@knots.size { (i < result) == (@knots[i].official <= official) }

  guess = @official_guide.guess(official) + 1
  if guess < @knots.size and @knots[guess - 1].official <= official < @knots[guess].official {
    return guess
  }

  @knots.partition_point(knot => knot.official <= official)
}

pub fn Scale.official_at(self, recorded: Nanometers) -> Distance {
  require recorded <= @recorded_length

  claim every knot in @knots {
    if knot.recorded == recorded { result == knot.official }
  }

  next = @knots_up_to_recorded(recorded)
  from = @knots[next - 1]
  to = @knots.get(next) else return unstretched(from, recorded)
  past = recorded - from.recorded
  from.official + rescale(past, to.recorded - from.recorded, to.official - from.official)
}

// Returns what official_at would for the true distance, or none if the estimate isn't close enough
// to tell.
pub inline fn Scale.official_near(self, estimate: Estimate) -> Distance? {
  claim if result is some(distance) {
    every recorded: Nanometers {
      if estimate.low <= recorded <= min(estimate.high, @recorded_length) {
        @official_at(recorded) == distance
      }
    }
  }

  next = @knots_up_to_recorded(estimate.nearby)
  from = @knots[next - 1]
  if estimate.low < from.recorded or estimate.high < estimate.low { return none }

  var whole = nanometers_per_mm, new_whole = 1
  if @knots.get(next) is some(to) {
    if to.recorded <= estimate.high { return none }
    (whole, new_whole) = (to.recorded - from.recorded, to.official - from.official)
  }

  past = try rescale_roughly(
    estimate.low - from.recorded,
    estimate.high - from.recorded,
    whole,
    new_whole,
  )
  prove every recorded: Nanometers {
    if estimate.low <= recorded <= min(estimate.high, @recorded_length) {
      @official_at(recorded) == from.official + past
    }
  } by {
    share_is_nearest(
      estimate.low - from.recorded,
      recorded - from.recorded,
      estimate.high - from.recorded,
      whole,
      new_whole,
      past,
    )
  }

  Distance.of(from.official + past)
}

pub inline fn Scale.has_knot_at(self, official: Distance) -> Bool {
  claim result == any knot in @knots { knot.official == official }

  @knots[@knots_up_to_official(official) - 1].official == official
}

pub inline fn Scale.recorded_at(self, official: Distance) -> Nanometers {
  require official <= @official_length

  claim every knot in @knots {
    if knot.official == official { result == knot.recorded }
  }

  claim result <= @recorded_length

  next = @knots_up_to_official(official)
  from = @knots[next - 1]
  past = official - from.official
  if @knots.get(next) is some(to) {
    from.recorded + rescale(past, to.official - from.official, to.recorded - from.recorded)
  } else if past > 0 and official == @official_length {
    @recorded_length  // The length was rounded, but its marker still belongs on the finish line.
  } else {
    from.recorded + past * nanometers_per_mm
  }
}

// Nothing was surveyed after the last knot, so distances there go on as they were recorded.
fn unstretched(last: Knot, recorded: Nanometers) -> Int {
  last.official + (recorded - last.recorded + nanometers_per_mm / 2) / nanometers_per_mm
}

// Returns the same share of `new_whole` as `part` is of `whole`, to the nearest whole number.
fn rescale(part: Int, whole: Int, new_whole: Int) -> Int {
  require 0 <= part < whole, 0 <= new_whole

  claim 0 <= result <= new_whole
  claim result == (i128(part) * new_whole + whole / 2) / whole

  // The quotient fits in 64 bits, so this takes one instruction where an i128's `/` takes a call.
  product = i128(part) * new_whole + whole / 2
  Int(u64(product >> 64).div_wide(u64.wrap(product), u64(whole)).0)
}

// Returns the whole number that every part from `low` to `high` rescales to, if floats can tell
// that there's just one.
inline fn rescale_roughly(low: Int, high: Int, whole: Int, new_whole: Int) -> Distance? {
  proved require 0 <= low <= high
  proved require 0 < whole <= max_distance * nanometers_per_mm, 0 < new_whole <= max_distance

  claim if result is some(share) {
    (2 * share - 1) * whole < 2 * low * new_whole and 2 * high * new_whole < (2 * share + 1) * whole
  }

  slope = F64(new_whole) / F64(whole)
  share = try (F64(low) * slope + 0.5).to_int(0, max_distance)

  // What's left of the half covers the roundings here, even at the greatest distance.
  if F64(share) - 0.499 < F64(low) * slope and F64(high) * slope < F64(share) + 0.499 {
    share
  } else {
    none
  }
}

proof fn share_is_nearest(low: Int, part: Int, high: Int, whole: Int, new_whole: Int, share: Int) {
  require 0 <= low <= part <= high, 0 < whole, 0 < new_whole
  require (2 * share - 1) * whole < 2 * low * new_whole,
    2 * high * new_whole < (2 * share + 1) * whole

  claim share == (part * new_whole + whole / 2) / whole
}

pub proof fn official_never_runs_backward(scale: Scale, earlier: Nanometers, later: Nanometers) {
  require earlier <= later <= scale.recorded_length

  claim scale.official_at(earlier) <= scale.official_at(later)
}

pub proof fn recorded_never_runs_backward(scale: Scale, earlier: Distance, later: Distance) {
  require earlier <= later <= scale.official_length

  claim scale.recorded_at(earlier) <= scale.recorded_at(later)
}

// Between two knots, a recorded distance and its official one are the same share of the way, to
// within half a millimeter.
pub proof fn stretching_is_even(scale: Scale, next: Int, recorded: Nanometers) {
  require 0 < next < scale.knots.size

  spec from = scale.knots[next - 1]
  spec to = scale.knots[next]

  require from.recorded <= recorded <= to.recorded

  spec whole = to.recorded - from.recorded
  spec exact = (recorded - from.recorded) * (to.official - from.official)

  claim 2 * ((scale.official_at(recorded) - from.official) * whole - exact).abs() <= whole
}

// After the last knot, distances grow as they were recorded, to within half a millimeter.
pub proof fn the_rest_is_not_stretched(scale: Scale, recorded: Nanometers) {
  spec last = scale.knots[scale.knots.size - 1]

  require last.recorded <= recorded <= scale.recorded_length

  spec past = (scale.official_at(recorded) - last.official) * nanometers_per_mm

  claim 2 * (past - (recorded - last.recorded)).abs() <= nanometers_per_mm
}
