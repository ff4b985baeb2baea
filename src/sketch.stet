// Finds the dips in the gap to a landmark by following chords, and decodes only their bottoms.
//
// If the course is never more than `error` from its chords, then neither is its gap from theirs. So
// unless a rise or a fall comes within twice that of the wobble, the chords have the same dips as
// the course, and each dip's true bottom is where the chords are within twice that of their own. A
// chord that drifts too far to be of use, as at a corner, is replaced by its steps.

import masks
import cpu/simd512
import ./chord { max_step_length, steps_per_chord, steps_per_row }
import ./gaps { Leg, Nearing, float_slack, gap_at }
import ./geometry { Distance, Point, nanometers_per_mm }
import ./lanes { greater, lane_count, lesser }
import ./narrow { Narrow, chord_count, steps_per_section }
import ./route { Route }
import ./tree { Bounds, Cursor }

// Dips that are beyond `radius` needn't be found, and the gap doesn't matter beyond `reach`.
pub data Search { target: Point, radius: F64, wobble: F64, reach: Size }

// The outline of a dip, in which bottom.stet finds the very spot. The places here are ranks of
// points, and everything between the two peaks is in narrow sections.
pub data Dip {
  from: Size,  // The peaks on either side.
  to: Size,

  // The bottom is where the sketch is no higher than `ceiling`. Going outward from `first` and
  // `last`, once the sketch has risen above that it stays there.
  first: Size,
  last: Size,
  ceiling: F64,

  // The sketch followed the steps of any chord that drifts by more.
  max_drift: u8,
}

// Places are ranks of points.
type Sketch {
  search: Search,
  max_drift: u8,
  float_error: F64,
  error: F64,                          // Of the chords so far. A later section may raise it.
  closest_call: F64 = F64.infinity(),  // How near any rise or fall has come to the wobble.
  is_nearing: Bool = true,
  is_in_dip: Bool = false,

  // In a dip, this is its least gap. Otherwise it's the greatest since the last one, at `peak`.
  extreme: F64 = F64.infinity(),
  peak: Size = 0,

  // These enclose the dip's turns whose gaps are within the margin of the least.
  first: Size = 0,
  last: Size = 0,
}

pub inline fn Search.new(target: Point, radius: Distance, wobble: Distance) -> Search {
  Search {
    target,
    radius: F64(radius),
    wobble: F64(wobble) + float_slack,  // So float error can never split a pass.

    // Anything beyond this ends every pass that's reported, so it doesn't matter how far it is. The
    // extra millimeter allows for the rounding of gaps.
    reach: radius + wobble + 1,
  }
}

pub inline fn Search.area(self) -> Bounds { Bounds.around(@target, @reach) }

// Returns the most that a chord can drift and still be worth following.
pub fn Search.usual_drift(self) -> u8 {
  u8((@wobble / 3.0).to_int_clamped(0, narrow.unknown_drift - 1))
}

// Returns the most that F64s are off by in a gap, anywhere in a section that comes within reach.
inline fn Search.float_error(self) -> F64 {
  (F64(@reach) + F64(steps_per_section) * max_step_length) * 16.0 * F64.epsilon()
}

// Only the dips of a sketch that's `settled` can be trusted.
pub type Outcome = settled | too_close_to_call | met_wide_section

// Visits each dip in order, following the chords that drift by at most `max_drift` and the steps of
// the rest.
pub inline fn each_dip(route: Route, search: Search, max_drift: u8, visit: fn(Dip)) -> Outcome {
  float_error = search.float_error()
  var sketch = Sketch { search, max_drift, float_error, error: float_error }

  // The run of sections that's being followed ends before this one. It's 0 if there's none.
  var end: Size = 0, cursor = Cursor()
  area = search.area()
  while route.tree.next_section_in(area, edit cursor) is some(index) {
    decreases route.sections.size - end

    :narrow(section) = route.sections[index] else return :met_wide_section
    if index != end {
      if end > 0 { sketch.end_run(route, end, visit) }
      sketch.peak = index * steps_per_section
    }

    sketch.follow_section(route, section, index * steps_per_section, visit)
    end = index + 1
  }

  if end > 0 { sketch.end_run(route, end, visit) }
  if sketch.closest_call > 2.0 * sketch.error { :settled } else { :too_close_to_call }
}

// After a run of sections, the course is out of reach or over.
inline fn Sketch.end_run(edit self, route: Route, end: Size, visit: fn(Dip)) {
  if @is_nearing {
    finish = route.narrow_section(end - 1).chord_from(chord_count, @search.target)
    @turn(end * steps_per_section, gap_at(finish.x, finish.y), visit)
  }

  if @is_in_dip { @end_dip(end * steps_per_section, visit) }
  (@is_nearing, @is_in_dip, @extreme) = (true, false, F64.infinity())
}

inline fn Sketch.follow_section(
  edit self,
  route: Route,
  section: Narrow,
  first: Size,
  visit: fn(Dip),
) {
  nearing = section.chords_from(@search.target).nearing()
  if section.greatest_drift > @max_drift {
    return @follow_winding(route, section, nearing, first, visit)
  }

  @error = greater(@error, F64(section.greatest_drift) + @float_error)
  @follow_chords(route, section, nearing, 0, chord_count, first, visit)
}

// Follows a section that has chords which drift too far.
simd fn Sketch.follow_winding(
  edit self,
  route: Route,
  section: Narrow,
  nearing: Nearing,
  first: Size,
  visit: fn(Dip),
) {
  simd512.enable()

  // If a chord's steps are all out of reach, then so is the chord, and its drift doesn't matter.
  chords = section.chords_from(@search.target)
  in_reach = masks.bitmask_x16(k => {
    length = F64(section.along(k + 1) - section.along(k)) * (1.0 / F64(nanometers_per_mm))
    limit = F64(@search.reach) + length + 1.0
    chords.x[k].mul_add(chords.x[k], chords.y[k] * chords.y[k]) <= limit * limit
  })

  drifting = masks.bitmask_x16(k => section.drift(k) > @max_drift) & in_reach
  var drift = 0
  for k in 0..chord_count {
    drift = max(drift, if section.drift(k) > @max_drift { 0 } else { section.drift(k) })
  }

  @error = greater(@error, F64(drift) + @float_error)
  var rest = u32(drifting) | (1 << chord_count), from = 0

  loop {
    decreases rest

    to = rest.trailing_zeros()
    if from < to {
      @follow_chords(route, section, nearing, from, to, first, visit)
    }

    if to == chord_count { return }
    for row in 2 * to..2 * to + 2 {
      steps = section.steps_near(route.tape, row, @search.target)
      (turns, start) = (steps.legs().nearing(), first + row * steps_per_row)
      @follow(turns, 0, lane_count, start, 1, lane => steps.leg(lane), visit)
    }

    (rest, from) = (rest & (rest - 1), to + 1)
  }
}

inline fn Sketch.follow_chords(
  edit self,
  route: Route,
  section: Narrow,
  nearing: Nearing,
  from: Int,
  to: Int,
  first: Size,
  visit: fn(Dip),
) {
  target = @search.target
  @follow(nearing, from, to, first, steps_per_chord, lane => {
    section.prefetch(route.tape, lane)  // A chord that has a turn is likely to be decoded.
    section.chord_from(lane, target)
  }, visit)
}

// Finds each place in some of 16 legs where the gap turns from falling to rising, or back.
inline fn Sketch.follow(
  edit self,
  nearing: Nearing,
  from: Int,
  to: Int,
  first: Size,
  steps_per_leg: Size,
  leg_at: fn(Int) -> Leg,
  visit: fn(Dip),
) {
  (at_start, at_end) = (u32(nearing.at_start), u32(nearing.at_end))
  before = ((at_end << 1) & ~(u32(1) << from)) | (u32(Int(@is_nearing)) << from)
  (at_corner, within) = (at_start ^ before, at_start & ~at_end)
  @is_nearing = (at_end >> (to - 1)) & 1 == 1

  lanes = (u32(1) << to) - (u32(1) << from)
  var corners = at_corner & lanes, feet = within & lanes
  while corners | feet != 0 {
    decreases Int(corners) + feet

    lane = (corners | feet).trailing_zeros()
    (leg, start) = (leg_at(lane), first + lane * steps_per_leg)
    var (at, gap) = (start, 0.0)
    if (corners >> lane) & 1 == 1 {
      (corners, gap) = (corners & (corners - 1), gap_at(leg.x, leg.y))
    } else {
      foot = leg.abreast(start)
      at += (foot.fraction * F64(steps_per_leg)).to_int_clamped(0, steps_per_leg - 1)
      (feet, gap) = (feet & (feet - 1), foot.gap)
    }

    @turn(at, gap, visit)
  }
}

inline fn Sketch.turn(edit self, at: Size, gap: F64, visit: fn(Dip)) {
  (rise, wobble) = (gap - @extreme, @search.wobble)
  if not @is_in_dip {
    @closest_call = lesser(@closest_call, (rise + wobble).abs())
    if -rise > wobble {
      (@is_in_dip, @first, @last, @extreme) = (true, at, at, gap)
    } else if rise > 0.0 {
      (@peak, @extreme) = (at, gap)
    }

    return
  }

  @closest_call = lesser(@closest_call, (rise - wobble).abs())
  if rise > wobble {
    @end_dip(at, visit)
    (@is_in_dip, @peak, @extreme) = (false, at, gap)
  } else if rise <= @margin() {
    if rise < -@margin() { @first = at }
    (@last, @extreme) = (at, lesser(@extreme, gap))
  }
}

// Returns twice the most that the error can ever be. A turn is judged before the chords that rise
// from it are seen, and they may drift more than any so far.
inline fn Sketch.margin(self) -> F64 { 2.0 * (F64(@max_drift) + @float_error) }

inline fn Sketch.end_dip(self, peak: Size, visit: fn(Dip)) {
  if @extreme - @error > @search.radius + 0.5 { return }
  ceiling = @extreme + 2.0 * @error
  visit(Dip { from: @peak, to: peak, first: @first, last: @last, ceiling, max_drift: @max_drift })
}
