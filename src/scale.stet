// Converts between recorded and official distances. The two are tied together at knots, and the
// recording is stretched evenly from each knot to the next.

must only panic explicitly

import ./geometry { Distance, Nanometers, max_distance, nanometers_per_mm }

pub data Knot { recorded: Nanometers, official: Distance }

// The knots are the start and then the checkpoints.
pub type Scale { pub readonly knots: List<Knot>, pub readonly recorded_length: Nanometers }
  claim @knots.size > 0 and @knots[0] == Knot { recorded: 0, official: 0 }
  claim every j in 0..@knots.size {
    every i in 0..j { @knots[i].is_before(@knots[j]) }
  }
  claim every knot in @knots { knot.recorded <= @recorded_length }
  claim unstretched(@knots[@knots.size - 1], @recorded_length) <= max_distance

// `contradicts` has the official distance of the checkpoint that's in the way, or 0 for the start.
pub type BadCheckpoint = no_such_point | no_such_pass | contradicts(Distance) | too_long

pub BadCheckpoint is Shown {
  fn text(self) -> Text {
    match self {
      :no_such_point => "the checkpoint is at a point that the course doesn't have"
      :no_such_pass => "the checkpoint is at a pass that the course doesn't make"
      :contradicts(0) => "the checkpoint contradicts the start, which is at 0 mm"
      :contradicts(other) => "the checkpoint contradicts the one at {other.with_commas()} mm"
      :too_long => "the checkpoint would stretch the course past {max_distance.with_commas()} mm"
    }
  }
}

// Both are strict, since one place can't have two distances, nor one distance two places.
pub fn Knot.is_before(self, other: Knot) -> Bool {
  @recorded < other.recorded and @official < other.official
}

pub fn Scale.new(recorded_length: Nanometers) -> Scale {
  Scale { knots: [Knot { recorded: 0, official: 0 }], recorded_length }
}

// Adding a knot that's already there does nothing.
pub fn Scale.add(edit self, knot: Knot) fails BadCheckpoint {
  require knot.recorded <= @recorded_length

  claim if succeeds { @knots.has(knot) } else { identical(self, old self) }
  claim every other in old @knots { @knots.has(other) }
  claim @recorded_length == old @recorded_length

  at = @knots.partition_point(other => other.recorded <= knot.recorded)
  previous = @knots[at - 1]
  if previous == knot { return }
  if not previous.is_before(knot) { fail :contradicts(previous.official) }
  if @knots.get(at) is some(next) {
    if not knot.is_before(next) { fail :contradicts(next.official) }
  } else if unstretched(knot, @recorded_length) > max_distance {
    fail :too_long
  }

  @knots.insert(at, knot)
}

pub fn Scale.official_length(self) -> Distance {
  unstretched(@knots[@knots.size - 1], @recorded_length)
}

pub fn Scale.official_at(self, recorded: Nanometers) -> Distance {
  require recorded <= @recorded_length

  claim every knot in @knots {
    if knot.recorded == recorded { result == knot.official }
  }

  next = @knots.partition_point(knot => knot.recorded <= recorded)
  from = @knots[next - 1]
  to = @knots.get(next) else return unstretched(from, recorded)
  past = recorded - from.recorded
  from.official + rescale(past, to.recorded - from.recorded, to.official - from.official)
}

pub fn Scale.recorded_at(self, official: Distance) -> Nanometers {
  require official <= @official_length()

  claim every knot in @knots {
    if knot.official == official { result == knot.recorded }
  }

  claim result <= @recorded_length

  next = @knots.partition_point(knot => knot.official <= official)
  from = @knots[next - 1]
  past = official - from.official
  if @knots.get(next) is some(to) {
    from.recorded + rescale(past, to.official - from.official, to.recorded - from.recorded)
  } else if past > 0 and official == @official_length() {
    @recorded_length  // The length was rounded, but its marker still belongs on the finish line.
  } else {
    from.recorded + past * nanometers_per_mm
  }
}

// Nothing was surveyed after the last knot, so distances there go on as they were recorded.
fn unstretched(last: Knot, recorded: Nanometers) -> Int {
  last.official + (recorded - last.recorded + nanometers_per_mm / 2) / nanometers_per_mm
}

// Returns the same share of `new_whole` as `part` is of `whole`, to the nearest whole number.
fn rescale(part: Int, whole: Int, new_whole: Int) -> Int {
  require 0 <= part < whole, 0 <= new_whole

  claim 0 <= result <= new_whole

  Int((i128(part) * new_whole + whole / 2) / whole)
}

pub proof fn official_never_runs_backward(scale: Scale, earlier: Nanometers, later: Nanometers) {
  require earlier <= later <= scale.recorded_length

  claim scale.official_at(earlier) <= scale.official_at(later)
}

pub proof fn recorded_never_runs_backward(scale: Scale, earlier: Distance, later: Distance) {
  require earlier <= later <= scale.official_length()

  claim scale.recorded_at(earlier) <= scale.recorded_at(later)
}
