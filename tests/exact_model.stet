// The exact model works out the package's answers in the plainest way that gives the very same
// numbers. It keeps every point, looks at every step, and shares no code with the package or with
// the rough model. The rough model says that these answers are right, and this one says that tuning
// hasn't changed them.

import big { Integer }
import course { Landmark, Pass, Point, PointRange }

data Knot { recorded: Int, official: Int }

// A checkpoint that's `beyond` the point with the index `from` on the step to `to`. At a point,
// both are that point.
data Nail { from: Int, to: Int, beyond: Int, official: Int }

// `indexes`, `points` and `walked` are of the kept points. `walked`, `beyond` and a knot's
// `recorded` are in nanometers.
pub type ExactModel {
  recording: List<Point>,
  indexes: List<Int>,
  points: List<Point>,
  walked: List<Int>,
  knots: List<Knot>,
  nails: List<Nail>,
}

// A spot that's `is_abreast` is between its step's ends. Any other is at one of them.
data Sample { step: Int, fraction: F64, gap: F64, is_abreast: Bool = false }

pub fn ExactModel.new(points: [Point]) -> ExactModel {
  keeping(points, List.filled_by(points.size, n => n))
}

fn keeping(recording: [Point], indexes: [Int]) -> ExactModel {
  points = indexes.map(index => recording[index])
  var walked: List<Int> = [0]
  for i in 1..points.size {
    (dx, dy) = (F64(points[i].x - points[i - 1].x), F64(points[i].y - points[i - 1].y))
    walked.push(walked[i - 1] + whole(((dx * dx + dy * dy).sqrt() * 1e6 + 0.5).floor()))
  }

  knots: List<Knot> = [Knot { recorded: 0, official: 0 }]
  ExactModel { recording: copy recording, indexes: copy indexes, points, walked, knots, nails: [] }
}

// Leaves out a range or puts it back, by starting again and entering every checkpoint. It returns
// whether that can be done, and the course has to stay within the longest.
pub fn ExactModel.set_kept(edit self, first: Int, last: Int, is_kept: Bool) -> Bool {
  if not (0 <= first <= last < @recording.size) { return false }
  indexes = @indexes.filter(index => index < first)
    + List.filled_by(if is_kept { last - first + 1 } else { 0 }, n => first + n)
    + @indexes.filter(index => index > last)
  if indexes.size < 2 { return false }

  var fresh = keeping(@recording, indexes)
  for nail in @nails {
    if not fresh.add(nail) { return false }
  }

  self = fresh
  true
}

// Puts the ranges back one at a time, and returns whether they all can be. If not, none is.
pub fn ExactModel.put_back_ranges(edit self, ranges: [PointRange]) -> Bool {
  var changed = copy self
  for range in ranges {
    if not changed.set_kept(range.first, range.last, true) { return false }
  }

  self = changed
  true
}

// Returns the first and last indexes of each range that's left out.
pub fn ExactModel.left_out(self) -> List<(Int, Int)> {
  var ranges = List<(Int, Int)>(), next = 0
  for index in @indexes + [@recording.size] {
    if index > next { ranges.push((next, index - 1)) }
    next = index + 1
  }

  ranges
}

// Returns the indexes of the kept points that are between a stop's first and last.
pub fn ExactModel.inside_stops(self, reach: Int, least_count: Int) -> List<Int> {
  var inside = List<Int>(), at = 0
  while at < @points.size {
    rest = @points[at..]
    count = rest.find_where(next => {
      (dx, dy) = (i128(next.x - rest[0].x), i128(next.y - rest[0].y))
      dx * dx + dy * dy > i128(reach) * reach
    }) else rest.size

    if count >= least_count { inside.extend(@indexes[at + 1..at + count - 1]) }
    at += if count >= least_count { count } else { 1 }
  }

  inside
}

// Returns the least that the recorded length can be if any of these points may be left out. It
// tries every choice of them.
pub fn ExactModel.least_walk(self, optional: [Int]) -> Int {
  claim terminates

  index = optional.first() else return @walk()

  // allow(deep-input): trying every choice is only feasible for a dozen points or so.
  with_it = @least_walk(optional[1..])
  var without = copy self
  if not without.set_kept(index, index, false) { return with_it }
  min(with_it, without.least_walk(optional[1..]))
}

pub fn ExactModel.walk(self) -> Int { @walked[@points.size - 1] }

// Returns a point's place among those that are kept.
fn ExactModel.rank_of(self, index: Int) -> Int? {
  rank = @indexes.partition_point(other => other < index)
  if @indexes.get(rank) == index { rank } else { none }
}

// These two return whether the checkpoint fits. It has to leave the course within the longest.
pub fn ExactModel.add_checkpoint(edit self, index: Int, official: Int) -> Bool {
  @add(Nail { from: index, to: index, beyond: 0, official })
}

pub fn ExactModel.add_checkpoint_at_pass(
  edit self,
  landmark: Landmark,
  pass_index: Int,
  official: Int,
) -> Bool {
  bottoms = @bottoms(landmark)
  bottom = bottoms.get(pass_index) else return false
  (step, recorded) = (bottom.step, @recorded_of(bottom))
  if @walked.find(recorded) is some(first) { return @add_checkpoint(@indexes[first], official) }

  beyond = recorded - @walked[step]
  @add(Nail { from: @indexes[step], to: @indexes[step + 1], beyond, official })
}

fn ExactModel.add(edit self, nail: Nail) -> Bool {
  from = @rank_of(nail.from) else return false
  to = @rank_of(nail.to) else return false
  if to > from + 1 { return false }

  knot = Knot { recorded: @walked[from] + nail.beyond, official: nail.official }
  if @knots.any(
    other => (knot.recorded - other.recorded).sign() != (knot.official - other.official).sign()
  ) {
    return false
  }

  @knots.push_unique(knot)
  @knots.sort_by(each => each.recorded)
  @nails.push(nail)
  true
}

pub fn ExactModel.length(self) -> Int { @official_at(@walk()) }

pub fn ExactModel.distance_of(self, index: Int) -> Int? {
  @official_at(@walked[try @rank_of(index)])
}

pub fn ExactModel.position_at(self, official: Int) -> Point {
  recorded = @recorded_at(official)
  @spot(max(@walked.partition_point(walked => walked < recorded) - 1, 0), recorded)
}

pub fn ExactModel.passes(self, landmark: Landmark) -> List<Pass> {
  @bottoms(landmark).map(bottom => @pass_at(bottom))
}

fn ExactModel.bottoms(self, landmark: Landmark) -> List<Sample> {
  wobble = F64(landmark.wobble else min(250, landmark.radius)) + 0.001
  far_away = Sample { step: 0, fraction: 0.0, gap: F64.infinity() }
  samples = @samples(landmark.position) + [far_away]
  var bottoms = List<Sample>(), extreme = far_away, is_in_dip = false, peak = 0
  for at, sample in samples {
    if if is_in_dip { sample.gap < extreme.gap } else { sample.gap > extreme.gap } {
      extreme = sample
      if not is_in_dip { peak = at }
    } else if is_in_dip and sample.gap > extreme.gap + wobble {
      // Floats are good to far less than a hundredth of a millimeter.
      rivals = samples[peak..at].filter(other => other.gap < extreme.gap + 0.01)
      bottom = @first_nearest(rivals, landmark.position)
      if bottom.gap.round() <= F64(landmark.radius) { bottoms.push(bottom) }
      (is_in_dip, extreme, peak) = (false, sample, at)
    } else if not is_in_dip and sample.gap < extreme.gap - wobble {
      (is_in_dip, extreme) = (true, sample)
    }
  }

  bottoms
}

fn ExactModel.first_nearest(self, samples: [Sample], target: Point) -> Sample {
  var best = samples[0]
  for sample in samples[1..] {
    (top, bottom) = @squared_gap(sample, target)
    (best_top, best_bottom) = @squared_gap(best, target)
    if top.mul(best_bottom).compare(best_top.mul(bottom)) < 0 { best = sample }
  }

  best
}

// Returns the top and the bottom of an exact fraction.
fn ExactModel.squared_gap(self, sample: Sample, target: Point) -> (Integer, Integer) {
  (from, to) = (@points[sample.step], @points[sample.step + 1])
  if not sample.is_abreast {
    end = if sample.fraction == 0.0 { from } else { to }
    return (Integer.from_i128(dot(end, target, target)), Integer.from_int(1))
  }

  // This is Pythagoras: the square of the way to the target, less that of its share along the step.
  squared = Integer.from_i128(dot(from, to, to))
  ahead = Integer.from_i128(dot(from, to, target))
  (Integer.from_i128(dot(from, target, target)).mul(squared).sub(ahead.mul(ahead)), squared)
}

// The dot product of the ways from one point to two others.
fn dot(from: Point, a: Point, b: Point) -> i128 {
  i128(a.x - from.x) * (b.x - from.x) + i128(a.y - from.y) * (b.y - from.y)
}

// Returns the gap at each point, and at each spot between two that's abreast of the target.
fn ExactModel.samples(self, target: Point) -> List<Sample> {
  var x = F64(@points[0].x - target.x), y = F64(@points[0].y - target.y)
  var samples: List<Sample> = [Sample { step: 0, fraction: 0.0, gap: (x * x + y * y).sqrt() }]
  for step in 0..@points.size - 1 {
    (from, to) = (@points[step], @points[step + 1])
    (dx, dy) = (F64(to.x - from.x), F64(to.y - from.y))
    (ahead, aside, squared) = (-(x * dx + y * dy), x * dy - y * dx, dx * dx + dy * dy)
    if dot(from, to, target) > 0 and dot(to, from, target) > 0 {
      gap = (aside * aside / squared).sqrt()
      samples.push(Sample { step, fraction: min(ahead / squared, 1.0), gap, is_abreast: true })
    }

    (x, y) = (x + dx, y + dy)
    samples.push(Sample { step, fraction: 1.0, gap: (x * x + y * y).sqrt() })
  }

  samples
}

fn ExactModel.recorded_of(self, sample: Sample) -> Int {
  (start, end) = (@walked[sample.step], @walked[sample.step + 1])
  start + nearest(F64(end - start) * sample.fraction)
}

fn ExactModel.pass_at(self, sample: Sample) -> Pass {
  recorded = @recorded_of(sample)
  position = @spot(sample.step, recorded)
  Pass { distance: @official_at(recorded), position, gap: nearest(sample.gap) }
}

fn ExactModel.spot(self, step: Int, recorded: Int) -> Point {
  (from, to) = (@points[step], @points[step + 1])
  if recorded == @walked[step + 1] { return to }
  fraction = F64(recorded - @walked[step]) / F64(@walked[step + 1] - @walked[step])
  Point {
    x: from.x + nearest(F64(to.x - from.x) * fraction),
    y: from.y + nearest(F64(to.y - from.y) * fraction),
  }
}

fn ExactModel.official_at(self, recorded: Int) -> Int {
  from = @knots.last_where(knot => knot.recorded <= recorded) else panic("before the start")
  past = recorded - from.recorded
  match @knots.first_where(knot => knot.recorded > recorded) {
    some(to) =>
      from.official + scaled(past, to.official - from.official, to.recorded - from.recorded)
    none => from.official + scaled(past, 1, 1_000_000)
  }
}

fn ExactModel.recorded_at(self, official: Int) -> Int {
  from = @knots.last_where(knot => knot.official <= official) else panic("before the start")
  past = official - from.official
  match @knots.first_where(knot => knot.official > official) {
    some(to) =>
      from.recorded + scaled(past, to.recorded - from.recorded, to.official - from.official)
    none if past > 0 and official == @length() => @walked[@points.size - 1]
    none => from.recorded + past * 1_000_000
  }
}

fn scaled(number: Int, times: Int, over: Int) -> Int {
  Int((i128(number) * times + over / 2) / over)
}

fn nearest(exact: F64) -> Int { whole(exact.floor()) + Int(exact - exact.floor() >= 0.5) }

fn whole(number: F64) -> Int { number.to_int() else panic("{number} is too large") }
