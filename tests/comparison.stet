// Asks the package and the exact model the same questions, and describes any difference.

import course { Course, Landmark, Point, PointRange }
import random
import ./exact_model { ExactModel }
import ./helpers { pick }
import ./samples { any_landmark }

// Surveys a course, asks `count` questions of each kind, and describes the first answer that
// differs.
pub fn first_difference(points: [Point], count: Size, edit rng: random.Rng) -> Text? {
  var race = Course(points) catch e { return "{e}" }
  var model = ExactModel(points)
  if survey(edit race, edit model, points, edit rng) is some(answer) { return answer }
  ask(race, model, points, count, edit rng)
}

// Like first_difference, but leaves out and puts back ranges between the checkpoints and questions.
pub fn first_difference_as_edited(points: [Point], count: Size, edit rng: random.Rng) -> Text? {
  var race = Course(points) catch e { return "{e}" }
  var model = ExactModel(points), fixed: List<Int> = [0, points.size - 1]
  for _ in 0..12 {
    // Ranges often end at or beside a checkpoint, or an earlier range.
    first = any_index(points, fixed, edit rng)
    last = if rng.chance(0.4) { first + rng.below(3) } else { any_index(points, fixed, edit rng) }
    is_kept = rng.chance(0.35)
    is_done = is_accepted(() => {
      if is_kept { race.put_back(first, last) } else { race.leave_out(first, last) }
    })

    if is_done != model.set_kept(first, last, is_kept) {
      return "whether {first} to {last} can be {if is_kept { "put back" } else { "left out" }}"
    }

    fixed += [first, last]
    if rng.chance(0.4) {
      index = any_index(points, fixed, edit rng).clamp(0, points.size - 1)
      if offer_near(edit race, edit model, points, index, edit rng) is some(answer) {
        return answer
      }

      fixed.push(index)
    }

    if ask(race, model, points, count, edit rng) is some(answer) { return answer }
  }

  ranges = List.filled_by(rng.below(6), _ => any_range(points, fixed, edit rng))
  if is_accepted(() => race.put_back_ranges(ranges)) != model.put_back_ranges(ranges) {
    return "whether {ranges} can be put back"
  }

  ask(race, model, points, count, edit rng)
}

// Now and then, it's backward or goes past the finish.
fn any_range(points: [Point], favorites: [Int], edit rng: random.Rng) -> PointRange {
  a = any_index(points, favorites, edit rng).clamp(0, points.size - 1)
  b = if rng.chance(0.5) { a } else { any_index(points, favorites, edit rng).clamp(0, points.size) }
  if rng.chance(0.05) { return PointRange { first: a, last: b } }
  PointRange { first: min(a, b), last: max(a, b) }
}

// Edits and surveys a course, and leaves out its stops. The exact model leaves out the ranges
// that come back one at a time, and then the package puts them back in both ways.
pub fn first_difference_without_stops(points: [Point], count: Size, edit rng: random.Rng) -> Text? {
  var race = Course(points) catch e { return "{e}" }
  var model = ExactModel(points)
  for _ in 0..rng.below(3) {
    index = rng.below(points.size)
    if model.set_kept(index, index, false) {
      race.leave_out(index, index) catch e { return "{e}" }
    }
  }

  // Checkpoints come close together, so that one stop often has several.
  var fixed: List<Int> = [0, rng.below(points.size)]
  for _ in 0..pick([0, 1, 2, 3, 12], edit rng) {
    index = any_index(points, fixed, edit rng).clamp(0, points.size - 1)
    if offer_near(edit race, edit model, points, index, edit rng) is some(answer) { return answer }
    fixed.push(index)
  }

  before = model
  (reach, least_count) = (pick([0, 1, 3, 50, 1000, 3000, 50_000], edit rng), rng.between(3, 5))
  inside = model.inside_stops(reach, least_count)
  ranges = race.leave_out_stops(reach, least_count) catch e { return "{e}" }
  var gone = Set<Int>()
  for at, range in ranges {
    if at > 0 and ranges[at - 1].last + 1 >= range.first { return "the order of {ranges}" }
    if not model.set_kept(range.first, range.last, false) { return "whether {range} can go" }
    for index in range.first..=range.last { gone.add(index) }
  }

  if not Set.of(inside).has_all(gone) { return "whether {ranges} were kept, and inside stops" }
  for index in inside.filter(index => not gone.has(index)) {
    if model.set_kept(index, index, false) { return "whether point {index} is needed" }
  }

  // Longer courses have too many choices, and rounding can favor any of them by a nanometer.
  if points.size <= 13 and model.walk() != before.least_walk(inside) { return "the least shake" }
  if ask(race, model, points, count, edit rng) is some(answer) { return answer }

  var at_once = copy race
  at_once.put_back_ranges(ranges) catch e { return "{e}" }
  if ask(at_once, before, points, count, edit rng) is some(answer) { return answer }

  for range in ranges {
    race.put_back(range.first, range.last) catch e { return "{e}" }
  }

  ask(race, before, points, count, edit rng)
}

// Returns the index of a point, or one that's just off the course.
fn any_index(points: [Point], favorites: [Int], edit rng: random.Rng) -> Int {
  if rng.chance(0.5) {
    rng.below(points.size)
  } else {
    pick(favorites, edit rng) + rng.between(-1, 1)
  }
}

fn ask(
  race: Course,
  model: ExactModel,
  points: [Point],
  count: Size,
  edit rng: random.Rng,
) -> Text? {
  if race.point_count() != points.size { return "the count" }
  if race.left_out().map(range => (Int(range.first), Int(range.last))) != model.left_out() {
    return "what's left out"
  }

  if race.length() != model.length() { return "the length" }
  for _ in 0..count {
    landmark = any_landmark(points, edit rng)
    if race.passes(landmark) != model.passes(landmark) { return "the passes of {landmark}" }

    for _ in 0..20 {
      index = rng.below(points.size)
      if race.point(index) != points[index] { return "point {index}" }
      if race.distance_of(index) != model.distance_of(index) { return "the distance of {index}" }
      for marker in [model.distance_of(index) else 0, rng.between(0, model.length())] {
        if race.position_at(marker) != model.position_at(marker) { return "marker {marker}" }
      }
    }
  }

  none
}

// Offers both of them the same checkpoints, some of which contradict the others.
fn survey(
  edit race: Course,
  edit model: ExactModel,
  points: [Point],
  edit rng: random.Rng,
) -> Text? {
  for _ in 0..pick([0, 3, 50, 400], edit rng) {
    index = rng.below(points.size)
    if offer_point(edit race, edit model, index, edit rng) is some(answer) { return answer }
  }

  for _ in 0..pick([0, 4], edit rng) {
    nail = any_landmark(points, edit rng)
    if offer_pass(edit race, edit model, nail, edit rng) is some(answer) { return answer }
  }

  none
}

// Offers a point as a checkpoint, or else a pass of a mark that's at or beside it.
fn offer_near(
  edit race: Course,
  edit model: ExactModel,
  points: [Point],
  index: Int,
  edit rng: random.Rng,
) -> Text? {
  if rng.chance(0.5) { return offer_point(edit race, edit model, index, edit rng) }

  aside = pick([0, 1, 30], edit rng)
  position = Point { x: points[index].x + aside, y: points[index].y }
  offer_pass(edit race, edit model, Landmark { position, radius: 50_000 }, edit rng)
}

fn offer_point(
  edit race: Course,
  edit model: ExactModel,
  index: Int,
  edit rng: random.Rng,
) -> Text? {
  official = remeasured(model.distance_of(index) else 0, edit rng)
  if is_accepted(() => race.add_checkpoint(index, official))
      != model.add_checkpoint(index, official) {
    return "whether point {index} can be at {official}"
  }

  none
}

fn offer_pass(
  edit race: Course,
  edit model: ExactModel,
  nail: Landmark,
  edit rng: random.Rng,
) -> Text? {
  passes = model.passes(nail)
  index = rng.between(0, passes.size)  // The last of these isn't a pass.
  official = remeasured(passes.get(index)?.distance else 0, edit rng)
  fits = model.add_checkpoint_at_pass(nail, index, official)
  if is_accepted(() => race.add_checkpoint_at_pass(nail, index, official)) != fits {
    return "whether pass {index} of {nail} can be at {official}"
  }

  if race.passes(nail) != model.passes(nail) { return "the passes of the surveyed {nail}" }
  if fits and race.position_at(official) != passes[index].position {
    return "the marker of pass {index} of {nail}"
  }

  none
}

fn remeasured(distance: Int, edit rng: random.Rng) -> Int {
  (distance + 1) * rng.between(990, 1010) / 1000
}

fn is_accepted<E>(change: fn() fails E) -> Bool {
  change() catch _ { return false }
  true
}
