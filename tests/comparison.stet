// Asks the package and the plain version the same questions, on courses of many shapes.

import course { BadCheckpoint, Course, Landmark, Point }
import math { pi }
import random
import ./plain { Plain }

// Returns a course of straights, bends, corners, hairpins, stops and gaps in the recording. Its
// spacing is anything from a millimeter to 20 m, and it may or may not be even, or shake.
pub fn any_course(step_count: Size, edit rng: random.Rng) -> List<Point> {
  spacing = pick([1.0, 7.0, 100.0, 100.0, 100.0, 1000.0, 8150.0, 20_000.0], edit rng)
  shake = pick([0, 0, 1, 2, 10, 10, 40, 150], edit rng)
  unevenness = pick([0.0, 0.0, 0.2, 0.9], edit rng)
  var x = F64(rng.between(-90_000_000_000, 90_000_000_000)), y = F64(rng.below(6_000_000_000))
  var heading = 0.0, points = List<Point>()
  while points.size <= step_count {
    heading += pick([0.0, 0.0, pi / 2.0, pi, rng.float() * 2.0 * pi], edit rng)
    turn = pick([0.0, 0.0, 0.0, 0.002, -0.01, 0.05], edit rng)
    stride = spacing * pick([1.0, 1.0, 1.0, 1.0, 0.0, rng.float()], edit rng)
    if rng.chance(0.02) {
      x += -x.sign() * pick([8191.0, 8193.0, 50_000.0, 4_294_967_296.0], edit rng)
    }

    for _ in 0..rng.between(1, pick([20, 300, 700], edit rng)) {
      heading += turn
      step = stride * (1.0 + unevenness * (2.0 * rng.float() - 1.0))
      (x, y) = (x + step * heading.cos(), y + step * heading.sin())
      points.push(Point { x: shaken(x, shake, edit rng), y: shaken(y, shake, edit rng) })
    }
  }

  points.truncate(step_count + 1)
  points
}

// Returns a landmark that's on, beside or well away from a course.
pub fn any_landmark(points: [Point], edit rng: random.Rng) -> Landmark {
  beside = points[rng.below(points.size)]
  spread = pick([0, 3, 300, 3000, 30_000, 30_000, 1_000_000, 20_000_000, 9_000_000_000], edit rng)
  Landmark {
    position: Point {
      x: beside.x + rng.between(-spread, spread),
      y: beside.y + rng.between(-spread, spread),
    },
    radius: rng.between(0, pick([2 * spread, 50_000], edit rng)),
    wobble: if rng.chance(0.7) { none } else { rng.below(pick([1, 100, 5000], edit rng)) },
  }
}

// Surveys a course, asks `count` questions of each kind, and describes the first answer that
// differs.
pub fn first_difference(points: [Point], count: Size, edit rng: random.Rng) -> Text? {
  var race = Course(points) catch e { return "{e}" }
  var plain = Plain(points)
  if survey(edit race, edit plain, points, edit rng) is some(answer) { return answer }
  if race.length() != plain.length() { return "the length" }
  for _ in 0..count {
    landmark = any_landmark(points, edit rng)
    if race.passes(landmark) != plain.passes(landmark) { return "the passes of {landmark}" }

    for _ in 0..20 {
      index = rng.below(points.size)
      if race.point(index) != points[index] { return "point {index}" }
      if race.distance_of(index) != plain.distance_of(index) { return "the distance of {index}" }
      for marker in [plain.distance_of(index), rng.between(0, plain.length())] {
        if race.position_at(marker) != plain.position_at(marker) { return "marker {marker}" }
      }
    }
  }

  none
}

// Offers both versions the same checkpoints, some of which contradict the others.
fn survey(edit race: Course, edit plain: Plain, points: [Point], edit rng: random.Rng) -> Text? {
  for _ in 0..pick([0, 3, 50, 400], edit rng) {
    index = rng.below(points.size)
    official = remeasured(plain.distance_of(index), edit rng)
    if is_accepted(() => race.add_checkpoint(index, official))
        != plain.add_checkpoint(index, official) {
      return "whether point {index} can be at {official}"
    }
  }

  for _ in 0..pick([0, 4], edit rng) {
    nail = any_landmark(points, edit rng)
    passes = plain.passes(nail)
    index = rng.between(0, passes.size)  // The last of these isn't a pass.
    official = remeasured(passes.get(index)?.distance else 0, edit rng)
    fits = plain.add_checkpoint_at_pass(nail, index, official)
    if is_accepted(() => race.add_checkpoint_at_pass(nail, index, official)) != fits {
      return "whether pass {index} of {nail} can be at {official}"
    }

    if race.passes(nail) != plain.passes(nail) { return "the passes of the surveyed {nail}" }
    if fits and race.position_at(official) != passes[index].position {
      return "the marker of pass {index} of {nail}"
    }
  }

  none
}

fn remeasured(distance: Int, edit rng: random.Rng) -> Int {
  (distance + 1) * rng.between(990, 1010) / 1000
}

fn is_accepted(add: fn() fails BadCheckpoint) -> Bool {
  add() catch _ { return false }
  true
}

fn pick<T: Copy>(choices: [T], edit rng: random.Rng) -> T { choices[rng.below(choices.size)] }

fn shaken(exact: F64, shake: Int, edit rng: random.Rng) -> Int {
  (exact.round().to_int() else panic("the course is off the map")) + rng.between(-shake, shake)
}
