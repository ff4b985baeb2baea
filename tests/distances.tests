import course { BadCheckpoint, BadRecording, Course, Point }
import random
import ./rough_model { RoughModel, is_nearest }
import ./samples { Walk, path, subdivided }

fn corner() -> Course {
  Course(path([(0, 0), (3000, 4000), (3000, 9000), (3000, 10_000)]))
}

test "without checkpoints, distances are as recorded" {
  race = corner()
  expect race.length() == 11_000 and race.point_count() == 4
  expect race.point(1) == Point { x: 3000, y: 4000 } and race.distance_of(1) == 5000
  expect race.position_at(2500) == Point { x: 1500, y: 2000 }
  expect race.length_between(1, 3) == 6000 and race.length_between(3, 1) == 6000
}

test "there's nothing before the start or past the finish" {
  var race = corner()
  expect race.position_at(each(Int.min_value(), -1, 11_001, Int.max_value())) is none

  index = each(Int.min_value(), -1, 4, Int.max_value())
  expect race.point(index) is none and race.distance_of(index) is none
  expect race.length_between(0, index) is none and race.length_between(index, 0) is none
  expect race.add_checkpoint(index, 7) fails :no_such_point
}

test "a checkpoint stretches what's before it, and shifts what's after" {
  var race = corner()
  race.add_checkpoint(1, 5500)
  expect race.position_at(2750) == Point { x: 1500, y: 2000 }
  expect race.distance_of(2) == 10_500 and race.length() == 11_500

  race.add_checkpoint(3, 12_100)
  expect race.distance_of(2) == 11_000 and race.length() == 12_100
  expect race.add_checkpoint(2, 12_100) fails :contradicts(12_100)
}

test "a refusal says why" {
  expect "{BadRecording.too_few_points}" == "a course needs at least two points"
  expect "{BadCheckpoint.contradicts(12_100)}" == "the checkpoint contradicts the one at 12,100 mm"
  expect "{BadCheckpoint.contradicts(0)}"
    == "the checkpoint contradicts the start, which is at 0 mm"
}

test "a course that never moves" {
  var race = Course(path([(5, 5), (5, 5)]))
  expect race.length() == 0 and race.position_at(0) == Point { x: 5, y: 5 }
  expect race.add_checkpoint(1, 0) succeeds
  expect race.add_checkpoint(1, 1) fails :contradicts(0)
}

test "the rounding of tiny steps doesn't pile up" {
  // Each step is 1.414 mm.
  race = Course(subdivided(path([(0, 0), (100_000, 100_000)]), 100_000))
  expect race.length() == 141_421
}

// Picks a few points, and gives them distances that are up to a fifth longer or shorter.
fn survey(points: [Point], edit rng: random.Rng) -> List<(Int, Int)> {
  walked = RoughModel(points, []).walked
  var checkpoints = List<(Int, Int)>()
  for index in 1..points.size {
    (last, last_official) = checkpoints.last() else (0, 0)
    if walked[index] > walked[last] and rng.chance(3.0 / F64(points.size + 3)) {
      stretched = (walked[index] - walked[last]) * (0.8 + 0.4 * rng.float())
      checkpoints.push((index, last_official + (stretched.ceil().to_int() else panic("too long"))))
    }
  }

  checkpoints
}

fn surveyed(points: [Point], checkpoints: [(Int, Int)], edit rng: random.Rng) -> Course {
  var race = Course(points), shuffled = copy checkpoints
  rng.shuffle(edit shuffled)
  for (index, official) in shuffled { race.add_checkpoint(index, official) }
  race
}

test "distances and markers agree with the rough model" (walk: Walk, seed: u32) {
  var rng = random.new(seed)
  points = walk.points()
  checkpoints = survey(points, edit rng)
  race = surveyed(points, checkpoints, edit rng)
  model = RoughModel(points, checkpoints)
  for index, point in points {
    expect race.point(index) == point
    expect race.distance_of(index) is some(distance)
      and is_nearest(distance, model.distance_of(index))
  }

  for _ in 0..30 {
    marker = rng.between(0, race.length())
    exact = model.position_at(marker)
    expect race.position_at(marker) is some(spot)
      and is_nearest(spot.x, exact.x)
      and is_nearest(spot.y, exact.y)
  }
}

test "checkpoints are exact, and the steps run forward and add up to the whole" (
  walk: Walk,
  seed: u32,
) {
  var rng = random.new(seed)
  points = walk.points()
  checkpoints = survey(points, edit rng)
  race = surveyed(points, checkpoints, edit rng)
  for (index, official) in checkpoints + [(0, 0), (points.size - 1, race.length())] {
    expect race.distance_of(index) == official and race.position_at(official) == points[index]
  }

  var total = 0
  for index in 1..points.size {
    expect race.distance_of(index - 1) is some(near)
      and race.distance_of(index) is some(far)
      and near <= far
    total += race.length_between(index - 1, index) else panic("no point")
  }

  expect total == race.length()
}
