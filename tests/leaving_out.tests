import course { BadCheckpoint, BadRange, Course, Landmark, Pass, Point }
import random
import ./helpers { near, pairs, point_ranges, refusal }
import ./samples { Walk, any_landmark, path }

// Point 2 is the wrong turn.
fn wrong_turn() -> Course {
  Course(path([(0, 0), (3000, 0), (3000, 4000), (6000, 0), (10_000, 0)]))
}

fn straight() -> Course { Course(List.filled_by(10, i => Point { x: 1000 * i, y: 0 })) }

// Returns each pass's distance and gap.
fn passes(race: Course, landmark: Landmark) -> List<(Int, Int)> {
  race.passes(landmark).map(pass => (Int(pass.distance), Int(pass.gap)))
}

test "the course goes straight across a wrong turn" {
  var race = wrong_turn()
  expect race.length() == 16_000 and passes(race, near(3000, 4000, 1000)) == [(7000, 0)]

  race.leave_out(2, 2)
  expect race.length() == 10_000 and race.distance_of(3) == 6000
  expect race.position_at(4500) == Point { x: 4500, y: 0 }
  expect passes(race, near(3000, 4000, 1000)) == []
  expect passes(race, near(4500, 100, 200)) == [(4500, 100)]
  expect race.point_count() == 5 and race.point(2) == Point { x: 3000, y: 4000 }
  expect race.distance_of(2) is none and race.length_between(1, 2) is none
  expect race.add_checkpoint(2, 4000) fails :left_out

  race.put_back(0, 4)
  expect race.length() == 16_000 and pairs(race.left_out()) == []
  expect race.byte_size() == wrong_turn().byte_size()
}

test "the course is stretched afresh" {
  var race = wrong_turn()
  race.add_checkpoint(4, 10_100)
  expect race.distance_of(1) == 1894

  race.leave_out(2, 2)
  expect race.distance_of(1) == 3030 and race.distance_of(3) == 6060
  expect race.distance_of(4) == 10_100 and race.position_at(5050) == Point { x: 5000, y: 0 }
  expect race.leave_out(3, 4) fails :loses_point(10_100)
  expect race.distance_of(3) == 6060

  race.put_back(2, 2)
  expect race.distance_of(1) == 1894
}

test "a checkpoint between two points needs its step" {
  var race = wrong_turn()
  nail = near(8000, 500, 1000)
  race.add_checkpoint_at_pass(nail, 0, 8080)
  expect race.leave_out(3, 3) fails :loses_step(8080)
  expect race.leave_out(4, 4) fails :loses_step(8080)

  race.leave_out(2, 2)
  expect passes(race, nail) == [(8080, 500)]
  expect race.distance_of(3) == 6060 and race.length() == 10_080

  race.add_checkpoint_at_pass(near(4500, 100, 200), 0, 4500)
  expect race.put_back(2, 2) fails :loses_step(4500)
}

test "leaving out can move a surveyed mark's pass off its official distance" {
  var race = wrong_turn()
  mark = near(3400, -300, 1000)
  expect passes(race, mark) == [(3000, 500)]

  race.add_checkpoint_at_pass(mark, 0, 3000)
  race.leave_out(2, 2)
  expect passes(race, mark) == [(3400, 300)]
  expect race.distance_of(1) == 3000 and race.position_at(3000) == Point { x: 3000, y: 0 }
}

test "the ends can be left out, and ranges that touch are listed as one" {
  var race = straight()
  race.leave_out(0, 1)
  race.leave_out(8, 9)
  expect race.length() == 5000 and race.position_at(0) == Point { x: 2000, y: 0 }
  expect race.position_at(5000) == Point { x: 7000, y: 0 } and race.position_at(5001) is none
  expect passes(race, near(0, 0, 2000)) == [(0, 2000)]
  expect race.leave_out(3, 7) fails BadRange.too_few_points
  expect race.leave_out(5, 4) fails :backward
  expect race.leave_out(9, 10) fails BadRange.no_such_point

  race.leave_out(4, 5)
  race.leave_out(2, 4)
  expect pairs(race.left_out()) == [(0, 5), (8, 9)] and race.length() == 1000

  race.put_back(1, 3)
  expect pairs(race.left_out()) == [(0, 0), (4, 5), (8, 9)] and race.length() == 6000
}

test "the first kept point is the start" {
  var race = straight()
  race.add_checkpoint(3, 3000)
  expect race.leave_out(0, 2) fails BadRange.contradicts(3000, 0)

  race.leave_out(0, 1)
  expect race.distance_of(2) == 0 and race.distance_of(3) == 3000 and race.length() == 9000

  race.add_checkpoint(2, 0)
  expect race.put_back(1, 1) fails BadRange.contradicts(0, 0)
  expect race.put_back_ranges(point_ranges([(5, 6), (1, 1)])) fails BadRange.contradicts(0, 0)
}

test "the start can be left out until it's made a checkpoint" {
  var race = Course(path([(0, 0), (1000, 0), (2000, 0)]))
  expect race.leave_out(0, 0) succeeds

  race.put_back(0, 0)
  race.add_checkpoint(0, 0)
  expect refusal(() => race.leave_out(0, 0))
    == "the checkpoint at 0 mm is at a point that would be left out"
  expect race.length() == 2000
}

test "a checkpoint stays with its own point when two become one place" {
  var race = Course(path([(0, 0), (1000, 0), (1000, 2000), (1000, 0), (2000, 0)]))
  expect passes(race, near(1000, 1000, 100)) == [(2000, 0), (4000, 0)]

  race.leave_out(2, 2)
  expect passes(race, near(1000, 1000, 100)) == []
  expect race.distance_of(1) == 1000 and race.distance_of(3) == 1000

  race.add_checkpoint(3, 1000)
  expect race.leave_out(3, 3) fails :loses_point(1000)

  race.put_back(2, 2)
  expect race.distance_of(3) == 1000 and race.distance_of(1) == 200

  race.add_checkpoint(1, 200)
  expect race.leave_out(2, 2) fails BadRange.contradicts(_, _)
}

test "a checkpoint at a pass stays with the point there, and needs neither of its steps" {
  spacing = each(100, 10_000)
  var race = Course(List.filled_by(1100, i => Point { x: i * spacing, y: 0 }))
  index = each(2, 16, 64, 512, 513, 1098)
  race.add_checkpoint_at_pass(near(index * spacing, 30, 50), 0, 777)
  expect race.leave_out(index, index) fails :loses_point(777)

  race.leave_out(index + 1, 1099)
  race.leave_out(1, index - 1)
  expect race.distance_of(index) == 777
}

test "putting back can't make the course too long" {
  var race = straight()
  race.leave_out(9, 9)
  race.add_checkpoint(8, 1_000_000_000_000 - 999)
  expect race.put_back(9, 9) fails BadRange.too_long
  expect race.put_back_ranges(point_ranges([(0, 0), (9, 9)])) fails BadRange.too_long
  expect pairs(race.left_out()) == [(9, 9)]
}

test "a range has to be on the course" {
  var race = straight()
  (first, last) = each((-1, 3), (Int.min_value(), Int.max_value()), (3, Int.max_value()), (10, 10))
  expect race.leave_out(first, last) fails BadRange.no_such_point
  expect race.put_back(first, last) fails BadRange.no_such_point
  expect race.put_back(5, 4) fails :backward
  expect race.leave_out(0, 9) fails BadRange.too_few_points
}

test "a refused range says why" {
  expect "{BadCheckpoint.left_out}" == "the checkpoint is at a point that's left out"
  expect "{BadRange.loses_point(10_100)}"
    == "the checkpoint at 10,100 mm is at a point that would be left out"
  expect "{BadRange.contradicts(3000, 0)}"
    == "the checkpoint at 3,000 mm would contradict the start, which is at 0 mm"
  expect "{BadRange.contradicts(200, 1000)}"
    == "the checkpoint at 200 mm would contradict another, at 1,000 mm"
}

// Returns evenly spaced markers, and the passes of each landmark.
fn answers(race: Course, landmarks: [Landmark]) -> (List<Point?>, List<List<Pass>>) {
  markers = List.filled_by(51, n => race.position_at(race.length() * n / 50))
  (markers, landmarks.map(landmark => race.passes(landmark)))
}

test "a course answers as if only its kept points were recorded, until the rest are put back" (
  walk: Walk,
  seed: u32,
) {
  var rng = random.new(seed)
  points = walk.points()
  if points.size < 3 { return }

  first = rng.between(1, points.size - 2)
  last = rng.between(first, points.size - 2)
  kept = points[..first] + points[last + 1..]
  var race = Course(points), fresh = Course(kept)
  if fresh.length() > 0 {
    official = rng.between(1, 2 * fresh.length())
    race.add_checkpoint(points.size - 1, official)
    fresh.add_checkpoint(kept.size - 1, official)
  }

  before = race
  landmarks = List.filled_by(5, _ => any_landmark(points, edit rng))
  race.leave_out(first, last)
  expect answers(race, landmarks) == answers(fresh, landmarks)
  for i in 0..kept.size {
    expect race.distance_of(if i < first { i } else { i + last + 1 - first })
      == fresh.distance_of(i)
  }

  race.put_back(first, last)
  expect answers(race, landmarks) == answers(before, landmarks)
  for i in 0..points.size { expect race.distance_of(i) == before.distance_of(i) }
}
