import course { BadRange, Course, Point }
import random
import ./helpers { near, pairs }
import ./samples { five_minute_stop, path, two_stops }

test "two stops are left out in one call" {
  var race = Course(two_stops())
  expect race.length() == 3220
  expect pairs(race.leave_out_stops(50, 3)) == [(2, 3), (6, 6)]
  expect race.length() == 3000 and race.distance_of(7) == 2000
  expect race.position_at(2500) == Point { x: 2500, y: 0 }
  expect race.distance_of(6) is none and race.point(6) == Point { x: 2030, y: 40 }
}

test "with no stops, nothing changes" {
  var race = Course(two_stops())
  expect race.leave_out_stops(29, 3) == []
  expect race.leave_out_stops(50, 5) == []
  expect race.length() == 3220 and race.byte_size() == Course(two_stops()).byte_size()

  expect pairs(race.leave_out_stops(50, 4)) == [(2, 3)]
  expect race.length() == 3100
}

test "a stop's first and last points stay, also at the start and the finish" {
  var race = Course(path([(0, 0), (0, 10), (0, 0), (1000, 0), (1000, 10), (1000, 0)]))
  expect race.length() == 1040
  expect pairs(race.leave_out_stops(10, 3)) == [(1, 1), (4, 4)]
  expect race.length() == 1000
}

test "a course may be all one stop" {
  var race = Course(path([(0, 0), (30, 40), (0, 0)]))
  expect pairs(race.leave_out_stops(50, 3)) == [(1, 1)]
  expect race.length() == 0
}

test "a point that was already out stays out, and is in none of the ranges" {
  var race =
    Course(path([(0, 0), (1000, 0), (1000, 30), (1000, 5000), (1000, -30), (1000, 0), (2000, 0)]))
  race.leave_out(3, 3)
  expect race.length() == 2120

  ranges = race.leave_out_stops(50, 4)
  expect pairs(ranges) == [(2, 2), (4, 4)]
  expect pairs(race.left_out()) == [(2, 4)] and race.length() == 2000

  for range in ranges { race.put_back(range.first, range.last) }
  expect pairs(race.left_out()) == [(3, 3)] and race.length() == 2120
}

test "a stop that comes to light waits for another call" {
  var race = Course(path([(0, 0), (1000, 0), (1040, 0), (1080, 0), (1040, 0), (2000, 0)]))
  expect race.length() == 2080
  expect pairs(race.leave_out_stops(50, 3)) == [(3, 3)]
  expect race.length() == 2000
  expect pairs(race.leave_out_stops(50, 3)) == [(2, 2)]
  expect race.leave_out_stops(50, 3) == []
}

test "one call puts the markers right after a five-minute stop" {
  var race = Course(five_minute_stop())
  race.add_checkpoint(53_000, 5_000_000)
  expect race.position_at(2_000_000) == Point { x: 2_023_996, y: 0 }
  expect pairs(race.leave_out_stops(50, 20)) == [(25_001, 27_999)]
  expect race.position_at(2_000_000) == Point { x: 2_000_004, y: 0 } and race.length() == 5_000_000
}

// Goes 200 m east, and stands halfway. `shake` gives each of those points' offsets.
fn with_a_stop(count: Size, shake: fn(Int) -> (Int, Int)) -> Course {
  stop = List.filled_by(count, n => shake(n)).map(((x, y)) => (100_000 + x, y))
  Course(path([(0, 0)] + stop + [(200_000, 0)]))
}

test "a reach that's less than the shake's width leaves the stop in" {
  var race = with_a_stop(3000, n => (0, [10, -10][n % 2]))
  expect race.leave_out_stops(each(12, 19), 20) == [] and race.length() == 259_980
  expect pairs(race.leave_out_stops(20, 20)) == [(2, 2999)] and race.length() == 200_020
}

test "a shake of 10 mm each way on both axes can need a reach of 29" {
  var race = with_a_stop(3000, n => [(10, 10), (-10, -10)][n % 2])
  expect race.leave_out_stops(28, 20) == []
  expect pairs(race.leave_out_stops(29, 20)) == [(2, 2999)]
}

type Shake = Int where 0 <= it <= 30

test "the reach that README.md advises takes a whole stop out" (x: Shake, y: Shake, seed: u32) {
  var rng = random.new(seed)
  var race = with_a_stop(300, _ => (rng.between(-x, x), rng.between(-y, y)))
  diagonal = F64(2 * x).hypot(F64(2 * y)).ceil().to_int() else panic("the shake is too wide")
  expect pairs(race.leave_out_stops(diagonal, 20)) == [(2, 299)]
}

// The stop is points 1 to 7, and each of its steps is at least 10 long.
fn zigzag() -> Course {
  Course(path([
    (0, 0),
    (1000, 0),
    (1000, 20),
    (1010, 20),
    (1010, -20),
    (1020, -20),
    (1020, 20),
    (1030, 0),
    (2000, 0),
  ]))
}

test "a checkpoint's point stays, and the rest of its stop goes" {
  var race = zigzag()
  if each(true, false) {
    race.add_checkpoint(4, 1100)
  } else {
    race.add_checkpoint_at_pass(near(1010, -20, 0), 0, 1100)
  }

  expect pairs(race.leave_out_stops(50, 3)) == [(2, 3), (5, 6)]
  expect race.distance_of(4) == 1100 and race.position_at(1100) == Point { x: 1010, y: -20 }
  expect race.leave_out_stops(50, 3) == []
}

test "both ends of a checkpoint's step stay" {
  var race = zigzag()
  race.add_checkpoint_at_pass(near(1010, 5, 0), 0, 1100)
  expect pairs(race.leave_out_stops(50, 3)) == [(2, 2), (5, 6)]
  expect race.passes(near(1010, 5, 0)).map(pass => pass.distance) == [1100]
}

test "both ends of a straight join with a checkpoint stay, and what's under it stays out" {
  var race = zigzag()
  race.leave_out(4, 5)
  race.add_checkpoint_at_pass(near(1015, 20, 0), 0, 1100)
  expect pairs(race.leave_out_stops(50, 3)) == [(2, 2)]
  expect pairs(race.left_out()) == [(2, 2), (4, 5)]
  expect race.position_at(1100) == Point { x: 1015, y: 20 }
}

test "of a point's repeats, just those with a checkpoint stay" {
  var race = Course(path([(0, 0), (990, 0)] + List.filled(6, (1000, 0)) + [(2000, 0)]))
  race.add_checkpoint_at_pass(near(1000, 0, 0), 0, 1010)
  race.add_checkpoint(5, 1010)
  expect pairs(race.leave_out_stops(50, 3)) == [(3, 4), (6, 6)]
  expect race.distance_of(2) == 1010 and race.distance_of(5) == 1010
}

// The stop is points 1 to 7, and it's back at (1000, 0) at points 3 and 7.
fn rocking() -> Course {
  Course(path([
    (0, 0),
    (1000, 0),
    (1000, 30),
    (1000, 0),
    (1000, -10),
    (1010, 0),
    (1020, 0),
    (1000, 0),
    (2000, 0),
  ]))
}

test "two checkpoints at one spot are kept apart by the first of the nearest points" {
  var race = rocking()
  race.add_checkpoint(7, 1100)
  race.add_checkpoint(1, 1000)
  expect pairs(race.leave_out_stops(50, 3)) == [(2, 3), (5, 6)]
  expect race.distance_of(1) == 1000 and race.distance_of(4) == 1050 and race.distance_of(7) == 1100
}

test "each pair of checkpoints at one spot is kept apart by its own point, never one that was out" {
  var race = rocking()
  race.leave_out(4, 5)
  for index in [1, 3, 7] { race.add_checkpoint(index, 1000 + index) }
  expect race.leave_out_stops(50, 3) == []
  expect pairs(race.left_out()) == [(4, 5)]
}

test "two checkpoints at one spot need no other point if a third is between them" {
  var race = rocking()
  race.add_checkpoint(1, 1000)
  race.add_checkpoint(7, 1100)
  race.add_checkpoint_at_pass(near(1005, -5, 0), 0, 1050)
  expect pairs(race.leave_out_stops(50, 3)) == [(2, 3), (6, 6)]
}

test "a checkpoint is kept apart from the start, which is the first kept point" {
  var race = rocking()
  race.leave_out(0, 0)
  race.add_checkpoint(7, 100)
  expect pairs(race.leave_out_stops(50, 3)) == [(2, 3), (5, 6)]
  expect race.distance_of(7) == 100 and race.length() == 1100
}

test "leaving out the stops is refused if rounding would make the course too long" {
  // The step from point 1 to point 3 rounds to a nanometer more than the two that it replaces.
  var race = Course(path([(-1000, 0), (0, 0), (2, 2), (10, 10), (1307, 530)]))
  race.add_checkpoint(1, 1_000_000_000_000 - 1411)
  expect race.leave_out_stops(50, 3) fails BadRange.too_long
  expect race.left_out() == [] and race.length() == 1_000_000_000_000
}
