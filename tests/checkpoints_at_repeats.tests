import course { BadRange, Course, Point }
import random
import ./helpers { near }
import ./samples { path }

test "two repeats of a point can each be a checkpoint" {
  var race = Course(path([(0, 0), (1000, 0), (1000, 2000), (1000, 0), (2000, 0)]))
  race.leave_out(2, 2)
  race.add_checkpoint(1, 1000)
  race.add_checkpoint(3, 1000)
  repeat = each(1, 3)
  expect race.leave_out(repeat, repeat) fails :loses_point(1000)
  expect race.put_back(2, 2) fails BadRange.contradicts(1000, 1000)
}

test "a checkpoint at a pass stays with the first of a point's repeats" {
  var race = Course(path([(0, 0), (1000, 0), (1000, 0), (1000, 0), (2000, 0)]))
  race.add_checkpoint_at_pass(near(1000, 30, 50), 0, 1010)
  expect race.leave_out(1, 1) fails :loses_point(1010)

  race.leave_out(2, 3)
  expect race.distance_of(1) == 1010
}

test "a checkpoint that's under half a nanometer past a point's repeats stays with the first" {
  var race = Course(path([(-1000, 0), (0, 0), (0, 0), (each(0, 1), 3_000_000)]))
  mark = near(1, 0, 5)
  expect race.passes(mark).map(pass => (pass.distance, pass.position))
    == [(1000, Point { x: 0, y: 0 })]

  race.add_checkpoint_at_pass(mark, 0, 1000)
  expect race.leave_out(1, 1) fails :loses_point(1000)

  race.leave_out(2, 2)
  expect race.distance_of(1) == 1000
}

test "putting back an earlier repeat doesn't move a checkpoint" {
  var race = Course(path([(0, 0), (1000, 0), (1000, 0), (1000, 0), (2000, 0)]))
  race.leave_out(1, 1)
  race.add_checkpoint_at_pass(near(1000, 30, 50), 0, 1010)
  race.put_back(1, 1)
  for index in 1..=3 { expect race.distance_of(index) == 1010 }
  expect race.leave_out(2, 2) fails :loses_point(1010)

  race.leave_out(1, 1)
  expect race.length() == 2010
}

type RepeatCount = Int where 2 <= it <= 1100

test "a checkpoint at a pass stays with the first kept repeat, however many there are" (
  count: RepeatCount,
  seed: u32,
) {
  var rng = random.new(seed)
  far = [3000, 3_000_000, 90_000_000_000][rng.below(3)]
  lead_in = List.filled_by(rng.below(3), n => (1000 * n - 5000, 0))
  var race = Course(path(lead_in + List.filled(count, (0, 0)) + [(Int(far > 3000), far)]))

  // The first few repeats may be left out already.
  first = lead_in.size + rng.below(min(count - 1, 3))
  if first > lead_in.size { race.leave_out(lead_in.size, first - 1) }

  official = 7 * lead_in.size
  race.add_checkpoint_at_pass(near(1, 0, 5), 0, official)
  expect race.leave_out(first, first) fails :loses_point(_)

  race.leave_out(first + 1, lead_in.size + count - 1)
  expect race.distance_of(first) == official
}
