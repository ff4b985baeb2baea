import course { BadRange, Course }
import ./helpers { near, pairs, point_ranges, refusal }
import ./samples { two_stops }

test "put_back_ranges undoes leave_out_stops, and a wrong turn stays out" {
  var race = Course(two_stops())
  race.leave_out(8, 8)
  expect pairs(race.leave_out_stops(50, 3)) == [(2, 3), (6, 6)] and race.length() == 2000

  race.put_back_ranges([])
  expect pairs(race.left_out()) == [(2, 3), (6, 6), (8, 8)] and race.length() == 2000

  race.put_back_ranges(point_ranges([(6, 6), (2, 3), (3, 4)]))
  expect pairs(race.left_out()) == [(8, 8)] and race.length() == 2220
}

test "if a list is refused, it says why, and none of its ranges is put back" {
  var race = Course(two_stops())
  race.leave_out(2, 3)
  race.leave_out(5, 7)
  race.add_checkpoint_at_pass(near(2500, 0, 100), 0, 2500)

  expect race.put_back_ranges(point_ranges([(2, 3), (5, 7)])) fails :loses_step(2500)
  expect pairs(race.left_out()) == [(2, 3), (5, 7)] and race.distance_of(4) == 1000

  expect race.put_back_ranges(point_ranges([(2, 3), (8, 9)])) fails BadRange.no_such_point
  expect pairs(race.left_out()) == [(2, 3), (5, 7)] and race.distance_of(4) == 1000

  // A backward range is refused even if another has all of its points.
  expect race.put_back_ranges(point_ranges([(1, 4), (3, 2)])) fails :backward
  expect pairs(race.left_out()) == [(2, 3), (5, 7)] and race.distance_of(4) == 1000
}

test "a list's first range that's backward or off the course is the reason, before any checkpoint" {
  var race = Course(two_stops())
  race.leave_out(2, 3)
  race.leave_out(5, 7)
  race.add_checkpoint_at_pass(near(2500, 0, 100), 0, 2500)

  expect refusal(() => race.put_back_ranges(point_ranges([(5, 7), (8, 9), (3, 2)])))
    == "the range names a point that the course doesn't have"
  expect pairs(race.left_out()) == [(2, 3), (5, 7)] and race.length() == 3000

  expect refusal(() => race.put_back_ranges(point_ranges([(5, 7), (3, 2), (8, 9)])))
    == "the range's first point is after its last"
  expect pairs(race.left_out()) == [(2, 3), (5, 7)] and race.length() == 3000

  expect refusal(() => race.put_back_ranges(point_ranges([(5, 7)])))
    == "the checkpoint at 2,500 mm is on a step that the course would no longer take"
  expect pairs(race.left_out()) == [(2, 3), (5, 7)] and race.length() == 3000
}
