// Runs every call on courses of a million points, including the shapes that defeat the tree.

import course { Course, Point, PointRange }
import math { tau }
import /demo/recording
import /tests/helpers { near, whole }

const step_count = 1_000_000

fn main() {
  marathon()
  tiny_steps()
  laps_of_a_track()
  shuttle()
  shuttle_in_one_pass()
  long_stop()
  checkpoint_after_a_long_stop()
  marathon_with_stops()
  very_many_stops()
  stop_full_of_checkpoints()
  long_wrong_turn()
  stops_that_fall_short()
}

fn ensure(holds: Bool, rule: Str) {
  if not holds { panic("expected that {rule}") }
}

fn marathon() {
  points = recording.marathon()
  var race = Course(points)
  ensure(8 * race.byte_size() < 14 * points.size, "a point takes under 14 bits")
  for n in reverse 1..41 { race.add_checkpoint(n * 10_000, n * 1_054_000) }

  var total = 0
  for index, point in points {
    ensure(race.point(index) == point, "point {index} comes back")

    // A step that ran backward would leave this total ahead of the distance.
    if index > 0 {
      total += race.length_between(index - 1, index) else panic("no point {index}")
    }

    ensure(race.distance_of(index) == total, "the steps add up at point {index}")
    if index % 10_000 == 0 {
      ensure(total == index / 10_000 * 1_054_000, "checkpoint {index} has its distance")
      ensure(race.position_at(total) == point, "checkpoint {index} has its position")
    }
  }

  // The two sides of the road are 4 m apart, and the turn begins at the 20th checkpoint.
  for marker in 0..20 * 1_054_000 by 997 {
    spot = race.position_at(marker) else panic("no marker at {marker}")
    passes = race.passes(near(spot.x, spot.y, 15_000))
    ensure(passes.size == 2, "marker {marker} is passed twice")
    ensure((passes[0].distance - marker).abs() <= 1, "marker {marker} is passed at its distance")
  }
}

fn tiny_steps() {
  var race = Course(List.filled_by(step_count + 1, i => Point { x: i, y: i }))
  ensure(race.length() == 1_414_214, "a million diagonals measure a million times the root of 2")

  for index in 1..=step_count { race.add_checkpoint(index, 2 * index) }
  for index in 0..=step_count {
    ensure(race.distance_of(index) == 2 * index, "every point can be a checkpoint")
  }

  race.put_back(0, step_count)
  ensure(race.distance_of(777_777) == 2 * 777_777, "a million checkpoints can be fitted afresh")
}

fn laps_of_a_track() {
  steps_per_lap = 4000
  race = Course(List.filled_by(step_count + 1, i => {
    angle = tau * F64(i) / F64(steps_per_lap)
    Point { x: whole(63_662.0 * angle.cos()), y: whole(63_662.0 * angle.sin()) }
  }))

  passes = race.passes(near(0, 66_000, 10_000))
  ensure(passes.size == step_count / steps_per_lap, "every lap is a pass")
}

fn shuttle() {
  race = Course(List.filled_by(step_count + 1, i => Point { x: i % 2 * 1000, y: 0 }))
  passes = race.passes(near(500, 0, 1000))
  ensure(passes.size == step_count, "every step of a shuttle is a pass")
  for index, pass in passes {
    ensure(pass.distance == index * 1000 + 500, "a pass is mid-step")
  }
}

// Every step is equally near, and from so far away that comparing them takes big integers.
fn shuttle_in_one_pass() {
  race = Course(List.filled_by(step_count + 1, i => Point { x: i % 2 * (900_000 + i % 999), y: 0 }))
  far = 90_000_000_000
  passes = race.passes(near(3000, far, far))
  ensure(passes.size == 1 and passes[0].distance == 3000, "the first of a million ties is reported")
}

fn long_stop() {
  race = Course(List.filled(step_count + 1, Point { x: 7, y: 7 }))
  ensure(race.length() == 0 and race.passes(near(0, 0, 100)).size == 1, "a stop is one pass")
}

fn checkpoint_after_a_long_stop() {
  var race = Course(List.filled(step_count, Point { x: 0, y: 0 }) + [Point { x: 1, y: 3_000_000 }])
  race.add_checkpoint_at_pass(near(1, 0, 5), 0, 0)
  race.leave_out(1, step_count - 1)
  ensure(race.distance_of(0) == 0, "a checkpoint needs only the first of a million repeats")
}

// Each of a hundred stops lasts five minutes, and ends where it began.
fn marathon_with_stops() {
  ride = recording.marathon()
  var points = List<Point>()
  for index, point in ride {
    points.push(point)
    if index % 4000 != 2000 { continue }
    for n in 1..=3000 { points.push(Point { x: point.x, y: point.y + n % 3 * 10 }) }
  }

  var race = Course(points), clean = Course(ride)
  race.add_checkpoint(points.size - 1, 42_195_000)
  clean.add_checkpoint(ride.size - 1, 42_195_000)

  stops = race.find_stops(50, 20)
  ensure(stops.size == 100, "every stop is found")
  for stop in stops { race.leave_out(stop.first + 1, stop.last - 1) }
  for marker in 0..=42_195_000 by 997 {
    ensure(race.position_at(marker) == clean.position_at(marker), "no stop moves marker {marker}")
  }

  for index, point in points {
    ensure(race.point(index) == point, "point {index} comes back")
  }
}

// Leaving these out one at a time would take minutes.
fn very_many_stops() {
  var race = Course(List.filled_by(300_000, i => Point { x: i / 3 * 1000, y: i % 3 % 2 * 10 }))
  ensure(race.length() == 101_999_000, "the shake counts at first")

  start = Clock.monotonic()
  ranges = race.leave_out_stops(10, 3)
  ensure(Clock.monotonic() - start < 1s, "100,000 stops take under a second")
  ensure(ranges.size == 100_000 and race.length() == 99_999_000, "every stop is left out")
  for k, range in ranges {
    ensure(range.first == 3 * k + 1 and range.last == range.first, "stop {k} loses its middle")
  }

  put_back_quickly(race, ranges)
  put_back_quickly(race, ranges.reversed() + ranges)

  // These have 15 billion points between them.
  put_back_quickly(race, ranges.map(range => PointRange { first: range.first, last: 299_999 }))
  put_back_quickly(race, ranges.map(range => PointRange { first: 0, last: range.last }))
}

fn put_back_quickly(take race: Course, ranges: [PointRange]) {
  start = Clock.monotonic()
  race.put_back_ranges(ranges)
  ensure(Clock.monotonic() - start < 1s, "undoing 100,000 stops takes under a second")
  ensure(race.length() == 101_999_000 and race.left_out().is_empty(), "every stop is put back")
}

// The course is one stop, and every fourth point is a checkpoint at the start's spot.
fn stop_full_of_checkpoints() {
  var race = Course(List.filled_by(step_count + 1, i => Point { x: [0, 30, 10, 20][i % 4], y: 0 }))
  for index in 4..=step_count by 4 { race.add_checkpoint(index, index) }

  ranges = race.leave_out_stops(50, 3)
  ensure(ranges.size == step_count / 2, "two of every four points go")
  for index in 0..=step_count {
    expected = if index % 2 == 0 { some(index) } else { none }
    ensure(race.distance_of(index) == expected, "just the checkpoints and the nearest points stay")
  }
}

// These questions would take hours if each decoded what's left out.
fn long_wrong_turn() {
  var race = Course(List.filled_by(step_count + 1, i => Point { x: min(i, step_count - i), y: 0 }))
  race.leave_out(1001, step_count - 1001)
  ensure(race.length() == 2000, "a wrong turn adds nothing")
  for _ in 0..1_000_000 {
    ensure(race.distance_of(step_count - 1000) == 1000, "the point after it has its distance")
    ensure(race.position_at(1000) == Point { x: 1000, y: 0 }, "the marker beside it is in place")
    ensure(race.passes(near(1500, 0, 1000)).size == 1, "only what's kept is passed")
  }
}

// A search that began again from each point would take minutes over these.
fn stops_that_fall_short() {
  jolted = Course(List.filled_by(step_count + 1, i => Point { x: Int(i % 300_000 == 0), y: 0 }))
  ensure(jolted.find_stops(0, 300_000).is_empty(), "a jolt ends a stop")

  straight = Course(List.filled_by(step_count + 1, i => Point { x: i, y: 0 }))
  ensure(straight.find_stops(300_000, 300_002).is_empty(), "a straight isn't a stop")
}
