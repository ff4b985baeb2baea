test step_length {
  0, 0   => 0
  3, -4  => 5_000_000
  1, 1   => 1_414_214
  71, 71 => 100_409_163
}

fn step_between(from: Point, to: Point) -> Step {
  Step { from, to, start: 0, end: step_length(to.x - from.x, to.y - from.y) }
}

test "a spot is rounded to the nearest millimeter" {
  step = step_between(Point { x: 10, y: 10 }, Point { x: 40, y: -30 })
  expect step.position_at(1_000_000) == Point { x: 11, y: 9 }
  expect step.position_at(2_000_000) == Point { x: 11, y: 8 }
  expect step.position_at(25_000_000) == Point { x: 25, y: -10 }
}

test "the middle of a step is the same in both directions" {
  (a, b) = (Point { x: 0, y: 0 }, Point { x: 3, y: 4 })
  expect step_between(a, b).position_at(2_500_000) == step_between(b, a).position_at(2_500_000)
}

test "a step runs from one of its points to the other" (from: Point, to: Point, pick: Nanometers) {
  step = step_between(from, to)
  expect step.position_at(step.start) == from and step.position_at(step.end) == to

  spot = step.position_at(pick % (step.end + 1))
  expect min(from.x, to.x) <= spot.x <= max(from.x, to.x)
  expect min(from.y, to.y) <= spot.y <= max(from.y, to.y)
}
