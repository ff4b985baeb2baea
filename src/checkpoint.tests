import ./geometry { Point, nanometers_per_mm }

const mm = nanometers_per_mm

// The recording has a point each meter along a line, apart from point 2, which is left out.
fn kept() -> Selection { Selection.of([true, true, false, true, true]) }

fn line(xs: [Int]) -> Route { Route(xs.map(x => Point { x, y: 0 })) }

fn scale_with(checkpoints: [(Spot, Distance)]) -> Scale {
  given = checkpoints.map(((spot, official)) => Checkpoint { spot, official })
  scale_for(given, line([0, 1000, 3000, 4000]), kept())
}

fn spot_at(rank: Size, beyond: Nanometers) -> Spot {
  pass = RoutePass { rank, beyond, position: Point { x: 0, y: 0 }, gap: 0 }
  spot_of(pass, line([0, 1000, 3000, 4000]), kept())
}

test "a pass is at a point only if it's at the very end of a step" {
  expect spot_at(1, 0) == :at_point(1) and spot_at(1, 2000 * mm) == :at_point(3)
  expect spot_at(3, 0) == :at_point(4)

  beyond = each(1, 2000 * mm - 1)
  expect spot_at(1, beyond) == :on_step(1, 3, beyond)
}

test "each checkpoint is tied to its spot on the kept points" {
  scale = scale_with([(:at_point(4), 4400), (:on_step(1, 3, 500 * mm), 1600), (:at_point(0), 0)])
  expect scale.knots.map(knot => (knot.recorded / mm, knot.official))
    == [(0, 0), (1500, 1600), (4000, 4400)]
}

test "a checkpoint needs its point, or its step" {
  expect scale_with([(:at_point(2), 7)]) fails :loses_point(7)

  (from, to) = each((1, 2), (2, 3), (0, 3))
  expect scale_with([(:on_step(from, to, 1), 7)]) fails :loses_step(7)
}

test "a contradiction names both checkpoints" {
  expect scale_with([(:at_point(0), 7)]) fails :contradicts(7, 0)
  expect scale_with([(:at_point(1), 7), (:at_point(3), 6)]) fails :contradicts(7, 6)
}

test "only the last checkpoint decides whether the course is too long" {
  expect scale_with([(:at_point(1), max_distance - 1)]) fails BadRange.too_long
  expect scale_with([(:at_point(1), max_distance - 1), (:at_point(4), max_distance)]) succeeds
}

test "repeats of a checkpoint don't pile up" {
  var checkpoints = Checkpoints()
  (first, second) =
    (Checkpoint { spot: :at_point(1), official: 7 }, Checkpoint { spot: :at_point(3), official: 7 })
  checkpoints.add(first, true)
  for _ in 0..100 { checkpoints.add(second, false) }
  expect checkpoints.all() == [first, second]
}
