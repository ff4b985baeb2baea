import random
import ./geometry { max_coordinate, step_length }

// Walks the points one by one, and expects the route to agree at each.
fn expect_to_match(points: [Point]) {
  route = Route(points)
  var walked = 0
  for index, point in points {
    if index > 0 {
      walked += step_length(point.x - points[index - 1].x, point.y - points[index - 1].y)
    }

    expect route.point(index) == point
    expect route.distance_of(index) == walked
    expect route.position_at(walked) == point
  }

  expect route.length == walked and route.point_count == points.size
}

test "points anywhere on the map come back" (a: Point, b: Point, c: Point, d: Point) {
  expect_to_match([a, b, c, d])
}

test "routes that end near the edge of a block" {
  step_count = each(1, 2, 33) * steps_per_block + each(-1, 0, 1)
  spread = each(0, 1, 60, 5000, 10_000_000)
  var rng = random.new(1), points = List<Point>()
  for _ in 0..=step_count {
    points.push(Point { x: rng.between(-spread, spread), y: rng.between(0, spread) })
  }

  expect_to_match(points)
}

test "a stop that lasts for several blocks" {
  stop = List.filled(3 * steps_per_block, Point { x: 30, y: 40 })
  expect_to_match([Point { x: 0, y: 0 }] + stop + [Point { x: 30, y: 90 }] + stop)
}

test "a route needs two points" {
  expect Route([]) fails :too_few_points
  expect Route([Point { x: 0, y: 0 }]) fails :too_few_points
}

fn crossings(count: Size) -> List<Point> {
  List.filled_by(count + 1, i => Point { x: (i % 2 * 2 - 1) * max_coordinate, y: 0 })
}

test "the longest route fits, and a longer one is refused" {
  expect_to_match(crossings(5))
  expect Route(crossings(5) + [Point { x: max_coordinate, y: 1 }]) fails :too_long
  expect Route(crossings(1000)) fails :too_long

  stop = List.filled(steps_per_block, Point { x: -max_coordinate, y: 0 })
  expect Route(crossings(4) + stop + crossings(4)) fails :too_long
}
