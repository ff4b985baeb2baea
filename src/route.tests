import random
import /bench/streets
import /tests/samples { any_course }
import ./block { steps_per_block }
import ./geometry { max_coordinate, step_length }

// Walks the points one by one, and expects the route to agree at each.
fn expect_to_match(points: [Point]) {
  route = Route(points)
  var walked = 0
  for rank, point in points {
    if rank > 0 {
      walked += step_length(point.x - points[rank - 1].x, point.y - points[rank - 1].y)
    }

    expect route.point(rank) == point
    expect route.distance_of(rank) == walked
    expect route.position_at(walked) == point
  }

  expect route.length == walked and route.point_count == points.size
  expect route.unpack() == points
}

test "points anywhere on the map come back" (a: Point, b: Point, c: Point, d: Point) {
  expect_to_match([a, b, c, d])
}

test "routes that end near the edge of a block" {
  step_count = each(1, 2, 33) * steps_per_block + each(-1, 0, 1)
  spread = each(0, 1, 60, 5000, 10_000_000)
  var rng = random.new(1), points = List<Point>()
  for _ in 0..=step_count {
    points.push(Point { x: rng.between(-spread, spread), y: rng.between(0, spread) })
  }

  expect_to_match(points)
}

test "routes that end near the edge of a row, a chord or a section" {
  step_count = each(16, 32, 48, 2 * steps_per_section) + each(-1, 0, 1)
  spread = each(60, 10_000_000)
  expect_to_match(List.filled_by(step_count + 1, i => Point { x: i * i % 7 * spread, y: -i }))
}

test "codes of every width, up to the longest step of a narrow section and past it" {
  swing = (1 << each(0..=13)) + each(-1, 0)
  points = List.filled_by(70, i => Point { x: i % 2 * swing, y: if i < 40 { i } else { -i } })
  expect_to_match(points)
  expect (Route(points).sections[0] is :narrow(_)) == (swing < 8192)
}

test "a narrow section holds the longest steps, even if one goes against the rest" {
  (stride, back) = (each(8191, -8191), each(5, 1000))
  points = List.filled_by(steps_per_section + 1, i => {
    x = stride * if i < back { i } else { i - 2 }
    Point { x, y: -x }
  })

  expect_to_match(points)
  expect Route(points).sections[0] is :narrow(_)
}

test "a jump isn't mistaken for a short step with the same low bits" {
  expect_to_match(List.filled_by(40, i => Point { x: i, y: if i == 9 { 1 << 32 } else { 0 } }))
}

test "a stop that lasts for several blocks or sections" {
  stop = List.filled(each(3 * steps_per_block, 2 * steps_per_section), Point { x: 30, y: 40 })
  expect_to_match([Point { x: 0, y: 0 }] + stop + [Point { x: 30, y: 90 }] + stop)
}

test "a route needs two points" {
  expect Route([]) fails :too_few_points
  expect Route([Point { x: 0, y: 0 }]) fails :too_few_points
}

fn crossings(count: Size) -> List<Point> {
  List.filled_by(count + 1, i => Point { x: (i % 2 * 2 - 1) * max_coordinate, y: 0 })
}

test "the longest route fits, and a longer one is refused" {
  expect_to_match(crossings(5))
  expect Route(crossings(5) + [Point { x: max_coordinate, y: 1 }]) fails :too_long
  expect Route(crossings(1000)) fails :too_long

  stop = List.filled(each(steps_per_block, steps_per_section), Point { x: -max_coordinate, y: 0 })
  expect Route(crossings(4) + stop + crossings(4)) fails :too_long
}

test "an estimate is within its error of the true distance" (seed: u32) {
  var rng = random.new(seed)
  points = any_course(600, edit rng)
  route = Route(points)
  for rank in 0..points.size {
    estimate = route.estimate_distance(rank) else continue
    exact = route.distance_of(rank)
    expect estimate.low <= exact <= estimate.high
  }
}

test "a quick position is the searched one, even where a spot is about to round the other way" (
  seed: u32,
) {
  var rng = random.new(seed)
  route = Route(any_course(100, edit rng))
  rank = rng.below(100)
  step = Step {
    from: route.point(rank),
    to: route.point(rank + 1),
    start: route.distance_of(rank),
    end: route.distance_of(rank + 1),
  }

  longest = max((step.to.x - step.from.x).abs(), (step.to.y - step.from.y).abs())
  halfway = step.start
    + (step.end - step.start) / max(2 * longest, 1) * (2 * rng.below(max(longest, 1)) + 1)
  for nudge in [0, 1, 10, 100, 300, 1000, 3000, 10_000, 100_000] {
    for recorded in [max(halfway - nudge, 0), min(halfway + nudge, route.length)] {
      expect route.position_at(recorded) == route.search_for_position(recorded)
    }
  }
}

// Code that always fell back on the search would still leave every answer right.
test "nearly every spot on a street is found quickly" {
  var rng = random.new(5), quick = 0
  route = Route(streets.recording(20_000, 100.0, edit rng))
  for _ in 0..1000 {
    recorded = rng.below(route.length)
    row = route.mileposts.guess(recorded)
    :narrow(section) = route.sections[row / rows_per_section] else panic("a section is wide")
    quick += Int(section.quick_position(route.tape, row % rows_per_section, recorded) is not none)
  }

  expect quick >= 900
}

test "a route of several parts, with a wide section where two of them meet" {
  part_size = sections_per_part * steps_per_section
  jump_at = each(part_size - 1, part_size + 1)
  points = List.filled_by(2 * part_size + each(0, 1, 40), i => {
    Point { x: i * 90 + i * i % 11, y: if i < jump_at { i % 5 } else { 70_000 } }
  })

  route = Route(points)
  var walked = 0
  for i in 1..points.size {
    walked += step_length(points[i].x - points[i - 1].x, points[i].y - points[i - 1].y)
    if i % 97 == 0 or (i + 50) % part_size < 100 {
      expect route.point(i) == points[i] and route.distance_of(i) == walked
      expect route.position_at(walked) == points[i]
    }
  }

  expect route.length == walked
}
