import course { Course, Landmark, Pass, Point }
import random
import ./close_calls { shuttle }
import ./helpers { near }
import ./rough_model { RoughModel, is_nearest, spot_of }
import ./samples { Walk, path, subdivided }

fn distances(race: Course, landmark: Landmark) -> List<Int> {
  race.passes(landmark).map(pass => Int(pass.distance))
}

test "a pass is the nearest spot, even in the middle of a step" {
  race = Course(path([(0, 0), (90_000, 0)]))
  pass = Pass { distance: 1234, position: Point { x: 1234, y: 0 }, gap: 500 }
  expect race.passes(near(1234, 500, 500)) == [pass]
  expect race.passes(near(1234, 500, 499)) == []
}

test "a gap is rounded before it meets the radius" {
  race = Course(path([(0, 0), (3000, 4000)]))

  // These two marks are 1.4 and 1.6 away.
  expect race.passes(near(1499, 2001, 1))
    == [Pass { distance: 2500, position: Point { x: 1500, y: 2000 }, gap: 1 }]
  expect race.passes(near(1502, 2000, 1)) == []
  expect race.passes(near(1502, 2000, 2))
    == [Pass { distance: 2501, position: Point { x: 1501, y: 2001 }, gap: 2 }]
}

test "a course that heads straight for a landmark is nearest at its finish" {
  race = Course(subdivided(path([(0, 0), (90_000, 0)]), each(1, 64, 900)))
  expect distances(race, near(91_000, 0, 50_000)) == [90_000]
  expect distances(race, near(-1000, 0, 50_000)) == [0]
}

test "the finish is a pass, whatever the length and spacing of the course" {
  (step_count, spacing) = (each(31, 32, 511, 512, 513, 1024), each(100, 10_000))
  race = Course(List.filled_by(step_count + 1, i => Point { x: i * spacing, y: 0 }))
  expect distances(race, near(step_count * spacing + 5, 5, 1000)) == [step_count * spacing]
}

test "a course that retraces its steps passes twice, whatever the radius" {
  race = Course(subdivided(path([(0, 0), (50_000, 0), (0, 0)]), each(1, 128, 500)))
  expect distances(race, near(49_000, 0, each(0, 300, 5000, 1_000_000))) == [49_000, 51_000]
  expect distances(race, near(51_000, 0, 5000)) == [50_000]
}

test "the legs of a hairpin are separate, though the turn is inside the radius" {
  race = Course(subdivided(path([(0, 0), (50_000, 0), (50_000, 4000), (0, 4000)]), 500))
  passes = race.passes(near(45_000, -1000, 20_000))
  expect passes.map(pass => (pass.distance, pass.gap)) == [(45_000, 1000), (59_000, 5000)]
}

test "every lap is a pass, and so are the start and the finish" {
  lap = path([(10_000, 0), (10_000, 10_000), (0, 10_000), (0, 0)])
  race = Course(subdivided(path([(0, 0)]) + lap + lap + lap, each(1, 64, 128, 1000)))
  expect distances(race, near(0, 0, 2000)) == [0, 40_000, 80_000, 120_000]
}

test "a shaky recording that stops beside a landmark passes it once" {
  var rng = random.new(7), points = List<Point>()
  for point in subdivided(path([(0, 0), (9000, 0), (9000, 0), (18_000, 0)]), 900) {
    points.push(Point { x: point.x + rng.between(-50, 50), y: rng.between(-50, 50) })
  }

  // At the smaller radius, the recording keeps crossing the edge.
  expect Course(points).passes(near(9000, 3000, each(3000, 8000))).size == 1
}

test "backing away by more than the wobble starts another pass" {
  race = Course(path([(0, 0), (5000, 0), (0, 0)]))
  expect distances(race, near(4750, 0, 1000)) == [4750]
  expect distances(race, near(4749, 0, 1000)) == [4749, 5251]
  expect distances(race, near(4990, 0, 9)) == [4990, 5010]
  expect distances(race, Landmark { ..near(4999, 0, 1000), wobble: 0 }) == [4999, 5001]
}

test "a mark inside a corner is passed on each leg, unless the wobble joins them" {
  var race = Course(path([(0, 0), (100_000, 0), (100_000, 100_000), (100_000, 0), (0, 0)]))
  mark = near(99_000, 1000, 2000)
  joined = Landmark { ..mark, wobble: 500 }
  expect distances(race, mark) == [99_000, 101_000, 299_000, 301_000]
  expect distances(race, joined) == [99_000, 299_000]
  expect race.passes(near(100_000 - 603, 603, 2000)).size == 2
  expect race.passes(near(100_000 - 604, 604, 2000)).size == 4

  (chosen, length) = each((mark, 599_000), (joined, 401_000))
  race.add_checkpoint_at_pass(chosen, 1, 300_000)
  expect race.length() == length
}

type Inset = Int where 1 <= it <= 50_000

test "the wobble that README.md advises makes a right angle one pass" (inset: Inset, more: Inset) {
  race = Course(subdivided(path([(200_000, 0), (0, 0), (0, 200_000)]), each(1, 100)))
  (x, y) = each((inset, inset), (inset, inset + more), (inset + more, inset))
  expect race.passes(Landmark { ..near(x, y, 100_000), wobble: (42 * inset).ceil_div(100) }).size
    == 1
}

test "a larger wobble joins a hairpin's legs farther from the turn" {
  race = Course(path([(5000, 0), (0, 0), (5000, 0)]))
  (wobble, aside, limit) = each((250, 0, 250), (500, 0, 500), (250, 1000, 750), (500, 1000, 1118))
  expect race.passes(Landmark { ..near(limit, aside, 2000), wobble }).size == 1
  expect race.passes(Landmark { ..near(limit + 1, aside, 2000), wobble }).size == 2
}

test "a wider radius can add a pass at the start or the finish of a loop" {
  lap = path([(100_000, 0), (100_000, 100_000), (-100_000, 100_000), (-100_000, 0), (0, 0)])
  race = Course(path([(0, 0)]) + lap + lap)
  expect distances(race, near(-5000, 1000, 2000)) == [595_000, 1_195_000]
  expect distances(race, near(-5000, 1000, 10_000)) == [0, 595_000, 1_195_000]
  expect distances(race, near(5000, 1000, 2000)) == [5000, 605_000]
  expect distances(race, near(5000, 1000, 10_000)) == [5000, 605_000, 1_200_000]
}

test "a wobble can span blocks that are outside the radius" {
  race = Course(subdivided(path([(0, 0), (2000, 0), (0, 0)]), 2000))
  expect distances(race, Landmark { ..near(500, 0, 10), wobble: 1500 }) == [500]
  expect distances(race, Landmark { ..near(500, 0, 10), wobble: 1499 }) == [500, 3500]
}

test "a pass is at a swerve toward the landmark, though the course was smooth until then" {
  // For its first 512 steps the course is made of straights, and comes nearest at y = 0.
  heights = List.filled(13, 100) + [0, 130, 20, 22, 24, 2000]
  corners = List.filled_by(heights.size, i => Point { x: (i - 15) * 320, y: heights[i] })
  var points = subdivided(corners, 32)
  points[528] = Point { x: 480, y: -20 }

  // At the smaller radius, only the swerve is near enough.
  race = Course(points)
  passes = race.passes(near(480, -100_000, each(101_000, 99_990)))
  expect passes.map(pass => (pass.position, pass.gap)) == [(points[528], 99_980)]
}

test "float error doesn't split a pass, even from across the map" {
  edge = 100_000_000_000
  race = Course(subdivided(path([(-edge, 1000 - edge), (1000 - edge, -edge)]), 1000))
  landmark = Landmark { ..near(edge, edge, 10 * edge), wobble: each(0, 10 * edge) }
  expect race.passes(landmark).map(pass => pass.gap) == [282_842_711_768]
}

test "of two equally near spots in one pass, the first is reported and surveyed" {
  var race = Course(path([(0, 9000), (9000, 9000), (-90_000, 9000)]))
  mark = near(7638, 1243, 45_000)
  expect race.passes(mark).map(pass => (pass.distance, pass.gap)) == [(7638, 7757)]

  race.add_checkpoint_at_pass(mark, 0, 7638)
  expect race.length() == 108_000
}

test "the first of two equally near spots is reported after a step of over 100 m" {
  race = Course(path([(0, 0), (133_761, 0), (-77_678, 0)]))
  expect distances(race, near(131_874, 7216, 10_000)) == [131_874]
}

test "a later spot that's nearer is reported, by however little" {
  far = 1_000_000_000
  race = Course(path([(far, 1), (far + 50, 100), (far, 0)]))
  expect race.passes(near(0, 0, far)).map(pass => pass.position) == [Point { x: far, y: 0 }]
}

test "the first of the nearest spots is reported and surveyed, on any line" (seed: u32) {
  var rng = random.new(seed)
  for _ in 0..10 {
    drawn = shuttle(edit rng)
    var race = Course(drawn.call.points)
    passes = race.passes(drawn.call.landmark)
    expect passes.size == 1 and is_nearest(passes[0].distance, drawn.distance)

    // A checkpoint that's at the same spot stretches nothing, apart from rounding.
    if passes[0].distance == 0 { continue }
    length = race.length()
    race.add_checkpoint_at_pass(drawn.call.landmark, 0, passes[0].distance)
    expect (race.length() - length).abs() <= 1
  }
}

test "each pass of a survey mark can be a checkpoint" {
  var race = Course(path([(0, 0), (5000, 0), (0, 0)]))
  nail = near(1000, 200, 1000)
  race.add_checkpoint_at_pass(nail, 1, 18_000)
  race.add_checkpoint_at_pass(nail, 0, 2000)
  expect distances(race, nail) == [2000, 18_000]
  expect race.distance_of(1) == 10_000 and race.length() == 19_000
  expect race.add_checkpoint_at_pass(nail, 0, 2001) fails :contradicts(2000)
  expect race.add_checkpoint_at_pass(nail, each(-1, 2), 18_500) fails :no_such_pass
}

test "a pass that's under a millimeter from the start can't be a checkpoint at 0" {
  var race = Course(path([(0, 0), (3000, 4000)]))
  mark = near(-1, 1, 10)  // It's nearest 0.2 along the course.
  expect race.passes(mark) == [Pass { distance: 0, position: Point { x: 0, y: 0 }, gap: 1 }]
  expect race.add_checkpoint_at_pass(mark, 0, 0) fails :contradicts(0)
  expect race.length() == 5000

  race.add_checkpoint_at_pass(mark, 0, 1)
  expect race.length() == 5001
}

test "a checkpoint at a pass is exact, however much it stretches" (walk: Walk, seed: u32) {
  var rng = random.new(seed)
  points = walk.points()
  var race = Course(points)
  beside = points[rng.below(points.size)]
  nail = near(beside.x + rng.below(walk.stride.mm), beside.y + 1, 20 * walk.stride.mm)

  // A pass at the start has to stay at 0.
  var expected = copy race.passes(nail), official = 0
  for index, edit pass in expected {
    if pass.distance == 0 { continue }
    official += [1, 1000, 1_000_000_000][rng.below(3)]
    race.add_checkpoint_at_pass(nail, index, official)
    pass.distance = official
  }

  passes = race.passes(nail)
  expect passes.size == expected.size
  for index, pass in expected {
    if pass.distance == 0 { continue }
    expect passes[index] == pass and race.position_at(pass.distance) == pass.position
  }
}

test "passes agree with the rough model" (walk: Walk, seed: u32) {
  var rng = random.new(seed)
  points = walk.points()
  (race, model) = (Course(points), RoughModel(points, []))
  for _ in 0..5 {
    beside = points[rng.below(points.size)]
    spread = [0, 1, 5, 40][rng.below(4)] * walk.stride.mm
    position = Point {
      x: beside.x + rng.between(-spread, spread),
      y: beside.y + rng.between(-spread, spread),
    }

    radius = rng.between(0, 3 * spread)
    wobble = rng.between(0, [0, 1, 30][rng.below(3)] * walk.stride.mm)

    sightings = model.sightings(position)
    expected = rough_model.passes(sightings, radius, wobble)
    passes = race.passes(Landmark { position, radius, wobble })
    expect passes.size == expected.size and passes.map(pass => pass.distance).is_sorted()
    for i, pass in passes {
      expect is_nearest(pass.gap, expected[i].gap)
      expect (spot_of(pass.position).gap_to(spot_of(position)) - expected[i].gap).abs() < 0.71

      // The model's floats can't tell apart spots that are all but equally near, so any of them
      // will do.
      tied = sightings.filter(other => (other.gap - expected[i].gap).abs() < 0.00001)
      expect tied.any(other => is_nearest(pass.distance, other.distance))
    }
  }
}
