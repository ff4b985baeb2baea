import course { Course, Point }
import ./helpers { pairs }
import ./samples { five_minute_stop, path }

fn stops(race: Course, reach: Int, least_count: Int) -> List<(Int, Int)> {
  pairs(race.find_stops(reach, least_count))
}

test "a stop's edges" {
  var race = Course(path([
    (0, 0),
    (1000, 0),
    (2000, 0),
    (2030, 40),
    (2000, 0),
    (1970, -40),
    (2000, 0),
    (3000, 0),
  ]))
  expect race.length() == 3200 and stops(race, 50, 5) == [(2, 6)]
  expect stops(race, 50, 6) == [] and stops(race, 49, 3) == []
  expect stops(race, 1000, 3) == [(2, 7)]

  race.leave_out(3, 3)
  expect stops(race, 50, 4) == [(2, 6)] and stops(race, 50, 5) == []

  race.leave_out(3, 5)
  expect race.length() == 3000
}

test "leaving out a five-minute stop puts the markers right" {
  var race = Course(five_minute_stop())
  race.add_checkpoint(53_000, 5_000_000)
  expect race.position_at(2_000_000) == Point { x: 2_023_996, y: 0 }
  expect stops(race, 50, 20) == [(25_000, 28_000)]

  race.leave_out(25_001, 27_999)
  expect race.position_at(2_000_000) == Point { x: 2_000_004, y: 0 }
}

test "a slow drift is a series of stops, which share no point" {
  race = Course(List.filled_by(11, i => Point { x: 10 * i, y: 0 }))
  expect stops(race, 20, 3) == [(0, 2), (3, 5), (6, 8)]
  expect stops(race, 100, 11) == [(0, 10)]
  expect stops(race, 100, each(12, Int.max_value())) == []
}

test "the reach is exact, even across the map" {
  edge = 100_000_000_000
  race = Course(path([(-edge, 0), (edge, 0), (edge, 0), (edge, 1)]))
  expect stops(race, 2 * edge, 3) == [(0, 2)]
  expect stops(race, 0, 3) == []
}

type Small = Int where -3 <= it <= 3
type Reach = Int where 0 <= it <= 9
type Count = Int where 3 <= it <= 7

// Each of `spots` is a point, and whether to keep it.
test "stops are those that a plain search of the kept points finds" (
  spots: List<(Small, Small, Bool)>,
  reach: Reach,
  least_count: Count,
) {
  all = [(0, 0, true)] + spots.map(((x, y, is_kept)) => (Int(x), Int(y), is_kept)) + [(1, 1, true)]
  var race = Course(all.map(((x, y, _)) => Point { x, y })), kept = List<(Int, Int, Int)>()
  for index, (x, y, is_kept) in all {
    if is_kept { kept.push((index, x, y)) } else { race.leave_out(index, index) }
  }

  var expected = List<(Int, Int)>(), at = 0
  while at < kept.size {
    (first, x, y) = kept[at]
    rest = kept[at..]
    count = rest.find_where(next => (next.1 - x).pow(2) + (next.2 - y).pow(2) > reach * reach)
      else rest.size
    if count >= least_count { expected.push((first, rest[count - 1].0)) }
    at += if count >= least_count { count } else { 1 }
  }

  expect stops(race, reach, least_count) == expected
}
