import random
import /bench/streets
import ./bottom
import ./dips
import ./gap_errors { gap_errors }
import ./gaps { Sample }

fn bottoms(route: Route, search: Search, max_drift: u8) -> List<Sample>? {
  var found = List<Sample>()
  outcome =
    each_dip(route, search, max_drift, dip => found.push(bottom.find(route, search.target, dip)))
  if outcome is :settled { found } else { none }
}

// Makes the same two tries as landmark.find_passes.
fn sketched(route: Route, target: Point, radius: Int, wobble: Int) -> List<Sample>? {
  search = Search(target, radius, wobble)
  bottoms(route, search, search.usual_drift()) else bottoms(route, search, 0)
}

// A sketch that always gave up would still leave every answer right.
test "nearly every landmark beside a street is settled by the sketch" {
  var rng = random.new(3), settled = 0
  points = streets.recording(10_000, 100.0, edit rng)
  route = Route(points)
  wobble = each(0, 250)
  for beside in rng.sample(points, 100) {
    target = Point { x: beside.x + rng.between(-9000, 9000), y: beside.y + 3000 }
    settled += Int(sketched(route, target, 20_000, wobble) is some(found) and found.size > 0)
  }

  expect settled >= 98
}

// The course heads 6.4 m out and comes back. Just before the turn, one point lies 60 mm beyond it,
// which the chords don't show.
fn out_and_back() -> Route {
  Route(List.filled_by(129, i => Point {
    x: if i == 63 { 6360 } else { 6300 - (i - 64).abs() * 10 },
    y: 0,
  }))
}

test "a rise that the chords can't tell from the wobble is settled by the steps" {
  (route, target) = (out_and_back(), Point { x: 6080, y: 0 })
  search = Search(target, 100, 250)
  expect bottoms(route, search, search.usual_drift()) is none
  expect sketched(route, target, 100, 250) is some(found)
    and found.size == 2
    and found == dips.bottoms(route, target, search.area(), search.wobble)
}

test "a rise that's well clear of the wobble is settled" {
  expect sketched(out_and_back(), Point { x: 5800, y: 0 }, 100, 250)?.size == 2
  expect sketched(out_and_back(), Point { x: 6250, y: 0 }, 100, 250)?.size == 1
}

test "a wide section is left to the full search" {
  route = Route([Point { x: 0, y: 0 }, Point { x: 90_000, y: 0 }])
  expect sketched(route, Point { x: 5, y: 5 }, 100, 250) is none
}

test "a gap is off by at most a quarter of the float error" (seed: u32) {
  var rng = random.new(seed)
  for _ in 0..1000 {
    (reach, long) = (1 << rng.between(0, 37), 1 << rng.between(1, 18))
    allowed = Search(Point { x: 0, y: 0 }, reach, 0).float_error() / 4.0
    for error in gap_errors(reach, long, edit rng) { expect error <= allowed }
  }
}
