const mm = nanometers_per_mm

fn knot(recorded_mm: Int, official: Distance) -> Knot {
  Knot { recorded: recorded_mm * mm, official }
}

// The first 100 mm are doubled, the next 300 are cut to a third, and the last 600 aren't surveyed.
fn sample() -> Scale {
  var scale = Scale(1000 * mm)
  _ = scale.add(knot(400, 300))
  _ = scale.add(knot(100, 200))
  scale
}

test "each span is stretched evenly" {
  for (recorded, official) in [
    (0, 0),
    (30, 60),
    (100, 200),
    (130, 210),
    (400, 300),
    (450, 350),
    (1000, 900),
  ] {
    expect sample().official_at(recorded * mm) == official
    expect sample().recorded_at(official) == recorded * mm
  }
}

test "distances are rounded to the nearest millimeter" {
  expect sample().official_at(101 * mm) == 200 and sample().official_at(102 * mm) == 201
  expect Scale(1_499_999).official_length == 1 and Scale(1_500_000).official_length == 2
}

// A generated course of this length once had all its distances stretched to meet its rounded
// finish.
test "rounding the length moves nothing but the finish" {
  scale = Scale(444_811_160_500_001)
  expect scale.official_at(98_012_704_410_831) == 98_012_704
  expect scale.recorded_at(444_811_160) == 444_811_160 * mm
  expect scale.recorded_at(444_811_161) == scale.recorded_length
  expect Scale(1_400_000).recorded_at(1) == 1_400_000
}

test "a refusal names the knot that's in the way" {
  var scale = sample()
  expect scale.add(knot(0, 1)) fails :contradicts(0)
  expect scale.add(knot(1, 0)) fails :contradicts(0)
  expect scale.add(knot(100, 201)) fails :contradicts(200)
  expect scale.add(knot(150, 200)) fails :contradicts(200)
  expect scale.add(knot(150, 300)) fails :contradicts(300)
  expect scale == sample()
}

test "a knot is new only the first time that it's added, and the start never is" {
  var scale = sample()
  expect scale.add(knot(700, 700))
  expect not scale.add(knot(700, 700))
  expect not scale.add(knot(0, 0))
}

type Small = Int where 0 <= it <= 12

test "a knot is refused only if it contradicts another" (pairs: List<(Small, Small)>) {
  var scale = Scale(12 * mm), accepted: List<(Int, Int)> = [(0, 0)]
  for (recorded, official) in pairs {
    if accepted.all(other => (recorded - other.0).sign() == (official - other.1).sign()) {
      expect scale.add(knot(recorded, official)) succeeds
      accepted.push((recorded, official))
    } else {
      expect scale.add(knot(recorded, official)) fails :contradicts(_)
    }
  }
}

test "the largest distances are exact" {
  var scale = Scale(max_distance * mm)
  expect scale.official_at((max_distance - 1) * mm) == max_distance - 1
  expect scale.recorded_at(max_distance - 1) == (max_distance - 1) * mm
  expect scale.add(knot(5, 6)) fails :too_long
  expect scale.add(knot(5, 5)) succeeds
}

fn near(recorded: Int, error: Int) -> Estimate {
  Estimate { nearby: recorded - mm, low: recorded - error, high: recorded + error }
}

test "an estimate is converted only if its error can't matter" {
  expect sample().official_near(near(30 * mm, 1000)) == 60
  expect sample().official_near(near(450 * mm, 1000)) == 350
  expect sample().official_near(near(30 * mm + 249_500, 1000)) is none
  expect sample().official_near(near(450 * mm + 500_000, 0)) is none
}

test "an estimate that may be on either side of a knot isn't converted" {
  expect sample().official_near(near(each(99, 100, 101, 401) * mm, mm + 1)) is none
  expect sample().official_near(near(each(100, 400) * mm, each(0, 1))) is none
}
